job j
     0.000s  started at home on a
     1.006s  left for b, to save about 0.375s at a cost of 0.013s
     1.019s  arrived on b
     3.000s  recalled
     3.503s  left for a, to save about 0.500s at a cost of 0.013s
     3.516s  back home on a
    14.575s  finished

job    moves     took  with no moves  result
j          2  14.575s        20.001s  gained 5.426s
total                                 gained 5.426s

network: 66 messages sent, 0 duplicated, 0 lost
