job j
     0.000s  started at home on a
     1.006s  left for b, to save about 0.375s at a cost of 0.013s
     1.019s  arrived on b
     4.771s  finished

job    moves    took  with no moves  result
j          1  4.771s        16.001s  gained 11.230s
total                                gained 11.230s

network: 58 messages sent, 0 duplicated, 17 lost
