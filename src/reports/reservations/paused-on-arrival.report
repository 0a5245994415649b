job j
     0.000s  started at home on a
     2.006s  left for b, to save about 1.125s at a cost of 1.003s
     3.009s  arrived on b
     3.009s  paused on b
     4.256s  left for a, to save about 1.247s at a cost of 1.003s
     5.259s  back home on a
    13.254s  finished

job    moves     took  with no moves  result
j          2  13.254s        10.001s  lost 3.253s
total                                 lost 3.253s

network: 64 messages sent, 0 duplicated, 0 lost
