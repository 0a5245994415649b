job short
     0.000s  started at home on a
     1.006s  left for b, to save about 0.375s at a cost of 0.013s
     1.019s  arrived on b
     2.021s  finished

job late
     4.000s  started at home on a
     4.000s  recalled
     7.000s  stop acknowledged at home

job    moves     took  with no moves  result
short      1   2.021s         6.001s  gained 3.980s
late       0  stopped        stopped  -
total                                 gained 3.980s

network: 35 messages sent, 0 duplicated, 0 lost
