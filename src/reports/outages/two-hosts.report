job j
     0.000s  started at home on a
     1.006s  left for b, to save about 0.375s at a cost of 0.013s
     1.019s  arrived on b
    31.168s  finished

file f on a
  | 12

job    moves     took  with no moves  result
j          1  31.168s        12.025s  lost 19.143s
total                                 lost 19.143s

network: 213 messages sent, 0 duplicated, 170 lost
