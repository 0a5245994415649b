job j
     0.000s  started at home on a
     5.006s  left for b, to save about 3.375s at a cost of 3.003s
     8.009s  arrived on b
    11.858s  paused on b
    13.000s  stop acknowledged at home

file f on a
  | 100

job    moves     took  with no moves  result
j          1  stopped        stopped  -
total                                 even

network: 263 messages sent, 0 duplicated, 0 lost
