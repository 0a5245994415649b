job j
     0.000s  started at home on a
     2.006s  left for b, to save about 1.125s at a cost of 1.003s
     2.500s  recalled
     3.009s  arrived on b
     4.003s  left for a, to save about 1.500s at a cost of 1.003s
     5.006s  back home on a
    23.003s  finished
  output
  | done

job    moves     took  with no moves  result
j          2  23.003s        20.003s  lost 3.000s
total                                 lost 3.000s

network: 108 messages sent, 0 duplicated, 0 lost
