job j
     0.000s  started at home on a
     5.006s  left for b, to save about 3.375s at a cost of 3.003s
     8.009s  arrived on b
    10.000s  paused on b
    12.500s  resumed on b
    19.267s  finished
  output
  | done

job    moves     took  with no moves  result
j          1  19.267s        40.003s  gained 20.736s
total                                 gained 20.736s

network: 90 messages sent, 0 duplicated, 0 lost
