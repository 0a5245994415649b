job j
     0.000s  started at home on a
     5.506s  left for b, to save about 2.250s at a cost of 2.003s
     7.509s  arrived on b
    25.765s  finished
  output
  | done

job    moves     took  with no moves  result
j          1  25.765s        42.003s  gained 16.238s
total                                 gained 16.238s

network: 114 messages sent, 0 duplicated, 0 lost
