job guest
     0.000s  started at home on a
     6.006s  left for b, to save about 4.125s at a cost of 4.003s
    10.009s  arrived on b
    15.000s  paused on b
    17.003s  resumed on b
    25.514s  finished

job mine
    15.000s  started at home on b
    17.003s  finished
  output
  | typeset

job    moves     took  with no moves  result
guest      1  25.514s        60.001s  gained 34.487s
mine       0   2.003s         2.003s  even
total                                 gained 34.487s

network: 115 messages sent, 0 duplicated, 0 lost
