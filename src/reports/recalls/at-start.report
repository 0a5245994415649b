job j
     0.000s  started at home on a
     0.000s  recalled
    10.003s  finished

file log on a
  | done

job    moves     took  with no moves  result
j          0  10.003s        10.003s  even
total                                 even

network: 39 messages sent, 0 duplicated, 0 lost
