job j
     0.000s  started at home on a
63072000.000s  unfinished after two years
  output
  | year 1

job    moves        took  with no moves  result
j          0  unfinished     unfinished  -
total                                    even

network: 0 messages sent, 0 duplicated, 0 lost
