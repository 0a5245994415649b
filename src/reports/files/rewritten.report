job j
     0.000s  started at home on a
     0.013s  finished
  output
  | [one]
  | [two]

file f on a
  | two

job    moves    took  with no moves  result
j          0  0.013s         0.013s  even
total                                even

network: 0 messages sent, 0 duplicated, 0 lost
