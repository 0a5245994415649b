job copy
     1.000s  started at home on a
     1.423s  finished
  output
  | round 1 of []
  | round 1 of [ann]
  | round 2 of [bob]
  | last []

file names on a
  | ann
  | bob

file out on a
  | ann 1
  | ann 2
  | bob 1
  | bob 2

job    moves    took  with no moves  result
copy       0  0.423s         0.423s  even
total                                even

network: 0 messages sent, 0 duplicated, 0 lost
