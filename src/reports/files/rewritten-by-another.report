job reader
     0.000s  started at home on a
     1.019s  finished
  output
  | [one]
  | [two]
  | [one]
  | [four]
  | []

job writer
     1.000s  started at home on a
     1.007s  finished

file f on a
  | one
  | four

job     moves    took  with no moves  result
reader      0  1.019s         1.019s  even
writer      0  0.007s         0.007s  even
total                                 even

network: 0 messages sent, 0 duplicated, 0 lost
