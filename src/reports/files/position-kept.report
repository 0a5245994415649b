job reader
     0.000s  started at home on a
     0.117s  finished
  output
  | [one]
  | [two]
  | [three]

job neighbor
     0.050s  started at home on b
     0.053s  finished

job late
     0.050s  started at home on a
     0.050s  stop acknowledged at home

file f on a
  | one
  | two
  | three

file g on a
  | other

file f on b
  | elsewhere

job       moves     took  with no moves  result
reader        0   0.117s         0.117s  even
neighbor      0   0.003s         0.003s  even
late          0  stopped        stopped  -
total                                    even

network: 1 messages sent, 0 duplicated, 0 lost
