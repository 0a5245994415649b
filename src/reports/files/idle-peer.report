job x
     0.000s  started at home on a
     0.756s  finished
  output
  | ready

job y
     0.751s  started at home on a
     0.756s  finished

file log on a
  | x
  | y

job    moves    took  with no moves  result
x          0  0.756s         0.756s  even
y          0  0.005s         0.005s  even
total                                even

network: 2 messages sent, 0 duplicated, 0 lost
