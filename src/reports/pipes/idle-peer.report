job x
     0.000s  started at home on a
   121.003s  finished
  output
  | ready

job y
     0.751s  started at home on a
   161.005s  finished

job feed
     1.000s  started at home on a
   161.005s  finished

job    moves      took  with no moves  result
x          0  121.003s       121.003s  even
y          0  160.254s       160.254s  even
feed       0  160.005s       160.005s  even
total                                  even

network: 643 messages sent, 0 duplicated, 0 lost
