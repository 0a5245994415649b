job reader
     0.000s  started at home on a
     1.012s  left for b, to save about 0.417s at a cost of 0.016s
     1.028s  arrived on b
    20.025s  finished
  output
  | got hello

job writer
    20.000s  started at home on a
    20.003s  finished

job     moves     took  with no moves  result
reader      1  20.025s        20.005s  lost 0.020s
writer      0   0.003s         0.003s  even
total                                  lost 0.020s

network: 136 messages sent, 0 duplicated, 0 lost
