job reader
     0.000s  started at home on a
     1.054s  left for b, to save about 0.417s at a cost of 0.138s
     1.088s  arrived on b
     3.833s  left for a, to save about 1.016s at a cost of 0.138s
     3.888s  back home on a
    20.005s  finished
  output
  | got hello

job writer
    20.000s  started at home on a
    20.003s  finished

file log on a
  | 4

job     moves     took  with no moves  result
reader      2  20.005s        20.005s  even
writer      0   0.003s         0.003s  even
total                                  even

network: 102 messages sent, 16 duplicated, 8 lost
