job reader
     0.000s  started at home on a
     1.093s  left for b, to save about 0.417s at a cost of 0.041s
     1.113s  arrived on b
     2.326s  left for a, to save about 0.060s at a cost of 0.041s
     2.350s  back home on a
    20.003s  still waiting for pipe p, which no job is left to write

job writer
    20.000s  started at home on a
    20.003s  finished

file log on a
  | 2

job     moves    took  with no moves  result
reader      2   stuck          stuck  -
writer      0  0.003s         0.003s  even
total                                 even

network: 96 messages sent, 0 duplicated, 0 lost
