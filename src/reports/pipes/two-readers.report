job reader
     0.000s  started at home on a
     1.093s  left for b, to save about 0.417s at a cost of 0.041s
     1.113s  arrived on b
     2.326s  left for a, to save about 0.060s at a cost of 0.041s
     2.350s  back home on a
    20.005s  finished
  output
  | got hello

job second
    10.000s  started at home on a
    20.007s  finished
  output
  | then again

job writer
    20.000s  started at home on a
    20.005s  finished

file log on a
  | 2

job     moves     took  with no moves  result
reader      2  20.005s        20.005s  even
second      0  10.007s        10.007s  even
writer      0   0.005s         0.005s  even
total                                  even

network: 96 messages sent, 0 duplicated, 0 lost
