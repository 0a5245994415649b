job j
     0.000s  started at home on a
     1.006s  left for b, to save about 0.375s at a cost of 0.013s
     1.019s  arrived on b
     3.000s  paused on b
     3.188s  left for c, to save about 0.188s at a cost of 0.021s
     3.209s  arrived on c
     6.784s  finished

file f on a
  | 1
  | 2
  | 3
  | 4

job    moves    took  with no moves  result
j          2  6.784s        16.009s  gained 9.225s
total                                gained 9.225s

network: 94 messages sent, 0 duplicated, 0 lost
