job j
     0.000s  started at home on a
     1.006s  left for b, to save about 0.375s at a cost of 0.013s
     1.019s  arrived on b
     4.672s  left for c, to save about 2.163s at a cost of 0.013s
     4.685s  arrived on c
     7.712s  finished

file f on a
  | 1
  | 2
  | 3
  | 4
  | 5
  | 6

job    moves    took  with no moves  result
j          2  7.712s        18.013s  gained 10.301s
total                                gained 10.301s

network: 140 messages sent, 0 duplicated, 50 lost
