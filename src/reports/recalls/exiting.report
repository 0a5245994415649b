job j
     0.000s  started at home on a
     1.006s  left for b, to save about 0.375s at a cost of 0.013s
     1.019s  arrived on b
     3.500s  recalled
     6.172s  left for c, to save about 2.669s at a cost of 0.013s
     6.185s  arrived on c
     6.194s  finished

file f on a
  | 164

job    moves    took  with no moves  result
j          2  6.194s         9.329s  gained 3.135s
total                                gained 3.135s

network: 455 messages sent, 0 duplicated, 47 lost
