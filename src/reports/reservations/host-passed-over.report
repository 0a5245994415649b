job j
     0.000s  started at home on a
     3.506s  left for c, to save about 0.250s at a cost of 0.013s
     3.519s  arrived on c
     6.769s  finished

job    moves    took  with no moves  result
j          1  6.769s        10.001s  gained 3.232s
total                                gained 3.232s

network: 82 messages sent, 0 duplicated, 0 lost
