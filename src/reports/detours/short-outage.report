job j
     0.000s  started at home on a
     7.506s  left for b, to save about 5.250s at a cost of 5.003s
    12.509s  arrived on b
    20.000s  recalled
    26.003s  left for a, to save about 6.000s at a cost of 5.003s
    31.006s  back home on a
   193.525s  finished

job    moves      took  with no moves  result
j          2  193.525s       200.001s  gained 6.476s
total                                  gained 6.476s

network: 2392 messages sent, 0 duplicated, 24 lost
