job j
     0.000s  started at home on a
     7.506s  left for b, to save about 5.250s at a cost of 5.003s
    12.509s  arrived on b
    20.000s  recalled
    25.503s  left for a, to save about 5.500s at a cost of 5.003s
    45.527s  back home on a
   208.046s  finished

job    moves      took  with no moves  result
j          2  208.046s       200.001s  lost 8.045s
total                                  lost 8.045s

network: 943 messages sent, 0 duplicated, 115 lost
