job j
     0.000s  started at home on a
    11.006s  left for c, to save about 5.250s at a cost of 5.003s
    16.009s  arrived on c
    26.339s  left for b, to save about 5.162s at a cost of 5.003s
    31.342s  arrived on b
    40.000s  recalled
    50.172s  left for c, to save about 10.169s at a cost of 5.003s
    55.175s  arrived on c
    55.503s  left for a, to save about 15.500s at a cost of 5.003s
    60.506s  back home on a
   194.197s  finished

job    moves      took  with no moves  result
j          4  194.197s       200.001s  gained 5.804s
total                                  gained 5.804s

network: 2466 messages sent, 0 duplicated, 0 lost
