job j
     0.000s  started at home on a
     7.506s  left for b, to save about 5.250s at a cost of 5.003s
    12.509s  arrived on b
    19.000s  paused on b
    20.000s  recalled
    29.106s  left for c, to save about 10.106s at a cost of 5.003s
    34.109s  arrived on c
    34.503s  left for a, to save about 14.500s at a cost of 5.003s
    39.506s  back home on a
   206.037s  finished

job    moves      took  with no moves  result
j          3  206.037s       200.001s  lost 6.036s
total                                  lost 6.036s

network: 8428 messages sent, 0 duplicated, 779 lost
