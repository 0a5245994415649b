job j
     0.000s  started at home on a
     1.506s  left for c, to save about 0.500s at a cost of 0.403s
     1.909s  arrived on c
     2.756s  left for b, to save about 0.421s at a cost of 0.203s
     2.959s  arrived on b
     9.000s  paused on b
     9.625s  recalled
    10.131s  left for d, to save about 1.131s at a cost of 0.203s
    10.334s  arrived on d
    10.503s  left for a, to save about 0.875s at a cost of 0.203s
    10.706s  back home on a
    43.343s  finished

job    moves     took  with no moves  result
j          4  43.343s        60.001s  gained 16.658s
total                                 gained 16.658s

network: 1054 messages sent, 0 duplicated, 0 lost
