job stay
     0.000s  started at home on a
     1.006s  left for b, to save about 0.438s at a cost of 0.013s
     1.019s  arrived on b
    17.639s  finished

job back
     0.000s  started at home on a
     1.506s  left for b, to save about 0.374s at a cost of 0.013s
     1.519s  arrived on b
     5.000s  recalled
     5.503s  left for a, to save about 0.500s at a cost of 0.013s
     5.516s  back home on a
    17.546s  finished

job    moves     took  with no moves  result
stay       1  17.639s        80.001s  gained 62.362s
back       2  17.546s        40.001s  gained 22.455s
total                                 gained 84.817s

network: 84 messages sent, 0 duplicated, 0 lost
