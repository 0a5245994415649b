job j
     0.000s  started at home on a
     7.506s  left for b, to save about 5.250s at a cost of 5.003s
    12.509s  arrived on b
    20.000s  recalled
    30.131s  left for d, to save about 10.128s at a cost of 5.003s
    35.134s  arrived on d
    35.503s  left for a, to save about 15.500s at a cost of 5.003s
    40.506s  back home on a
   203.025s  finished

job    moves      took  with no moves  result
j          3  203.025s       200.001s  lost 3.024s
total                                  lost 3.024s

network: 5032 messages sent, 0 duplicated, 763 lost
