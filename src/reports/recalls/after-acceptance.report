job j
     0.000s  started at home on a
     1.003s  recalled
     4.001s  finished

job    moves    took  with no moves  result
j          0  4.001s         4.001s  even
total                                even

network: 17 messages sent, 0 duplicated, 0 lost
