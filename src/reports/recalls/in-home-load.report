job mine
     0.000s  started at home on a
     0.000s  recalled
     6.504s  finished

job other
     0.000s  started at home on a
     1.006s  left for b, to save about 0.438s at a cost of 0.103s
     1.109s  arrived on b
     2.487s  finished

job    moves    took  with no moves  result
mine       0  6.504s        12.001s  gained 5.497s
other      1  2.487s        12.001s  gained 9.514s
total                                gained 15.011s

network: 31 messages sent, 0 duplicated, 0 lost
