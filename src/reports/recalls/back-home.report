job j
     0.000s  started at home on a
     1.042s  left for b, to save about 0.375s at a cost of 0.031s
     1.073s  arrived on b
     2.292s  left for a, to save about 0.212s at a cost of 0.031s
     2.323s  back home on a
     3.500s  recalled
    11.304s  finished
  output
  | done

file count on a
  | 500

job    moves     took  with no moves  result
j          2  11.304s        13.003s  gained 1.699s
total                                 gained 1.699s

network: 76 messages sent, 0 duplicated, 0 lost
