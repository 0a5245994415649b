job j
     0.000s  started at home on a
     1.528s  left for b, to save about 0.834s at a cost of 0.033s
     1.544s  arrived on b
     4.966s  finished
  output
  | head 1
  | tail 1
  | head 2
  | tail 2
  | head 3
  | tail 3

file f on a
  | head 3
  | tail 3

job    moves    took  with no moves  result
j          1  4.966s        18.037s  gained 13.071s
total                                gained 13.071s

network: 74 messages sent, 39 duplicated, 11 lost
