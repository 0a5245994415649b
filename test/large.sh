#!/bin/sh
# Runs a large club on a bad network: 60 hosts, and 300 jobs that each append 500 lines.
set -eu

awk 'BEGIN {
  for (h = 0; h < 60; h++) print "host h" h " speed " (30 + h * 37 % 270) "% memory 512MB"
  print "network latency 5ms jitter 20ms loss 15% duplicates 10%"
  for (h = 15; h < 60; h += 3) print "outage h" (h % 15) " h" h " from " h "s to " (h + 20) "s"
  for (j = 0; j < 300; j++) {
    print "job j" j " home h" (j % 15) " start " (j % 40) "s memory " (1 + j % 50) "MB"
    for (phase = 1; phase <= 2; phase++) {
      print "compute " (10 + j % 30) "s\nrepeat 250\nappend f" j " " phase " $round\nend"
    }
    print "end"
  }
}' > club

"$PROGRAM" club --seed 7 > report
"$PROGRAM" club --seed 7 > again
cmp report again

[ "$(grep -c 's  finished$' report)" = 300 ]
[ "$(grep -c 's  back home on' report)" -ge 100 ]
grep -q '^total  *gained' report

# Each file has each line once, and in order.
awk 'BEGIN { for (j = 0; j < 600; j++) for (i = 1; i <= 250; i++) print "  | " (j % 2 + 1) " " i }' > lines
grep '^  |' report | cmp - lines
