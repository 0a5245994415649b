#!/bin/sh
# Runs large clubs with recalls: 60 hosts on a bad network, and then 200,000 recalls of one job.
set -eu

awk 'BEGIN {
  for (h = 0; h < 60; h++) print "host h" h " speed " (30 + h * 37 % 270) "% memory 512MB"
  print "network latency 5ms jitter 20ms loss 15% duplicates 10%"
  for (h = 15; h < 60; h += 3) print "outage h" (h % 15) " h" h " from " h "s to " (h + 20) "s"
  for (h = 16; h < 60; h += 3) print "reserve h" h " from " h "s to " (h + 5) "s"
  for (j = 0; j < 300; j++) {
    print "job j" j " home h" (j % 15) " start " (j % 40) "s memory " (1 + j % 50) "MB"
    for (phase = 1; phase <= 2; phase++) {
      print "compute " (10 + j % 30) "s\nrepeat 100\nappend f" j " " phase " $round\nend"
    }
    print "end\nrecall j" j " at " (j % 40 + j % 13) "s"
  }
}' > club

"$PROGRAM" club --seed 7 > report
[ "$(grep -c 's  finished$' report)" = 300 ]

# Each job is recalled, leaves home no more after that, and ends there. Many were away at the time.
awk '
  / started at home / { is_home = 1; is_recalled = 0 }
  / back home /       { is_home = 1 }
  / left for /        { if (is_home && is_recalled) wrong++; is_home = 0 }
  /s  recalled$/      { is_recalled = 1; if (!is_home) away++ }
  /s  finished$/      { if (!is_home || !is_recalled) wrong++ }
  END { print wrong + 0, "wrong,", away + 0, "away"; exit wrong > 0 || away < 100 }
' report

# Each file has each line once, and in order.
awk 'BEGIN { for (j = 0; j < 600; j++) for (i = 1; i <= 100; i++) print "  | " (j % 2 + 1) " " i }' > lines
grep '^  |' report | cmp - lines

# The recalls come latest first, and only the earliest counts.
printf 'host a memory 1000GB\nhost b speed 400%% memory 1000GB\n' > once
printf 'job j home a memory 1000GB\ncompute 24h\nend\nrecall j at 8h\n' >> once
cp once often
awk 'BEGIN { for (t = 200000; t > 0; t--) print "recall j at " (28800000 + t) "ms" }' >> often
"$PROGRAM" once > expected
grep -q 'back home on a' expected
"$PROGRAM" often | cmp - expected
