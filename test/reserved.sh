#!/bin/sh
# Runs large clubs with reservations: 60 hosts on a bad network, and then 200,000 spans on one host.
set -eu

awk 'BEGIN {
  for (h = 0; h < 60; h++) print "host h" h " speed " (30 + h * 37 % 270) "% memory 512MB"
  print "network latency 5ms jitter 20ms loss 15% duplicates 10%"
  for (h = 0; h < 60; h++) {
    if (h < 15) print "reserve h" h " while busy"
    else if (h % 10 == 0) print "reserve h" h " always"
    else for (t = h % 7; t < 300; t += 9) print "reserve h" h " from " t "s to " (t + 1 + h % 4) "s"
  }
  for (j = 0; j < 300; j++) {
    print "job j" j " home h" (j % 15) " start " (j % 40) "s memory " (1 + j % 150) "MB"
    for (phase = 1; phase <= 2; phase++) {
      print "compute " (10 + j % 30) "s\nrepeat 100\nappend f" j " " phase " $round\nend"
    }
    print "end"
  }
}' > club

"$PROGRAM" club --seed 7 > report
[ "$(grep -c 's  finished$' report)" = 300 ]
[ "$(grep -c 's  paused on' report)" -ge 300 ]
[ "$(grep -c 's  resumed on' report)" -ge 100 ]
[ "$(grep -c 's  arrived on h[2-5]0$' report)" = 0 ]

# Each file has each line once, and in order.
awk 'BEGIN { for (j = 0; j < 600; j++) for (i = 1; i <= 100; i++) print "  | " (j % 2 + 1) " " i }' > lines
grep '^  |' report | cmp - lines

# The spans come latest first, and each takes 1ms from the guest.
printf 'host a\nhost b speed 400%%\njob j home a\ncompute 1h\nend\n' > flicker
"$PROGRAM" flicker | grep -q '900.771s  finished'
awk 'BEGIN { for (t = 409998; t >= 10000; t -= 2) print "reserve b from " t "ms to " (t + 1) "ms" }' >> flicker
"$PROGRAM" flicker > report
[ "$(grep -c 's  resumed on b$' report)" = 200000 ]
grep -q '1100.771s  finished' report
