#!/bin/sh
# Runs large clubs with reservations: 60 hosts on a bad network, and then 200,000 spans on one host.
set -eu
. "$(dirname "$0")/club.sh"

{
  large_hosts
  large_jobs 150 100
  awk 'BEGIN {
    for (h = 0; h < 60; h++) {
      if (h < 15) print "reserve h" h " while busy"
      else if (h % 10 == 0) print "reserve h" h " always"
      else for (t = h % 7; t < 300; t += 9) print "reserve h" h " from " t "s to " (t + 1 + h % 4) "s"
    }
  }'
} > club

"$PROGRAM" club --seed 7 > report
expect_large_jobs_done report 100
[ "$(grep -c 's  paused on' report)" -ge 300 ]
[ "$(grep -c 's  resumed on' report)" -ge 100 ]
[ "$(grep -c 's  arrived on h[2-5]0$' report)" = 0 ]

# The spans come latest first, and each takes 1ms from the guest.
printf 'host a\nhost b speed 400%%\njob j home a\ncompute 1h\nend\n' > flicker
"$PROGRAM" flicker | grep -q '900.771s  finished'
awk 'BEGIN { for (t = 409998; t >= 10000; t -= 2) print "reserve b from " t "ms to " (t + 1) "ms" }' >> flicker
"$PROGRAM" flicker > report
[ "$(grep -c 's  resumed on b$' report)" = 200000 ]
grep -q '1100.771s  finished' report
