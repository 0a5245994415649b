#!/bin/sh
# Runs large clubs with recalls: 60 hosts on a bad network, 200,000 recalls of one job, and detours.
set -eu
. "$(dirname "$0")/club.sh"

{
  large_hosts
  large_outages
  large_jobs 50 100
  awk 'BEGIN {
    for (h = 16; h < 60; h += 3) print "reserve h" h " from " h "s to " (h + 5) "s"
    for (j = 0; j < 300; j++) print "recall j" j " at " (j % 40 + j % 13) "s"
  }'
} > club

"$PROGRAM" club --seed 7 > report
expect_large_jobs_done report 100

# Each job is recalled, leaves home no more after that, and ends there. Many were away at the time.
awk '
  / started at home / { is_home = 1; is_recalled = 0 }
  / back home /       { is_home = 1 }
  / left for /        { if (is_home && is_recalled) wrong++; is_home = 0 }
  /s  recalled$/      { is_recalled = 1; if (!is_home) away++ }
  /s  finished$/      { if (!is_home || !is_recalled) wrong++ }
  END { print wrong + 0, "wrong,", away + 0, "away"; exit wrong > 0 || away < 100 }
' report

# The recalls come latest first, and only the earliest counts.
printf 'host a memory 1000GB\nhost b speed 400%% memory 1000GB\n' > once
printf 'job j home a memory 1000GB\ncompute 24h\nend\nrecall j at 8h\n' >> once
cp once often
awk 'BEGIN { for (t = 200000; t > 0; t--) print "recall j at " (28800000 + t) "ms" }' >> often
"$PROGRAM" once > expected
grep -q 'back home on a' expected
"$PROGRAM" often | cmp - expected

# The fastest hosts are cut off just after the recalls, and most of the others are far from home.
awk 'BEGIN {
  for (h = 0; h < 60; h++) print "host h" h " speed " (h == 0 ? 10 : 10 * h) "% memory 100GB"
  for (h = 1; h < 30; h++) if (h != 7) print "link h0 h" h " bandwidth 1MB/s"
  for (h = 30; h < 60; h++) print "outage h0 h" h " from 100100ms to 24h"
  for (j = 0; j < 300; j++) {
    print "job j" j " home h0 memory 100MB\ncompute 1h\nend"
    print "recall j" j " at 100s\nstop j" j " at 150s"
  }
}' > detours

# The only host that any job goes by is h7. Each is back before its stop, unless an outage has caught
# the move that it was making when it was recalled.
"$PROGRAM" detours | awk '
  / started at home / { is_home = 1; is_recalled = 0 }
  /s  recalled$/      { is_recalled = 1 }
  / left for /        { is_home = 0; if (is_recalled && $4 != "h0," && $4 != "h7,") wrong++ }
  / left for /        { is_caught = !is_recalled }
  / arrived on /      { is_caught = 0 }
  / arrived on h7$/   { if (is_recalled) detours++ }
  / back home /       { is_home = 1 }
  / stop ack/         { if (!is_home && !is_caught) wrong++ }
  END { print wrong + 0, "wrong,", detours + 0, "detours"; exit wrong > 0 || detours < 50 }
'
