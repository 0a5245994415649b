#!/bin/sh
# Runs a large club on a bad network: 60 hosts, and 300 jobs that each append 500 lines.
set -eu
. "$(dirname "$0")/club.sh"

{ large_hosts; large_outages; large_jobs 50 250; } > club

"$PROGRAM" club --seed 7 > report
"$PROGRAM" club --seed 7 > again
cmp report again

expect_large_jobs_done report 250
[ "$(grep -c 's  back home on' report)" -ge 100 ]
grep -q '^total  *gained' report
