# Helpers for the scripts that run a large club. This file is read by those, and isn't a test.

# Prints 60 hosts, h0 to h59, on a bad network.
large_hosts() {
  awk 'BEGIN {
    for (h = 0; h < 60; h++) print "host h" h " speed " (30 + h * 37 % 270) "% memory 512MB"
    print "network latency 5ms jitter 20ms loss 15% duplicates 10%"
  }'
}

# Prints outages of 20s, each between a home and another host.
large_outages() {
  awk 'BEGIN {
    for (h = 15; h < 60; h += 3) print "outage h" (h % 15) " h" h " from " h "s to " (h + 20) "s"
  }'
}

# large_jobs MEGABYTES ROUNDS
# Prints 300 jobs of up to that size, whose homes are the first 15 hosts. Job j starts at j % 40
# seconds. Twice over, it computes and then appends ROUNDS lines to a file of its own.
large_jobs() {
  awk -v megabytes="$1" -v rounds="$2" 'BEGIN {
    for (j = 0; j < 300; j++) {
      print "job j" j " home h" (j % 15) " start " (j % 40) "s memory " (1 + j % megabytes) "MB"
      for (phase = 1; phase <= 2; phase++) {
        print "compute " (10 + j % 30) "s\nrepeat " rounds "\nappend f" j " " phase " $round\nend"
      }
      print "end"
    }
  }'
}

# expect_large_jobs_done REPORT ROUNDS
# Checks that each of those jobs finished, and that its file has each line once, and in order.
expect_large_jobs_done() {
  [ "$(grep -c 's  finished$' "$1")" = 300 ]
  awk -v rounds="$2" 'BEGIN {
    for (j = 0; j < 600; j++) for (i = 1; i <= rounds; i++) print "  | " (j % 2 + 1) " " i
  }' > lines
  grep '^  |' "$1" | cmp - lines
}
