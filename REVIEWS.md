# Reviews

## 2027-01-09, after recalls (d9a6b70)

### Bug: round an outage, a recalled job picks its way home by processor speed

    host a
    host b speed 400%
    host c speed 200%
    host d
    link a c bandwidth 1MB/s
    outage a b from 22s to 1h
    job j home a memory 500MB
    compute 200s
    end
    recall j at 20s

**Right:** j goes from b to d, and is home at about 35s. It may compute on neither c nor d, since
both have heard of the recall, so their speeds shouldn't matter. Both are 5s from b. But d is 5s
from home and c is 500s, and hosts know each link's settings. With `host c speed 50%`, the program
does go by d, and j is home at 35.506s.

**Seen:** j leaves for c at 25.131s, "to save about 5.128s", and is home at 1020.506s. It does no
work meanwhile. It's the same if the outage ends at 26s, though a club of just a and b then has j
home at 31.006s. With `memory 40MB` and the outage from 20100ms, it's home at 100.506s, not 23.406s.

The ticket leaves exact times to the program, and no work is lost. I count it because no owner would
want a faster machine, on which the job can't compute, to make a recall take sixty times as long.

### For the owner to decide
README.md or NOTES.md allows each of these, and I saw each one. The hosts are `a` and
`b speed 400%`, and the job's home is a.
- **Should a third host pass on a recall or a stop?** Add `host c` and `outage a b from 3s to 10h`.
  A job of `compute 8h` that's recalled at 10s computes on b for two more hours and never comes
  home, though c hears both. A stopped job likewise runs on, and doubled the time of one of b's own.
- **Should a recall call off a move that can't get through?** With `outage a b from 1010ms to 1h`, a
  10s job is frozen at home at 1.006s. Recalled at 2s, it waits an hour, goes to b and comes back.
  This follows from your decision on frozen jobs, but a member may expect a recall to help here.
- **Should a recalled job leave at once?** This is the open question in NOTES.md. A 9GB job sat idle
  on b for 90s before its 90s move. Its memory meanwhile took a 9GB job of b's from 50s to 86s.
- **May a run end with a recalled job away?** It does if that's stuck on a pipe, though the ticket
  says that it "comes home unless it ends first".

### What I tried, with no other bug
- 300,000 random clubs of 2 to 5 hosts, with bad links, outages, pipes, stops, reservations and
  recalls. I checked each report for files once and in order, savings above costs, no recalled job
  leaving home, a prompt return on good links, the `recalled`, `paused` and `resumed` lines, exact
  times with `while busy`, and no job finishing sooner than the time it was allowed to compute
  permits. In a quarter, I checked that recalls and reservations leave "with no moves" alone.
- Recalls at up to 99% loss. Jobs got home, though at 90% it typically took 7 moves among 10 peers.
- Empty input, CR LF, a byte-order mark, keywords as names, a year's latency, 1000GB and two years.
- Large input. A million lines and 200 hosts each take 2s. These are slow, but too unusual to count:
  1,000 recalled jobs on one home (50s), 20,000 jobs in turn (14s), and a 10,000-line script that's
  frozen for an hour's outage (18s, against under 0.1s for the same work as a loop).

### What's called proved
Two slips, each made in a scratch copy, changed a report and left every claim proved. README.md now
calls both of these only tested.
- A guest that's frozen for a move went on computing, even one that had been recalled.
- A job that was neither paused nor recalled was weighed as if it were, and left for a slower host.
