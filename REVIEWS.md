# Reviews

## 2027-01-09, after recalls (d9a6b70)

### Bug: round an outage, a recalled job picks its way home by processor speed

    host a
    host b speed 400%
    host c speed 200%
    host d
    link a c bandwidth 1MB/s
    outage a b from 22s to 1h
    job j home a memory 500MB
    compute 200s
    end
    recall j at 20s

**Right:** j goes from b to d, and is home at about 35s. It may compute on neither c nor d, since
both have heard of the recall, so their speeds shouldn't matter. Both are 5s from b. But d is 5s
from home and c is 500s, and hosts know each link's settings. With `host c speed 50%`, the program
does go by d, and j is home at 35.506s.

**Seen:** j leaves for c at 25.131s, "to save about 5.128s", and is home at 1020.506s. It does no
work meanwhile. It's the same if the outage ends at 26s, though a club of just a and b then has j
home at 31.006s. With `memory 40MB` and the outage from 20100ms, it's home at 100.506s, not 23.406s.

The ticket leaves exact times to the program, and no work is lost. I count it because no owner would
want a faster machine, on which the job can't compute, to make a recall take sixty times as long.

### For the owner to decide
README.md or NOTES.md allows each of these, and I saw each one. The hosts are `a` and
`b speed 400%`, and the job's home is a.
- **Should a third host pass on a recall or a stop?** Add `host c` and `outage a b from 3s to 10h`.
  A job of `compute 8h` that's recalled at 10s computes on b for two more hours and never comes
  home, though c hears both. A stopped job likewise runs on, and doubled the time of one of b's own.
- **Should a recall call off a move that can't get through?** With `outage a b from 1010ms to 1h`, a
  10s job is frozen at home at 1.006s. Recalled at 2s, it waits an hour, goes to b and comes back.
  This follows from your decision on frozen jobs, but a member may expect a recall to help here.
- **Should a recalled job leave at once?** This is the open question in NOTES.md. A 9GB job sat idle
  on b for 90s before its 90s move. Its memory meanwhile took a 9GB job of b's from 50s to 86s.
- **May a run end with a recalled job away?** It does if that's stuck on a pipe, though the ticket
  says that it "comes home unless it ends first".

### What I tried, with no other bug
- 300,000 random clubs of 2 to 5 hosts, with bad links, outages, pipes, stops, reservations and
  recalls. I checked each report for files once and in order, savings above costs, no recalled job
  leaving home, a prompt return on good links, the `recalled`, `paused` and `resumed` lines, exact
  times with `while busy`, and no job finishing sooner than the time it was allowed to compute
  permits. In a quarter, I checked that recalls and reservations leave "with no moves" alone.
- Recalls at up to 99% loss. Jobs got home, though at 90% it typically took 7 moves among 10 peers.
- Empty input, CR LF, a byte-order mark, keywords as names, a year's latency, 1000GB and two years.
- Large input. A million lines and 200 hosts each take 2s. These are slow, but too unusual to count:
  1,000 recalled jobs on one home (50s), 20,000 jobs in turn (14s), and a 10,000-line script that's
  frozen for an hour's outage (18s, against under 0.1s for the same work as a loop).

### What's called proved
Two slips, each made in a scratch copy, changed a report and left every claim proved. README.md now
calls both of these only tested.
- A guest that's frozen for a move went on computing, even one that had been recalled.
- A job that was neither paused nor recalled was weighed as if it were, and left for a slower host.

## 2027-01-09, a second look (39e57c4)

The program hasn't changed since the review above, so its bug and its questions are still open.

### Bug: the report shows time gained and lost in a run where no job moves

    host a
    host b speed 10%
    job x home a
    compute 751ms
    print ready
    receive q
    compute 60s
    end
    job y home a start 751ms
    compute 2ms
    receive q
    end
    job feed home a start 1s
    send q one
    compute 100s
    send q two
    end

**Right:** each job is `even`. No job leaves a, and README.md says that "with no moves" is a run in
which every job stays at home. So both columns describe the same thing. The program does say `even`
without `host b`, with `network latency 3ms`, or with `reserve a while busy`.

**Seen,** with each seed that I tried, and also with each job recalled at its start:

    job    moves      took  with no moves  result
    x          0  161.005s       121.003s  lost 40.002s
    y          0    0.252s       160.254s  gained 160.002s
    feed       0  100.005s       160.005s  gained 60.000s
    total                                  gained 180.000s

The two runs give the pipe's first line to different readers. Without `compute 100s` and
`send q two`, x has no moves and is `stuck`, yet is said to take 61.003s "with no moves".

I chose these times so that x and y ask in the same millisecond, but loops meet by chance. Of 3,000
random pools of pipe workers in which no job moved, 3 showed a false gain or loss, of up to 0.051s in
total. In another 3,000, with up to 19 idle peers, 301 wrote a shared file in a different order than
with no peers.

The bug is older than recalls. The message of bcdfaa6 says that such a reordering was left in, since
that ticket kept old reports exact, but neither README.md nor NOTES.md tells a user. I count it
because the gain from moving is the report's main answer. A fix will change a few reports, which the
last two tickets ruled out for their own changes.

### For the owner to decide
I saw each of these. None breaks a stated rule. The hosts are `a` and `b speed 400%`, and the job's
home is a, unless I say otherwise.
- **Should many short pauses add up?** Reserve b for the first 59s of each minute from 3m on, with
  `link a b bandwidth 15MB/s`. A 1GB job of `compute 20m` stays on b and takes 15,420s, against
  1,200s, while its home is idle. No one pause is as long as the 67s that a move costs.
- **Should a recalled job avoid a slow link, with no outage?** Add `host c speed 200%` and
  `link a b bandwidth 1MB/s`. A 500MB job of `compute 200s` gets to b through c, in two moves of 5s.
  Recalled at 40s, it takes the direct link and is home at 1040.506s.
- **Should a guest that's still far off count in a host's load?** Make a `speed 10%`, add
  `host c speed 300%`, and give both of a's links 1MB/s. A 500MB job of `compute 1h` is on its way to
  b from 514s to 1014s. A job of b's own, of `compute 600s` from 600s, leaves the empty b for c, and
  takes 200s. On b it would have finished in 150s, long before the guest came.
- **Should a job stop repeating a move that loses?** With `network latency 1500ms`, 66 rounds of
  `compute 3s` and one `append` make 54 moves and take 342s, against 198s. It leaves b "to save about
  2.296s" when its answer is 0.5s away. This is like the ticket's example, but with a steady 1MB job.

### What I tried, with no other bug
- 20,000 random clubs, a quarter with latency up to 30s, jitter up to 10s and 99% duplicates. With
  no `recall`, each gave exactly the report of the program before recalls (a4b7006). A second recall,
  or one after a job's end, changed nothing. With every job recalled at its start, none moved.
- 3,000 clubs made for ties between calls, on a host with `while busy`, guests and recalls. Its own
  jobs' times and their shared file were always as they are with no peers.
- 15,000 clubs of steady jobs. None that only computes moved over 5 times in the 5,000 where I
  counted. In 5,000 others, adding a fast host on links that lose 50% to 90% cost at most 12%.
- The evening example cut short at every byte, read through a link, and its report piped back in.
  Extreme seeds, a folder, closed input, a full disk, control characters, wide names, odd numbers,
  and `$round` and `$line` inside a file.
- Large input. A file of 300,000 lines, 100,000 files, loops nested 100,000 deep, 200 workers on one
  pipe, and 2,000 stopped jobs each take under 4s. Outages slow a run, even once they're over. Twenty
  hosts for two and a half hours take 2s with none, 17s with 3,800 and 71s with 19,000. That many is
  too unusual to count.
