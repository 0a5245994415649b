# Processes Away From Home

This program simulates a computer club whose mismatched workstations share long jobs. You describe
the machines, the network and the jobs, and it reports where each job went and how much time that
gained or lost.

Each job starts on one machine, or *host*, which is its *home*. It may move to a quieter host, where
it's a *guest*. It leaves a *deputy* at home to handle its files, pipes, output and stop signal.
Each request to the deputy is a *call*, and the job comes back when calling home costs too much.

## Running it

This scenario is in examples/round-trip.club, and examples/evening.club has a larger one.

    # A job computes on a faster machine, and comes home to write its results.
    host abacus speed 50%
    host bolt speed 300%
    network latency 15ms jitter 5ms loss 5%

    job primes home abacus memory 40MB
      compute 30s
      repeat 1500
        write progress.txt page $round
      end
      print all pages written
    end

Build the program, and run the scenario:

    stet build
    tmp/main examples/round-trip.club

It prints this report:

    job primes
         0.000s  started at home on abacus
         1.532s  left for bolt, to save about 0.834s at a cost of 0.441s
         1.951s  arrived on bolt
        12.285s  left for abacus, to save about 0.546s at a cost of 0.441s
        12.702s  back home on abacus
        15.673s  finished
      output
      | all pages written

    file progress.txt on abacus
      | page 1500

    job     moves     took  with no moves  result
    primes      2  15.673s        63.003s  gained 47.330s
    total                                  gained 47.330s

    network: 103 messages sent, 0 duplicated, 2 lost

With no file, the program reads standard input. Add `--seed 7`, or another number, to change which
messages the network loses, delays and repeats. It exits with 1 for a mistake in the scenario, 2 for
a wrong option or a file that it can't read, and 3 if output was lost.

## Writing a scenario

Write one statement on each line, and declare a name before you use it. A line that begins with `#`
is a comment. Settings in brackets are optional, and are shown with their defaults.

| Statement | Meaning |
|-|-|
| `host NAME [speed 100%] [memory 1024MB]` | A workstation |
| `network [latency 2ms] [jitter 0ms] [bandwidth 100MB/s] [loss 0%] [duplicates 0%]` | Every link |
| `link HOST HOST` and the same settings | How one link differs. It goes after `network` |
| `outage HOST HOST from TIME to TIME` | That link loses everything for a while |
| `reserve HOST from TIME to TIME` | Keeps the host for its own jobs, from the first time until just before the second |
| `reserve HOST while busy` | The same, whenever one of its own jobs is on it, computing or not |
| `reserve HOST always` | The same, for the whole run |
| `file HOST NAME TEXT` | Adds a line to a file before the run |
| `job NAME home HOST [start 0s] [memory 1MB]`, its steps, and `end` | A job |
| `stop JOB at TIME` | A stop signal, given at the job's home |
| `recall JOB at TIME` | Brings the job home to stay. It's given at the job's home, and only the earliest counts |

| Step | Meaning |
|-|-|
| `compute TIME` | Work that takes this long on an idle machine of speed 100% |
| `grow SIZE` | Takes more memory, which makes a move dearer |
| `write FILE TEXT`, `append FILE TEXT` | Replaces the file with one line, or adds one |
| `read FILE` | Reads the job's next line of the file. A `write` to the file, by any job, sends every job back to its first line |
| `send PIPE TEXT`, `receive PIPE` | Passes a line between jobs with the same home. `receive` waits |
| `print TEXT` | Adds a line to the job's output |
| `repeat N`, some steps, and `end` | A loop, which may be nested |

In a step's text, `$round` is the round of the innermost loop, from 1, and `$line` is the line that
the job last read or received. Numbers are whole. Times are in `ms`, `s`, `m` or `h`, up to a year,
and sizes in `MB` or `GB` (1000MB), up to 1000GB.

## Reading the report

The report gives each job's travels and output, and then each file as the run left it. A `left for`
line has the host's estimates of the time that the move would save, and of the time that it would
take. A job may also be `recalled`, or `paused` and `resumed` on a reserved host.

A run ends once each job has finished, been stopped, or is `stuck` on a pipe that no job is left to
write. It also ends after two simulated years, and any jobs that remain are `unfinished`.

The table compares each job's time with a second run, "with no moves", in which every job stays at
home. It gives and totals a result only for jobs that finished in both. The last line counts the
messages between hosts.

## How jobs move

A host can't see what a job will do next, so it expects things to go on for *as long again*. For
example, a job that has been paused for 3s is expected to stay paused for 3s more.

- **Choosing.** A host adds up the time that a job would have saved on another host, for as long as
  that one has looked better, and expects the same saving again. Once that exceeds the cost of the
  move, it offers the job, and the other host checks the estimate against its real load. The job is
  then *frozen*, and a copy of it, its *image*, is sent until it gets through.
- **Outages.** A host is *cut off* from another if it has had no message from it in the last 2s, or
  none yet. It accepts no job whose home it's cut off from. A call that's waiting there is expected
  to wait as long again as the silence has lasted, so its job may move to a host that can hear home.
- **Reservations.** A reserved host accepts no guest, and isn't slowed by guests' memory. Those that
  it has carry on with their calls, but are *paused* once they have to compute. A paused guest may
  leave once its pause is longer than its move, and picks the host where it would compute fastest.
- **Recalls.** A recalled job that's at home stays there. One that's away does no more computing
  once its host has heard. It's then *held*, as a paused guest is, and goes home once it has been
  held for longer than the move takes. A small job on a good link is home in about half a second,
  and a large one in about twice the time of its move.
- **Detours.** A recalled job may go home by way of one other host, if its own is cut off from home
  or that costs less than going directly. It takes the cheapest such *detour*, once it has been held
  for longer than both moves would take.

NOTES.md has the finer rules.

## Limits

- Hosts don't crash, and a stop is final.
- A file or a pipe belongs to one home, though the jobs that use it may move anywhere.
- No host reads ahead in a script, so a move can lose time, and a job may repeat such a move.
- No host looks ahead at reservations, even its own. A guest may arrive just as one starts, or leave
  just before one ends.
- A host judges by the moving job's time alone, so a guest may slow an unreserved host's own jobs.
- An accepted guest counts in its host's load while it's on its way, however long that takes. One of
  the host's own jobs may leave to avoid a guest that's still far off.
- A short outage or a lossy link can look like a broken one, and cause a needless move. A job still
  waits out an outage if its host can reach no other that hears its home.
- A frozen job waits out any outage of its link. The sender can't resume it, since the image may
  have arrived.
- Short pauses don't add up, so a large guest may stay on a host that's reserved most of the time.
- A recall never overrides the rule that a move saves more than it costs, so a large job sits idle
  before it leaves. Nor does it call off a move: a frozen job goes where it was sent, and comes
  back.
- A run may end with a recalled job away from home, if that's stuck on a pipe.
- No third host passes on a recall or a stop. A job carries on like any other guest until its host
  hears from its home.
- A host looks only two moves ahead, so it misses a quicker way home that takes three or more.
- Every host reports to every other twice a simulated second, so a run's cost grows with its length
  and the square of the hosts. Twenty hosts over two and a half hours take about four seconds.

## What's proved, and what's only tested

The proofs say that certain things never happen. None says that a job gets anywhere, and none covers
code that panics. Most are about one host and any event that it's given (`Host.handle` in
src/host.stet). They cover SPEC.md's three rules as follows.

1. **A file operation takes effect once and in order, even across a move.** It's proved that a home
   performs a call only if it's the job's next, which uses up its number, that it does just what was
   asked, and that nothing else changes a file. A repeat of the latest call gets the same answer,
   unless the job was stopped. In any whole run, no job goes past a call that its deputy hasn't
   performed. It's only tested that a call gets through in the end, and that a job's calls are the
   ones in its script.
2. **A job moves only when its estimated saving exceeds the transfer cost.** This is proved of every
   image that's sent, and so is that the cost is at least the time that the link needs to carry the
   job. It's only tested that the estimates are near the truth, and use the right loads and links.
3. **A stop that's acknowledged at home prevents any further file writes.** It's proved that a
   running job's stop takes effect as its home is given it, that the job stays stopped, and that its
   calls then change no file, pipe or output. It's only tested that the home is given it on time,
   and that the process goes away.

These are proved too:
- No job ever runs in two places, for any scenario and seed (src/simulation.stet).
- A host keeps a job at the same call until that's answered, the job is stopped, or it hears that
  the job's image has arrived. An answer takes the job past just that call.
- A host acknowledges only an image that it has taken in, announces only jobs that it has stopped,
  and sends a job's calls only to that job's home.
- A read gets the job's next line, and a write sends every job back to that file's first.
- A pipe gives out each line once, oldest first, to the reader whose call reached home first. No
  line is left in it while a reader waits.
- A host accepts no job while it's cut off from that job's home, and no guest while it's reserved.
- Until it's stopped, a frozen job neither computes nor loses work. Nor does a guest whose host is
  reserved, or has heard of its recall.
- A job moves only where it's estimated to compute faster or to call home sooner, unless its host
  has recorded its own pause or recall. Once a pause is recorded, a move's saving is just the length
  of that pause.
- No host forgets a recall, and a home starts no move of a job that it has recalled.
- A host that has heard of a recall sends the job on a detour only if that's estimated to cost less
  than the time held. Unless it's cut off from home, the detour also costs less than going directly.
  A job that has asked to exit is excepted.
- A home counts its jobs as done exactly when each has ended or waits on an empty pipe.

These are only tested, by examples and by whole runs of random clubs, some beside a plain model:
- Jobs finish, none is lost between hosts, and each gives the same output wherever it ran.
- Jobs spread out, come back and go round outages, and hosts' reports to each other are true.
- A run with no moves shows no time gained or lost. A home whose jobs stay does what it would alone,
  if it has no guest, and keeps its jobs' times if it has `while busy`.
- Only real pauses and recalls are recorded, at the right times. A paused guest resumes or gets away
  to the right host, and its memory doesn't slow a reserved one.
- A recalled job comes home promptly unless it ends first, and picks the cheapest detour.
- The scenario is read correctly, starts and recalls come on time, the times and the report are
  right, and a seed repeats its report.

Any arithmetic, index, `require` or `where` that the compiler couldn't prove is checked at run time.

## Finding your way in the code

src/simulation.stet drives the hosts over src/network.stet. src/host.stet has a host's state and
names its parts, such as src/held.stet, which says where a paused or recalled job may go.

Each module's tests are beside it. src/runs has the random clubs, src/reports has scenarios with
their exact reports, and the scripts in test/ run the built program on large clubs. To check it all,
run `stet prove --thorough` and `stet test --thorough --scripts`.
