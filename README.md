# Processes Away From Home

Simulates a computer club whose mismatched workstations share long jobs. A job moves to a quieter
machine, while a deputy at its home handles its files, pipes and stop signal. It comes back when
calling home costs too much. The network loses, delays and repeats messages.

    stet build
    tmp/main examples/round-trip.club
    tmp/main examples/evening.club --seed 7

With no file, it reads standard input. `--seed` picks the network's luck. It exits with 1 for a
mistake in the scenario, 2 for a wrong option or a file that it can't read, and 3 if output was lost.
The first example prints:

    job primes
         0.000s  started at home on abacus
         1.532s  left for bolt, to save about 0.834s at a cost of 0.441s
         1.951s  arrived on bolt
        12.285s  left for abacus, to save about 0.546s at a cost of 0.441s
        12.702s  back home on abacus
        15.673s  finished
      output
      | all pages written

    file progress.txt on abacus
      | page 1500

    job     moves     took  with no moves  result
    primes      2  15.673s        63.003s  gained 47.330s
    total                                  gained 47.330s

    network: 103 messages sent, 0 duplicated, 2 lost

"With no moves" comes from a second run, in which every job stays at home. If a home never has a
guest and none of its jobs moves, they do just what they would with no other host, and are `even`.

## Scenarios

Write one statement on each line, and declare a name before you use it. A line that begins with `#`
is a comment. Settings in brackets are optional, and are shown with their defaults.

| Statement | Meaning |
|-|-|
| `host NAME [speed 100%] [memory 1024MB]` | A workstation |
| `network [latency 2ms] [jitter 0ms] [bandwidth 100MB/s] [loss 0%] [duplicates 0%]` | Every link |
| `link HOST HOST` and the same settings | How one link differs. It goes after `network` |
| `outage HOST HOST from TIME to TIME` | That link loses everything for a while |
| `reserve HOST from TIME to TIME` | Keeps the host for its own jobs, from the first time until just before the second |
| `reserve HOST while busy` | The same, whenever one of its own jobs is on it, computing or not |
| `reserve HOST always` | The same, for the whole run |
| `file HOST NAME TEXT` | Adds a line to a file before the run |
| `job NAME home HOST [start 0s] [memory 1MB]`, its steps, and `end` | A job |
| `stop JOB at TIME` | A stop signal, given at the job's home |
| `recall JOB at TIME` | Brings the job home to stay. It's given at the job's home, and only the earliest counts |

| Step | Meaning |
|-|-|
| `compute TIME` | Work that takes this long on an idle machine of speed 100% |
| `grow SIZE` | Takes more memory, which makes a move dearer |
| `write FILE TEXT`, `append FILE TEXT` | Replaces the file with one line, or adds one |
| `read FILE` | Reads the job's next line of the file. A `write` to the file, by any job, sends every job back to its first line |
| `send PIPE TEXT`, `receive PIPE` | Passes a line between jobs with the same home. `receive` waits |
| `print TEXT` | Adds a line to the job's output |
| `repeat N`, some steps, and `end` | A loop, which may be nested |

In a step's text, `$round` is the round of the innermost loop, from 1, and `$line` is the line that
the job last read or received. Numbers are whole. Times are in `ms`, `s`, `m` or `h`, up to a year,
and sizes in `MB` or `GB` (1000MB), up to 1000GB. Every host reports to every other twice a simulated
second, so a run's cost grows with its length and the square of the hosts. Twenty hosts over two and
a half hours take about four seconds.

## How the hosts behave

- **Relaying** (src/home.stet, src/relaying.stet). A job numbers its calls, and repeats each until
  it's answered, from wherever it is by then. Its deputy performs only the next number. At home
  nothing is lost, so a job asks just once, and a pipe's line goes straight to a reader there.
- **Choosing** (src/placement.stet, src/balancing.stet). A host adds up the time that a job would
  have saved on each peer, for as long as that peer has looked better, and expects as much again.
  Once that exceeds the cost of the transfer, it offers the job, and the peer checks the estimate
  against its real load. Coming home is a move like any other.
- **Moving** (src/transfers.stet). The sender freezes the process, and sends its image until that's
  acknowledged.
- **Outages** (src/silence.stet). A host is *cut off* from another if it has had no message from it
  in the last 2s, or none yet, and its reports say so. It accepts no job whose home it's cut off
  from. While its latest report shows that, only the home itself offers it such a job. If a job is
  waiting for an answer on a host that's cut off from its home, that call is expected to take as
  long again as the silence has lasted. That counts in the saving of a move to any host that can
  hear home. Silence doesn't move a job that's computing, and counts for nothing once home is heard.
- **Reservations** (src/reservations.stet, src/guests.stet). A *guest* is a job on a host that isn't
  its home. A host may have many reservations, and those that overlap or touch act as one. While
  it's reserved it accepts no guest, but takes in one that it had accepted. While its latest report
  says so, no host offers it a guest, and the time that each would have saved there is reset to
  nothing. Its guests get no processor time, and their memory doesn't slow it. When a job weighs its
  own home, guests don't count in the load if that's reserved or has `while busy`.
- **Pauses.** A guest on a reserved host carries on with its calls, and is *paused* once it has to
  compute. It's expected to stay paused as long again, so any move saves the length of the pause.
  Of the hosts that are worth their cost, home included, it picks the one where it would compute
  fastest, then the cheapest, then the first declared. Its travels show `paused on HOST`, and
  `resumed on HOST` if the reservation ends first.
- **Recalls** (src/recalls.stet). A recall shows as `recalled`, unless its job has already ended. A
  job that's at home then stays there, even if a peer has accepted it. Otherwise home tells every
  host, at once and then every 500ms until the job is back or has ended. A host that has heard gives
  the job no processor time, but lets it make calls. As with a pause, a move is taken to save the
  time since the host heard, or since the job was paused if it already was. The job leaves for home
  when the news comes again and that saving exceeds the cost, with no offer. So a small job on a
  good link is home in about half a second, and a large one in about twice the time of its move. One
  that has asked to exit isn't sent home.
- **Detours** (src/recalls.stet). A *detour* is a move to another host and then straight home, and
  its cost is the sum of those two moves' estimates. A recalled job takes one only if its host is
  cut off from home, or the detour costs less than going directly. It must also have been held for
  longer than the detour's whole cost. It picks the cheapest, then the first declared, whatever the
  speeds and loads. It's offered and accepted like any job, so reservations and silence rule a host
  out. Each move's line shows the time held as its saving, and that one move's cost. A host looks
  only two moves ahead, so it misses a quicker way home that takes three or more.

No host looks ahead at reservations, even its own. So a guest may arrive just as one starts, or
leave just before one ends. Neither a reservation nor a recall keeps a run going, or changes "with
no moves".

A short outage or a lossy link can look like a broken one, and so cause a needless move. A job still
waits out an outage if its host can reach no other that hears its home. And a job that's frozen for
a move waits until its image gets through, so an outage of that link can hold it for as long as it
lasts. The sender can't resume the job, since the image may have arrived.

These limits are by design too:
- A recall never overrides the rule that a move's saving exceeds its cost, so a large job sits idle
  for as long as its move will take before it leaves.
- A recall doesn't call off a move. A job that's frozen goes where it was sent, and then comes back.
  And a run may end with a recalled job away from home, if that's stuck on a pipe.
- No third host passes on a recall or a stop. A job computes on until its host hears from its home.
- Short pauses don't add up. A large guest may stay on a host that's reserved most of the time, if
  no one pause is longer than its move.
- An accepted guest counts in its host's load while it's on its way, however long that takes. So one
  of the host's own jobs may leave to avoid a guest that's still far off.
- A job may repeat a move that lost time.

src/simulation.stet drives the hosts over src/network.stet.

## What's proved, and what's only tested

The proofs say that certain things never happen. None says that a job gets anywhere, and none covers
a call that panics.

Proved of whole runs, for any scenario and seed, and at every step (src/simulation.stet,
src/whole_club.stet):
- A job never runs in two places.
- A job never goes past a call that its deputy hasn't performed, however it moves.

Proved of one host, for any event that it's given (`Host.handle` in src/host.stet):
- **Once and in order.** A call is performed only if it's the job's next, and its number is then
  used up. A write or an append changes just that file, as asked, a read gets the job's next line,
  and a print adds one line to its output. Nothing else changes a file. Each copy of the latest call
  gets the same answer, unless the job was stopped. A host sends a call only for a process that's
  making it, and only to that job's home.
- **Reading.** A write that's performed sets every job's position in that file to the start, and a
  read that finds a line adds one to its own job's. Nothing else changes a position, and none is
  past its file's end.
- **Stops.** A stop for a running job takes effect as its home is given it, and touches no other
  job's deputy. The job stays stopped, and its calls change no file, pipe or output.
- **Moves.** A job is sent only on a move that was weighed for that job, from this host to that one.
  The estimated saving is above the cost, and the cost is at least the time that the link needs to
  carry the job's memory as it leaves. A job that has asked to exit is taken to save no more than
  that one call: its usual time, or the length of home's silence if that's longer.
- **Outages.** Each offer names its job's real home. A host sends an acceptance only for the job
  that it has just been offered, and only if it is that home, or has had a message from it in the
  last 2s.
- **Reservations.** While a host is reserved, it accepts no guest, and its guests neither compute
  nor lose work. Once a pause has been recorded, a move's saving is just the length of that pause.
- **Recalls.** A running job's home notes its recall at once, and any other host does when the news
  comes. No host forgets it. From then on, the home starts no move of that job, and on any other
  host that has heard, the job neither computes nor loses work.
- **Detours.** A host that has heard of a job's recall sends it on a detour only if it has been held
  for longer than that detour's estimated cost, and the two links could have carried it in that
  time. Unless the host is cut off from the job's home, the estimate is also below that of going
  directly. A job that has asked to exit is excepted.
- **Pipes.** Each line is given out once, oldest first, and none is left in a pipe while a reader
  waits. It goes to the reader whose call reached home first. If that reader is at home by then, the
  line is sent to it there.
- **Keeping a process.** A host holds a process at the same call until that call is answered, the
  job is stopped, or it hears that the image has arrived. It acknowledges only an image that it has
  taken in, and announces only jobs that it has stopped.
- **Freezing.** A job that's frozen for a move neither computes nor loses work. Its image never
  changes, however often it's sent, and the job arrives with just the work that the image had left.

What's proved of a guest's work holds until it's stopped.

Also proved:
- A move is approved only if the job is estimated to compute faster there, or to call home sooner. A
  call that's waiting out a silence counts as taking at least that long. The one exception is a job
  whose own pause or recall its host has recorded, and no other is weighed as held. It's only tested
  that a host records no pause or recall that isn't real.
- An answer takes a process past just that call, and only ends it if it answers the exit.
- A home counts its jobs as done exactly when each has ended or waits on an empty pipe.

Only tested, by examples and by whole runs of random clubs on bad networks. Some are compared at
every step with a plain model (src/runs/sharing.tests), and a run fails if it outlasts a limit on
simulated time:
- That jobs finish: that calls and images are repeated until they get through, that no job is left
  without an answer, and that a stopped process goes away.
- That a job is never lost between hosts. Each host's part is proved, but not the parts together.
- That a job's calls are the ones in its script, with the right `$round` and `$line`, so that it
  gives the same output wherever it ran. The proofs follow a call by its number.
- That the simulation gives each start, and each stop or recall for a running job, to the job's home
  on time.
- That the estimates are near the truth, and use the right loads and the right link's settings.
- The offers, and that jobs spread out, come back and go round an outage. That includes what a
  report says of silence, which hosts are passed over for that, and when a silence counts.
- That a run with no moves shows no time gained or lost, and that a home with no guest and no moves
  has the times, output and files that it would have alone (src/runs/staying.tests).
- That with `while busy`, a host's own jobs take exactly their time "with no moves" if none moves.
- That a paused guest resumes or gets away, and where it goes. That pauses are recorded and shown at
  the right times, and that guests' memory doesn't count, which src/runs/owners.tests compares with a
  plain model. What a report says of a reservation, and what other hosts do about that.
- That news of a recall gets out, and that a recalled job comes home unless it ends first, how soon,
  and that it picks the cheapest detour. That a recall at home takes no messages.
- The scenario reader, the timing, the report, and that a seed repeats it.

Arithmetic and indexes that the compiler couldn't prove safe are checked at run time. So is each
plain `require` and `where` that it couldn't, such as that a job starts only once, and that a host
with a guest gets an event whenever a timed reservation begins or ends.
