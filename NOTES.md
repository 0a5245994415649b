# Notes

## Open questions
None.

## Rules that must always hold
1. Each of my job's file operations takes effect once, and in order, even across a move. So does any
   call that was waiting when the job moved round an outage.
2. My job moves only when its estimated saving exceeds the cost of the transfer, even if it's
   paused, recalled or going round an outage.
3. Once home has acknowledged my stop signal, my job writes to no file.
4. My job is never lost, and never runs on two machines at once.
5. A job that shares no file or pipe gives the same output, wherever it ran.
6. The same scenario and seed give the same report.
7. No job waits for ever for the answer to a call that its home has performed. One that waits for a
   pipe gets the line that's due to it, once, and carries on, however it has moved and however late
   or often the network delivers messages.
8. After a `write`, each job's next `read` of that file gives its first line.
9. No host accepts my job while it's cut off from my home.
10. While my machine is reserved, it accepts no guest, and no guest computes on it. A paused guest
    loses no work, and isn't left paused for ever.
11. If no job moves, the report shows no time gained or lost. If my machine has `while busy` and
    none of its own jobs moves, each takes exactly its time "with no moves". If none moves and it
    never has a guest, their times, output and files are just as they'd be with no other host,
    whether or not it's reserved.
12. Once my recalled job is at home, it never leaves.
13. A recalled job that's away comes home unless it ends first, even if messages are lost, and it
    loses no work. Once its host has heard of the recall, it does no more computing there.
14. My recalled job never sets out on a detour that costs more than it has already been held.
15. Only a job that's itself paused or recalled is weighed as held.
16. A job that's frozen for a move does no computing.

## Other rules

### Time and messages
- Computing jobs share a processor equally. If a host's jobs need n times its memory, it's n times
  slower, down to a millionth of speed 100%. A host never refuses a job for lack of memory.
- The clock ticks in whole milliseconds. Compute steps follow one another with no gap, but a call or
  a `grow` after one waits for the next tick.
- Every message takes 1ms on top of its link's delay, so a call at home takes 2ms.
- Only images take bandwidth, and they don't compete for it. A lost one is sent again whole.

### Files and pipes
- A job that's away repeats a call until it's answered, from wherever it is by then. At home it asks
  just once, and a pipe's line goes straight to it, even if it had asked from elsewhere.
- `read` gives an empty line if the file is missing or has no more lines. Each job keeps its own
  position in each file.
- Pipes have no size limit.
- Outside a loop, `$round` is 1. Before any read, `$line` is empty.

### Offers
- If several of a host's jobs could move, it offers the one whose saving most exceeds its cost.
  Coming home is a move like any other, unless the job is recalled.
- A job that isn't computing counts for less and less in its host's load.
- Hosts know each link's settings, but not its outages. They offer no job to a peer whose last
  report is over 2s old, and offer at most one every 500ms. An offer and its acceptance both have to
  get through, so on a link that loses 90% a job can take minutes to get away, or to get back.
- A host takes in a job that it has accepted, even if it's reserved or cut off from the job's home
  by then.
- Where a call home takes over 500ms, a job may move nearer while it waits for the answer. Once it
  has asked to exit it moves only for that, or to get round an outage, and is taken to save no more
  than that one call. Home may by then count it as finished.

### Outages
- A message of any kind ends a silence. A host's reports say which hosts it's cut off from, so its
  first ones name those that have yet to report. While the last to arrive shows it cut off from a
  job's home, only the home offers it that job.
- A waiting call is expected to take the length of the silence, or the usual time of a call from
  that host if that's longer. A move saves that, less the time of a call from the new host.
- Silence doesn't move a job that's computing, and counts for nothing once home is heard.

### Reservations and pauses
- A host may have many reservations. Those that overlap or touch act as one, and make one pause. One
  that begins and ends in the same millisecond, as when a job is stopped as it starts, makes none.
  But a host answers an offer, or makes a report, by what has reached it so far, even if one of its
  own jobs comes home later in that millisecond.
- While a host's latest report says that it's reserved, no host offers it a guest, and the time that
  each would have saved there is reset to nothing.
- When a job weighs its own home, guests don't count in the load if that's reserved or has `while
  busy`. Nor do those that it has accepted and still expects.
- A job that comes home after it has finished or been stopped doesn't make its home busy.
- A paused guest picks among the hosts that are worth their cost, home included. Of equally fast
  ones it takes the cheapest, and then the first declared.
- If a guest is paused or resumed between an offer and its acceptance, it's weighed as it then is.
- A guest whose stop is acknowledged during a pause has no line for resuming, even if the
  reservation ends before the news reaches it.

### Recalls and detours
- A recall has no line if its job has ended, or if it's due after the run's end. In one millisecond,
  it comes after starts and stops, and before messages. So it has no line if its job is stopped
  then, but has one if its job finishes then.
- A recall of a job that's at home takes no messages, and keeps it there even if a peer has accepted
  it. Otherwise home tells every host, at once and then every 500ms until the job is back or has
  ended.
- A recalled guest may still make calls. It gets no more lines for pausing or resuming once its host
  has heard, and its memory counts there until it leaves, unless the host is reserved.
- Each host counts the time held from when it heard of the recall itself, or from the start of the
  job's pause if it was already paused. Each weighs the job afresh, so a detour may lead to another.
- A recalled guest leaves for home as a copy of the news comes, with no offer. One that has asked to
  exit isn't sent home.
- A detour costs the sum of its two moves' estimates. Of equally cheap ones the job takes the first
  declared, whatever the speeds and loads. It's offered and accepted like any job, so reservations
  and silence rule a host out. Each move's line shows the time held as its saving, and that one
  move's cost.
- If news of a recall comes between a guest's offer and its acceptance, it goes to that host only if
  that's the detour that it would now pick.

### Endings
- A job has finished when its home hears that it has exited.
- A stopped process may run on, or even move, until the news reaches it. Home repeats that news
  every 500ms, to itself too. A stop after the job has ended does nothing, and a stop or a recall
  before its start is a mistake in the scenario.
- A run waits for a stuck job's stop, if that has one to come. Neither a reservation nor a recall
  keeps a run going, or changes the times "with no moves".
- A stuck or unfinished job's last line has the time at which the whole run ends.

### Scenarios and reports
- Speeds go from 1% to 10000%, loss and duplicates up to 99%, bandwidth up to 1000000MB/s, and a
  `repeat` up to a billion rounds. A script that would grow past 1000GB is refused.
- The report shows a tab as a space, and other control characters as U+FFFD.
