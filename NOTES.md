# Notes

## Open questions
None.

The owner has decided these:
- **A stop is final.** No signal continues a job.
- **Hosts don't crash.** Messages are lost, delayed, repeated and cut off, but hosts keep running.
- **A pipe belongs to one home,** as a file does. Its two ends may then move anywhere.
- **No host reads ahead in a script.** It estimates from what the job has done, so a move can turn
  out to lose time.
- **A guest may slow a host's own jobs,** unless the host is reserved, since a host judges by the
  moving job's time alone.
- **A job that's frozen for a move waits until its image gets through.** The move isn't called off.
- **A recall never overrides rule 2.** Nor does it call off a move, or keep a run going.
- **No third host passes on a recall or a stop.**
- **Short pauses don't add up.**
- **An accepted guest counts in its host's load while it's on its way.**
- **A job may repeat a move that lost time.**

## Rules that must always hold
1. Each of my job's file operations takes effect once, and in order, even across a move.
2. My job moves only when its estimated saving exceeds the cost of the transfer.
3. Once home has acknowledged my stop signal, my job writes to no file.
4. My job is never lost, and never runs on two machines at once.
5. A job that shares no file or pipe gives the same output, wherever it ran.
6. The same scenario and seed give the same report.
7. A job that waits for a pipe gets the line that's due to it, once, and carries on, however it has
   moved and however late or often the network delivers messages.
8. No job waits for ever for the answer to a call that its home has performed.
9. After a `write`, each job's next `read` of that file gives its first line.
10. No host accepts my job while it's cut off from my home.
11. A move round an outage still saves more than it costs, by its estimate, and the call that was
    waiting takes effect once.
12. While my machine is reserved, it accepts no guest, and no guest computes on it.
13. With `while busy`, if none of my machine's own jobs moves, each takes exactly its time "with no
    moves".
14. A paused guest loses no work, isn't left paused for ever, and moves only when its estimated
    saving exceeds the cost.
15. Once my recalled job is at home, it never leaves.
16. A recalled job that's away comes home unless it ends first, even if messages are lost, and it
    loses no work. Once its host has heard of the recall, it does no more computing there.
17. If no job moves, the report shows no time gained or lost. If my machine never has a guest and
    none of its jobs moves, their times, output and files are just as they'd be with no other host,
    whether or not it's reserved.
18. My recalled job never sets out on a detour that costs more than it has already been held.
19. Only a job that's itself paused or recalled is weighed as held.
20. A job that's frozen for a move does no computing.

## Other rules
- Computing jobs share a processor equally. If a host's jobs need n times its memory, it's n times
  slower, down to a millionth of speed 100%. A host never refuses a job for lack of memory.
- The clock ticks in whole milliseconds. Compute steps follow one another with no gap, but a call or
  a `grow` after one waits for the next tick.
- If several of a host's jobs could move, it offers the one whose saving most exceeds its cost.
- Every message takes 1ms on top of its link's delay, so a call at home takes 2ms.
- Only images take bandwidth, and they don't compete for it. A lost one is sent again whole.
- Hosts know each link's settings, but not its outages. They offer no job to a peer whose last
  report is over 2s old, and offer at most one every 500ms, even in an outage. An offer and its
  acceptance both have to get through, so on a link that loses 90% a job can take minutes to get
  away, or to get back.
- Where a call home takes over 500ms, a job may move nearer while it waits for the answer. Once it
  has asked to exit it moves only for that, or to get round an outage, though home may by then count
  it as finished.
- A host isn't cut off until more than 2s after the last message, of any kind. Its "latest" report
  is the last to arrive. Its first reports show it cut off from hosts that have yet to report.
- A host takes in a job that it has accepted, even if it's cut off from the job's home by then.
- A waiting call is expected to take the length of the silence, or the usual time of a call from
  that host if that's longer. A move saves that, less the time of a call from the new host.
- Reservations that touch make one pause. One that begins and ends in the same millisecond, as when a
  job is stopped as it starts, makes none. But a host answers an offer, or makes a report, by what
  has reached it so far, even if one of its own jobs comes home later in that millisecond.
- A job that comes home after it has finished or been stopped doesn't make its home busy.
- A guest is "stopped while paused" if its home acknowledges the stop during the pause. It then has
  no line for resuming, even if the reservation ends before the news reaches it.
- If a guest is paused or resumed between an offer and its acceptance, it's weighed as it then is.
- A paused guest counts for less and less in its host's load, like any job that isn't computing.
- Where guests don't count in a home's load, nor do those that it has accepted and still expects.
- In one millisecond, a recall comes after starts and stops, and before messages. So it has no line
  if its job is stopped then, but has one if its job finishes then.
- Each host on a recalled job's way weighs it afresh, and counts the time held from when it heard of
  the recall itself. So a detour may lead to another. A host that hasn't heard treats the job as
  any other guest.
- If news of a recall comes between a guest's offer and its acceptance, it goes to that host only
  if that's the detour that it would now pick.
- Once its host has heard of its recall, a guest gets no more lines for pausing or resuming. Its
  memory counts there until it leaves, unless the host is reserved.
- A recall that's due after the run's end has no line.
- `read` gives an empty line if the file is missing or has no more lines. Each job keeps its own
  position in each file.
- Pipes have no size limit. The reader whose call reached home first gets the next line.
- A job that waits at home for a pipe gets its line as promptly as one that never left. One that's
  away may have to ask again, if the answer is lost or goes to a host that it has left.
- Outside a loop, `$round` is 1. Before any read, `$line` is empty.
- A job has finished when its home hears that it has exited.
- A stop also ends a job's prints and pipe messages. The process may run on, or even move, until
  the news reaches it. Home repeats that news every 500ms, to itself too. A stop after the job has
  ended does nothing, and one before its start is a mistake in the scenario.
- A run ends once each job has finished, been stopped, or is "stuck" on a pipe that no job is left
  to write. It waits for a stuck job's stop, if that has one to come. It also ends after two
  simulated years, and jobs that remain are "unfinished". Such a job's last line, or a stuck one's,
  has the time at which the whole run ends.
- Time gained or lost is only given, and totaled, for a job that finished in both runs.
- Speeds go from 1% to 10000%, loss and duplicates up to 99%, bandwidth up to 1000000MB/s, and a
  `repeat` up to a billion rounds. A script that would grow past 1000GB is refused.
- The report shows a tab as a space, and other control characters as U+FFFD.
