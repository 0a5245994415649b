# Notes

## Open questions
- **Is a stop final?** The spec names no signal that continues a job, and says that a stop prevents
  "any further" writes. So a stop ends the job for good.
- **Can a workstation crash?** The spec only calls the network unreliable. So messages are lost,
  delayed, repeated and cut off, but hosts keep running.
- **Can jobs with different homes share a pipe?** Here they can't. A pipe belongs to a home, as a
  file does, and its two ends may then move anywhere.
- **May a host read ahead in a job's script?** Here it may not, since a real one couldn't. It
  estimates from what the job has done, so a move can turn out to lose time.

## Rules that must always hold
1. Each of my job's file operations takes effect once, and in order, even across a move.
2. My job moves only when its estimated saving exceeds the cost of the transfer.
3. Once home has acknowledged my stop signal, my job writes to no file.
4. My job is never lost, and never runs on two machines at once.
5. A job that shares no file or pipe gives the same output, wherever it ran.
6. The same scenario and seed give the same report.
7. A job that waits for a pipe gets the line that's due to it, once, and carries on, however it has
   moved and however late or often the network delivers messages.
8. No job waits for ever for the answer to a call that its home has performed.

## Other rules
- Computing jobs share a processor equally. If a host's jobs need n times its memory, it's n times
  slower. A host never refuses a job for lack of memory.
- Each host judges by the moving job's time alone, so a guest can slow its new host's own jobs.
- If several of a host's jobs could move, it offers the one whose saving most exceeds its cost.
- Every message takes 1ms on top of its link's delay, so a call at home takes 2ms.
- Only images take bandwidth, and they don't compete for it. A lost one is sent again whole.
- A job that's frozen for a move stays frozen until its image gets through, even in a long outage.
- Hosts know each link's settings, but not its outages. They offer no job to a peer that has been
  silent for 2s, and offer at most one every 500ms. A job can still reach, by way of a third host,
  one that's cut off from its home. Its calls then wait for the outage to end.
- `read` gives an empty line if the file is missing or has no more lines. Each job keeps its own
  position in each file, and a `write` doesn't reset it.
- Pipes have no size limit. The reader that has waited longest gets the next line.
- A job that waits at home for a pipe gets its line as promptly as one that never left. One that's
  away may have to ask again, if the answer is lost or goes to a host that it has left.
- Outside a loop, `$round` is 1. Before any read, `$line` is empty.
- A job has finished when its home hears that it has exited.
- A stop also ends a job's prints and pipe messages. The process may run on, or even move, until
  the news reaches it. A stop after the job has finished does nothing, and one before its start is
  a mistake in the scenario.
- A run ends once each job has finished, been stopped, or is "stuck" on a pipe that no job is left
  to write. It also ends after two simulated years, and jobs that remain are "unfinished".
- Time gained or lost is only given, and totaled, for a job that finished in both runs.
- Speeds go from 1% to 10000%, loss and duplicates up to 99%, bandwidth up to 1000000MB/s, and a
  `repeat` up to a billion rounds. A script that would grow past 1000GB is refused.
- The report shows a tab as a space, and other control characters as U+FFFD.
