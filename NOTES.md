# Notes

## Open questions
- **Is a stop final?** The spec names no signal that continues a job, and says that a stop prevents
  "any further" writes. So a stop ends the job for good.
- **Can a workstation crash?** The spec only calls the network unreliable. So messages are lost,
  delayed, repeated and cut off, but hosts keep running.
- **Can jobs with different homes share a pipe?** Here they can't. A pipe belongs to a home, as a
  file does, and its two ends may then move anywhere.
- **May a host read ahead in a job's script?** Here it may not, since a real one couldn't. It
  estimates from what the job has done, so a move can turn out to lose time.

## Rules that must always hold
1. Each of my job's file operations takes effect once, and in order, even across a move.
2. My job moves only when its estimated saving exceeds the cost of the transfer.
3. Once home has acknowledged my stop signal, my job writes to no file.
4. My job is never lost, and never runs on two machines at once.
5. A job that shares no file or pipe gives the same output, wherever it ran.
6. The same scenario and seed give the same report.
