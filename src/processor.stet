// Shares out a host's processor among the jobs that may compute there.
part of host

fn Resident.may_compute(
  self,
  host: HostId,
  is_reserved: Bool,
  recalls: Map<JobId, Millis>,
) -> Bool {
  if @process.home == host { return true }

  // This runs several times for each event, and most runs have no recalls to look through.
  not is_reserved and (recalls.is_empty() or not recalls.has(@process.job))
}

fn Host.work_rate(self, is_reserved: Bool) -> Work {
  var computing = 0, memory = 0
  for resident in @residents {
    if is_reserved and resident.process.home != @id { continue }
    memory += resident.process.memory
    if resident.process.state is not :computing(_) { continue }
    if resident.may_compute(@id, is_reserved, @recalls) { computing += 1 }
  }

  @machine.work_rate(Load { busy: computing * fully_busy, memory })
}

fn Host.compute_until(edit self, now: Millis) {
  claim @now == now
  claim @running_jobs() == (old self).running_jobs()
  claim @is_reserved_at(now) == (old self).is_reserved_at(now)
  claim every process: Process {
    if (old self).must_not_compute(process, old @now) { @runs(process) }
  }

  elapsed = now - @now
  if elapsed == 0 { return }
  is_reserved = @is_reserved()
  share = @work_rate(is_reserved) * elapsed
  for edit resident in @residents {
    may_compute = resident.may_compute(@id, is_reserved, @recalls)
    work = if may_compute { resident.process.compute(share) } else { 0 }
    resident.habits.note_time(elapsed, work)
  }

  @now = now
  @calendar.advance(now)
}
