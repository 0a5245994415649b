// Spreads the news of a recall, and acts on it. held.stet says where the job may then go.
//
// A home never refuses a job that it has recalled, so its news stands in for an acceptance. That
// also shows that the link is working, and doesn't have to wait its turn among a host's offers.
part of host

// Only the first recall of a running job counts, whatever events this host is given.
fn Host.recall(edit self, job: JobId) {
  if not @home.is_running(job) or @recalls.has(job) { return }
  @note_recall(job)
  @announce_recalls([job])
}

// As with a stop, home tells every host, and does so again at each review until the job is back.
fn Host.announce_recalls(edit self, recalled: [JobId]) {
  away = recalled.filter(job => @home.is_running(job) and @find_resident(job) is none)
  if not away.is_empty() { @broadcast(:recalled(away)) }
}

// A host remembers the news even if it doesn't have the job, which may be on its way here.
fn Host.note_recall(edit self, job: JobId) {
  if not @recalls.has(job) { @recalls[job] = @now }
}

// Each copy of the news is another chance for the job to leave.
fn Host.take_recalls(edit self, jobs: [JobId]) {
  // A job that leaves is only frozen. This claim spares `Host.receive`'s proof a long search.
  claim every progress: Progress {
    if (old self).holds(progress) { @holds(progress) }
  }

  for job in jobs {
    @note_recall(job)
    resident = @residents[@find_resident(job) else continue]
    if @move_home(resident) is some(move) { @depart(move) }
  }
}
