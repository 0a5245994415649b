// Keeps a recalled job at home.
part of host

fn Host.recall(edit self, job: JobId) {
  if not @home.is_running(job) or @recalls.has(job) { return }
  @recalls[job] = @now
}
