// Makes the calls of the jobs that are running here. relaying.stet answers them at each job's home.
part of host

// When the open call was first sent from this host, and when to repeat it.
type Sent { first: Millis, again: Millis? }

// Sends each new call, and repeats those that are overdue, less often the longer they've waited.
// A call at home is sent only once, since neither it nor its answer can be lost. If it's held, the
// host's next alarm is in this same millisecond.
fn Host.send_calls(edit self, holds_own: Bool) {
  claim every packet in @outbox {
    (old @outbox).has(packet) or (packet.message is :call(_) and @is_current(packet))
  }

  claim every offer: Offer {
    if (old self).has_job_of(offer) { @has_job_of(offer) }
  }

  for edit resident in @residents {
    if resident.sent is some(sent) and not (sent.again is some(due) and due <= @now) { continue }
    call = resident.process.open_call() else continue
    home = resident.process.home
    if holds_own and home == @id { continue }
    @outbox.push(Packet { from: @id, to: home, message: :call(call) })

    first = resident.sent?.first else @now
    wait = @wiring.between(@id, home).retry_delay(@now - first)
    resident.sent = Sent { first, again: if home == @id { none } else { @now + wait } }
  }
}

fn Host.has_own_call_open(self) -> Bool {
  @residents.any(resident => resident.process.home == @id and resident.sent is not none)
}

fn Host.take_answer(edit self, job: JobId, number: Size, answer: Answer) {
  // Only the answer to its `exit` ends a process.
  claim every resident in old @residents {
    progress = progress_of(resident.process, resident.moves)
    @holds(progress)
      or (progress.job == job
        and progress.calls_answered == number
        and (resident.process.state is :calling(:exit)
          or @holds(Progress { ..progress, calls_answered: number + 1 })))
  }

  index = @find_resident(job) else return
  edit resident = @residents[index]
  if not resident.process.take_answer(number, answer) { return }
  resident.sent = none
  resident.habits.note_call()
  if resident.process.state is :exited { _ = @residents.remove(index) }
}
