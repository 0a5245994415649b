// Makes the calls of the jobs that are running here. relaying.stet answers them at each job's home.
part of host

// When the open call was first sent from this host, and when to repeat it.
type Sent { first: Millis, again: Millis? }

// Sends each new call, and repeats those that are overdue, less often the longer they've waited.
// A call at home is sent only once, since neither it nor its answer can be lost.
fn Host.send_calls(edit self, source: Source) {
  claim every packet in @outbox {
    (old @outbox).has(packet) or (packet.message is :call(_) and @is_current(packet))
  }

  claim every offer: Offer {
    if (old self).has_job_of(offer) { @has_job_of(offer) }
  }

  defers_own = @defers_own_calls(source)
  for edit resident in @residents {
    if resident.sent is some(sent) and not (sent.again is some(due) and due <= @now) { continue }
    call = resident.process.open_call() else continue
    home = resident.process.home
    if defers_own and home == @id { continue }
    @outbox.push(Packet { from: @id, to: home, message: :call(call) })

    first = resident.sent?.first else @now
    wait = @wiring.between(@id, home).retry_delay(@now - first)
    resident.sent = Sent { first, again: if home == @id { none } else { @now + wait } }
  }
}

fn Host.take_answer(edit self, job: JobId, number: Size, answer: Answer) {
  // Only the answer to its `exit` ends a process.
  claim every resident in old @residents {
    progress = progress_of(resident.process, resident.moves)
    @holds(progress)
      or (progress.job == job
        and progress.calls_answered == number
        and (resident.process.state is :calling(:exit)
          or @holds(Progress { ..progress, calls_answered: number + 1 })))
  }

  index = @find_resident(job) else return
  edit resident = @residents[index]
  if not resident.process.take_answer(number, answer) { return }
  resident.sent = none
  resident.habits.note_call()
  if resident.process.state is :exited { _ = @residents.remove(index) }
}

// The order of a home's own calls
//
// A home's own jobs have to call in the order that they would with no peers and no recalls, as in
// the run with no moves. That order decides who gets a pipe's line, and how a file's lines fall.
//
// Say that in one millisecond x gets an answer and calls again, and y stops computing and calls.
// On a lone host the answer is the first event, and both calls go out after it, x's first if x is
// the earlier resident. But any event brings y up to its call, so a peer's message or a recall that
// came before the answer would send y's ahead. Such an event leaves the host's own calls for a
// later one, and `next_send` makes sure that there is one in the same millisecond.

// Where an event comes from. A lone host has only `local` ones.
type Source = local | peer | recall

fn Host.source_of(self, event: Event) -> Source {
  match event {
    :message(from, _) => if from == @id { :local } else { :peer }
    :recall(_) => :recall
    :start(_) | :stop(_) | :alarm => :local
  }
}

fn Host.defers_own_calls(self, source: Source) -> Bool {
  match source {
    :local => false
    :recall => true

    // Unless one of its own jobs has a call open, no answer can be on its way.
    :peer => @residents.any(resident => resident.process.home == @id and resident.sent is not none)
  }
}

// When the job's call has to be sent, or sent again. One that's still unsent has been deferred.
fn Resident.next_send(self, now: Millis) -> Millis? {
  if @sent is none and @process.state is :calling(_) { return now }
  (try @sent).again
}
