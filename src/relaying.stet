// Acts for the jobs whose home this is: answers their calls, queues their readers and stops them.
part of host

// A call that's waiting for a pipe, and the host that its latest copy came from. Copies can arrive
// out of order, so the job may have left that host.
type Parked { call: Call, caller: HostId }

// The pipe that one of this home's jobs is waiting for.
pub fn Host.awaited_pipe(self, job: JobId) -> Text? {
  parked = try @parked.first_where(parked => parked.call.job == job)
  if parked.call.request is :receive(pipe) { pipe } else { none }
}

// True if each of this home's jobs has ended, or is waiting for a pipe.
pub fn Host.has_nothing_to_expect(self) -> Bool {
  claim result
    == every job, deputy in @home.deputies { deputy.status is not :running or @is_waiting(job) }

  spec running = @home.deputies.entry_list().filter(each => each.value.status is :running)
  proof pigeonhole(@parked, parked => parked.call.job, running.map(each => each.key))
  prove if running.all(each => @parked.any(parked => parked.call.job == each.key)) {
    running.size <= @parked.size
  } by {
    pigeonhole(running, each => each.key, @parked.map(parked => parked.call.job))
  }

  @home.deputies.count((_, deputy) => deputy.status is :running) == @parked.size
}

fn Host.serve(edit self, call: Call, caller: HostId) {
  claim @home.follows(old @home, call)
  claim if @home.owes_answer(call) { has_answer(@outbox, caller, call) }
  claim changes_pipes(call, (old self).reader_for(call), old @home, @home)
  claim (old self).is_passed_on(call, @outbox)
  claim if (old @home).must_wait(call) { @is_waiting(call.job) }

  match @home.serve(call, @now) {
    :answered(answer) => {
      @parked.retain(parked => parked.call.job != call.job or parked.call.number != call.number)
      prove if (old @home).is_due(call) { @parked == others_waiting(old @parked, call.job) }
      woken = if call.request is :send(pipe, _) {
        wake_reader(edit @home, edit @parked, pipe, @now)
      } else {
        none
      }

      proof stricter_filter_wins(
        old @parked,
        parked => parked.call.job != call.job or parked.call.number != call.number,
        parked => @home.must_wait(parked.call),
      )
      prove @parked == (old @parked).filter(parked => @home.must_wait(parked.call))
      @send(caller, :answer(call.job, call.number, answer))
      prove has_answer(@outbox, caller, call)  // This makes the proof much quicker.
      if woken is some((reader, line)) { @answer_reader(reader, line) }
    }
    :waiting => @park(call, caller)
    :ignored => {}
  }
}

// A call that's repeated keeps its place in the line, but it may now come from another host.
fn Host.park(edit self, call: Call, caller: HostId) {
  proved require @home.must_wait(call)

  if edit @parked.first_where(parked => parked.call.job == call.job) is some(parked) {
    parked.caller = caller
  } else {
    @parked.push(Parked { call, caller })
  }
}

// The job that has waited longest gets the message. This can't be a method, since Host's claims
// don't hold until it returns.
fn wake_reader(
  edit own: Home,
  edit queue: List<Parked>,
  pipe: Text,
  now: Millis,
) -> (Parked, Answer)? {
  proved require queue.all_distinct(parked => parked.call.job)
  proved require every parked in queue {
    own.must_wait(parked.call)
      or (own.is_due(parked.call)
        and parked.call.request == :receive(pipe)
        and own.in_pipe(pipe).size == 1)
  }

  claim queue.all_distinct(parked => parked.call.job)
    and every parked in queue { own.must_wait(parked.call) }
  claim queue == (old queue).filter(parked => own.must_wait(parked.call))
  claim own.has_same_files(old own)
  claim if (old queue).first_where(parked => parked.call.request == :receive(pipe)) is some(first)
      and (old own).in_pipe(pipe).first() is some(line) {
    result is some((reader, answer))
      and reader == first
      and answer == :line(line)
      and own.is_running(reader.call.job)
      and own.has_answered(reader.call.job, reader.call.number, answer)
      and own.differs_only_in(old own, reader.call.job, reader.call.job)
      and every name: Text {
        own.in_pipe(name) == pipe_after(:receive(pipe), name, (old own).in_pipe(name))
      }
  } else {
    result is none and identical(own, old own)
  }

  index = try queue.find_where(parked => parked.call.request == :receive(pipe))
  :answered(answer) = own.serve(queue[index].call, now) else return none  // The send was a repeat.
  (queue.remove(index), answer)
}

// A reader that's here won't ask again, so its answer mustn't go to a host that it has left.
fn Host.answer_reader(edit self, reader: Parked, answer: Answer) {
  proved require @home.stands_by(reader.call.job, reader.call.number, answer)
  claim identical(@outbox, old @outbox + [@answer_for(reader, answer)])

  is_here = @find_resident(reader.call.job) is not none
  to = if is_here { @id } else { reader.caller }
  @send(to, :answer(reader.call.job, reader.call.number, answer))
}

// The deputy shuts the job out at once. The process may run on for a while, but to no effect.
fn Host.stop(edit self, job: JobId) {
  claim if (old @home).is_running(job) { @home.is_stopped(job) }
  claim @home.differs_only_in(old @home, job, job)

  // A job that has finished may still be waiting to hear so.
  if not @home.is_running(job) { return }
  @home.stop(job, @now)
  @parked.retain(parked => parked.call.job != job)
  @announce_stops()
}

// Home can't know where a process is, and it may even be on its way back. So it tells every host,
// and does so again at each review.
fn Host.announce_stops(edit self) {
  jobs = @home.deputies.keys().filter(job => @home.is_stopped(job))
  if jobs.is_empty() { return }
  @discard(jobs)
  @broadcast(:stopped(jobs))
}

spec fn Host.is_waiting(self, job: JobId) -> Bool { @parked.any(parked => parked.call.job == job) }

spec fn calls_of(queue: [Parked]) -> [Call] { queue.map(parked => parked.call) }

// True if the readers from `before` that still have to wait are at the front of `after`, in order.
spec fn keeps_turns(before: [Parked], after: [Parked], own: Home) -> Bool {
  calls_of(before.filter(parked => own.must_wait(parked.call))).is_prefix_of(calls_of(after))
}

spec fn has_answer(packets: [Packet<Message>], to: HostId, call: Call) -> Bool {
  any packet in packets {
    packet.to == to
      and packet.message is :answer(job, number, _)
      and job == call.job
      and number == call.number
  }
}

// If the call is a `send` that's due, this is the reader that has waited longest for its pipe.
spec fn Host.reader_for(self, call: Call) -> Parked? {
  if not @home.is_due(call) { return none }
  :send(pipe, _) = call.request else return none
  others_waiting(@parked, call.job).first_where(parked => parked.call.request == :receive(pipe))
}

// What a call does to the pipes, and to other jobs. A line that a reader takes isn't also kept.
spec fn changes_pipes(call: Call, reader: Parked?, before: Home, after: Home) -> Bool {
  if reader is some(woken) {
    after.differs_only_in(before, call.job, woken.call.job)
      and after.owes_answer(woken.call)
      and every name: Text { after.in_pipe(name) == before.in_pipe(name) }
  } else {
    after.differs_only_in(before, call.job, call.job)
      and (not before.is_due(call) or every name: Text {
        after.in_pipe(name) == pipe_after(call.request, name, before.in_pipe(name))
      })
  }
}

// True if the packets give the call's line to its reader, if it has one.
spec fn Host.is_passed_on(self, call: Call, packets: [Packet<Message>]) -> Bool {
  :send(_, line) = call.request else return true
  reader = @reader_for(call) else return true
  packets.has(@answer_for(reader, :line(line)))
}

// A reader that's running here is answered here.
spec fn Host.answer_for(self, reader: Parked, answer: Answer) -> Packet<Message> {
  is_here = @running_jobs().has(reader.call.job)
  message = Message.answer(reader.call.job, reader.call.number, answer)
  Packet { from: @id, to: if is_here { @id } else { reader.caller }, message }
}

spec fn others_waiting(queue: [Parked], job: JobId) -> [Parked] {
  queue.filter(parked => parked.call.job != job)
}

// A filter does nothing if a stricter one follows it.
proof fn stricter_filter_wins(
  queue: [Parked],
  loose: fn(Parked) -> Bool,
  strict: fn(Parked) -> Bool,
) {
  require every parked in queue { loose(parked) or not strict(parked) }
  claim queue.filter(loose).filter(strict) == queue.filter(strict)

  if queue.size > 0 { stricter_filter_wins(queue[..queue.size - 1], loose, strict) }
}
