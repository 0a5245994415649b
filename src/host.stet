// The rules that each workstation follows. A host knows only its own state and the events that it's
// given, and all that it can do is send packets.
part balancing, calls, custody, guests, held, processor
part recalls, relaying, silence, transfers, whole_club

import ./habits { Habits }
import ./home { Answer, Call, Files, Home, pipe_after }
import ./links { Wiring }
import ./machine { Load, Machine, fully_busy }
import ./network { Packet }
import ./placement { Activity, Move, Prospect, Site }
import ./process { Process }
import ./reservations { Calendar, Reservations }
import ./units { HostId, JobId, Megabytes, Millis, Work }

// A job at home calls its deputy by the same messages as one that's away.
pub type Message =
  | call(Call)
  | answer(job: JobId, number: Size, Answer)
  | stopped(List<JobId>)
  | recalled(List<JobId>)  // asks for these jobs to be sent home
  | report(Report)
  | offer(Offer)
  | accept(JobId, Report)
  | coming(Trip, Megabytes)  // renews a booking during a long transfer
  | image(Box<Image>)        // It's boxed, since it would make every other message as large.
  | arrived(Trip)

pub type Event =
  | start(Process)
  | stop(JobId)
  | recall(JobId)
  | message(from: HostId, Message)
  | alarm

// A process that's running here, and what this host keeps about it.
type Resident { process: Process, moves: Size = 0, sent: Sent? = none, habits: Habits = Habits() }

pub type Host {
  pub readonly id: HostId,
  pub readonly home: Home,
  pub readonly departures: List<Departure> = [],
  pub readonly arrivals: Map<Trip, Millis> = Map(),
  pub readonly pauses: Map<Trip, List<Pause>> = Map(),  // by the trip that brought each guest
  pub readonly recalls: Map<JobId, Millis> = Map(),     // when this host first heard of each
  machine: Machine,
  wiring: Wiring,
  now: Millis = 0,
  calendar: Calendar,
  residents: List<Resident> = [],
  leaving: List<Leaving> = [],
  parked: List<Parked> = [],
  outbox: List<Packet<Message>> = [],
  last_message: Map<HostId, Millis> = Map(),  // when each host was last heard from

  // A host has no peers and no reviews until it joins a club.
  peers: List<HostId> = [],
  next_review: Millis? = none,
  heard: Map<HostId, Heard> = Map(),
  expected: List<Booking> = [],
  offer: OpenOffer? = none,
}
  claim @calendar.now == @now
  claim every method {
    identical(@calendar.reservations, (old @calendar).reservations)
  }

  // No line is left in a pipe while a reader waits for it, and no job waits in two places.
  claim every parked in @parked { @home.must_wait(parked.call) }
  claim @parked.all_distinct(parked => parked.call.job)

  // No reader loses its place in the line, and none jumps it.
  claim every method { keeps_turns(old @parked, @parked, @home) }

  // Each process that comes here runs as one copy, and is passed on at most once.
  claim every resident in @residents {
    @has_received(resident.process.job, resident.moves)
      and not @has_sent(resident.process.job, resident.moves + 1)
  }
  claim @residents.all_distinct(resident => (resident.process.job, resident.moves))
  claim every departure in @departures {
    @has_received(departure.trip.job, departure.trip.number - 1)
  }
  claim @departures.all_distinct(departure => departure.trip)

  // What's waiting to be sent is true, and each image's move is worth its cost.
  claim every leaving in @leaving { @has_approved(leaving.image) }
  claim every packet in @outbox { @may_send(packet) }

  // Only a message or a stop makes a host give up a process, or take it past a call.
  claim every method except [handle, receive, take_answer, discard] {
    every progress: Progress {
      if (old self).holds(progress) { @holds(progress) or @home.is_stopped(progress.job) }
    }
  }

  // Only time changes a process that has computing to do, and only a message or a stop drops it.
  claim every method except [handle, compute_until, receive, discard] {
    every process: Process {
      if process.state is :computing(_) and (old self).keeps(process) {
        @keeps(process) or @home.is_stopped(process.job)
      }
    }
  }

  // Only an event gives a host a process, or takes one further.
  claim every method except [handle, receive, take_answer, admit] {
    every progress: Progress {
      if @holds(progress) { (old self).holds(progress) }
    }
  }

  // Calls and images are sent last, when the event has had its effect on the processes.
  claim every method except [handle, send_calls, send_images] {
    every packet in @outbox {
      (old @outbox).has(packet) or packet.message is not :call(_) | :image(_)
    }
  }

  // Only a review makes an offer.
  claim every method except [handle, review, make_offer] {
    every packet in @outbox { (old @outbox).has(packet) or packet.message is not :offer(_) }
  }

  // Only an offer leads to an acceptance.
  claim every method except [handle, receive, consider] {
    every packet in @outbox {
      (old @outbox).has(packet) or packet.message is not :accept(_, _)
    }
  }

  // Neither a departure nor a packet is taken back.
  claim every method { (old @departures).is_prefix_of(@departures) }
  claim every method except [handle] { (old @outbox).is_prefix_of(@outbox) }

  // A recall is never forgotten, and a home never freezes a job that it has recalled.
  claim every method {
    every job, _ in old @recalls { @recalls.has(job) }
  }

  claim every method {
    every leaving in @leaving {
      if leaving.image.process.home == @id and (old @recalls).has(leaving.image.process.job) {
        any earlier in old @leaving { identical(earlier.image, leaving.image) }
      }
    }
  }

  // A frozen job does no computing. Its image stays just as it was when the job left.
  claim every method {
    every leaving in @leaving {
      if (old self).has_sent(leaving.image.process.job, leaving.image.number) {
        any earlier in old @leaving { identical(earlier.image, leaving.image) }
      }
    }
  }

  // Only a start adds a deputy.
  claim every method except [handle] {
    every job, _ in @home.deputies { (old @home).deputies.has(job) }
  }

  // A call's number that's used up never comes round again.
  claim every method {
    every job, deputy in old @home.deputies {
      @home.next_call(job) is some(next) and next >= deputy.next_call
    }
  }

  // Nothing that a host does revives a stopped job, or performs another of its calls.
  claim every method {
    every job: JobId {
      if (old @home).is_stopped(job) {
        identical(@home.deputies.get(job), (old @home).deputies.get(job))
      }
    }
  }

spec fn Host.may_send(self, packet: Packet<Message>) -> Bool {
  packet.from == @id and match packet.message {
    :answer(job, number, answer) => @home.stands_by(job, number, answer)
    :image(image) => @has_approved(image)
      and packet.to == image.move.to
      and packet.megabytes == image.process.memory
    :arrived(trip) => @arrivals.has(trip)
    :stopped(jobs) => every job in jobs { @home.is_stopped(job) }
    else => true
  }
}

pub spec fn Host.is_between_events(self) -> Bool { @outbox.is_empty() }

pub fn Host.new(
  id: HostId,
  machine: Machine,
  take wiring: Wiring,
  take files: Files,
  take reservations: Reservations = Reservations {},
) -> Host {
  Host { id, machine, wiring, home: Home(files), calendar: Calendar(reservations) }
}

// Returns the packets to send. The caller has to give the host an event by its `next_alarm`.
pub fn Host.handle(edit self, now: Millis, take event: Event) -> List<Packet<Message>> {
  require now >= @now
  require not @skips_change(now)
  proved require @is_between_events()
  claim @is_between_events()

  // Only a call changes a file, and only when it's due. No call from a stopped job is ever due.
  claim match old event {
    :message(_, :call(call)) => @home.follows(old @home, call)
    :start(process) => @home.changes_only_deputy(process.job, old @home)
    :stop(job) => @home.changes_only_deputy(job, old @home)
    :recall(_) | :message(_, _) | :alarm => identical(@home, old @home)
  }

  // A stop takes effect as it's given, and from then on that job's calls change nothing.
  claim if old event is :stop(job) and (old @home).is_running(job) { @home.is_stopped(job) }
  claim if old event is :message(_, :call(call)) and (old @home).is_stopped(call.job) {
    identical(@home, old @home)
  }

  // A recall takes effect as it's given, and on another host as the news comes.
  claim if old event is :recall(job) and (old @home).is_running(job) { @recalls.has(job) }
  claim if old event is :message(_, :recalled(jobs)) {
    every job in jobs { @recalls.has(job) }
  }

  // A host says nothing that's untrue, and sends no image unless its move is worth its cost.
  claim every packet in result { @may_send(packet) }

  // A call is sent only for a process that's making it, and only to that job's home. An offer names
  // the real home of a job that's here.
  claim every packet in result { @is_current(packet) }

  // A host accepts no job while it's cut off from that job's home.
  claim every packet in result {
    packet.message is not :accept(_, _)
      or (old event is :message(_, message) and @may_accept(message, packet))
  }

  // Nor does it accept a guest while it's reserved.
  claim if old event is :message(_, message) and (old self).must_decline(message, now) {
    every packet in result { packet.message is not :accept(_, _) }
  }

  // It judges those by the real time, and by when each host's last message really came.
  claim @now == now and every other: HostId {
    is_sender = old event is :message(from, _) and from == other
    @last_message.get(other) == if is_sender { some(now) } else { (old @last_message).get(other) }
  }

  // If it was reserved at any time since the last event, each guest that has computing to do is
  // just as it was, here or frozen for a move, unless it has been stopped. So is one whose recall
  // it had heard of.
  claim every time in old @now..now {
    every process: Process {
      if (old self).must_not_compute(process, time) {
        @keeps(process)
          or @home.is_stopped(process.job)
          or (old event is :message(_, :stopped(jobs)) and jobs.has(process.job))
      }
    }
  }

  // Each copy of a job's latest call is answered, once that has been performed.
  claim if old event is :message(from, :call(call)) and @home.owes_answer(call) {
    has_answer(result, from, call)
  }

  claim if old event is :message(_, :call(call)) and (old @home).must_wait(call) {
    @is_waiting(call.job)
  }

  // A line that's sent goes to the reader that has waited longest, or else stays in its pipe.
  claim if old event is :message(_, :call(call)) {
    changes_pipes(call, (old self).reader_for(call), old @home, @home)
  }

  claim if old event is :message(_, :call(call)) { (old self).is_passed_on(call, result) }

  // A process is kept at the same call until it's answered, stopped or known to have arrived.
  claim every progress: Progress {
    if (old self).holds(progress) {
      @holds(progress)
        or @home.is_stopped(progress.job)
        or (old event is :message(_, message) and message.releases(progress))
    }
  }

  // A job comes here only by its start or its image, and is then taken in.
  claim match old event {
    :message(_, message) => @has_taken_in(message, old @arrivals)
    :start(process) => @holds(progress_of(process, 0)) and identical(@arrivals, old @arrivals)
    :stop(_) | :recall(_) | :alarm => identical(@arrivals, old @arrivals)
  }

  // A job arrives with just the work that its image had left to do.
  claim if old event is :message(_, :image(image))
      and not (old @arrivals).has(image.trip())
      and image.process.state is :computing(_) {
    @keeps(image.process) or @home.is_stopped(image.process.job)
  }

  // No process appears, or gets further, unless the event accounts for it.
  claim every progress: Progress {
    if @holds(progress) and not (old self).holds(progress) {
      match old event {
        :message(_, message) => message.brings(progress)
        :start(process) => progress == progress_of(process, 0)
        :stop(_) | :recall(_) | :alarm => false
      }
    }
  }

  claim every job, _ in @home.deputies {
    (old @home).deputies.has(job) or (old event is :start(process) and process.job == job)
  }

  source = @source_of(event)
  @compute_until(now)

  // The time that has passed may have begun or ended a pause, and the event may weigh that guest.
  @note_pauses()
  match take event {
    :start(process) => {
      @home.add_deputy(process.job)
      @residents.push(Resident { process })
    }
    :stop(job) => @stop(job)
    :recall(job) => @recall(job)
    :message(from, message) => {
      @last_message[from] = now
      @receive(from, message)
    }
    :alarm => {}
  }

  // The event may itself begin or end one, as when a guest arrives or an owner's job starts.
  @note_pauses()

  // This step makes the proof quicker, since what follows only adds to the outbox.
  prove if old event is :message(_, :call(call)) { (old self).is_passed_on(call, @outbox) }

  if @next_review is some(due) and due <= now {
    @announce_stops()
    @announce_recalls(@recalls.keys())
    @review()
  }

  @send_calls(source)
  @send_images()
  replace(edit @outbox, [])
}

pub fn Host.next_alarm(self) -> Millis? {
  is_reserved = @is_reserved()
  rate = @work_rate(is_reserved)
  var alarms = @residents.filter_map(resident => {
    if resident.process.state is :computing(left)
        and resident.may_compute(@id, is_reserved, @recalls) {
      return @now + left.ceil_div(rate)
    }

    resident.next_send(@now)
  })

  for leaving in @leaving { alarms.push(leaving.send_at) }
  if @next_review is some(due) { alarms.push(due) }
  if @calendar.next_change() is some(change) { alarms.push(change) }
  alarms.min()
}

// The jobs that are running here. One that's frozen for a move isn't running anywhere.
pub fn Host.running_jobs(self) -> List<JobId> { @residents.map(resident => resident.process.job) }

fn Host.send(edit self, to: HostId, take message: Message) {
  proved require @may_send(Packet { from: @id, to, message })
  proved require message is not :call(_) | :image(_) | :offer(_) | :accept(_, _)

  @outbox.push(Packet { from: @id, to, message })
}

fn Host.broadcast(edit self, message: Message) {
  proved require message is :report(_) | :recalled(_)
    or (message is :stopped(jobs) and every job in jobs { @home.is_stopped(job) })

  for to in @peers { @outbox.push(Packet { from: @id, to, message }) }
}

fn Host.receive(edit self, from: HostId, take message: Message) {
  claim if old message is :call(call) {
    @home.follows(old @home, call)
      and changes_pipes(call, (old self).reader_for(call), old @home, @home)
      and (old self).is_passed_on(call, @outbox)
      and (not @home.owes_answer(call) or has_answer(@outbox, from, call))
      and (not (old @home).must_wait(call) or @is_waiting(call.job))
  } else {
    identical(@home, old @home)
  }

  claim every progress: Progress {
    if (old self).holds(progress) { @holds(progress) or (old message).releases(progress) }
  }

  claim every progress: Progress {
    if @holds(progress) { (old self).holds(progress) or (old message).brings(progress) }
  }

  claim every process: Process {
    if process.state is :computing(_) and (old self).runs(process) {
      @keeps(process)
        or @home.is_stopped(process.job)
        or (old message is :stopped(jobs) and jobs.has(process.job))
    }
  }

  claim if old message is :recalled(jobs) {
    every job in jobs { @recalls.has(job) }
  }

  claim @has_taken_in(old message, old @arrivals)
  claim if old message is :image(image) and not (old @arrivals).has(image.trip()) {
    @runs(image.process)
  }

  claim every packet in @outbox {
    (old @outbox).has(packet) or @may_accept(old message, packet)
  }

  claim if (old self).must_decline(old message, @now) { identical(@outbox, old @outbox) }

  match take message {
    :call(call) => @serve(call, from)
    :answer(job, number, answer) => @take_answer(job, number, answer)
    :stopped(jobs) => @discard(jobs)
    :recalled(jobs) => @take_recalls(jobs)
    :report(report) => @note_report(from, report)
    :offer(offer) => @consider(offer)
    :accept(job, report) => @take_acceptance(from, job, report)
    :coming(trip, memory) => if not @arrivals.has(trip) { @book(trip.job, memory) }
    :image(image) => @admit(image)
    :arrived(trip) => @leaving.retain(leaving => leaving.image.trip() != trip)
  }
}

fn Host.find_resident(self, job: JobId) -> Int? {
  @residents.find_where(resident => resident.process.job == job)
}

fn Host.discard(edit self, jobs: [JobId]) {
  claim every progress: Progress {
    if (old self).holds(progress) { @holds(progress) != jobs.has(progress.job) }
  }

  claim every process: Process {
    if (old self).keeps(process) { @keeps(process) or jobs.has(process.job) }
  }

  @residents.retain(resident => not jobs.has(resident.process.job))
  @leaving.retain(leaving => not jobs.has(leaving.image.process.job))
  @expected.retain(booking => not jobs.has(booking.job))
}
