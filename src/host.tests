import random
import ./home { Request }
import ./links { Link }
import ./process { Step }
import ./reservations { Span }
import ./units { work_per_ms }

const here = HostId(0)
const there = HostId(1)
const ann = JobId(0)
const bob = JobId(1)
const cy = JobId(2)

fn idle_host(id: HostId = here) -> Host { Host(id, Machine {}, Wiring {}, Map()) }

fn Host.start_job(edit self, now: Millis, job: JobId, take script: List<Step>) {
  _ = @handle(now, :start(Process(job, @id, 10, script)))
}

// Returns the messages that the host sends in reply, and where to.
fn Host.hear(edit self, from: HostId, take message: Message) -> List<(HostId, Message)> {
  @handle(@now, :message(from, message)).map(packet => (packet.to, packet.message))
}

fn call(job: JobId, number: Size, take request: Request) -> Message {
  :call(Call { job, number, request })
}

test "a second job halves the speed of the first" {
  var host = idle_host()
  host.start_job(0, ann, [:compute(100 * work_per_ms)])
  expect host.next_alarm() == 100
  host.start_job(40, bob, [:compute(100 * work_per_ms)])
  expect host.next_alarm() == 160
  expect host.handle(160, :alarm).map(packet => packet.message) == [call(ann, 0, :exit)]
  expect host.next_alarm() == 200
}

test "a pipe's readers are answered in the order that they began to wait" {
  var host = idle_host()
  for job in [ann, bob, cy] { host.home.add_deputy(job) }
  expect host.hear(HostId(2), call(cy, 0, :receive("p"))) == []
  expect host.hear(HostId(1), call(bob, 0, :receive("p"))) == []
  expect host.hear(here, call(ann, 0, :send("p", "hi")))
    == [(here, :answer(ann, 0, :done)), (HostId(2), :answer(cy, 0, :line("hi")))]
  expect host.awaited_pipe(cy) is none and host.awaited_pipe(bob) == "p"
}

// Moves a job as though the other host were much faster.
fn Host.force_move(edit self, job: JobId, to: HostId) {
  slow = Site { host: @id, machine: Machine { speed: 1 }, others: Load {}, home_link: Link {} }
  fast = Site { ..slow, host: to, machine: Machine {} }
  memory = @residents[@find_resident(job) else panic("it's here")].process.memory
  prospect = Prospect { job, memory, forecast: Activity { work: 1000 * work_per_ms } }
  @depart(placement.weigh(prospect, slow, fast, Link {}) else panic("it's worth moving"))
}

// Moves a job, and returns the image that's sent.
fn Host.push_out(edit self, job: JobId, to: HostId) -> Message {
  @force_move(job, to)
  [packet] = @handle(@now, :alarm) else panic("only the image is sent")
  packet.message
}

test "a call that's open during a move is repeated from the new host, and written once" {
  var home = idle_host(), away = idle_host(there)
  home.start_job(0, ann, [:call(:append("f", "1")), :call(:append("f", "2"))])
  (one, two) = (call(ann, 0, :append("f", "1")), call(ann, 1, :append("f", "2")))
  image = home.push_out(ann, there)

  // The first answer finds the process frozen.
  expect home.hear(here, one) == [(here, :answer(ann, 0, :done))]
  expect home.hear(here, :answer(ann, 0, :done)) == []

  expect away.hear(here, image) == [(here, :arrived(Trip { job: ann, number: 1 })), (here, one)]
  expect home.hear(there, one) == [(there, :answer(ann, 0, :done))]
  expect away.hear(here, :answer(ann, 0, :done)) == [(here, two)]
  for message in [two, one, two] { _ = home.hear(there, message) }
  expect home.home.files["f"] == ["1", "2"]
}

test "an image is sent until it's acknowledged" {
  var host = idle_host()
  host.start_job(0, ann, [:compute(work_per_ms)])
  image = host.push_out(ann, there)
  expect host.running_jobs() == [] and host.next_alarm() == 107
  expect host.handle(107, :alarm)
    == [Packet { from: here, to: there, megabytes: 10, message: image }]
  _ = host.hear(there, :arrived(Trip { job: ann, number: 2 }))
  expect host.next_alarm() == 214
  _ = host.hear(there, :arrived(Trip { job: ann, number: 1 }))
  expect host.next_alarm() is none
}

test "a late copy of an image doesn't start the job again, even after it has moved on" {
  var home = idle_host(), away = idle_host(there)
  home.start_job(0, ann, [:compute(work_per_ms)])
  image = home.push_out(ann, there)
  for _ in 0..2 { _ = away.hear(here, image) }
  expect away.running_jobs() == [ann]

  _ = home.hear(there, away.push_out(ann, here))
  expect away.hear(here, image) == [(here, :arrived(Trip { job: ann, number: 1 }))]
  expect away.running_jobs() == [] and home.running_jobs() == [ann]
}

test "an unanswered call is repeated, less and less often" {
  var home = idle_host(), away = idle_host(there)
  home.start_job(0, ann, [])
  _ = away.hear(here, home.push_out(ann, there))
  for now in [7, 14, 22, 31] {
    expect away.next_alarm() == now
    expect away.handle(now, :alarm).map(packet => packet.message) == [call(ann, 0, :exit)]
  }
}

// Lets the host repeat what it has just sent. Returns how long it takes, on average, to reach a try
// that works, if each has this chance.
fn Host.mean_time_to_get_through(edit self, chance: F64) -> F64 {
  var mean = 0.0, all_failed = 1.0 - chance
  while all_failed > 0.001 {
    next_try = @next_alarm() else panic("it tries again")
    mean += all_failed * F64(next_try - @now)
    _ = @handle(next_try, :alarm)
    all_failed *= 1.0 - chance
  }

  mean
}

// An estimate is rounded down to a whole millisecond.
fn expect_about(time: F64, estimate: Millis) {
  expect 0.95 * F64(estimate) < time < 1.15 * F64(estimate + 1)
}

test "on any link, calls and images take about as long as the estimates say" {
  link = Link { latency: each(0, 20, 2000), loss: each(0, 5, 30, 50, 70, 90, 99) }
  (wiring, chance) = (Wiring { usual: link }, F64(100 - link.loss) / 100.0)
  var home = Host(here, Machine {}, wiring, Map()), away = Host(there, Machine {}, wiring, Map())
  home.start_job(0, ann, [:call(:print("hi"))])
  _ = away.hear(here, home.push_out(ann, there))
  image_time = F64(link.latency + 101) + home.mean_time_to_get_through(chance)
  call_time = F64(2 * link.latency + 2) + away.mean_time_to_get_through(chance * chance)

  // Each call that's made at home takes 2ms.
  far = Site { host: there, machine: Machine { speed: 1 }, others: Load {}, home_link: link }
  near = Site { ..far, host: here, machine: Machine {}, home_link: Link { latency: 0 } }
  one_call = Prospect { job: ann, memory: 10, forecast: Activity { calls: 1 } }
  expect_about(call_time, placement.saving(one_call, far, near) + 2)

  long_job = Prospect { ..one_call, forecast: Activity { work: 60_000 * work_per_ms } }
  move = placement.weigh(long_job, far, near, link) else panic("it's worth moving")
  expect_about(image_time, move.cost)
}

test "a reader that moves while it waits is answered at its new host" {
  var host = idle_host()
  for job in [ann, bob] { host.home.add_deputy(job) }
  for caller in [here, there] { _ = host.hear(caller, call(bob, 0, :receive("p"))) }
  expect host.hear(here, call(ann, 0, :send("p", "hi")))[1] == (there, :answer(bob, 0, :line("hi")))
  expect host.awaited_pipe(bob) is none
}

test "a job that grows after its offer is weighed again, and stays" {
  growth = each(1, 900)
  var host = idle_host()
  host.join([there])
  host.start_job(0, ann, [:compute(501 * work_per_ms), :grow(growth), :compute(9000 * work_per_ms)])
  report = Report { machine: Machine { speed: 400 }, running: Load {}, expected: [] }
  _ = host.hear(there, :report(report))
  expect host.handle(500, :alarm).any(packet => packet.message is :offer(_))
  _ = host.handle(501, :alarm)
  _ = host.hear(there, :accept(ann, report))
  expect host.running_jobs() == if growth == 1 { List<JobId>() } else { [ann] }
}

test "a repeated send doesn't cost a reader its place in the line" {
  var host = idle_host()
  for job in [ann, bob, cy] { host.home.add_deputy(job) }
  _ = host.hear(there, call(ann, 0, :send("p", "one")))
  _ = host.hear(there, call(bob, 0, :receive("p")))
  _ = host.hear(there, call(bob, 1, :receive("p")))
  _ = host.hear(there, call(cy, 0, :receive("p")))
  _ = host.hear(there, call(ann, 0, :send("p", "one")))
  expect host.hear(there, call(ann, 1, :send("p", "two")))[1]
    == (there, :answer(bob, 1, :line("two")))
}

test "a reader that has come home is answered there, despite a late call from where it was" {
  // In the last case, the line is sent before the reader's own call at home has been served.
  callers = each<List<HostId>>([here, there], [there, here], [there])
  var home = idle_host(), away = idle_host(there)
  home.home.add_deputy(bob)
  home.start_job(0, ann, [:call(:receive("p"))])
  _ = away.hear(here, home.push_out(ann, there))
  _ = home.hear(there, :arrived(Trip { job: ann, number: 1 }))
  _ = home.hear(there, away.push_out(ann, here))
  for caller in callers { _ = home.hear(caller, call(ann, 0, :receive("p"))) }
  expect home.hear(here, call(bob, 0, :send("p", "hi")))
    == [(here, :answer(bob, 0, :done)), (here, :answer(ann, 0, :line("hi")))]
}

test "a stop ends the sending of the job's image" {
  var host = idle_host()
  host.start_job(0, ann, [:compute(work_per_ms)])
  _ = host.push_out(ann, there)
  _ = host.handle(1, :stop(ann))
  expect host.next_alarm() is none
}

// Offers and bookings.

const long_work = Step.compute(60_000 * work_per_ms)

fn quiet_report() -> Report {
  Report { machine: Machine { speed: 400 }, running: Load {}, expected: [] }
}

// An offer from a host that's half as fast as an idle one.
fn offer_of(job: JobId) -> Message {
  origin = Site { host: there, machine: Machine { speed: 50 }, others: Load {}, home_link: Link {} }
  prospect = Prospect { job, memory: 10, forecast: Activity { work: 1000 * work_per_ms } }
  :offer(Offer { prospect, home: there, origin })
}

fn joined_host() -> Host {
  var host = idle_host()
  host.join([there])
  host
}

fn Host.booked(self) -> List<JobId> { @report().expected.map(booking => booking.job) }

fn Host.offers_at(edit self, now: Millis) -> List<JobId> {
  @handle(now, :alarm).filter_map(packet => {
    if packet.message is :offer(offer) { offer.prospect.job } else { none }
  })
}

test "a host weighs an offer against its real load, including the jobs that it has accepted" {
  var busy = idle_host(), idle = idle_host()
  busy.start_job(0, cy, [long_work])
  expect busy.hear(there, offer_of(ann)) == []

  // A repeated offer isn't crowded out by its own booking, and doesn't count twice.
  for _ in 0..2 {
    expect idle.hear(there, offer_of(ann)) is [(_, :accept(_, _))]
  }

  expect idle.hear(there, offer_of(bob)) == [] and idle.booked() == [ann]
}

test "a late offer of a job that's already here is declined" {
  var host = Host(here, Machine { speed: 1000 }, Wiring {}, Map())
  host.start_job(0, ann, [long_work])
  expect host.hear(there, offer_of(ann)) == []
}

test "a booking lapses after 2s, unless the sender renews it" {
  var host = joined_host()
  for job in [ann, bob] { _ = host.hear(there, :coming(Trip { job, number: 1 }, 10)) }
  _ = host.handle(1500, :message(there, :coming(Trip { job: ann, number: 1 }, 10)))
  expect host.booked() == [bob, ann]
  _ = host.handle(2000, :alarm)
  expect host.booked() == [ann]

  var sender = joined_host()
  sender.start_job(0, ann, [long_work])
  _ = sender.push_out(ann, there)
  renewal = Message.coming(Trip { job: ann, number: 1 }, 10)
  expect sender.handle(500, :alarm).any(packet => packet.to == there and packet.message == renewal)
}

test "a booking ends for good when its job arrives, and ends when that's stopped" {
  var home = idle_host(), away = idle_host(there)
  home.start_job(0, ann, [long_work])
  for job in [ann, bob, cy] { _ = away.hear(here, :coming(Trip { job, number: 1 }, 10)) }
  _ = away.hear(here, home.push_out(ann, there))
  _ = away.hear(here, :coming(Trip { job: ann, number: 1 }, 10))
  _ = away.hear(here, :stopped([bob]))
  expect away.booked() == [cy]
}

test "the job that's offered is the one that gains most, after its cost" {
  var host = joined_host()
  for (job, memory) in [(ann, 20), (bob, 1), (cy, 10)] {
    _ = host.handle(0, :start(Process(job, here, memory, [long_work])))
  }

  _ = host.hear(there, :report(quiet_report()))
  expect host.offers_at(500) == [bob]
}

test "a peer that has been silent for more than 2s is offered nothing" {
  (now, offers) = each<(Millis, List<JobId>)>((2000, [ann]), (2001, []))
  var host = joined_host()
  host.start_job(0, ann, [long_work])
  _ = host.hear(there, :report(quiet_report()))
  expect host.offers_at(now) == offers
}

test "a host makes no second offer while a reply to its first may still come" {
  var host = Host(here, Machine {}, Wiring { usual: Link { latency: 300 } }, Map())
  host.join([there])
  host.start_job(0, ann, [long_work])
  _ = host.hear(there, :report(quiet_report()))
  expect [1000, 1500, 2000].map(now => host.offers_at(now)) == [[ann], [], [ann]]
}

test "only the acceptance of the open offer moves a job" {
  var host = joined_host()
  for job in [ann, bob] { host.start_job(0, job, [long_work]) }
  _ = host.hear(there, :report(quiet_report()))
  expect host.offers_at(500) == [ann]
  _ = host.hear(there, :accept(bob, quiet_report()))
  _ = host.hear(HostId(2), :accept(ann, quiet_report()))
  expect host.running_jobs() == [ann, bob]
  _ = host.hear(there, :accept(ann, quiet_report()))
  expect host.running_jobs() == [bob]
}

// Hosts that are cut off. Here `there` is a job's home, and `beyond` is a third host.

const beyond = HostId(2)

fn host_of_three(id: HostId, speed: machine.Speed = 100) -> Host {
  var host = Host(id, Machine { speed }, Wiring {}, Map())
  host.join([here, there, beyond].filter(peer => peer != id))
  host
}

// A host that has just taken in ann from her home.
fn host_with_guest(take script: List<Step>) -> Host {
  var home = idle_host(there), host = host_of_three(here)
  home.start_job(0, ann, script)
  _ = host.hear(there, home.push_out(ann, here))
  host
}

// One of each kind that draws no reply.
fn idle_talk() -> List<Message> {
  trip = Trip { job: cy, number: 1 }
  [
    call(cy, 0, :exit),
    :answer(cy, 0, :done),
    :stopped([cy]),
    :report(quiet_report()),
    :accept(cy, quiet_report()),
    :arrived(trip),
  ]
}

// A fast host beyond, whose last message from `there` came `age` before 5s, if any did.
fn host_that_heard(age: Millis?, take message: Message) -> Host {
  var host = host_of_three(beyond, speed: 400)
  if age is some(time) { _ = host.handle(5000 - time, :message(there, message)) }
  host
}

test "a host accepts a job only if it has had some message from its home in the last 2s" {
  (age, is_cut_off) = each<(Millis?, Bool)>((0, false), (2000, false), (2001, true), (none, true))
  var host = host_that_heard(age, each(idle_talk()))

  // A job's own home has just been heard, and no host is cut off from itself.
  (from, home) = each((here, there), (there, there), (here, beyond))
  :offer(usual) = offer_of(ann) else panic("it's an offer")
  offer = Offer { ..usual, home, origin: Site { ..usual.origin, host: from } }
  sent = host.handle(5000, :message(from, :offer(offer)))
  is_refused = is_cut_off and from != there and home == there
  expect sent.any(packet => packet.message is :accept(_, _)) == not is_refused
  expect host.booked() == if is_refused { List<JobId>() } else { [ann] }
}

test "a host whose report shows it cut off from a job's home is offered that job only by its home" {
  (age, is_cut_off) = each<(Millis?, Bool)>((2000, false), (2001, true), (none, true))
  var peer = host_that_heard(age, :stopped([cy]))
  [report, _] = peer.handle(5000, :alarm) else panic("it sends each peer a report, and no more")

  var away = host_with_guest([long_work]), home = host_of_three(there)
  home.start_job(0, bob, [long_work])
  expect away.handle(5003, :message(beyond, report.message)).any(each => each.message is :offer(_))
    == not is_cut_off
  expect home.handle(5003, :message(beyond, report.message)).any(each => each.message is :offer(_))
}

// Has the host review its jobs, with a fresh report from an idle host beyond that's just like it.
// Returns true if it makes an offer, which that host then accepts.
fn Host.is_offer_accepted_at(edit self, now: Millis) -> Bool {
  var peer = host_of_three(beyond)
  _ = peer.handle(now, :message(there, :stopped([cy])))
  sent = @handle(now, :message(beyond, :report(peer.report())))
  offer = sent.first_where(packet => packet.message is :offer(_)) else return false
  expect offer.to == beyond and peer.hear(here, offer.message) is [(_, :accept(_, _))]
  true
}

fn equal_report() -> Report { Report { ..quiet_report(), machine: Machine {} } }

fn any_waiting_script() -> List<Step> {
  each<List<Step>>([], [:call(:receive("p"))], [:call(:append("f", "x"))], [:call(:read_line("f"))])
}

test "a call on a host that's cut off is expected to take as long again as the silence" {
  now = each(2000, 2001, 5000, 60_000)
  var host = host_with_guest(any_waiting_script())
  expect host.is_offer_accepted_at(now) == (now > 2000)
  _ = host.hear(beyond, :accept(ann, equal_report()))

  // From beyond, the call would take 6ms.
  expect host.departures.map(each => (each.move.saving, each.move.cost))
    == if now > 2000 { [(now - 6, 103)] } else { List<(Millis, Millis)>() }
}

test "a job that's cut off stays until the silence outweighs the cost of its move" {
  // A job of 500MB takes 5003ms to move.
  now = each(5009, 5010)
  var host = host_with_guest([:grow(490)] + any_waiting_script())
  expect host.is_offer_accepted_at(now) == (now == 5010)
}

test "silence doesn't move a job that's computing" {
  var host = host_with_guest([long_work])
  for now in 500..60_000 by 500 { expect not host.is_offer_accepted_at(now) }
}

test "silence counts for nothing once home is heard again, even after an offer" {
  var host = host_with_guest(any_waiting_script())
  expect host.is_offer_accepted_at(5000)
  _ = host.hear(there, each(idle_talk()))
  _ = host.hear(beyond, :accept(ann, equal_report()))
  expect host.running_jobs() == [ann] and not host.is_offer_accepted_at(5500)
}

// Reserved hosts.

const while_busy = Reservations { while_busy: true }

fn between(from: units.Delay, to: units.Delay) -> Reservations {
  Reservations { spans: [Span { from, to }] }
}

// A host that's fast enough to be worth sharing.
fn reserved_host(take reservations: Reservations) -> Host {
  Host(here, Machine { speed: 400 }, Wiring {}, Map(), reservations)
}

fn Host.accepts_at(edit self, now: Millis, take offer: Message) -> Bool {
  @handle(now, :message(there, offer)).any(packet => packet.message is :accept(_, _))
}

test "a reserved host says so, and accepts only its own jobs" {
  (now, is_reserved) = each((999, false), (1000, true), (1999, true), (2000, false))
  home = each(here, there)
  :offer(usual) = offer_of(ann) else panic("it's an offer")
  var host = reserved_host(between(1000, 2000))
  expect host.accepts_at(now, :offer(Offer { ..usual, home })) == (home == here or not is_reserved)
  expect host.report().is_reserved == is_reserved
}

test "a host is busy from its own job's start or return until that leaves, finishes or is stopped" {
  var host = reserved_host(while_busy), away = idle_host(there)
  away.start_job(0, cy, [long_work])
  _ = host.hear(there, away.push_out(cy, here))
  expect not host.is_reserved()

  host.start_job(0, ann, [])
  expect host.is_reserved()
  _ = away.hear(here, host.push_out(ann, there))
  expect not host.is_reserved()
  _ = host.hear(there, away.push_out(ann, here))
  expect host.is_reserved()
  _ = host.handle(0, each<Event>(:stop(ann), :message(here, call(ann, 0, :exit))))
  expect not host.is_reserved()
}

test "a job that comes home after its stop doesn't make its home busy" {
  var host = reserved_host(while_busy), away = idle_host(there)
  host.start_job(0, ann, [long_work])
  _ = away.hear(here, host.push_out(ann, there))
  _ = host.handle(0, :stop(ann))
  _ = host.hear(there, away.push_out(ann, here))
  expect host.running_jobs() == [ann] and not host.is_reserved()
}

test "a report of a reservation resets a guest's tally, even if no review sees it" {
  // A job of 100MB has to have been better off there for 1.5s.
  is_reserved = each(false, true)
  var host = joined_host()
  _ = host.handle(0, :start(Process(ann, here, 100, [long_work])))
  var offers = List<Millis>()
  for now in 500..=2500 by 500 {
    _ = host.hear(there, :report(quiet_report()))
    if host.offers_at(now) == [ann] { offers.push(now) }
    if now == 1000 {
      _ = host.hear(there, :report(Report { ..quiet_report(), is_reserved }))
    }
  }

  expect offers.first() == if is_reserved { 2500 } else { 1500 }
}

test "a reserved host is offered its own jobs, and no others" {
  peer = each(there, beyond)
  var host = host_with_guest([long_work])
  _ = host.hear(peer, :report(Report { ..quiet_report(), is_reserved: true }))
  expect host.offers_at(500) == if peer == there { [ann] } else { List<JobId>() }
}

// A reserved host that has just taken in these guests, which would compute slower at their home.
fn host_with_guests(take reservations: Reservations, guests: [(JobId, Megabytes)]) -> Host {
  var home = idle_host(there), host = reserved_host(reservations)
  host.join([there])
  for (job, memory) in guests {
    _ = home.handle(0, :start(Process(job, there, memory, [long_work])))
    _ = host.hear(there, home.push_out(job, here))
  }

  _ = host.hear(there, :report(equal_report()))
  host
}

test "a paused guest is offered once its pause is longer than its move" {
  // A job of 10MB takes 103ms to move.
  from = each(396, 397)
  var host = host_with_guests(between(from, 9000), [(ann, 10)])
  _ = host.handle(from, :alarm)
  expect host.offers_at(500) == if from == 396 { [ann] } else { List<JobId>() }
}

test "of several paused guests, the one that gains most is offered" {
  var host = host_with_guests(between(0, 9000), [(ann, 20), (bob, 1), (cy, 10)])
  expect host.offers_at(500) == [bob]
}

test "a paused guest is weighed afresh as it leaves, and stays if it has resumed" {
  (end, savings) = each<(units.Delay, List<Millis>)>((507, [506]), (506, []))
  var host = host_with_guests(between(0, end), [(ann, 10)])
  expect host.offers_at(500) == [ann]
  _ = host.handle(506, :message(there, :accept(ann, equal_report())))
  expect host.departures.map(each => each.move.saving) == savings
}

test "a job leaves guests out of its home's load, if that's reserved or has `while busy`" {
  (reservations, is_left_out) =
    each((between(0, 9000), true), (while_busy, true), (between(9000, 9999), false))

  // One guest is here, and another is on its way. So is one of the host's own jobs.
  var host = host_with_guests(reservations, [(ann, 20)])
  (returning, asking) = (JobId(3), JobId(4))
  host.home.add_deputy(returning)
  _ = host.hear(there, :coming(Trip { job: bob, number: 1 }, 40))
  _ = host.hear(there, :coming(Trip { job: returning, number: 2 }, 5))
  everyone = Load { busy: 3000, memory: 65 }
  expect host.site(here, host.report(), asking, home: here).others
    == if is_left_out { Load { busy: 1000, memory: 5 } } else { everyone }
  expect host.site(here, host.report(), asking, home: there).others == everyone

  // Its other own jobs still count.
  host.start_job(0, cy, [long_work])
  expect host.site(here, host.report(), asking, home: here).others.memory
    == if is_left_out { 15 } else { 75 }
}

// Recalls.

fn recalls_in(packets: [Packet<Message>]) -> List<(HostId, List<JobId>)> {
  packets.filter_map(packet => if packet.message is :recalled(jobs) {
    (packet.to, jobs)
  } else {
    none
  })
}

test "home repeats a recall to every peer, until the job is back or has ended" {
  var home = host_of_three(here), away = idle_host(there)
  for job in [ann, bob] { home.start_job(0, job, [long_work]) }
  _ = away.hear(here, home.push_out(ann, there))
  news: List<(HostId, List<JobId>)> = [(there, [ann]), (beyond, [ann])]
  expect recalls_in(home.handle(1, :recall(ann))) == news
  expect home.handle(2, :recall(bob)) == [] and home.handle(3, :recall(ann)) == []
  expect recalls_in(home.handle(500, :alarm)) == news

  _ = home.handle(
    501,
    each<Event>(
      :message(there, away.push_out(ann, here)),
      :message(there, call(ann, 0, :exit)),
      :stop(ann),
    ),
  )
  expect recalls_in(home.handle(1000, :alarm)) == []
}

test "a recalled guest leaves on news that comes after a wait longer than its move" {
  // A job of 10MB takes 103ms to move.
  (now, savings) = each<(Millis, List<Millis>)>((113, []), (114, [104]))
  var host = host_with_guest(each<List<Step>>([long_work], [:call(:receive("p"))]))
  for at in [10, 50, now] { _ = host.handle(at, :message(there, :recalled([ann]))) }
  expect host.departures.map(each => each.move.saving) == savings
  expect host.departures.all(each => each.move.to == there)
}

test "a recalled guest that has asked to exit finishes where it is" {
  var host = host_with_guest([])
  for at in [0, 400] { _ = host.handle(at, :message(there, :recalled([ann]))) }
  expect host.running_jobs() == [ann]
}

test "a recalled guest that has asked to exit goes round an outage, whatever its way home would cost" {
  // Its move takes 5003ms, and so would another from there.
  now = each(5009, 5010)
  var host = host_with_guest([:grow(490)])
  _ = host.hear(there, :recalled([ann]))
  expect host.is_offer_accepted_at(now) == (now == 5010)
}

test "a recalled guest gives up the processor but not its memory, even if the news came first" {
  is_news_first = each(false, true)
  var home = idle_host(there), host = Host(here, Machine { memory: 10 }, Wiring {}, Map())
  home.start_job(0, ann, [:compute(work_per_ms)])
  var messages: List<Message> = [home.push_out(ann, here), :recalled([ann])]
  if is_news_first { messages.reverse() }
  for message in messages { _ = host.hear(there, message) }
  host.start_job(0, bob, [:compute(100 * work_per_ms)])
  expect host.next_alarm() == 200
  _ = host.handle(200, :alarm)
  expect host.residents[0].process.state == :computing(work_per_ms)
}

test "a guest that's recalled between its offer and the acceptance doesn't go there" {
  var host = host_with_guest([long_work])
  _ = host.hear(beyond, :report(quiet_report()))
  expect host.offers_at(500) == [ann]
  _ = host.hear(there, :recalled([ann]))
  _ = host.hear(beyond, :accept(ann, quiet_report()))
  expect host.running_jobs() == [ann] and host.offers_at(1000) == []
}

// Every other host is far slower, so a job that leaves has been weighed as held.
test "a host sends away just the guests that are themselves paused or recalled" (seed: u32) {
  var rng = random.new(seed)
  (reservations, is_reserved) = each(
    (Reservations {}, false),
    (between(0, 50), false),
    (between(0, 60_000), true),
    (between(60_000, 61_000), false),
  )

  var home = idle_host(there), host = reserved_host(reservations)
  host.join([there, beyond])
  var staying = List<JobId>(), recalled = List<JobId>()
  for job in List.filled_by(5, index => JobId(index)) {
    (is_guest, is_computing) = (rng.below(4) > 0, rng.below(3) > 0)
    is_recalled = rng.below(4) == 0
    script: List<Step> = [if is_computing { long_work } else { :call(:receive("p")) }]
    if is_guest {
      home.start_job(0, job, script)
      _ = host.hear(there, home.push_out(job, here))
      if is_recalled { recalled.push(job) }
    } else {
      host.start_job(0, job, script)
      if is_recalled { _ = host.handle(0, :recall(job)) }
    }

    if not (is_guest and (is_recalled or (is_reserved and is_computing))) { staying.push(job) }
  }

  if rng.below(2) == 0 { recalled.push(JobId(5)) }  // This one is on some other host.
  slow = Report { ..quiet_report(), machine: Machine { speed: 1 } }
  for now in 50..5000 by 50 {
    for packet in host.handle(now, :alarm) {
      if packet.message is :offer(offer) {
        _ = host.hear(packet.to, :accept(offer.prospect.job, slow))
      }
    }

    for peer in [there, beyond] { _ = host.hear(peer, :report(slow)) }
    _ = host.hear(there, :recalled(recalled))
  }

  expect host.running_jobs().sorted() == staying
}

// Detours. A guest from `there` is recalled, and hosts 2 to 5 are the ways round.

// The figures are few and round, so that detours often tie with each other or with the time held.
fn random_wiring(edit rng: random.Rng) -> Wiring {
  var wiring = Wiring {}
  for a in 0..6 {
    for b in 0..a {
      bandwidth: links.Bandwidth = rng.choice([5, 10, 20, 20]) else 20
      wiring.special[links.Pair(HostId(a), HostId(b))] = Link { latency: 249, bandwidth }
    }
  }

  wiring
}

// Those links take 250ms, and the time to carry a job of 10MB.
fn move_time(wiring: Wiring, from: HostId, to: HostId) -> Millis {
  250 + 10_000 / wiring.between(from, to).bandwidth
}

fn random_report(edit rng: random.Rng) -> Report {
  cut_off_from = if rng.below(5) == 0 { Set.of([there]) } else { Set<HostId>() }
  Report {
    machine: Machine { speed: rng.between(1, 1000) },
    running: Load { busy: rng.below(5000), memory: rng.below(5000) },
    expected: [],
    cut_off_from: Frozen.of(cut_off_from),
    is_reserved: rng.below(5) == 0,
  }
}

// Returns the host that the guest goes by, if any.
fn checked_detour(seed: Int) -> HostId? {
  var rng = random.new(seed)
  wiring = random_wiring(edit rng)
  (is_paused, is_cut_off) = (rng.below(2) == 0, rng.below(2) == 0)
  reservations = if is_paused { between(0, 9000) } else { Reservations {} }
  var home = idle_host(there), host = Host(here, Machine {}, wiring, Map(), reservations)
  home.start_job(0, ann, [long_work])
  _ = host.hear(there, home.push_out(ann, here))
  _ = host.handle(250, :message(there, :recalled([ann])))

  // The reports come in any order. Some peers are silent.
  now = rng.between(if is_cut_off { 10 } else { 5 }, 20) * 250 + rng.below(2)
  var peers = List.filled_by(4, index => HostId(index + 2)), open = Map<HostId, Report>()
  rng.shuffle(edit peers)
  for peer in peers {
    report = random_report(edit rng)
    if rng.below(5) == 0 { continue }
    _ = host.handle(now - 500, :message(peer, :report(report)))
    if not report.is_reserved and report.cut_off_from.value.is_empty() { open[peer] = report }
  }

  if not is_cut_off { _ = host.hear(there, :report(quiet_report())) }
  host.join([there] + peers)
  offered = host.handle(now, :alarm).filter(packet => packet.message is :offer(_))

  held = if is_paused { now } else { now - 250 }
  detours = open.keys().map(via => {
    (move_time(wiring, here, via) + move_time(wiring, via, there), Int(via))
  })

  (cost, first) = detours.min() else (held, 0)
  if cost >= held or (not is_cut_off and cost >= move_time(wiring, here, there)) {
    expect offered.is_empty()
    return none
  }

  via = HostId(first)
  expect offered.map(packet => packet.to) == [via]
  _ = host.hear(via, :accept(ann, open[via]))
  expect host.departures.map(each => (each.move.to, each.move.saving, each.move.cost))
    == [(via, held, move_time(wiring, here, via))]
  via
}

test "a recalled guest takes the cheapest detour that it may, whatever the speeds and loads" (
  seed: u32,
) {
  _ = checked_detour(seed)
}

test "those guests do go by each host, and by none" {
  expect Set.of(List.filled_by(300, seed => checked_detour(seed))).size == 5
}

test "a paused guest that's recalled after its offer goes there only if that's its cheapest detour" {
  // The direct link is slow. The guest is offered to beyond, which is the faster of two peers.
  (bandwidth, goes) = each<(links.Bandwidth, Bool)>((100, true), (101, false))
  other = HostId(3)
  special = Map.of_pairs([
    (links.Pair(here, there), Link { bandwidth: 1 }),
    (links.Pair(other, there), Link { bandwidth }),
  ])

  var home = idle_host(there)
  var host = Host(here, Machine {}, Wiring { special }, Map(), between(0, 9000))
  host.join([there, beyond, other])
  _ = home.handle(0, :start(Process(ann, there, 20, [long_work])))
  _ = host.hear(there, home.push_out(ann, here))
  _ = host.hear(beyond, :report(quiet_report()))
  _ = host.hear(other, :report(equal_report()))
  expect host.offers_at(500) == [ann]
  _ = host.hear(there, :recalled([ann]))
  _ = host.hear(beyond, :accept(ann, quiet_report()))
  expect host.running_jobs().is_empty() == goes
}
