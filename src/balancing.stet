// Chooses which jobs to move.
//
// At each review, a host reports its load to its peers, and offers the job that would gain most.
// Reports go out of date, and many hosts may pick the same quiet peer. So the peer weighs the offer
// against its real load, and if it accepts, counts the job as its own until that arrives.
part of host

const review_period = 500

// A report or a booking lapses if it isn't renewed for this long.
const lapse_time = 4 * review_period

pub data Report {
  machine: Machine,
  running: Load,
  expected: List<Booking>,  // the jobs that the host has accepted, but which haven't arrived
  cut_off_from: Frozen<Set<HostId>> = Frozen.of(Set()),  // Every peer keeps this, so it's shared.
  is_reserved: Bool = false,

  // The part of `running` that's the host's own jobs, if those needn't share it with guests.
  without_guests: Load? = none,
}

pub data Booking { job: JobId, memory: Megabytes, is_guest: Bool, until: Millis }
pub data Offer { prospect: Prospect, home: HostId, origin: Site }

type Heard { report: Report, at: Millis }
type OpenOffer { job: JobId, to: HostId, until: Millis, is_after_recall: Bool }

// Hosts review at different moments, so that each can hear what the one before it did.
pub fn Host.join(edit self, take peers: List<HostId>) {
  if peers.is_empty() { return }
  @next_review = @now + review_period + review_period * Int(@id) / (peers.size + 1)
  @peers = peers
}

fn Host.review(edit self) {
  claim every packet in @outbox { (old @outbox).has(packet) or @is_current(packet) }

  @next_review = @now + review_period
  @expected.retain(booking => booking.until > @now)
  @update_habits()

  @broadcast(:report(@report()))
  for leaving in @leaving {
    message = Message.coming(leaving.image.trip(), leaving.image.process.memory)
    @outbox.push(Packet { from: @id, to: leaving.image.move.to, message })
  }

  if @offer is some(open) and open.until > @now { return }
  @offer = none
  if @best_move() is some(move) { @make_offer(move) }
}

// A later report may replace this one before the next review, so the stretches end here too.
fn Host.note_report(edit self, peer: HostId, take report: Report) {
  claim @heard.get(peer) is some(heard) and identical(heard.report, old report)
  claim @residents.size == old @residents.size
  claim every index, resident in @residents {
    identical(resident, Resident { ..(old @residents)[index], habits: resident.habits })
  }

  if report.is_reserved {
    for edit resident in @residents {
      if resident.process.home != peer { resident.habits.forget(peer) }
    }
  }

  @heard[peer] = Heard { report, at: @now }
}

fn Host.update_habits(edit self) {
  if @residents.is_empty() { return }
  total = @report()
  peers = @heard.keys()
  for index in 0..@residents.size {
    resident = @residents[index]
    here = @own_site(resident, total)
    var habits = resident.habits
    habits.review(peers, (peer, stretch) => {
      report = @heard[peer].report
      if report.is_reserved and peer != resident.process.home { return false }
      there = @site(peer, report, resident.process.job, resident.process.home)

      // A stretch outlasts a silence, so it's judged without one.
      placement.saving(resident.prospect(stretch, here, silence: 0), here, there) > 0
    })

    @residents[index].habits = habits
  }
}

fn Host.best_move(self) -> Move? {
  if @residents.is_empty() { return none }
  total = @report()
  moves = @residents.flat_map(resident => @choices(resident, @own_site(resident, total)))
  moves.max_by(move => move.gain())
}

// The moves that the job may be offered for.
fn Host.choices(self, resident: Resident, here: Site) -> List<Move> {
  var moves = List<Move>()
  for peer, heard in @heard {
    if @now - heard.at > lapse_time { continue }
    if @weigh(resident, here, peer, heard.report) is some(move) { moves.push(move) }
  }

  @pick_if_held(resident, moves)
}

fn Host.make_offer(edit self, move: Move) {
  claim every packet in @outbox { (old @outbox).has(packet) or @is_current(packet) }

  resident = @residents[@find_resident(move.job) else panic("a move is for a job that's here")]
  origin = @own_site(resident, @report())
  prospect = @prospect(resident, origin, move.to)
  offer = Offer { prospect, home: resident.process.home, origin }

  until = @now + @wiring.between(@id, move.to).timeout(0)
  @offer = OpenOffer { job: move.job, to: move.to, until, is_after_recall: @recalls.has(move.job) }
  @outbox.push(Packet { from: @id, to: move.to, message: :offer(offer) })
}

// A host that declines says nothing. Its next report shows why.
fn Host.consider(edit self, offer: Offer) {
  claim every packet in @outbox {
    (old @outbox).has(packet) or @may_accept(:offer(offer), packet)
  }

  claim if (old self).must_decline(:offer(offer), @now) { identical(@outbox, old @outbox) }

  job = offer.prospect.job
  if @find_resident(job) is not none or @is_cut_off(offer.home) { return }
  if offer.home != @id and @is_reserved() { return }
  here = @site(@id, @report(), job, offer.home)
  link = @wiring.between(offer.origin.host, @id)
  if placement.weigh(offer.prospect, offer.origin, here, link) is none { return }
  @book(job, offer.prospect.memory)
  @outbox.push(Packet { from: @id, to: offer.origin.host, message: :accept(job, @report()) })
}

// The job may have grown since the offer, or its host may have emptied, so this weighs it again.
fn Host.take_acceptance(edit self, peer: HostId, job: JobId, report: Report) {
  open = @offer else return
  if open.job != job or open.to != peer { return }
  @offer = none
  @note_report(peer, report)
  resident = @residents[@find_resident(job) else return]
  here = @own_site(resident, @report())

  // This step makes the proof quicker.
  prove here.host == @id and here.home_link == @wiring.between(@id, resident.process.home)
  move = @weigh(resident, here, peer, report) else return
  if @may_use_offer(open, resident, here, move) { @depart(move) }
}

fn Host.book(edit self, job: JobId, memory: Megabytes) {
  @expected.retain(booking => booking.job != job)
  is_guest = not @home.deputies.has(job)
  @expected.push(Booking { job, memory, is_guest, until: @now + lapse_time })
}

fn Host.weigh(self, resident: Resident, here: Site, peer: HostId, report: Report) -> Move? {
  claim if here.host == @id
      and here.home_link == @wiring.between(@id, resident.process.home)
      and result is some(move) {
    @justifies(move, resident.process, @time_out_of_touch(resident.process.home))
      and move.to == peer
  }

  claim if result is some(move) and @time_paused(resident) is some(time) { move.saving == time }
  claim if resident.process.home == @id and @recalls.has(resident.process.job) { result is none }
  claim if here.host == @id and result is some(move) { @respects_recall(move, resident) }
  claim result is none or @is_held(resident) or @is_better_off(resident.process, here, peer, report)

  if not @may_offer(resident, peer) { return none }

  // An offer from a job's home would itself put the peer in touch with that.
  home = resident.process.home
  if home != @id and report.cut_off_from.value.has(home) { return none }
  if report.is_reserved and peer != home { return none }

  there = @site(peer, report, resident.process.job, home)
  placement.weigh(@prospect(resident, here, peer), here, there, @wiring.between(@id, peer))
}

fn Host.prospect(self, resident: Resident, here: Site, peer: HostId) -> Prospect {
  claim result.time_held is none or @is_held(resident)

  usual = resident.prospect(resident.habits.forecast(peer), here, @silence(resident.process.home))
  Prospect { ..usual, time_held: @time_held(resident) }
}

fn Host.report(self) -> Report {
  var running = Load {}, own = Load {}
  for resident in @residents {
    running = running.plus(resident.load())
    if resident.process.home == @id { own = own.plus(resident.load()) }
  }

  is_reserved = @is_reserved()
  cut_off_from = Frozen.of(Set.of(@peers.filter(peer => @is_cut_off(peer))))
  Report {
    machine: @machine,
    running,
    expected: @expected,
    cut_off_from,
    is_reserved,
    without_guests: if is_reserved or @calendar.reservations.while_busy { own } else { none },
  }
}

// How a job would find the host that made this report.
fn Host.site(self, host: HostId, report: Report, job: JobId, home: HostId) -> Site {
  without_guests = if host == home { report.without_guests } else { none }
  var others = without_guests else report.running
  for booking in report.expected {
    if booking.job == job or (booking.is_guest and without_guests is not none) { continue }
    others = others.plus(Load { busy: fully_busy, memory: booking.memory })
  }

  Site { host, machine: report.machine, others, home_link: @wiring.between(host, home) }
}

fn Host.own_site(self, resident: Resident, own_report: Report) -> Site {
  site = @site(@id, own_report, resident.process.job, resident.process.home)
  Site { ..site, others: site.others.minus(resident.load()) }
}

fn Resident.load(self) -> Load { Load { busy: @habits.busy, memory: @process.memory } }

// A job is expected to repeat its stretch, unless it has already asked to exit.
fn Resident.prospect(self, stretch: Activity, here: Site, silence: Millis) -> Prospect {
  ahead = if @process.state is :calling(:exit) { Activity {} } else { stretch }
  prospect = Prospect { job: @process.job, memory: @process.memory, forecast: ahead }

  // A stretch counts a call when it's answered. Where that takes longer than a review, or home is
  // silent, the open call counts too, so that the job can move rather than wait it out.
  is_held_up = @process.state is :calling(_)
    and (silence > 0 or placement.call_time(here.home_link) > review_period)
  if not is_held_up { return prospect }
  Prospect { ..prospect, forecast: ahead.plus(Activity { calls: 1 }), silence }
}

// True if the job would compute faster on the peer that made this report, or reach home sooner.
spec fn Host.is_better_off(
  self,
  process: Process,
  here: Site,
  peer: HostId,
  report: Report,
) -> Bool {
  there = @site(peer, report, process.job, process.home)
  call_here = max(placement.call_time(here.home_link), @time_out_of_touch(process.home))
  there.work_rate(process.memory) > here.work_rate(process.memory)
    or placement.call_time(there.home_link) < call_here
}
