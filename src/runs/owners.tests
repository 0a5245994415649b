// Runs random clubs whose members reserve their machines, and recall their jobs.
//
// The model is written from README.md and NOTES.md, and goes one millisecond at a time. All that it
// takes from the real run is where each job is, and whether that has ended.
import random
import ./clubs
import ./stepping { step_before }
import ../host { Pause }
import ../scenario { Scenario }
import ../simulation { Simulation }
import ../units { HostId, JobId, Millis, work_per_ms }

// What the model knows of a job that only computes.
data Job {
  work_left: Int,
  done_at: Millis? = none,
  pauses: List<Pause> = [],
  paused_on: Int? = none,
}

// Returns the scenario, and its jobs. Round times make reservations, starts and stops coincide.
fn computing_club(seed: Int, has_recalls: Bool) -> (Scenario, List<Job>) {
  var rng = random.new(seed), jobs = List<Job>()
  var text = "network latency 0ms bandwidth {rng.choice([20, 50, 200]) else 100}MB/s\n"
  host_count = rng.between(2, 4)
  for host in 0..host_count {
    text += "host h{host} speed {if host == 0 { 50 } else { rng.between(1, 4) * 100 }}% memory 40MB\n"
  }

  text += clubs.random_reservations(edit rng, host_count)
  for job in 0..rng.between(2, 5) {
    home = if rng.below(2) == 0 { 0 } else { rng.below(host_count) }
    (start, work) = (rng.below(24) * 250, rng.between(1, 40) * 500 - rng.below(5))
    text += "job j{job} home h{home} start {start}ms memory {rng.between(1, 30)}MB\n"
    text += "compute {work}ms\nend\n"
    if rng.below(4) == 0 { text += "stop j{job} at {start + rng.below(16) * 250}ms\n" }
    jobs.push(Job { work_left: work * work_per_ms })
  }

  if has_recalls { text += clubs.random_recalls(seed, scenario.parse(text)) }
  (scenario.parse(text), jobs)
}

// News takes 1ms on this network, and is never lost. A stopped job's recall makes none.
fn recall_heard_at(club: Scenario, id: JobId) -> Millis? {
  at = try club.job(id).recall_at
  if club.stops.any(stop => stop.job == id and stop.at <= at) { none } else { at + 1 }
}

// Takes one host through the millisecond that begins at `now`.
fn tick(edit jobs: List<Job>, club: Scenario, run: Simulation, host: Int, now: Millis) {
  station = club.hosts[host]
  present = run.hosts[host].running_jobs()
  own = present.filter(id => club.job(id).home == HostId(host))
  is_reserved = station.reservations.always
    or station.reservations.spans.any(span => span.from <= now < span.to)
    or (station.reservations.while_busy and own.any(id => run.deputy(id).status is :running))

  served = if is_reserved { own } else { present }
  held =
    present.filter(id => not own.has(id) and recall_heard_at(club, id) is some(at) and at <= now)
  computing = present.filter(id => jobs[Int(id)].work_left > 0 and not held.has(id))
  memory = max(served.sum(id => Int(club.job(id).memory)), station.machine.memory)
  rate = work_per_ms / 100 * station.machine.speed * station.machine.memory / memory
  for id in computing {
    edit job = jobs[Int(id)]
    if not served.has(id) {
      if job.paused_on != host { job.pauses.push(Pause { from: now }) }
      job.paused_on = host
      continue
    }

    if job.paused_on.take() == host { job.pauses[job.pauses.size - 1].resumed = now }
    job.work_left -= rate / computing.count(each => served.has(each))
    if job.work_left <= 0 { job.done_at = now + 1 }
  }

  // A guest that has gone is no longer paused here.
  for index, edit job in jobs {
    if job.paused_on == host and not present.has(JobId(index)) { job.paused_on = none }
  }
}

// Returns every job's pauses.
fn check_computing(seed: Int, has_recalls: Bool = false) -> List<Pause> {
  (club, planned) = computing_club(seed, has_recalls)
  var run = Simulation(club, :share_jobs, seed), jobs = planned
  loop {
    (before, is_last) = (copy run, run.is_over())
    step_before(edit run)
    for now in before.now..run.now {
      for host in 0..club.hosts.size { tick(edit jobs, club, before, host, now) }
    }

    if is_last { return expect_agreement(jobs, club, before) }
  }
}

// A pause may begin or end in the millisecond that news of a recall comes, if it does so first.
fn without_changes_at(pauses: [Pause], time: Millis?) -> List<Pause> {
  pauses.filter(pause => pause.from != time).map(pause => {
    if pause.resumed == time { Pause { from: pause.from } } else { pause }
  })
}

fn expect_agreement(jobs: [Job], club: Scenario, run: Simulation) -> List<Pause> {
  for index, job in jobs {
    legs = run.travels(JobId(index))
    heard_at = recall_heard_at(club, JobId(index))
    expect without_changes_at(legs.flat_map(leg => leg.pauses), heard_at) == job.pauses

    // Its exit takes 1ms to reach home, from anywhere.
    match run.deputy(JobId(index)).status {
      :finished(at) => expect job.done_at == at - 1
      :stopped(at) => expect not (job.done_at is some(done) and done + 1 < at)
      :running => panic("a job that only computes can't be stuck")
    }

    for at in 1..legs.size {
      if legs[at - 1].pauses.last() is some(pause) and pause.resumed is none {
        expect legs[at].move.cost < legs[at].move.saving == legs[at].left - pause.from
      }
    }
  }

  jobs.flat_map(job => job.pauses)
}

test "guests compute just while their host isn't reserved, and lose no work" (seed: u32) {
  set_time_limit(120s)
  _ = check_computing(seed)
}

test "a recalled guest computes just until its host has heard, and loses no work" (seed: u32) {
  set_time_limit(120s)
  _ = check_computing(seed, has_recalls: true)
}

test "a recall doesn't hold a process that has outlasted its stop" {
  _ = check_computing(6000, has_recalls: true)
}

test "the reserved clubs do pause guests, some of which resume and some of which don't" {
  set_time_limit(120s)
  pauses = List.filled_by(60, seed => check_computing(seed)).join([])
  expect pauses.count(pause => pause.resumed is none) >= 10
  expect pauses.count(pause => pause.resumed is not none) >= 10
}
