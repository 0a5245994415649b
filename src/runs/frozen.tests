// Adds up a lone job's work by the millisecond, to show that it does none while it's frozen.
import random
import ./clubs
import ./stepping { run_text }
import ../scenario
import ../units { HostId, JobId, work_per_ms }

// Follows a lone job on a bad network. Returns how often it was frozen for longer than its move's
// cost, as a guest with computing to do, and then finished at home, where its time is exact.
fn check_lone_job(seed: Int) -> Int {
  var rng = random.new(seed)
  var text = clubs.random_hosts(edit rng)
  text += clubs.random_reservations(edit rng, scenario.parse(text).hosts.size)
  work = rng.between(10_000, 60_000)
  text += "job j home h0 memory {rng.between(1, 10)}MB\ncompute {work}ms\nend\n"
  text += "recall j at {rng.between(2000, 15_000)}ms"
  (club, run) = (scenario.parse(text), run_text(text, seed))

  (job, home) = (JobId(0), HostId(0))
  legs = run.travels(job)
  var work_left = work * work_per_ms, now = 0, place: HostId? = home
  while work_left > 0 {
    expect now < run.now
    place = if legs.last_where(leg => leg.left <= now) is some(leg) {
      if leg.arrived is some(at) and at <= now { leg.move.to } else { none }
    } else {
      home
    }

    if place is some(id) {
      station = club.host(id)
      is_held = station.reservations.always
        or station.reservations.spans.any(span => span.from <= now < span.to)
        or (run.hosts[Int(id)].recalls.get(job) is some(at) and at <= now)
      if id == home or not is_held { work_left -= work_per_ms / 100 * station.machine.speed }
    }

    now += 1
  }

  // From another host, its exit may take several tries.
  expect run.deputy(job).status == :finished(run.now) and run.now > now
  if place != home { return 0 }
  expect run.now == now + 1
  legs.count(
    leg => leg.move.from != home and leg.arrived is some(at) and at > leg.left + leg.move.cost
  )
}

test "a job neither computes nor loses work while it's frozen, however long for" (seed: u32) {
  set_time_limit(120s)
  _ = check_lone_job(seed)
}

test "the lone jobs are often frozen for longer than expected" {
  set_time_limit(120s)
  expect List.filled_by(100, seed => check_lone_job(seed)).sum() >= 10
}
