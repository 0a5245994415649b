// Runs random clubs on bad networks, and checks them against the rules in NOTES.md. Each job keeps
// to its own files and pipe, so what it has to produce is known from its script.
import random
import ./clubs
import ./stepping { route, run_text, run_until, step_before }
import ../links
import ../report
import ../scenario { Scenario }
import ../simulation { Simulation }
import ../units { JobId }

// A job's script, and what it has to produce, as worked out here without any of the program's code.
data Plan { script: Text = "", log: List<Text> = [], output: List<Text> = [] }

// Each job appends to its own log, reads that back, and mails lines to itself through a pipe. After
// each append, it overwrites a second file with the same line.
fn random_plan(edit rng: random.Rng, name: Str) -> Plan {
  var plan = Plan {}, lines_read = 0
  for phase in 0..rng.between(2, 6) {
    plan.script += "grow {rng.between(1, 4)}MB\ncompute {rng.between(1, 3000)}ms\n"
    rounds = rng.between(1, 40)
    plan.script += "repeat {rounds}\nappend {name}.log {phase}.$round\n"
    plan.script += "write {name}.last {phase}.$round\n"
    plan.script += "compute {rng.between(1, 30)}ms\nsend {name} {phase}.$round\nend\n"
    for round in 1..=rounds { plan.log.push("{phase}.{round}") }

    plan.script += "repeat {rounds}\nread {name}.log\nprint $line\n"
    plan.script += "receive {name}\nprint $line\nend\n"
    for line in plan.log[lines_read..] { plan.output += [line, line] }
    lines_read = plan.log.size
  }

  plan
}

// Returns the scenario's text and each job's plan. Some jobs are stopped.
fn planned_club(seed: Int) -> (Text, List<Plan>) {
  var rng = random.new(seed), plans = List<Plan>()
  var text = clubs.random_hosts(edit rng)
  for job in 0..rng.between(1, 5) {
    plan = random_plan(edit rng, "j{job}")
    text += "job j{job} home h{rng.below(2)} start {rng.below(2000)}ms\n{plan.script}end\n"
    plans.push(plan)

    // An early stop is the likeliest to find its job away from home.
    latest = if rng.below(3) == 0 { 15_000 } else { 5000 }
    if rng.below(2) == 0 { text += "stop j{job} at {rng.between(2000, latest)}ms\n" }
  }

  (text, plans)
}

// What a job's two files hold.
data Written { log: List<Text>, last: List<Text> }

fn Simulation.written_by(self, club: Scenario, id: JobId) -> Written {
  job = club.job(id)
  files = @hosts[Int(job.home)].home.files
  Written { log: files.get("{job.name}.log") else [], last: files.get("{job.name}.last") else [] }
}

// A late copy of a write would put an older line back, so this has to hold after every step.
fn Written.expect_in_step(self) {
  before_append = @log.first_items(max(@log.size - 1, 0))
  expect @last == @log.last_items(1) or @last == before_append.last_items(1)
}

// A job that hasn't ended is running on one host, or is on its way to one.
fn Simulation.expect_one_copy(self, club: Scenario, job: JobId) {
  running = @hosts.sum(host => host.running_jobs().count(each => each == job))
  traveling = @travels(job).count(leg => leg.arrived is none)
  expect running + traveling <= 1
  if @hosts[Int(club.job(job).home)].home.is_running(job) { expect running + traveling == 1 }
}

fn Simulation.expect_sound_travels(self, club: Scenario, job: JobId) {
  var place = club.job(job).home
  for leg in @travels(job) {
    expect leg.move.from == place and leg.move.to != place and leg.move.saving > leg.move.cost
    expect not (place == club.job(job).home
      and club.job(job).recall_at is some(at)
      and at <= leg.left)
    place = leg.move.to
  }
}

fn check_rules(seed: Int, statements: Str = "") -> Simulation {
  (text, plans) = planned_club(seed)
  club = scenario.parse(text + statements)
  var run = Simulation(club, :share_jobs, seed), written_at_stop = Map<JobId, Written>()
  jobs = List.filled_by(plans.size, index => JobId(index))
  while not run.is_over() {
    for stop in club.stops {
      // The last time that this is kept is just before the stop.
      if run.now >= stop.at { continue }
      written_at_stop[stop.job] = run.written_by(club, stop.job)
    }

    step_before(edit run)
    for job in jobs {
      run.expect_one_copy(club, job)
      run.written_by(club, job).expect_in_step()
    }
  }

  // Give stray copies of messages and stopped processes time to do harm.
  run_until(edit run, run.now + 5000)
  for job in jobs {
    (plan, deputy) = (plans[Int(job)], run.deputy(job))
    written = run.written_by(club, job)
    run.expect_sound_travels(club, job)
    if deputy.status is :stopped(_) {
      expect written == written_at_stop[job] and written.log == plan.log[..written.log.size]
      expect deputy.output == plan.output[..deputy.output.size]
    } else {
      expect deputy.status is :finished(_) and deputy.output == plan.output
      expect written.log == plan.log and written.last == plan.log.last_items(1)
    }
  }

  run
}

test "the rules hold in any club" (seed: u32) {
  set_time_limit(120s)
  _ = check_rules(seed)
}

test "the rules hold in any club with reservations, and no job is left paused" (seed: u32) {
  set_time_limit(120s)
  var rng = random.new(seed)
  host_count = scenario.parse(planned_club(seed).0).hosts.size
  _ = check_rules(seed, clubs.random_reservations(edit rng, host_count))
}

// A job that was left held would never finish, so these runs also show that each one gets home.
fn check_rules_with_recalls(seed: Int) -> Simulation {
  text = planned_club(seed).0
  club = scenario.parse(text)
  var rng = random.new(seed), statements = clubs.random_recalls(seed, club)
  if rng.below(2) == 0 {
    statements += clubs.random_reservations(edit rng, club.hosts.size)
  }

  // Moves are too brief to hit by chance, so one more recall is aimed at one, or just after.
  departures = run_text(text + statements, seed).hosts.flat_map(host => host.departures)
  if rng.choice(departures) is some(departure) {
    at = departure.at + if rng.below(2) == 0 { 1 } else { 2 * departure.move.cost }
    statements += "recall {club.job(departure.trip.job).name} at {at}ms\n"
  }

  check_rules(seed, statements)
}

test "the rules hold in any club with recalls, and no recalled job leaves home" (seed: u32) {
  set_time_limit(120s)
  _ = check_rules_with_recalls(seed)
}

test "the random clubs do recall jobs that are at home, away and on their way" {
  set_time_limit(120s)
  var at_home = 0, away = 0, on_the_way = 0
  for seed in 0..60 {
    run = check_rules_with_recalls(seed)
    for host in run.hosts {
      for job, at in host.recalls {
        if not host.home.deputies.has(job) { continue }
        match run.travels(job).last_where(leg => leg.left < at) {
          some(leg) if (leg.arrived else at) >= at => on_the_way += 1
          some(leg) if leg.move.to != host.id => away += 1
          else => at_home += 1
        }
      }
    }
  }

  expect at_home >= 10 and away >= 10 and on_the_way >= 10
}

// True if the job is frozen, and its image has to cross one of the links that have broken for good.
fn Simulation.is_frozen_by_outage(self, club: Scenario, job: JobId) -> Bool {
  leg = @travels(job).last() else return false
  link = links.Pair(leg.move.from, leg.move.to)
  leg.arrived is none and club.outages.any(outage => outage.hosts == link and outage.from <= @now)
}

test "while one host can hear home, only a frozen job waits out an outage" (seed: u32) {
  set_time_limit(120s)
  var rng = random.new(seed)
  (hosts, speeds) = clubs.hosts_of_all_speeds(edit rng)
  var text = hosts + "network {clubs.random_link(edit rng)}\n"
  refuge = rng.between(1, speeds.size - 1)
  for host in 1..speeds.size {
    if host != refuge {
      text += "outage h0 h{host} from {rng.below(6000)}ms to 24h\n"
    }
  }

  plans = List.filled_by(rng.between(1, 3), job => random_plan(edit rng, "j{job}"))
  for job, plan in plans { text += "job j{job} home h0\n{plan.script}end\n" }
  club = scenario.parse(text)
  var run = Simulation(club, :share_jobs, seed)
  jobs = List.filled_by(plans.size, index => JobId(index))
  loop {
    step_before(edit run)
    for job in jobs { run.expect_one_copy(club, job) }
    running = jobs.filter(job => run.deputy(job).status is :running)
    if running.all(job => run.is_frozen_by_outage(club, job)) { break }
  }

  // Each call took effect once, including those that were waiting when their jobs moved.
  for job in jobs {
    (plan, deputy) = (plans[Int(job)], run.deputy(job))
    log = run.written_by(club, job).log
    run.expect_sound_travels(club, job)
    expect log == plan.log[..log.size] and deputy.output == plan.output[..deputy.output.size]
    if deputy.status is :finished(_) { expect log == plan.log and deputy.output == plan.output }
  }
}

test "a run ends with its last job, and stops for jobs that have ended change nothing" (seed: u32) {
  set_time_limit(120s)
  (text, plans) = planned_club(seed)
  run = run_text(text, seed)
  var rng = random.new(seed), late_stops = "", last_end = 0
  for job in 0..plans.size {
    (:finished(end) | :stopped(end)) = run.deputy(JobId(job)).status else panic("it ends")
    last_end = max(last_end, end)

    // Some fall on the first host's reviews, or on one another.
    at = (end + rng.between(1, 20_000)).round_up(rng.choice([1, 500, 10_000]) else 1)
    late_stops += "stop j{job} at {at}ms\n"
  }

  expect run.now == last_end

  // With no moves a job may take longer, and rightly be stopped, so both reports use one baseline.
  club = scenario.parse(text)
  baseline = simulation.run(club, :stay_home, seed)
  expect report.write(club, run_text(text + late_stops, seed), baseline)
    == report.write(club, run, baseline)
}

test "the random clubs do move jobs, bring them back and stop them away from home" {
  set_time_limit(120s)
  var moves = 0, returns = 0, stopped_away = 0
  for seed in 0..30 {
    run = check_rules(seed)
    for host in run.hosts {
      for job, deputy in host.home.deputies {
        visited = route(run, job)
        moves += visited.size
        returns += visited.count(to => to == Int(host.id))
        is_away = visited.last() is some(to) and to != Int(host.id)
        if deputy.status is :stopped(_) and is_away { stopped_away += 1 }
      }
    }
  }

  expect moves >= 100 and returns >= 30 and stopped_away >= 3
}
