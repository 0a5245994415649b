// Checks that a home's own jobs, if they stay there, do just what they would with no moves. No
// peer, recall or paused guest may change the order of their calls, which is calls.stet's rule.
import random
import ./clubs
import ../report
import ../scenario { Scenario }
import ../simulation { Simulation }
import ../units { JobId, Millis }

// The run, and the one with no moves.
fn both_runs(club: Scenario, seed: Int) -> (Simulation, Simulation) {
  (simulation.run(club, :share_jobs, seed), simulation.run(club, :stay_home, seed))
}

// Two readers start together on a, and both ask for a line 2ms later. One has to wait for the
// second.
fn expect_same_reader_first(start: Millis, statements: Str) {
  club = scenario.parse("""
    host a
    job j home a start {start}ms
      print x
      receive p
    end
    job k home a start {start}ms
      compute 2ms
      receive p
    end
    job writer home a start 1s
      send p one
      compute 1s
      send p two
    end
    {statements}
    """)
  (run, baseline) = both_runs(club, seed: 1)
  for job in [JobId(0), JobId(1)] { expect run.deputy(job).status == baseline.deputy(job).status }
}

test "with `while busy`, a peer's message doesn't change which of two jobs asks first" {
  // A report from b arrives at 753ms.
  expect_same_reader_first(each(750..=752), "host b speed 1%\nreserve a while busy")
}

test "a recall doesn't change which of two jobs asks first" {
  reservation = each("", "reserve a while busy")
  expect_same_reader_first(0, "{reservation}\nrecall {each("j", "k")} at {each(0..=3)}ms")
}

// A home's jobs that are too large to move. They race each other in steps so short that another
// host's message often comes in the same millisecond as two of their calls.
data Race { home: Text, start: Millis, rounds: Int, steps: List<Text>, last_step: Text = "" }

// Returns a job's start, and its statements up to the end of its loop.
fn Race.draw_job(self, edit rng: random.Rng, name: Str) -> (Millis, Text) {
  start = @start + rng.below(10)
  var text = "job {name} home {@home} start {start}ms memory 100GB\nrepeat {@rounds}\n"
  for _ in 0..5 { text += "{@steps[rng.below(@steps.size)]}\n" }
  (start, text + "{@last_step}\nend\n")
}

// They race for two files and a pipe. Some are stopped, and some end up stuck.
fn home_jobs(edit rng: random.Rng) -> Text {
  var text = ""
  for job in 0..rng.between(2, 5) {
    steps: List<Text> = [
      "compute 1ms",
      "compute 2ms",
      "append f {job}.$round",
      "write g {job}.$round",
      "read g\nprint $line",
      "send p {job}.$round\nreceive p\nprint $line",
      "grow 1MB\ncompute 1ms",
    ]
    race = Race { home: "h0", start: 500, rounds: 40, steps }
    (start, racing) = race.draw_job(edit rng, "j{job}")
    text += racing + if rng.below(8) == 0 { "receive never\nend\n" } else { "end\n" }
    if rng.below(5) == 0 { text += "stop j{job} at {start + rng.below(1000)}ms\n" }
  }

  text
}

// The peers are too fast for their own jobs to want h0, which hears of their stops and recalls.
fn peers(edit rng: random.Rng, has_jobs: Bool) -> Text {
  var text = ""
  for host in 1..=rng.between(2, 12) { text += "host h{host} speed {rng.between(400, 2000)}%\n" }

  text += "network latency {rng.below(5)}ms jitter {rng.below(300)}ms duplicates {rng.below(99)}%\n"
  for job in 0..if has_jobs { 3 } else { 0 } {
    text += "job k{job} home h1\ncompute {rng.between(1, 20)}s\nappend f k{job}\nend\n"
    text += "{if rng.below(2) == 0 { "stop" } else { "recall" }} k{job} at {rng.below(2000)}ms\n"
  }

  text
}

test "a home whose jobs stay, and that has no guest, does just what it would alone" (seed: u32) {
  set_time_limit(120s)
  var rng = random.new(seed)
  home = "host h0 speed {rng.between(1, 2) * 50}% memory 1000GB\n" + home_jobs(edit rng)
  lone_club = scenario.parse(home)
  var text = home + peers(edit rng, has_jobs: rng.below(2) == 0)
  if rng.below(2) == 0 { text += clubs.random_reservations(edit rng, host_count: 1) }
  if rng.below(2) == 0 { text += clubs.random_recalls(seed, lone_club) }

  club = scenario.parse(text)
  alone = simulation.run(lone_club, :share_jobs, seed)
  (run, baseline) = both_runs(club, seed)
  for host in [run.hosts[0], baseline.hosts[0]] {
    expect host.departures.is_empty() and host.arrivals.is_empty()
    expect host.home.files.entry_list() == alone.hosts[0].home.files.entry_list()
    expect host.home.deputies == alone.hosts[0].home.deputies
  }

  if run.hosts.all(host => host.departures.is_empty()) {
    expect not report.write(club, run, baseline)
      .lines()
      .any(line => { line.contains("  gained ") or line.contains("  lost ") })
  }
}

// The owner's jobs race for a writer's lines, while the slow host's jobs come as guests and call
// home.
test "with `while busy`, jobs that don't move take exactly their time with no moves" (seed: u32) {
  set_time_limit(120s)
  var rng = random.new(seed)
  var text = "host slow speed 20%\nhost fine speed 200% memory 250GB\nreserve fine while busy\n"
  text += "network latency {rng.below(3)}ms loss {rng.below(20)}% duplicates {rng.below(50)}%\n"
  owned = rng.between(2, 4)
  steps: List<Text> = ["compute 2ms", "compute 5ms", "print x", "grow 1GB", "send p x\nreceive p"]
  race = Race { home: "fine", start: 3000, rounds: 10, steps, last_step: "receive q" }
  for job in 0..owned { text += race.draw_job(edit rng, "o{job}").1 + "end\n" }

  text += "job w home fine start 3s memory 100GB\n"
  text += "repeat {race.rounds * owned}\ncompute {rng.between(1, 8)}ms\nsend q x\nend\nend\n"
  for job in 0..3 {
    text += "job g{job} home slow\ncompute {rng.between(1, 3)}s\n"
    text += "repeat 200\nprint x\nend\ncompute 1s\nend\n"
  }

  (run, baseline) = both_runs(scenario.parse(text), seed)
  for job in 0..=owned {
    expect run.travels(JobId(job)).is_empty() and run.deputy(JobId(job)).status is :finished(_)
    expect run.deputy(JobId(job)).status == baseline.deputy(JobId(job)).status
  }
}
