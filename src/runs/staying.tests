// Runs random clubs in which one home keeps all of its jobs and has no guest, beside the same home
// with no other host.
import random
import ./clubs
import ../report
import ../scenario
import ../simulation

// The jobs are too large to move. They race each other for a file and a pipe, in steps so short
// that a peer's message often comes in the same millisecond as two of their calls.
fn racing_jobs(edit rng: random.Rng) -> Text {
  var text = ""
  for job in 0..rng.between(2, 5) {
    steps: List<Text> = [
      "compute 1ms",
      "compute 2ms",
      "append f {job}.$round",
      "write g {job}.$round",
      "read g\nprint $line",
      "send p {job}.$round\nreceive p\nprint $line",
      "grow 1MB\ncompute 1ms",
    ]
    start = 500 + rng.below(10)
    text += "job j{job} home h0 start {start}ms memory 100GB\nrepeat 40\n"
    for _ in 0..5 { text += "{steps[rng.below(steps.size)]}\n" }
    text += "end\n{if rng.below(8) == 0 { "receive never\n" } else { "" }}end\n"
    if rng.below(5) == 0 { text += "stop j{job} at {start + rng.below(1000)}ms\n" }
  }

  text
}

// The peers are too fast for their own jobs to want h0, which hears of their stops and recalls.
fn peers(edit rng: random.Rng, has_jobs: Bool) -> Text {
  var text = ""
  for host in 1..=rng.between(2, 12) { text += "host h{host} speed {rng.between(400, 2000)}%\n" }

  text += "network latency {rng.below(5)}ms jitter {rng.below(300)}ms duplicates {rng.below(99)}%\n"
  for job in 0..if has_jobs { 3 } else { 0 } {
    text += "job k{job} home h1\ncompute {rng.between(1, 20)}s\nappend f k{job}\nend\n"
    text += "{if rng.below(2) == 0 { "stop" } else { "recall" }} k{job} at {rng.below(2000)}ms\n"
  }

  text
}

test "a home whose jobs stay, and that has no guest, does just what it would alone" (seed: u32) {
  set_time_limit(120s)
  var rng = random.new(seed)
  home = "host h0 speed {rng.between(1, 2) * 50}% memory 1000GB\n" + racing_jobs(edit rng)
  lone_club = scenario.parse(home)
  var text = home + peers(edit rng, has_jobs: rng.below(2) == 0)
  if rng.below(2) == 0 { text += clubs.random_reservations(edit rng, host_count: 1) }
  if rng.below(2) == 0 { text += clubs.random_recalls(seed, lone_club) }

  club = scenario.parse(text)
  alone = simulation.run(lone_club, :share_jobs, seed)
  (run, baseline) =
    (simulation.run(club, :share_jobs, seed), simulation.run(club, :stay_home, seed))
  for host in [run.hosts[0], baseline.hosts[0]] {
    expect host.departures.is_empty() and host.arrivals.is_empty()
    expect host.home.files.entry_list() == alone.hosts[0].home.files.entry_list()
    expect host.home.deputies == alone.hosts[0].home.deputies
  }

  if run.hosts.all(host => host.departures.is_empty()) {
    expect not report.write(club, run, baseline)
      .lines()
      .any(line => { line.contains("  gained ") or line.contains("  lost ") })
  }
}
