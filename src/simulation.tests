// Small examples of whole runs. The tests in runs/ check whole runs of random clubs.
import random
import ./runs/clubs
import ./runs/stepping { patience, route, run_text, run_until }
import ./scenario

const first = JobId(0)
const second = JobId(1)

test "a lone job takes its work over the speed, 2ms for each call, and 1ms to exit" {
  simulation = run_text("host a speed 50%\njob j home a start 1s\ncompute 3s\nprint hi\nend")
  expect simulation.deputy(first).status == :finished(1000 + 6000 + 2 + 1)
  expect simulation.deputy(first).output == ["hi"]
}

test "a loop of short steps runs faster on a faster machine" {
  simulation = run_text("host a speed 400%\njob j home a\nrepeat 6000\ncompute 1ms\nend\nend")
  expect simulation.deputy(first).status == :finished(1500 + 1)
}

test "computing takes its work over the speed, however it's cut into steps" (seed: u32) {
  var rng = random.new(seed), script = "", work = 0
  for _ in 0..rng.between(1, 5) {
    (rounds, time) = (rng.between(1, 50), rng.between(1, 20))
    script += "repeat {rounds}\ncompute {time}ms\nend\n"
    work += rounds * time
  }

  // Equal jobs that start together share the machine to the end.
  (speed, jobs) = (rng.between(1, 10_000), each(1, 2, 4))
  var text = "host a speed {speed}%\n"
  for job in 0..jobs { text += "job j{job} home a\n{script}end\n" }
  expect run_text(text).now == (work * jobs * 100).ceil_div(speed) + 1
}

test "a job that outgrows the memory slows down" {
  simulation = run_text("host a memory 1GB\njob j home a\ncompute 1s\ngrow 3999MB\ncompute 1s\nend")
  expect simulation.deputy(first).status == :finished(1000 + 4000 + 1)
}

test "two jobs copy a file through a pipe" {
  simulation = run_text("""
    host a
    file a in x
    file a in y
    job reader home a start 1s
      repeat 2
        read in
        send p $line
      end
    end
    job writer home a
      repeat 2
        receive p
        append out $round:$line
      end
    end
    """)
  expect simulation.hosts[0].home.files["out"] == ["1:x", "2:y"]
}

test "the run ends if a job waits for a pipe that nobody at its home will write" {
  simulation = run_text("host a\nhost b\njob j home a\nreceive p\nend\njob k home b\nsend p x\nend")
  expect simulation.deputy(first).status == :running
  expect simulation.hosts[0].awaited_pipe(first) == "p"
  expect simulation.deputy(second).status is :finished(_)
}

expect run_text("").now == 0

fn computing_jobs(homes: [Str]) -> Text {
  var text = ""
  for index, home in homes {
    text += "job j{index} home {home} memory 50MB\ncompute 20s\nend\n"
  }

  text
}

test "a crowd spreads out, one job to each machine, and stays there" {
  simulation = run_text("host a\nhost b\nhost c\n" + computing_jobs(["a", "a", "a"]))
  expect [0, 1, 2].map(job => route(simulation, JobId(job))).sorted() == [[], [1], [2]]
  expect simulation.now < 23_000
}

test "three jobs on two equal machines don't chase each other" {
  simulation = run_text("host a\nhost b\n" + computing_jobs(["a", "a", "a"]))
  expect simulation.hosts.sum(host => host.departures.count(each => each.at < 20_000)) == 1
}

test "a machine doesn't look quieter for ever because its job once printed a line" {
  crowd = "job x home a\ncompute 1m\nend\njob y home a\ncompute 1m\nend\n"
  simulation = run_text("host a\nhost b\n{crowd}job z home b\nprint hi\ncompute 1m\nend")
  expect simulation.deputy(JobId(2)).status == :finished(2 + 60_000 + 1)
}

test "hosts don't all pile onto the same quiet machine" {
  club = "host a\nhost b\nhost c\nhost quiet\nnetwork bandwidth 10MB/s\n"
  simulation = run_text(club + computing_jobs(["a", "a", "b", "b", "c", "c"]))
  expect simulation.hosts.sum(host => host.departures.count(each => each.at < 30_000)) == 1
}

const far_and_fast = "host a\nhost b speed 400%\nnetwork latency 20ms\n"

test "a job leaves to compute, and comes back when it turns to its files" {
  simulation = run_text(
    far_and_fast + "job j home a memory 20MB\ncompute 20s\nrepeat 2000\nappend f $round\nend\nend"
  )
  expect route(simulation, first) == [1, 0]
  expect simulation.hosts[0].home.files["f"] == List.filled_by(2000, index => "{index + 1}")
}

test "a job that mostly uses files never leaves" {
  job = "job j home a\nrepeat 2000\ncompute 10ms\nappend f x\nend\nend"
  expect route(run_text(far_and_fast + job), first) == []
}

test "a short burst of calls doesn't bring a heavy job back" {
  steps = "compute 10m\nrepeat 50\nappend f x\nend\ncompute 1m"
  expect route(run_text(far_and_fast + "job j home a memory 900MB\n{steps}\nend"), first) == [1]
}

test "a job with steady habits isn't kept where lost calls cost more than it saves" {
  club = "host a\nhost b speed 400%\nnetwork loss 80%\n"
  job = "job j home a\nrepeat 300\ncompute 1s\nappend f x\nend\nend"

  // At home it takes five minutes.
  expect run_text(club + job, limit: 60 * 60_000).now < 300_000
}

// Each host is faster than the one before, so a job from a can reach c by way of b.
const ladder = "host a\nhost b speed 200%\nhost c speed 400%\n"

test "a job that has strayed far from home comes nearer to make its last call" {
  // Until a's first message has reached it, c accepts none of a's jobs.
  simulation = run_text(ladder + "link a c latency 10m\njob j home a start 10m\ncompute 20s\nend")
  expect simulation.now < 600_000 + 8000 and route(simulation, first) == [1, 2, 1]
}

test "however bad a link to home is, a job with a good way round loses little on each call" {
  set_time_limit(120s)
  delay = each(2, 200, 1000, 20_000, 3_600_000)
  club = ladder + "link a c {each("latency", "jitter")} {delay}ms loss {each(0, 90, 99)}%\n"
  calls = each("read f", "append f x", "print x", "send p x\ncompute 4s\nreceive p")

  // A job that starts at once may find c cut off from a, and never get there.
  start = each(0, delay)
  job = "job j home a start {start}ms\nrepeat 3\ncompute 10s\n{calls}\nend\ncompute 10s\nend"
  simulation = run_text(club + job, limit: start + patience)

  // On b, all of its computing would take half as long as at home.
  on_b = 20_000 + 3 * 2000 * calls.count("compute")
  expect simulation.now - start < on_b + 2000 * simulation.deputy(first).next_call
}

test "a job that has run its whole script isn't carried home just to exit" {
  club = "host a\nhost b speed 400%\nnetwork latency 100ms loss 20%\n"
  job = "job j home a memory 100MB\ncompute 10s\nrepeat 7\nappend f x\nend\nend"

  // With these seeds, home accepts the job while its exit is on the way, and after that was lost.
  expect route(run_text(club + job, seed: each(4, 6)), first) == [1]
}

test "a job leaves a machine that it has outgrown" {
  club = "host a memory 100MB\nhost b\n"
  expect route(run_text(club + "job j home a\ncompute 20s\nend"), first) == []
  expect route(run_text(club + "job j home a memory 100MB\ncompute 20s\nend"), first) == []
  expect route(run_text(club + "job j home a\ngrow 300MB\ncompute 20s\nend"), first) == [1]
}

test "a move costs what its own link needs to carry the job as it has grown" {
  (first_host, second_host) = each(("a", "b"), ("b", "a"))
  club = far_and_fast + "link {first_host} {second_host} latency 7ms bandwidth 50MB/s\n"
  simulation = run_text(club + "job j home a memory 10MB\ncompute 1ms\ngrow 90MB\ncompute 1m\nend")
  [leg] = simulation.travels(first) else panic("it moves once")
  expect leg.move.cost == 1 + 7 + 2000 and leg.arrived == leg.left + leg.move.cost
}

test "a machine that's cut off is passed over for one that can be reached" {
  club = far_and_fast + "host c speed 200%\noutage a b from 1s to 1h\n"
  simulation = run_text(club + "job j home a start 1s\ncompute 4s\nend", limit: 5000)
  expect route(simulation, first) == [2]
}

test "a job keeps off the hosts that can't hear its home, and gets the best of the rest" (
  seed: u32,
) {
  var rng = random.new(seed), in_touch: List<Int> = [0]
  (hosts, speeds) = clubs.hosts_of_all_speeds(edit rng)
  var text = hosts
  for host in 1..speeds.size {
    if rng.below(2) == 0 {
      in_touch.push(host)
    } else {
      text += "outage h0 h{host} from 0s to 1h\n"
    }
  }

  text += "job j home h0 start {rng.below(3000)}ms\ncompute 20s\nend"
  visited = [0] + route(run_text(text, limit: 25_000), first)
  expect visited.all(host => in_touch.has(host))
  expect visited.last() == in_touch.max_by(host => speeds[host])
}

const pulled_cable = "host a\nhost b speed 400%\nhost c speed 300%\noutage a b from 3s to 1h\n"
const sixty_appends = "job j home a\nrepeat 60\ncompute 1s\nappend f $round\nend\nend\n"

fn counting_to(last: Size) -> List<Text> { List.filled_by(last, index => "{index + 1}") }

test "a job goes round a broken link, and not to a faster host whose link is broken too" {
  others = each("", "host d speed 800%\noutage a d from 0s to 1h\n")
  simulation = run_text(pulled_cable + others + sixty_appends, limit: 30_000)
  expect route(simulation, first) == [1, 2] and simulation.deputy(first).status is :finished(_)
  expect simulation.hosts[0].home.files["f"] == counting_to(60)
}

test "a job that's computing stays through an outage, and goes round it to exit" {
  simulation = run_text(pulled_cable + "job j home a\ncompute 40s\nend", limit: 15_000)
  [there, onward] = simulation.travels(first) else panic("it moves twice")
  expect route(simulation, first) == [1, 2] and simulation.deputy(first).status is :finished(_)

  // It computes at home until it leaves, and does the rest on b.
  expect there.arrived is some(at) and onward.left >= at + (40_000 - there.left) / 4
}

test "a job that has gone round a broken link can be stopped" {
  var simulation =
    Simulation(scenario.parse(pulled_cable + sixty_appends + "stop j at 10s"), :share_jobs, 1)
  run_until(edit simulation, 9900)
  expect simulation.hosts[2].running_jobs() == [first]
  run_until(edit simulation, 10_000)
  written = simulation.hosts[0].home.files["f"]
  expect 9 <= written.size <= 30 and written == counting_to(written.size)
  run_until(edit simulation, 12_000)
  expect simulation.deputy(first).status == :stopped(10_000)
  expect simulation.hosts[0].home.files["f"] == written and simulation.hosts[2].running_jobs() == []
}

test "a job that can't hear its stop runs on, writes nothing, and ends when the link is back" {
  club = far_and_fast + "outage a b from 5s to 8s\n"
  job = "job j home a\nrepeat 999\ncompute 1s\nappend f $round\nend\nend\nstop j at 6s"
  var simulation = Simulation(scenario.parse(club + job), :share_jobs, 1)
  run_until(edit simulation, 6000)
  written = simulation.hosts[0].home.files["f"]
  expect simulation.deputy(first).status == :stopped(6000)
  run_until(edit simulation, 7500)
  expect simulation.hosts[1].running_jobs() == [first]
  run_until(edit simulation, 9000)
  expect simulation.hosts[1].running_jobs() == []
  expect simulation.hosts[0].home.files["f"] == written
}

test "a stopped reader takes nothing from its pipe" {
  readers = "job j home a\nreceive p\nend\njob k home a\nreceive p\nprint $line\nend\n"
  simulation = run_text("host a\n{readers}job w home a start 2s\nsend p hi\nend\nstop j at 1s")
  expect simulation.deputy(second).output == ["hi"]
}

test "a stop frees the processor, and a second one or a late one changes nothing" {
  stops = "stop j0 at 0s\nstop j0 at 1s\nstop j1 at 1m"
  simulation = run_text("host a\n" + computing_jobs(["a", "a"]) + stops)
  expect simulation.deputy(first).status == :stopped(0)
  expect simulation.deputy(second).status == :finished(20_001)
}

test "a stop that comes too late doesn't keep the run going" {
  simulation = run_text("host a\nhost b\njob j home a\ncompute 1s\nend\nstop j at 10m")
  expect simulation.now == 1001 and simulation.network.traffic.sent == 3
}

// Paused guests.

const taken_back = "host a\nhost b speed 400%\nreserve b from 3s to 1h\n"
const twenty_seconds = "job j home a\ncompute 20s\nend\n"

test "a paused guest goes home, and not to a faster host that's cut off from there" {
  club = taken_back + "host c speed 200%\noutage a c from 0s to 1h\n"
  simulation = run_text(club + twenty_seconds, limit: 20_000)
  expect route(simulation, first) == [1, 0] and simulation.deputy(first).status is :finished(_)
  expect simulation.travels(first)[0].pauses == [Pause { from: 3000 }]
}

test "a paused guest waits out an outage, and then goes home" {
  simulation = run_text(taken_back + "outage a b from 2s to 30s\n" + twenty_seconds, limit: 45_000)
  expect route(simulation, first) == [1, 0] and simulation.deputy(first).status is :finished(_)
  [there, back] = simulation.travels(first) else panic("it moves twice")
  expect there.pauses == [Pause { from: 3000 }] and back.left >= 30_000
}

test "a paused guest takes the fastest host that's worth its cost, then the cheapest, then the first" {
  (others, choice) = each(
    ("host c speed 50%", 0),
    ("host c speed 200%\nlink b c latency 50ms", 2),
    ("host c speed 200%\nlink b c bandwidth 1MB/s", 0),
    ("host c speed 200%\nreserve c always", 0),
    ("host c\nlink b c latency 1ms", 2),
    ("host c", 0),

    // Here b hears from d before it hears from c.
    ("host c speed 200%\nhost d speed 200%\noutage b c from 0s to 2s", 2),
  )
  expect route(run_text(taken_back + others + "\n" + twenty_seconds), first)[..2] == [1, choice]
}

test "a guest goes home from a host whose owner's job waits for ever" {
  club = "host a\nhost b speed 400%\nreserve b while busy\n"
  simulation = run_text(club + twenty_seconds + "job mine home b start 3s\nreceive p\nend")
  expect route(simulation, first) == [1, 0] and simulation.deputy(first).status is :finished(_)
}

// The guest is too large to leave b, and would make it swap.
const heavy_guest = "job j home a memory 1000MB\ncompute 1h\nend\nstop j at 90s\n"

test "a job doesn't leave its reserved home on account of guests" {
  club = "host a speed 1%\nhost b memory 100MB\nreserve b {each("while busy", "from 30s to 1h")}\n"
  other = "host c speed 50%\nreserve c from 0s to 30s\n"
  simulation = run_text(club + other + heavy_guest + "job mine home b start 30s\ncompute 5s\nend")
  expect simulation.travels(first)[0].pauses.map(pause => pause.from) == [30_000]
  expect route(simulation, second) == [] and simulation.deputy(second).status == :finished(35_001)
}

// Recalled jobs.

test "a small job is home in under a second, wherever its recall finds it" {
  // It's frozen at 1.042s, and arrives on b at 1.073s.
  at = each(1043, 1060, 1073, 1074, 1500, 3000)
  steps = each("compute 20s", "compute 4s\nreceive p\ncompute 1s")
  writer = "job w home a start 10s\nsend p x\nend\n"
  simulation = run_text(far_and_fast + "job j home a\n{steps}\nend\n{writer}recall j at {at}ms")
  expect route(simulation, first) == [1, 0] and simulation.deputy(first).status is :finished(_)
  expect simulation.travels(first)[1].arrived is some(back) and back < at + 1000
}

test "jobs that are recalled from one host don't wait for each other" {
  var text = "host a\nhost b speed 10000%\n"
  for job in 0..12 {
    text += "job j{job} home a\ncompute 10m\nend\nrecall j{job} at 10s\n"
  }

  var simulation = Simulation(scenario.parse(text), :share_jobs, 1)
  run_until(edit simulation, 9999)
  expect simulation.hosts[1].running_jobs().size == 12
  run_until(edit simulation, 11_000)
  expect simulation.hosts[0].running_jobs().size == 12
}

test "a recalled job comes home after an outage, whether or not the news got through first" {
  outage = "outage a b from {each(2000, 3100)}ms to 30s\n"
  simulation = run_text(far_and_fast + outage + "job j home a\ncompute 5m\nend\nrecall j at 3s")
  expect route(simulation, first) == [1, 0] and simulation.deputy(first).status is :finished(_)
  expect 30_000 < simulation.travels(first)[1].left < 31_000
}

test "a recalled job goes home round a broken link, whether or not the news got through first" {
  (at, steps) = each(
    (2900, "compute 20s"),
    (2900, "compute 4s\nreceive p\ncompute 1s"),
    (3100, "compute 4s\nreceive p\ncompute 1s"),
  )
  writer = "job w home a start 10s\nsend p x\nend\n"
  simulation = run_text(pulled_cable + "job j home a\n{steps}\nend\n{writer}recall j at {at}ms")
  expect route(simulation, first) == [1, 2, 0] and simulation.deputy(first).status is :finished(_)
  expect simulation.travels(first)[2].arrived is some(back) and back < 7000
}

test "a recalled job gets home over a link that loses most messages" (seed: u32) {
  club = "host a\nhost b speed 400%\nnetwork loss 90%\njob j home a\ncompute 10h\nend\n"
  var simulation = Simulation(scenario.parse(club + "recall j at 20m"), :share_jobs, seed)
  run_until(edit simulation, 23 * 60_000)
  expect simulation.hosts[0].running_jobs() == [first]
}
