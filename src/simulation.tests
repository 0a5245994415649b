import ./scenario

const first = JobId(0)
const second = JobId(1)

fn run_text(text: Str) -> Simulation { run(scenario.parse(text), :share_jobs, 1) }

test "a lone job takes its work over the speed, 2ms for each call, and 1ms to exit" {
  simulation = run_text("host a speed 50%\njob j home a start 1s\ncompute 3s\nprint hi\nend")
  expect simulation.deputy(first).status == :finished(1000 + 6000 + 2 + 1)
  expect simulation.deputy(first).output == ["hi"]
}

test "a job that outgrows the memory slows down" {
  simulation = run_text("host a memory 1GB\njob j home a\ncompute 1s\ngrow 3999MB\ncompute 1s\nend")
  expect simulation.deputy(first).status == :finished(1000 + 4000 + 1)
}

test "two jobs copy a file through a pipe" {
  simulation = run_text("""
    host a
    file a in x
    file a in y
    job reader home a start 1s
      repeat 2
        read in
        send p $line
      end
    end
    job writer home a
      repeat 2
        receive p
        append out $round:$line
      end
    end
    """)
  expect simulation.hosts[0].home.files["out"] == ["1:x", "2:y"]
}

test "the run ends if a job waits for a pipe that nobody at its home will write" {
  simulation = run_text("host a\nhost b\njob j home a\nreceive p\nend\njob k home b\nsend p x\nend")
  expect simulation.deputy(first).status == :running
  expect simulation.hosts[0].awaited_pipe(first) == "p"
  expect simulation.deputy(second).status is :finished(_)
}

expect run_text("").now == 0

// The hosts that a job was sent to, in order.
fn Simulation.route(self, job: JobId) -> List<Int> { @travels(job).map(leg => Int(leg.move.to)) }

fn computing_jobs(homes: [Str]) -> Text {
  var text = ""
  for index, home in homes {
    text += "job j{index} home {home} memory 50MB\ncompute 20s\nend\n"
  }

  text
}

test "a crowd spreads out, one job to each machine, and stays there" {
  simulation = run_text("host a\nhost b\nhost c\n" + computing_jobs(["a", "a", "a"]))
  expect [0, 1, 2].map(job => simulation.route(JobId(job))).sorted() == [[], [1], [2]]
  expect simulation.now < 23_000
}

test "three jobs on two equal machines don't chase each other" {
  simulation = run_text("host a\nhost b\n" + computing_jobs(["a", "a", "a"]))
  expect simulation.hosts.sum(host => host.departures.count(each => each.at < 20_000)) == 1
}

test "hosts don't all pile onto the same quiet machine" {
  club = "host a\nhost b\nhost c\nhost quiet\nnetwork bandwidth 10MB/s\n"
  simulation = run_text(club + computing_jobs(["a", "a", "b", "b", "c", "c"]))
  expect simulation.hosts.sum(host => host.departures.count(each => each.at < 30_000)) == 1
}

const far_and_fast = "host a\nhost b speed 400%\nnetwork latency 20ms\n"

test "a job leaves to compute, and comes back when it turns to its files" {
  simulation = run_text(
    far_and_fast + "job j home a memory 20MB\ncompute 20s\nrepeat 2000\nappend f $round\nend\nend"
  )
  expect simulation.route(first) == [1, 0]
  expect simulation.hosts[0].home.files["f"] == List.filled_by(2000, index => "{index + 1}")
}

test "a job that mostly uses files never leaves" {
  job = "job j home a\nrepeat 2000\ncompute 10ms\nappend f x\nend\nend"
  expect run_text(far_and_fast + job).route(first) == []
}

test "a short burst of calls doesn't bring a heavy job back" {
  steps = "compute 10m\nrepeat 50\nappend f x\nend\ncompute 1m"
  expect run_text(far_and_fast + "job j home a memory 900MB\n{steps}\nend").route(first) == [1]
}

test "a job leaves a machine that it has outgrown" {
  club = "host a memory 100MB\nhost b\n"
  expect run_text(club + "job j home a\ncompute 20s\nend").route(first) == []
  expect run_text(club + "job j home a\ngrow 300MB\ncompute 20s\nend").route(first) == [1]
}

test "a machine that's cut off is passed over for one that can be reached" {
  club = far_and_fast + "host c speed 200%\noutage a b from 1s to 1h\n"
  expect run_text(club + "job j home a start 1s\ncompute 4s\nend").route(first)[0] == 2
}

fn Simulation.run_until(edit self, time: Millis) {
  while @now < time { @step() }
}

test "a job that can't hear its stop runs on, writes nothing, and ends when the link is back" {
  club = far_and_fast + "outage a b from 5s to 8s\n"
  job = "job j home a\nrepeat 999\ncompute 1s\nappend f $round\nend\nend\nstop j at 6s"
  var simulation = Simulation(scenario.parse(club + job), :share_jobs, 1)
  simulation.run_until(6000)
  written = simulation.hosts[0].home.files["f"]
  expect simulation.deputy(first).status == :stopped(6000)
  simulation.run_until(7500)
  expect simulation.hosts[1].running_jobs() == [first]
  simulation.run_until(9000)
  expect simulation.hosts[1].running_jobs() == []
  expect simulation.hosts[0].home.files["f"] == written
}

test "a stopped reader takes nothing from its pipe" {
  readers = "job j home a\nreceive p\nend\njob k home a\nreceive p\nprint $line\nend\n"
  simulation = run_text("host a\n{readers}job w home a start 2s\nsend p hi\nend\nstop j at 1s")
  expect simulation.deputy(second).output == ["hi"]
}

test "a stop frees the processor, and a second one or a late one changes nothing" {
  stops = "stop j0 at 0s\nstop j0 at 1s\nstop j1 at 1m"
  simulation = run_text("host a\n" + computing_jobs(["a", "a"]) + stops)
  expect simulation.deputy(first).status == :stopped(0)
  expect simulation.deputy(second).status == :finished(20_001)
}
