import ./home { Request }
import ./links { Link }
import ./process { Step }
import ./units { work_per_ms }

const here = HostId(0)
const there = HostId(1)
const ann = JobId(0)
const bob = JobId(1)
const cy = JobId(2)

fn idle_host(id: HostId = here) -> Host { Host(id, Machine {}, Wiring {}, Map()) }

fn Host.start_job(edit self, now: Millis, job: JobId, take script: List<Step>) {
  _ = @handle(now, :start(Process(job, @id, 10, script)))
}

// Returns the messages that the host sends in reply, and where to.
fn Host.hear(edit self, from: HostId, take message: Message) -> List<(HostId, Message)> {
  @handle(@now, :message(from, message)).map(packet => (packet.to, packet.message))
}

fn call(job: JobId, number: Size, take request: Request) -> Message {
  :call(Call { job, number, request })
}

test "a second job halves the speed of the first" {
  var host = idle_host()
  host.start_job(0, ann, [:compute(100 * work_per_ms)])
  expect host.next_alarm() == 100
  host.start_job(40, bob, [:compute(100 * work_per_ms)])
  expect host.next_alarm() == 160
  expect host.handle(160, :alarm).map(packet => packet.message) == [call(ann, 0, :exit)]
  expect host.next_alarm() == 200
}

test "a pipe's readers are answered in the order that they began to wait" {
  var host = idle_host()
  for job in [ann, bob, cy] { host.home.add_deputy(job) }
  expect host.hear(HostId(2), call(cy, 0, :receive("p"))) == []
  expect host.hear(HostId(1), call(bob, 0, :receive("p"))) == []
  expect host.hear(here, call(ann, 0, :send("p", "hi")))
    == [(here, :answer(ann, 0, :done)), (HostId(2), :answer(cy, 0, :line("hi")))]
  expect host.awaited_pipe(cy) is none and host.awaited_pipe(bob) == "p"
}

// Moves a job as though the other host were much faster, and returns the image that's sent.
fn Host.push_out(edit self, job: JobId, to: HostId) -> Message {
  slow = Site { host: @id, machine: Machine { speed: 1 }, others: Load {}, home_link: Link {} }
  fast = Site { ..slow, host: to, machine: Machine {} }
  prospect = Prospect { job, memory: 10, forecast: Activity { work: 1000 * work_per_ms } }
  @depart(placement.weigh(prospect, slow, fast, Link {}) else panic("it's worth moving"))
  [packet] = @handle(@now, :alarm) else panic("only the image is sent")
  packet.message
}

test "a call that's open during a move is repeated from the new host, and written once" {
  var home = idle_host(), away = idle_host(there)
  home.start_job(0, ann, [:call(:append("f", "1")), :call(:append("f", "2"))])
  (one, two) = (call(ann, 0, :append("f", "1")), call(ann, 1, :append("f", "2")))
  image = home.push_out(ann, there)

  // The first answer finds the process frozen.
  expect home.hear(here, one) == [(here, :answer(ann, 0, :done))]
  expect home.hear(here, :answer(ann, 0, :done)) == []

  expect away.hear(here, image) == [(here, :arrived(Trip { job: ann, number: 1 })), (here, one)]
  expect home.hear(there, one) == [(there, :answer(ann, 0, :done))]
  expect away.hear(here, :answer(ann, 0, :done)) == [(here, two)]
  for message in [two, one, two] { _ = home.hear(there, message) }
  expect home.home.files["f"] == ["1", "2"]
}

test "an image is sent until it's acknowledged" {
  var host = idle_host()
  host.start_job(0, ann, [:compute(work_per_ms)])
  image = host.push_out(ann, there)
  expect host.running_jobs() == [] and host.next_alarm() == 107
  expect host.handle(107, :alarm)
    == [Packet { from: here, to: there, megabytes: 10, message: image }]
  _ = host.hear(there, :arrived(Trip { job: ann, number: 2 }))
  expect host.next_alarm() == 214
  _ = host.hear(there, :arrived(Trip { job: ann, number: 1 }))
  expect host.next_alarm() is none
}

test "a late copy of an image doesn't start the job again, even after it has moved on" {
  var home = idle_host(), away = idle_host(there)
  home.start_job(0, ann, [:compute(work_per_ms)])
  image = home.push_out(ann, there)
  for _ in 0..2 { _ = away.hear(here, image) }
  expect away.running_jobs() == [ann]

  _ = home.hear(there, away.push_out(ann, here))
  expect away.hear(here, image) == [(here, :arrived(Trip { job: ann, number: 1 }))]
  expect away.running_jobs() == [] and home.running_jobs() == [ann]
}

test "an unanswered call is repeated, less and less often" {
  var home = idle_host(), away = idle_host(there)
  home.start_job(0, ann, [])
  _ = away.hear(here, home.push_out(ann, there))
  for now in [7, 14, 22, 31] {
    expect away.next_alarm() == now
    expect away.handle(now, :alarm).map(packet => packet.message) == [call(ann, 0, :exit)]
  }
}

test "a reader that moves while it waits is answered at its new host" {
  var host = idle_host()
  for job in [ann, bob] { host.home.add_deputy(job) }
  for caller in [here, there] { _ = host.hear(caller, call(bob, 0, :receive("p"))) }
  expect host.hear(here, call(ann, 0, :send("p", "hi")))[1] == (there, :answer(bob, 0, :line("hi")))
  expect host.awaited_pipe(bob) is none
}

test "a job that grows after its offer is weighed again, and stays" {
  growth = each(1, 900)
  var host = idle_host()
  host.join([there])
  host.start_job(0, ann, [:compute(501 * work_per_ms), :grow(growth), :compute(9000 * work_per_ms)])
  report = Report { machine: Machine { speed: 400 }, running: Load {}, expected: [] }
  _ = host.hear(there, :report(report))
  expect host.handle(500, :alarm).any(packet => packet.message is :offer(_))
  _ = host.handle(501, :alarm)
  _ = host.hear(there, :accept(ann, report))
  expect host.running_jobs() == if growth == 1 { List<JobId>() } else { [ann] }
}

test "a repeated send doesn't cost a reader its place in the line" {
  var host = idle_host()
  for job in [ann, bob, cy] { host.home.add_deputy(job) }
  _ = host.hear(there, call(ann, 0, :send("p", "one")))
  _ = host.hear(there, call(bob, 0, :receive("p")))
  _ = host.hear(there, call(bob, 1, :receive("p")))
  _ = host.hear(there, call(cy, 0, :receive("p")))
  _ = host.hear(there, call(ann, 0, :send("p", "one")))
  expect host.hear(there, call(ann, 1, :send("p", "two")))[1]
    == (there, :answer(bob, 1, :line("two")))
}

test "a reader that has come home is answered there, despite a late call from where it was" {
  var home = idle_host(), away = idle_host(there)
  home.home.add_deputy(bob)
  home.start_job(0, ann, [:call(:receive("p"))])
  _ = away.hear(here, home.push_out(ann, there))
  _ = home.hear(there, :arrived(Trip { job: ann, number: 1 }))
  _ = home.hear(there, away.push_out(ann, here))
  for caller in [here, there] { _ = home.hear(caller, call(ann, 0, :receive("p"))) }
  expect home.hear(here, call(bob, 0, :send("p", "hi")))
    == [(here, :answer(bob, 0, :done)), (here, :answer(ann, 0, :line("hi")))]
}
