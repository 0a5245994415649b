import ./home { Request }
import ./process { Step }
import ./units { work_per_ms }

const here = HostId(0)
const ann = JobId(0)
const bob = JobId(1)
const cy = JobId(2)

fn idle_host() -> Host { Host(here, Machine {}, Map()) }

fn Host.start_job(edit self, now: Millis, job: JobId, take script: List<Step>) {
  _ = @handle(now, :start(Process(job, @id, 10, script)))
}

// Returns the messages that the host sends in reply, and where to.
fn Host.hear(edit self, from: HostId, take message: Message) -> List<(HostId, Message)> {
  @handle(@now, :message(from, message)).map(packet => (packet.to, packet.message))
}

fn call(job: JobId, number: Size, take request: Request) -> Message {
  :call(Call { job, number, request })
}

test "a second job halves the speed of the first" {
  var host = idle_host()
  host.start_job(0, ann, [:compute(100 * work_per_ms)])
  expect host.next_alarm() == 100
  host.start_job(40, bob, [:compute(100 * work_per_ms)])
  expect host.next_alarm() == 160
  expect host.handle(160, :alarm).map(packet => packet.message) == [call(ann, 0, :exit)]
  expect host.next_alarm() == 200
}

test "a pipe's readers are answered in the order that they began to wait" {
  var host = idle_host()
  for job in [ann, bob, cy] { host.home.add_deputy(job) }
  expect host.hear(HostId(2), call(cy, 0, :receive("p"))) == []
  expect host.hear(HostId(1), call(bob, 0, :receive("p"))) == []
  expect host.hear(here, call(ann, 0, :send("p", "hi")))
    == [(here, :answer(ann, 0, :done)), (HostId(2), :answer(cy, 0, :line("hi")))]
  expect host.awaited_pipe(cy) is none and host.awaited_pipe(bob) == "p"
}
