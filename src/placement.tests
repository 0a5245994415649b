import ./units { work_per_ms }

const at_home = Link { latency: 0 }
const lan = Link { latency: 9, bandwidth: 100 }

// A call takes 2ms at home, and 20ms away. Moving 10MB takes 110ms.
const crowded_home = Site {
  host: HostId(0),
  machine: Machine {},
  others: Load { busy: 2000, memory: 20 },
  home_link: at_home,
}

const idle_peer = Site { host: HostId(1), machine: Machine {}, others: Load {}, home_link: lan }

fn job(compute_ms: Int, calls: Int, memory: Megabytes = 10) -> Prospect {
  Prospect { job: JobId(0), memory, forecast: Activity { work: compute_ms * work_per_ms, calls } }
}

test "a job that computes leaves a crowded home" {
  move = weigh(job(1000, 10), crowded_home, idle_peer, lan) else panic("it should move")
  expect move.saving == 2000 - 10 * 18 and move.cost == 110
}

test "a job that mostly calls stays at home, or comes back to it" {
  expect weigh(job(100, 50), crowded_home, idle_peer, lan) is none
  expect weigh(job(100, 50), idle_peer, crowded_home, lan)?.saving == 50 * 18 - 200
}

test "a saving that only equals the cost isn't enough" {
  expect saving(job(55, 0), crowded_home, idle_peer) == 110
  expect weigh(job(55, 0), crowded_home, idle_peer, lan) is none
  expect weigh(job(56, 0), crowded_home, idle_peer, lan) is not none
}

test "a job that has done nothing, or is too heavy, stays" {
  expect weigh(job(0, 0), crowded_home, idle_peer, lan) is none
  expect weigh(job(1000, 0, memory: 500), crowded_home, idle_peer, lan) is none
}

test "an idle machine is no use if the job would swap there" {
  small = Site { ..idle_peer, machine: Machine { memory: 2 } }
  expect saving(job(1000, 0), crowded_home, small) == 3000 - 5000
}

test "silence lengthens one call, and never shortens it" {
  other_peer = Site { ..idle_peer, host: HostId(2) }
  expect saving(Prospect { ..job(0, 3), silence: 5000 }, idle_peer, other_peer) == 5000 - 20

  // A call from here takes 20,002ms at best.
  far = Site { ..idle_peer, home_link: Link { latency: 10_000 } }
  expect saving(Prospect { ..job(0, 1), silence: 5000 }, far, other_peer) == 20_002 - 20
}

test "loss makes calls and transfers dearer" {
  lossy = Link { ..lan, loss: 50 }
  expect call_time(lossy) == 20 + 3 * 21 and transfer_time(lossy, 10) == 110 + 121
}
