// Proves rules about all of the hosts together, from what each one claims of itself.
part of host

spec fn Host.has_sent_to(self, job: JobId, moves: Int, to: Int) -> Bool {
  any departure in @departures {
    departure.trip.job == job and departure.trip.number == moves and Int(departure.move.to) == to
  }
}

spec fn was_sent(hosts: [Host], trip: Trip, to: Int) -> Bool {
  any host in hosts { host.has_sent_to(trip.job, trip.number, to) }
}

// True if the job's deputy has performed its first `count` calls.
spec fn were_performed(hosts: [Host], job: JobId, count: Int) -> Bool {
  count == 0 or any host in hosts { host.home.next_call(job) is some(next) and count <= next }
}

// True if a job only starts at its home, an image only comes to the host that it was sent to, and
// neither an image nor an answer is ahead of the job's deputy.
pub spec fn is_genuine(hosts: [Host], homes: [HostId], at: HostId, event: Event) -> Bool {
  match event {
    :start(process) => homes.get(Int(process.job)) == at and process.calls_answered == 0
    :message(_, :image(image)) => was_sent(hosts, image.trip(), Int(at))
      and were_performed(hosts, image.process.job, image.process.calls_answered)
    :message(_, :answer(job, number, _)) => were_performed(hosts, job, number + 1)
    else => true
  }
}

// What's true of hosts that have only been given genuine events.
pub spec fn agree(hosts: [Host], homes: [HostId]) -> Bool {
  every index, host in hosts {
    (every job, _ in host.home.deputies { homes.get(Int(job)) is some(at) and Int(at) == index })
      and every trip, _ in host.arrivals { was_sent(hosts, trip, index) }
      and host.is_between_events()
  }
}

// True if no process, running or frozen, has gone past a call that its deputy hasn't performed.
pub spec fn skip_no_call(hosts: [Host]) -> Bool {
  every host in hosts {
    every progress: Progress {
      if host.holds(progress) { were_performed(hosts, progress.job, progress.calls_answered) }
    }
  }
}

// What one host does next can't make a trip unsent, or a call unperformed.
pub proof fn keeps_history(before: [Host], after: [Host], at: Int) {
  require 0 <= at < before.size
    and at < after.size
    and identical(after, before.with_item_at(at, after[at]))
  require before[at].departures.is_prefix_of(after[at].departures)
  require every job, deputy in before[at].home.deputies {
    after[at].home.next_call(job) is some(next) and next >= deputy.next_call
  }

  claim every trip: Trip {
    every to: Int {
      if was_sent(before, trip, to) { was_sent(after, trip, to) }
    }
  }

  claim every job: JobId {
    every count: Int {
      if were_performed(before, job, count) { were_performed(after, job, count) }
    }
  }
}

// What a host may send is a genuine event for the host that it's sent to.
pub proof fn sends_genuine(hosts: [Host], homes: [HostId], at: Int, packet: Packet<Message>) {
  require 0 <= at < hosts.size and skip_no_call(hosts)
  require hosts[at].may_send(packet) and hosts[at].is_current(packet)
  claim is_genuine(hosts, homes, packet.to, :message(packet.from, packet.message))

  if packet.message is :image(image) {
    // The sender still holds the frozen process.
    prove hosts[at].holds(progress_of(image.process, image.number - 1))
  }
}

// No job runs in two places
//
// A job starts on one host, and a host passes on each process that it receives at most once. So
// only one host ever receives a job's nth move, and each host before it has given the job up.

// Returns the host that sent this one the job.
spec fn sender(hosts: [Host], homes: [HostId], to: Int, job: JobId, moves: Int) -> Int {
  require agree(hosts, homes) and 0 <= to < hosts.size and moves > 0
  require hosts[to].has_received(job, moves)
  claim 0 <= result < hosts.size and hosts[result].has_received(job, moves - 1)
  claim hosts[result].has_sent_to(job, moves, to)

  hosts.find_where(host => host.has_sent_to(job, moves, to)) else 0
}

// If two hosts have received a job, either it's the same visit, or the earlier has passed it on.
proof fn visits_are_in_turn(
  hosts: [Host],
  homes: [HostId],
  job: JobId,
  a: Int,
  early: Int,
  b: Int,
  late: Int,
) {
  require agree(hosts, homes) and 0 <= a < hosts.size and 0 <= b < hosts.size and 0 <= early <= late
  require hosts[a].has_received(job, early) and hosts[b].has_received(job, late)
  claim if early == late { a == b } else { hosts[a].has_sent(job, early + 1) }
  decreases late

  if late > 0 {
    before_b = sender(hosts, homes, b, job, late)
    if early < late {
      visits_are_in_turn(hosts, homes, job, a, early, before_b, late - 1)
    } else {
      before_a = sender(hosts, homes, a, job, early)
      visits_are_in_turn(hosts, homes, job, before_a, early - 1, before_b, late - 1)
    }
  }
}

// A place in one host's list of running processes.
pub data Slot { host: Size, index: Size }

spec fn resident_in(hosts: [Host], slot: Slot) -> Resident? {
  (try hosts.get(slot.host)).residents.get(slot.index)
}

pub spec fn run_the_same_job(hosts: [Host], a: Slot, b: Slot) -> Bool {
  resident_in(hosts, a) is some(one)
    and resident_in(hosts, b) is some(other)
    and one.process.job == other.process.job
}

pub proof fn has_one_copy(hosts: [Host], homes: [HostId], a: Slot, b: Slot) {
  require agree(hosts, homes) and run_the_same_job(hosts, a, b)
  claim a == b

  (one, other) = (hosts[a.host].residents[a.index], hosts[b.host].residents[b.index])
  job = one.process.job
  if one.moves <= other.moves {
    visits_are_in_turn(hosts, homes, job, a.host, one.moves, b.host, other.moves)
  } else {
    visits_are_in_turn(hosts, homes, job, b.host, other.moves, a.host, one.moves)
  }
}
