// Brings a recalled job home, and keeps it there.
//
// A home never refuses a job that it has recalled, so its news stands in for an acceptance. That
// also shows that the link is working, and doesn't have to wait its turn among a host's offers.
//
// A detour is a move to another host and then straight home. It goes round an outage or a slow
// link, and its first move is offered like any other.
part of host

fn Host.recall(edit self, job: JobId) {
  if not @home.is_running(job) or @recalls.has(job) { return }
  @recalls[job] = @now
  @announce_recalls([job])
}

// As with a stop, home tells every host, and does so again at each review until the job is back.
fn Host.announce_recalls(edit self, recalled: [JobId]) {
  away = recalled.filter(job => @home.is_running(job) and @find_resident(job) is none)
  if not away.is_empty() { @broadcast(:recalled(away)) }
}

// A host remembers the news even if it doesn't have the job, which may be on its way here.
fn Host.send_home(edit self, job: JobId) {
  if not @recalls.has(job) { @recalls[job] = @now }
  resident = @residents[@find_resident(job) else return]
  time_held = @time_held(resident) else return
  (home, memory) = (resident.process.home, resident.process.memory)
  if home == @id { return }

  link = @wiring.between(@id, home)
  if placement.approve(job, memory, time_held, @id, home, link) is some(move) { @depart(move) }
}

fn Host.may_offer_recalled(self, resident: Resident, peer: HostId) -> Bool {
  home = resident.process.home
  if home == @id or home == peer { return false }

  // One that has asked to exit isn't going home, and moves only to get that call round an outage.
  time_held = @time_held(resident) else return @is_cut_off(home)
  cost = @detour_cost(resident.process, peer)
  cost < time_held and (@is_cut_off(home) or cost < @move_cost(resident.process, @id, home))
}

fn Host.detour_cost(self, process: Process, via: HostId) -> Millis {
  @move_cost(process, @id, via) + @move_cost(process, via, process.home)
}

fn Host.move_cost(self, process: Process, from: HostId, to: HostId) -> Millis {
  placement.transfer_time(@wiring.between(from, to), process.memory)
}

// How long a guest has been paused, or else how long this host has known of its recall. One that
// has asked to exit has nothing to wait for but that call.
fn Host.time_held(self, resident: Resident) -> Millis? {
  claim result is none or @is_held(resident)

  if resident.process.state is :calling(:exit) { return none }
  @time_paused(resident) else (@now - try @recalls.get(resident.process.job))
}

// True if this very job has been recalled, or has computing to do and a pause here that's not over.
spec fn Host.is_held(self, resident: Resident) -> Bool {
  if @recalls.has(resident.process.job) { return true }
  pauses = @pauses.get(Trip { job: resident.process.job, number: resident.moves }) else return false
  resident.process.state is :computing(_) and pauses.last() is some(last) and last.resumed is none
}

// True unless the move sends a recalled job on a detour that it may not take.
spec fn Host.respects_recall(self, move: Move, resident: Resident) -> Bool {
  process = resident.process
  heard_at = @recalls.get(process.job) else return true
  if move.to == process.home or process.state is :calling(:exit) { return true }

  held = @time_paused(resident) else (@now - heard_at)
  (onward, direct) = (@wiring.between(move.to, process.home), @wiring.between(@id, process.home))
  whole = move.cost + placement.transfer_time(onward, process.memory)
  move.saving == held
    and whole < held
    and (not @is_in_touch(process.home) or whole < placement.transfer_time(direct, process.memory))
    // Whatever the estimates say, the links could have got it home by now.
    and @wiring.between(@id, move.to).can_carry(process.memory, move.cost)
    and onward.can_carry(process.memory, held - move.cost)
}
