// Decides where a held job may go. A guest is held if it's paused (guests.stet), or if its host has
// heard of its recall (recalls.stet). Any move is then taken to save the time for which it has been
// held.
//
// - A paused guest is offered to the host where it would compute fastest.
// - A recalled guest goes straight home, with no offer, or is offered for its cheapest detour. A
//   detour is a move to another host and then straight home, round an outage or a slow link.
// - A recalled job that's at home stays there.
//
// Each of those offers also has to pass `Host.weigh`, like any other.
part of host

// How long a guest has been paused, or else how long this host has known of its recall. One that
// has asked to exit has nothing to wait for but that call.
fn Host.time_held(self, resident: Resident) -> Millis? {
  claim result is none or @is_held(resident)

  if resident.process.state is :calling(:exit) { return none }
  @time_paused(resident) else (@now - try @recalls.get(resident.process.job))
}

// The move straight home, if a recalled guest has been held for longer than that would take.
fn Host.move_home(self, resident: Resident) -> Move? {
  process = resident.process
  if process.home == @id { return none }
  link = @wiring.between(@id, process.home)
  placement.approve(process.job, process.memory, try @time_held(resident), @id, process.home, link)
}

// A recalled job is offered only for a detour that it may take.
fn Host.may_offer(self, resident: Resident, peer: HostId) -> Bool {
  if not @recalls.has(resident.process.job) { return true }
  home = resident.process.home
  if home == @id or home == peer { return false }

  // One that has asked to exit isn't going home, and moves only to get that call round an outage.
  time_held = @time_held(resident) else return @is_cut_off(home)
  cost = @detour_cost(resident.process, peer)
  cost < time_held and (@is_cut_off(home) or cost < @move_cost(resident.process, @id, home))
}

// A held job saves the same wherever it goes, so it picks just one of its moves, and not by that.
fn Host.pick_if_held(self, resident: Resident, take moves: List<Move>) -> List<Move> {
  if @time_held(resident) is none { return moves }
  process = resident.process
  best = if @recalls.has(process.job) {
    @cheapest_detour(process, moves)
  } else {
    @fastest(process, moves)
  }

  if best is some(move) { [move] } else { [] }
}

// An offer from before the news of a recall wasn't picked for the cost of its detour. So once it's
// accepted, the job goes only if it would pick that move now.
fn Host.may_use_offer(self, open: OpenOffer, resident: Resident, here: Site, move: Move) -> Bool {
  if open.is_after_recall or not @recalls.has(open.job) { return true }
  @choices(resident, here).has(move)
}

fn Host.fastest(self, process: Process, moves: [Move]) -> Move? {
  moves.min_by(move => {
    there = @site(move.to, @heard[move.to].report, process.job, process.home)
    (-there.work_rate(process.memory), move.cost, Int(move.to))
  })
}

fn Host.cheapest_detour(self, process: Process, moves: [Move]) -> Move? {
  moves.min_by(move => (@detour_cost(process, move.to), Int(move.to)))
}

fn Host.detour_cost(self, process: Process, via: HostId) -> Millis {
  @move_cost(process, @id, via) + @move_cost(process, via, process.home)
}

fn Host.move_cost(self, process: Process, from: HostId, to: HostId) -> Millis {
  placement.transfer_time(@wiring.between(from, to), process.memory)
}

// True if this very job has been recalled, or has computing to do and a pause here that's not over.
spec fn Host.is_held(self, resident: Resident) -> Bool {
  if @recalls.has(resident.process.job) { return true }
  pauses = @pauses.get(Trip { job: resident.process.job, number: resident.moves }) else return false
  resident.process.state is :computing(_) and pauses.last() is some(last) and last.resumed is none
}

// True if the process is a guest here with computing to do, and the host is reserved at that time
// or has heard of its recall.
spec fn Host.must_not_compute(self, process: Process, time: Int) -> Bool {
  @runs(process)
    and process.home != @id
    and process.state is :computing(_)
    and (@is_reserved_at(time) or @recalls.has(process.job))
}

// True unless the move sends a recalled job on a detour that it may not take.
spec fn Host.respects_recall(self, move: Move, resident: Resident) -> Bool {
  process = resident.process
  heard_at = @recalls.get(process.job) else return true
  if move.to == process.home or process.state is :calling(:exit) { return true }

  held = @time_paused(resident) else (@now - heard_at)
  (onward, direct) = (@wiring.between(move.to, process.home), @wiring.between(@id, process.home))
  whole = move.cost + placement.transfer_time(onward, process.memory)
  move.saving == held
    and whole < held
    and (not @is_in_touch(process.home) or whole < placement.transfer_time(direct, process.memory))
    // Whatever the estimates say, the links could have got it home by now.
    and @wiring.between(@id, move.to).can_carry(process.memory, move.cost)
    and onward.can_carry(process.memory, held - move.cost)
}
