// Readers and a writer who share a pipe, in a club where jobs move at random, and any message can
// be lost, or can arrive at any later time and any number of times.
import random
import ./process { Step }
import ./units { work_per_ms }

type Club {
  hosts: List<Host>,
  now: Millis = 0,
  in_flight: List<Packet<Message>> = [],  // what was sent in this millisecond
  history: List<Packet<Message>> = [],    // all that one host has ever sent to another
  cut_off: HostId? = none,                // a host that can neither hear nor be heard

  // Each `receive`, as its job and its number, in the order that home first heard of them. One
  // that's stopped before its line is sent doesn't count.
  receives: List<(JobId, Size)> = [],
  stopped: List<JobId> = [],
}

fn Club.deputy(self, job: JobId) -> read home.Deputy { @hosts[Int(here)].home.deputies[job] }

// Only what a host sends to itself is sure to arrive, unless the network is calm.
fn Club.tick(edit self, is_calm: Bool) {
  @now += 1
  for packet in replace(edit @in_flight, []) {
    if is_calm or packet.from == packet.to { @deliver(packet) }
  }

  @give_alarms()
}

fn Club.give_alarms(edit self) {
  for index in 0..@hosts.size {
    if @hosts[index].next_alarm() is some(due) and due <= @now { @give(HostId(index), :alarm) }
  }
}

fn Club.give(edit self, id: HostId, take event: Event) {
  packets = @hosts[Int(id)].handle(@now, event)
  @history += packets.filter(packet => packet.from != packet.to)
  @in_flight += packets
}

fn Club.deliver(edit self, packet: Packet<Message>) {
  if packet.from != packet.to and (@cut_off == packet.from or @cut_off == packet.to) { return }
  if packet.message is :call(sent) and sent.request is :receive(_) and not @stopped.has(sent.job) {
    @receives.push_unique((sent.job, sent.number))
  }

  @give(packet.to, :message(packet.from, packet.message))
}

// Half of the time this picks a recent message, so that jobs get somewhere.
fn Club.deliver_any(edit self, edit rng: random.Rng) {
  reach = if rng.below(2) == 0 { 6 } else { @history.size }
  if rng.choice(@history.last_items(reach)) is some(packet) { @deliver(packet) }
}

fn Club.move_any(edit self, edit rng: random.Rng) {
  from = rng.below(@hosts.size)
  to = (from + rng.between(1, @hosts.size - 1)) % @hosts.size
  @give(HostId(from), :alarm)
  job = rng.choice(@hosts[from].running_jobs()) else return
  @hosts[from].force_move(job, HostId(to))
  @give(HostId(from), :alarm)
}

// The jobs at home that lack the answer to a call which was performed, each with the number of that
// call and of its moves. A job that has only just arrived is left out, since it has yet to ask.
fn Club.owed_at_home(self) -> List<(JobId, Size, Size)> {
  host = @hosts[Int(here)]
  host.residents.filter_map(resident => {
    open = try resident.process.open_call()
    if @stopped.has(open.job) { return none }
    if host.arrivals.get(Trip { job: open.job, number: resident.moves }) == @now { return none }
    if host.home.deputies[open.job].next_call == open.number { return none }
    (open.job, open.number, resident.moves)
  })
}

// The receives that no line has been sent for. Each of the writer's calls but its exit is a send.
fn Club.unserved(self, writer: JobId) -> List<(JobId, Size)> {
  deputy = @deputy(writer)
  lines_sent = if deputy.status is :finished(_) { deputy.next_call - 1 } else { deputy.next_call }
  @receives.last_items(max(@receives.size - lines_sent, 0))
}

fn Club.stop(edit self, job: JobId, writer: JobId) {
  if @deputy(job).status is :finished(_) { return }
  unserved = @unserved(writer)
  @receives.retain(each => each.0 != job or not unserved.has(each))
  @stopped.push(job)
  @give(here, :stop(job))
}

// True once the writer has gone, and so has each reader that isn't waiting in vain.
fn Club.is_settled(self, writer: JobId) -> Bool {
  running = @hosts.flat_map(host => host.running_jobs())
  @hosts.all(host => host.leaving.is_empty())
    and running.sorted() == @unserved(writer).map(((job, _)) => job).sorted()
}

data Troubles { stop: Bool = false, outage: Bool = false, too_few_lines: Bool = false }

fn expect_each_line_to_reach_its_reader(seed: Int, troubles: Troubles) {
  var rng = random.new(seed)
  ids = List.filled_by(3, index => HostId(index))
  var club = Club { hosts: ids.map(id => idle_host(id)) }
  (readers, rounds) = (List.filled_by(rng.between(1, 3), index => JobId(index)), 4)
  reading: List<Step> = [:repeat(rounds), :call(:receive("p")), :call(:print("$line")), :end]
  for job in readers { club.give(here, :start(Process(job, here, 1, reading))) }
  pause = Step.compute(rng.between(1, 60) * work_per_ms)
  lines = rounds * readers.size - if troubles.too_few_lines { rng.between(1, 3) } else { 0 }
  writing: List<Step> = [:repeat(lines), pause, :call(:send("p", "$round")), :end]
  writer = JobId(readers.size)
  club.give(here, :start(Process(writer, here, 1, writing)))

  // Only a host's peers hear of a stop.
  if troubles.stop {
    for id in ids { club.hosts[Int(id)].join(ids.filter(peer => peer != id)) }
  }

  calm_from = rng.between(100, 1000)
  (stop_at, cut_from) = (rng.between(1, calm_from), rng.between(1, calm_from))
  cut_until = cut_from + rng.between(1, 1000)
  var owed = club.owed_at_home()
  while not club.is_settled(writer) {
    // Once the network is calm, every job runs to its end, and hears that it has.
    expect club.now < calm_from + 5000

    if troubles.stop and club.now == stop_at {
      club.stop(JobId(rng.below(readers.size + 1)), writer)
    }

    if troubles.outage and club.now == cut_from { club.cut_off = rng.choice(ids) }
    if club.now == cut_until { club.cut_off = none }

    is_calm = club.now >= calm_from
    club.tick(is_calm)
    if not is_calm {
      if rng.below(8) == 0 { club.move_any(edit rng) }
      for _ in 0..rng.below(4) { club.deliver_any(edit rng) }
      club.give_alarms()
    }

    // At home an answer takes 1ms, whatever the network does.
    owed_before = replace(edit owed, club.owed_at_home())
    expect owed.filter(each => owed_before.has(each)) == []
  }

  club.expect_lines_in_turn(readers, writer, rounds)
  expect club.stopped.has(writer) or club.deputy(writer).next_call == lines + 1
}

// The nth `receive` gets the nth line, and a reader that's left without one is seen to be stuck.
fn Club.expect_lines_in_turn(self, readers: [JobId], writer: JobId, rounds: Int) {
  unserved = @unserved(writer)
  var due = Map.of(readers, job => (job, List<Text>()))
  for index, each in @receives {
    if not unserved.has(each) { due[each.0].push("{index + 1}") }
  }

  expect @hosts[Int(here)].has_nothing_to_expect()
  for job in readers {
    output = @deputy(job).output
    is_stuck = unserved.any(each => each.0 == job)
    expect is_stuck == (@hosts[Int(here)].awaited_pipe(job) == "p")
    if @stopped.has(job) {
      // The stop may have come between a line and its print.
      expect output == due[job] or output == due[job][..due[job].size - 1]
    } else {
      expect output == due[job] and (is_stuck or due[job].size == rounds)
    }
  }
}

test "each reader gets its lines, however it moves and whenever messages arrive" (seed: u32) {
  set_time_limit(120s)
  expect_each_line_to_reach_its_reader(seed, Troubles {})
}

test "lines go out in turn despite a stop, an outage or a shortage" (
  seed: u32,
  troubles: Troubles,
) {
  set_time_limit(120s)
  expect_each_line_to_reach_its_reader(seed, troubles)
}
