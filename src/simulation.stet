// Drives the hosts: it keeps the clock, starts, stops and recalls jobs, and carries packets over
// the network.
import ./home { Deputy }
import ./host { Event, Host, Message, Pause, Slot }
import ./network { Network, Packet }
import ./placement { Move }
import ./process { Process }
import ./scenario { Scenario }
import ./units { HostId, JobId, Millis, max_delay }

// The clock stops after two years. In three, the fastest machine's work would no longer fit an Int.
const end_of_time = 2 * max_delay

pub type Policy = share_jobs | stay_home

// Something that a user does at a host.
type Action { at: Millis, host: HostId, event: Event }

// Unlike an action, it never keeps a run going.
type Recall { at: Millis, home: HostId, job: JobId }

// One move of a job. It may not have arrived if the job was stopped, or the run ended first.
// The pauses are those on the host that it went to.
pub data Leg { move: Move, left: Millis, arrived: Millis?, pauses: List<Pause> }

pub type Simulation {
  pub readonly now: Millis = 0,
  pub readonly hosts: List<Host>,
  pub readonly network: Network<Message>,
  alarms: List<Millis?>,           // each host's `next_alarm`
  actions: Deque<Action>,          // in order of time
  recalls: Deque<Recall>,          // in order of time
  homes: ProofOnly<List<HostId>>,  // each job's home
}
  claim host.skip_no_call(@hosts)

  // Each event that a host has had, or is still to get, is one that could really come to it.
  claim host.agree(@hosts, @homes)
  claim every action in @actions.items() {
    action.event is not :message(_, _) and host.is_genuine([], @homes, action.host, action.event)
  }
  claim every packet: Packet<Message> {
    if @network.carries(packet) {
      host.is_genuine(@hosts, @homes, packet.to, :message(packet.from, packet.message))
    }
  }

// This holds for any scenario and at every step, whatever the network loses, delays or repeats.
pub proof fn no_job_runs_in_two_places(simulation: Simulation, a: Slot, b: Slot) {
  require host.run_the_same_job(simulation.hosts, a, b)
  claim a == b

  host.has_one_copy(simulation.hosts, simulation.homes, a, b)
}

pub fn Simulation.new(scenario: Scenario, policy: Policy, seed: Int) -> Simulation {
  var hosts = List<Host>(), actions = List<Action>(), recalls = List<Recall>()
  ids = List.filled_by(scenario.hosts.size, index => HostId(index))
  for id in ids {
    station = scenario.host(id)
    var host = Host(id, station.machine, scenario.wiring, station.files, station.reservations)
    if policy is :share_jobs { host.join(ids.filter(peer => peer != id)) }
    hosts.push(host)
  }

  for index, job in scenario.jobs {
    process = Process(JobId(index), job.home, job.memory, job.script)
    actions.push(Action { at: job.start, host: job.home, event: :start(process) })
    if policy is :share_jobs and job.recall_at is some(at) {
      recalls.push(Recall { at, home: job.home, job: JobId(index) })
    }
  }

  for stop in scenario.stops {
    actions.push(Action { at: stop.at, host: scenario.job(stop.job).home, event: :stop(stop.job) })
  }

  // The sort is stable, so a job that's stopped as it starts does start first.
  actions.sort_by(action => action.at)
  Simulation {
    alarms: hosts.map(host => host.next_alarm()),
    hosts,
    network: network.new<Message>(scenario.wiring, scenario.outages, seed),
    actions: Deque.of(actions),
    recalls: Deque.of(recalls.sorted_by(recall => recall.at)),
    homes: proof_only(scenario.jobs.map(job => job.home)),
  }
}

// Runs until each job has ended, or is waiting for a pipe that no job is left to write, or time
// has run out.
pub fn run(scenario: Scenario, policy: Policy, seed: Int) -> Simulation {
  var simulation = Simulation(scenario, policy, seed)
  while not simulation.is_over() { simulation.step() }
  simulation
}

pub fn Simulation.is_over(self) -> Bool {
  @is_out_of_time() or (@actions.is_empty() and @hosts.all(host => host.has_nothing_to_expect()))
}

pub fn Simulation.is_out_of_time(self) -> Bool { @now == end_of_time }

// Moves the clock on to the next moment at which something happens, and does all that's due.
pub fn Simulation.step(edit self) {
  next = earliest([
    earliest(@alarms),
    @actions.first()?.at,
    @recalls.first()?.at,
    @network.next_arrival(),
  ]) else panic("a job that isn't over has an alarm or a packet to come")
  @now = min(next, end_of_time)

  while @actions.first() is some(action) and action.at == @now {
    @handle(action.host, action.event)
    @actions.pop_front()
    @drop_late_stops()
  }

  while @recalls.first() is some(recall) and recall.at == @now {
    // The home would ignore the recall of a job that has ended. But any event makes a host do
    // what's due, such as a review, which would then come ahead of this millisecond's messages.
    is_running = @hosts[Int(recall.home)].home.is_running(recall.job)
    if is_running { @handle(recall.home, :recall(recall.job)) }
    @recalls.pop_front()
  }

  while @network.deliver(@now) is some(packet) {
    @handle(packet.to, :message(packet.from, packet.message))
  }

  for index in 0..@hosts.size {
    if @alarms[index] == @now { @handle(HostId(index), :alarm) }
  }

  @drop_late_stops()
}

// A stop for a job that has ended does nothing, so the run mustn't wait for it. A job's start is
// ahead of its stops in the queue, so here one that isn't running has ended.
fn Simulation.drop_late_stops(edit self) {
  while @actions.first() is some(action) and action.event is :stop(job) {
    if @hosts[Int(action.host)].home.is_running(job) { return }
    @actions.pop_front()
  }
}

// This runs twice in each step, so it builds no list.
fn earliest(times: [Millis?]) -> Millis? {
  var first: Millis? = none
  for time in times {
    if time is some(at) { first = min(at, first else at) }
  }

  first
}

fn Simulation.handle(edit self, id: HostId, take event: Event) {
  proved require host.is_genuine(@hosts, @homes, id, event)

  // allow(slow-guard): the check only loops if the host's alarm was missed.
  packets = @hosts[Int(id)].handle(@now, event)
  @alarms[Int(id)] = @hosts[Int(id)].next_alarm()
  proof host.keeps_history(old @hosts, @hosts, Int(id))
  prove host.skip_no_call(@hosts)
  prove every packet in packets {
    host.is_genuine(@hosts, @homes, packet.to, :message(packet.from, packet.message))
  } by {
    host.sends_genuine(@hosts, @homes, Int(id), packet)
  }

  for packet in take packets { @network.send(packet, @now) }
}

pub fn Simulation.deputy(self, job: JobId) -> read Deputy {
  for host in @hosts {
    if host.home.deputies.get(job) is some(deputy) { return deputy }
  }

  panic("a job has a deputy once it has started")
}

pub fn Simulation.travels(self, job: JobId) -> List<Leg> {
  departures = @hosts.flat_map(host => host.departures.filter(each => each.trip.job == job))
  departures.sorted_by(each => each.trip.number).map(each => {
    to = @hosts[Int(each.move.to)]
    pauses = to.pauses.get(each.trip) else []
    Leg { move: each.move, left: each.at, arrived: to.arrivals.get(each.trip), pauses }
  })
}
