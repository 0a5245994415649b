// The simulated network. It delays, reorders, loses and repeats packets, but never damages one.
import random
import ./links { Pair, Wiring }
import ./units { Delay, HostId, Millis }

pub data Packet<T> { from: HostId, to: HostId, megabytes: Size = 0, message: T }

// Any packet that's between these hosts at some moment in `from..to` is lost.
pub data Outage { hosts: Pair, from: Delay, to: Delay }

// This leaves out what hosts send to themselves.
pub data Traffic { sent: Int = 0, lost: Int = 0, duplicated: Int = 0 }

// `order` breaks ties, so that a link with no jitter keeps its packets in order.
type Flight<T> { arrival: Millis, order: Int, packet: Packet<T> }

fn lands_first<T>(a: Flight<T>, b: Flight<T>) -> Bool {
  (a.arrival, a.order) < (b.arrival, b.order)
}

pub type Network<T> {
  pub readonly traffic: Traffic = Traffic {},
  wiring: Wiring,
  outages: List<Outage>,
  rng: random.Rng,
  flights: Heap<Flight<T>> = Heap(),
  launched: Int = 0,
}

pub fn new<T>(take wiring: Wiring, take outages: List<Outage>, seed: Int) -> Network<T> {
  Network { wiring, outages, rng: random.new(seed) }
}

pub spec fn Network.carries<T>(self, packet: Packet<T>) -> Bool {
  any flight in @flights.items() { identical(flight.packet, packet) }
}

pub fn Network.send<T: Copy>(edit self, take packet: Packet<T>, now: Millis) {
  claim every other: Packet<T> {
    if @carries(other) { (old self).carries(other) or identical(other, old packet) }
  }

  link = @wiring.between(packet.from, packet.to)
  if packet.from != packet.to { @traffic.sent += 1 }
  if @rng.below(100) < link.duplicates {
    @traffic.duplicated += 1
    @launch(packet, link, now)
  }

  @launch(packet, link, now)
}

fn Network.launch(edit self, take packet: Packet<T>, link: links.Link, now: Millis) {
  arrival = now + link.least_delay(packet.megabytes) + @rng.below(link.jitter + 1)
  hosts = Pair(packet.from, packet.to)
  is_cut =
    @outages.any(outage => outage.hosts == hosts and outage.from <= arrival and now < outage.to)
  if is_cut or @rng.below(100) < link.loss {
    @traffic.lost += 1
    return
  }

  @flights.push(Flight { arrival, order: @launched, packet }, lands_first)
  @launched += 1
}

pub fn Network.next_arrival(self) -> Millis? { @flights.peek()?.arrival }

// Returns the next packet that has arrived by `now`.
pub fn Network.deliver(edit self, now: Millis) -> Packet<T>? {
  // The network never makes up a packet, alters one or sends it to another host.
  claim if result is some(packet) { (old self).carries(packet) }
  claim every other: Packet<T> {
    if @carries(other) { (old self).carries(other) }
  }

  if try @next_arrival() > now { return none }
  flight = try @flights.pop(lands_first)
  flight.packet
}
