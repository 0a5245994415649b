// How the hosts are connected. Hosts know these figures, but not which messages will be lost.
import ./units { Delay, HostId, Millis }

// Every message takes this long to handle, even one that a host sends to itself.
const handling_ms = 1

// The longest that a host adds to a timeout when a call goes unanswered.
const max_backoff = 1000

pub type Bandwidth = Int where 1 <= it <= 1_000_000  // megabytes a second

// A link that lost everything would hold a job for ever. An outage does that for a while.
pub type Chance = Int where 0 <= it <= 99  // percent

pub data Link {
  latency: Delay = 2,
  jitter: Delay = 0,  // Each message is delayed by up to this much more.
  bandwidth: Bandwidth = 100,
  loss: Chance = 0,
  duplicates: Chance = 0,
}

pub fn Link.least_delay(self, megabytes: Size) -> Millis {
  handling_ms + @latency + (megabytes * 1000).ceil_div(@bandwidth)
}

// True if the link could deliver this much in that time.
pub spec fn Link.can_carry(self, megabytes: Int, time: Int) -> Bool {
  time > @latency and (time - @latency) * @bandwidth >= megabytes * 1000
}

// How long to wait for a reply before the message, or the reply, must have been lost.
pub fn Link.timeout(self, megabytes: Size) -> Millis {
  @least_delay(megabytes) + @least_delay(0) + 2 * @jitter + 1
}

// How many tries in 10,000 get both a call and its answer through.
pub fn Link.round_trip_odds(self) -> Int { (100 - @loss) * (100 - @loss) }

// When to repeat a call that has already waited this long. A long wait suggests an empty pipe or an
// outage, so the tries thin out. But they do so less on a lossy link, which needs many of them.
pub fn Link.retry_delay(self, waited: Millis) -> Millis {
  @timeout(0) + min(waited / 8, max_backoff) * @round_trip_odds() / 10_000
}

// Two hosts, in either order.
pub type Pair { low: HostId, high: HostId }

pub fn Pair.new(a: HostId, b: HostId) -> Pair {
  if Int(a) <= Int(b) { Pair { low: a, high: b } } else { Pair { low: b, high: a } }
}

pub data Wiring { usual: Link = Link {}, special: Map<Pair, Link> = Map() }

pub fn Wiring.between(self, a: HostId, b: HostId) -> Link {
  if a == b { return Link { latency: 0 } }
  @special.get(Pair(a, b)) else @usual
}
