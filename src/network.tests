import ./links { Link }

const a = HostId(0)
const b = HostId(1)

fn with_link(usual: Link, take outages: List<Outage> = []) -> Network<Int> {
  new<Int>(Wiring { usual }, outages, 1)
}

// Returns each packet's time of arrival and its message.
fn drain(edit network: Network<Int>) -> List<(Millis, Int)> {
  var arrivals = List<(Millis, Int)>()
  while network.next_arrival() is some(now) {
    expect network.deliver(now - 1) is none
    while network.deliver(now) is some(packet) { arrivals.push((now, packet.message)) }
  }

  arrivals
}

test "a packet takes the latency, and the time that its size needs" {
  var network = with_link(Link { latency: 9, bandwidth: 50 })
  network.send(Packet { from: a, to: b, megabytes: 10, message: 0 }, 100)
  for message in 1..=3 { network.send(Packet { from: a, to: b, message }, 100) }
  expect drain(edit network) == [(110, 1), (110, 2), (110, 3), (310, 0)]
}

test "a bad link loses, repeats and reorders packets, and counts them" {
  var network = with_link(Link { jitter: 50, loss: 30, duplicates: 10 })
  for message in 0..1000 { network.send(Packet { from: a, to: b, message }, message) }
  messages = drain(edit network).map(((_, message)) => message)
  traffic = network.traffic
  expect messages.size == 1000 + traffic.duplicated - traffic.lost
  expect 280 < traffic.lost < 380 and 70 < traffic.duplicated < 130
  expect not messages.is_sorted() and Set.of(messages).size < messages.size
}

test "what a host sends to itself always arrives" {
  var network = with_link(Link { jitter: 50, loss: 99, duplicates: 99 })
  network.send(Packet { from: a, to: a, message: 7 }, 0)
  expect drain(edit network) == [(1, 7)] and network.traffic == Traffic {}
}

test "an outage cuts both directions, including what's on its way" {
  var network = with_link(Link { latency: 9 }, [Outage { hosts: Pair(a, b), from: 100, to: 200 }])
  for now in [89, 90, 199, 200] { network.send(Packet { from: b, to: a, message: now }, now) }
  network.send(Packet { from: a, to: HostId(2), message: 150 }, 150)
  expect drain(edit network) == [(99, 89), (160, 150), (210, 200)]
}
