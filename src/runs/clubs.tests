// Draws the parts of a club, for the tests of whole runs.
import random
import ../scenario { Scenario }

pub fn random_link(edit rng: random.Rng) -> Text {
  // The longest jitter lets a copy of a message turn up after the job has moved several times.
  jitter = rng.choice([0, 5, 50, 1500]) else 0
  bandwidth = rng.choice([20, 100, 1000]) else 100
  "latency {rng.below(20)}ms jitter {jitter}ms bandwidth {bandwidth}MB/s"
    + " loss {rng.below(50)}% duplicates {rng.below(80)}%"
}

// Returns the names of two different hosts, in either order.
fn random_pair(edit rng: random.Rng, host_count: Int) -> Text {
  host = rng.below(host_count)
  "h{host} h{(host + rng.between(1, host_count - 1)) % host_count}"
}

// Returns the start of a scenario. Its hosts are h0, h1 and up to two more.
pub fn random_hosts(edit rng: random.Rng) -> Text {
  var text = ""
  host_count = rng.between(2, 4)
  for host in 0..host_count {
    text += "host h{host} speed {rng.between(10, 400)}% memory {rng.between(10, 100)}MB\n"
  }

  text += "network {random_link(edit rng)}\n"
  for _ in 0..rng.below(3) {
    text += "link {random_pair(edit rng, host_count)} {random_link(edit rng)}\n"
  }

  for _ in 0..rng.below(4) {
    (hosts, from) = (random_pair(edit rng, host_count), rng.below(20_000))
    text += "outage {hosts} from {from}ms to {from + rng.between(1, 5000)}ms\n"
  }

  text
}

// Returns the statements and speeds of three to six hosts. No two are alike, and h0 is the slowest.
pub fn hosts_of_all_speeds(edit rng: random.Rng) -> (Text, List<Int>) {
  var speeds: List<Int> = [150, 225, 340, 510, 765], text = ""
  rng.shuffle(edit speeds)
  speeds = [100] + speeds[..rng.between(2, 5)]
  for host, speed in speeds { text += "host h{host} speed {speed}%\n" }
  (text, speeds)
}

// Returns `reserve` statements for some of h0 and the hosts after it.
pub fn random_reservations(edit rng: random.Rng, host_count: Int) -> Text {
  var text = ""
  for host in 0..host_count {
    if rng.below(8) == 0 { text += "reserve h{host} always\n" }
    if rng.below(2) == 0 { text += "reserve h{host} while busy\n" }
    for _ in 0..rng.below(6) {
      from = rng.below(40) * 250
      text += "reserve h{host} from {from}ms to {from + rng.between(1, 8) * 250}ms\n"
    }
  }

  text
}

// Returns `recall` statements for most of a club's jobs. Some jobs get two.
pub fn random_recalls(seed: Int, club: Scenario) -> Text {
  var rng = random.new(seed), text = ""
  for job in club.jobs {
    for _ in 0..rng.below(3) {
      delay = if rng.below(2) == 0 { rng.below(24) * 250 } else { rng.below(6000) }
      text += "recall {job.name} at {job.start + delay}ms\n"
    }
  }

  text
}
