// Runs jobs that pass lines through a pipe while they travel, on bad networks.
import random
import ./stepping { route, run_text }
import ../units { JobId }

test "a pipe between traveling jobs keeps its order" (seed: u32) {
  set_time_limit(120s)
  club = """
    host a speed 20%
    host b
    host c speed 150%
    network latency 5ms jitter 40ms loss 30% duplicates 30%
    job producer home a
      repeat 20
        compute 500ms
        send p $round
      end
    end
    job consumer home a
      repeat 20
        receive p
        compute 300ms
        append out $line
      end
    end
    """
  simulation = run_text(club, seed)
  expect route(simulation, JobId(0)) != [] and route(simulation, JobId(1)) != []
  expect simulation.hosts[0].home.files["out"] == List.filled_by(20, index => "{index + 1}")
}

// Readers leave to compute, come home to append, and then wait for a slower writer.
test "readers who come and go get every line of a slow pipe" (seed: u32) {
  set_time_limit(120s)
  var rng = random.new(seed)
  var text = "host a speed 50%\nhost b speed 300%\nhost c speed {rng.between(50, 400)}%\n"
  text += "network latency 5ms jitter {rng.between(20, 200)}ms"
  text += " loss {rng.below(10)}% duplicates {rng.below(50)}%\n"
  (readers, rounds) = (rng.between(1, 2), 20)
  for reader in 0..readers {
    text += "job r{reader} home a\nrepeat {rounds}\ncompute {rng.between(1000, 5000)}ms\n"
    text += "repeat {rng.between(1, 6)}\nappend log x\nend\nreceive p\nprint $line\nend\nend\n"
  }

  text += "job w home a\nrepeat {readers * rounds}\ncompute 30s\nsend p $round\nend\nend"

  // All of the work would take under an hour at home.
  simulation = run_text(text, seed, limit: 2 * 3_600_000)

  var lines = List<Int>()
  for reader in 0..readers {
    deputy = simulation.deputy(JobId(reader))
    got = deputy.output.filter_map(line => line.to_int())
    expect deputy.status is :finished(_) and got.is_sorted()
    lines += got
  }

  expect lines.sorted() == List.filled_by(readers * rounds, index => index + 1)
}
