import ./scenario

const first = JobId(0)
const second = JobId(1)

fn run_text(text: Str) -> Simulation { run(scenario.parse(text), 1) }

test "a lone job takes its work over the speed, 2ms for each call, and 1ms to exit" {
  simulation = run_text("host a speed 50%\njob j home a start 1s\ncompute 3s\nprint hi\nend")
  expect simulation.deputy(first).status == :finished(1000 + 6000 + 2 + 1)
  expect simulation.deputy(first).output == ["hi"]
}

test "a job that outgrows the memory slows down" {
  simulation = run_text("host a memory 1GB\njob j home a\ncompute 1s\ngrow 3999MB\ncompute 1s\nend")
  expect simulation.deputy(first).status == :finished(1000 + 4000 + 1)
}

test "two jobs copy a file through a pipe" {
  simulation = run_text("""
    host a
    file a in x
    file a in y
    job reader home a start 1s
      repeat 2
        read in
        send p $line
      end
    end
    job writer home a
      repeat 2
        receive p
        append out $round:$line
      end
    end
    """)
  expect simulation.hosts[0].home.files["out"] == ["1:x", "2:y"]
}

test "the run ends if a job waits for a pipe that nobody at its home will write" {
  simulation = run_text("host a\nhost b\njob j home a\nreceive p\nend\njob k home b\nsend p x\nend")
  expect simulation.deputy(first).status == :running
  expect simulation.hosts[0].awaited_pipe(first) == "p"
  expect simulation.deputy(second).status is :finished(_)
}

expect run_text("").now == 0
