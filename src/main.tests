// These tests run the real main on a simulated machine.
import server/scenarios { CommandResult, run_command, start_command, write_file }

const lone_job = """
  host a
  job j home a
    compute 1s
    append log one
    print hello
  end
  """

fn with_tool(scene: fn()) {
  scenarios.run(main, autostart: false, files: [("lone", lone_job)], scene)
}

test "the report, from a file or from standard input" with scenarios {
  stdout = """
    job j
         0.000s  started at home on a
         1.005s  finished
      output
      | hello

    file log on a
      | one

    job    moves    took  with no moves  result
    j          0  1.005s         1.005s  even
    total                                even

    network: 0 messages sent, 0 duplicated, 0 lost

    """
  with_tool(() => {
    expect run_command("lone") == CommandResult { stdout }
    expect run_command("", input: lone_job) == CommandResult { stdout }
  })
}

const round_trip: [u8] = embed "../examples/round-trip.club"

test "the report shows a job's travels and the time that it gained" with scenarios {
  stdout = """
    job primes
         0.000s  started at home on abacus
         1.532s  left for bolt, to save about 0.834s at a cost of 0.441s
         1.951s  arrived on bolt
        12.285s  left for abacus, to save about 0.546s at a cost of 0.441s
        12.702s  back home on abacus
        15.673s  finished
      output
      | all pages written

    file progress.txt on abacus
      | page 1500

    job     moves     took  with no moves  result
    primes      2  15.673s        63.003s  gained 47.330s
    total                                  gained 47.330s

    network: 103 messages sent, 0 duplicated, 2 lost

    """
  with_tool(() => {
    write_file("trip", round_trip)
    expect run_command("trip") == CommandResult { stdout }
    expect run_command("trip --seed 2").stdout != stdout
  })
}

const evening: [u8] = embed "../examples/evening.club"

test "the evening's results don't depend on what the network loses" with scenarios {
  seed = each(1..=5)
  with_tool(() => {
    write_file("evening", evening)
    stdout = run_command("evening --seed {seed}").stdout
    expect stdout.contains("| frame 1: harbor\n  | frame 2: forest\n  | frame 3: attic\n\n")
    expect stdout.contains("output\n  | 3000 counted\n\n")
    expect stdout.contains("22.000s  stop acknowledged at home")
  })
}

test "a job that ends just after it moves has lost time" with scenarios {
  // The move starts at 2.006s and takes 1.003s. The last 94ms of work then take 24ms.
  input = "host a\nhost b speed 400%\njob j home a memory 100MB\ncompute 2100ms\nend"
  with_tool(() => {
    expect run_command("", input: input).stdout.contains("1  3.036s         2.101s  lost 0.935s")
  })
}

test "a job that's stopped on its way never arrives, and has no result" with scenarios {
  input = "host a\nhost b speed 400%\njob j home a memory 100MB\ncompute 1m\nend\nstop j at 3s"
  with_tool(() => {
    stdout = run_command("", input: input).stdout
    expect stdout.contains("cost of 1.003s\n     3.000s  stop acknowledged at home\n\n")
    expect stdout.contains("1  stopped        stopped  -")
  })
}

test "a job that waits for ever is reported" with scenarios {
  with_tool(() => {
    result = run_command("", input: "host a\njob j home a\nreceive p\nend")
    expect result.stdout.contains("still waiting for pipe p, which no job is left to write")
  })
}

test "a job that would take centuries is reported as unfinished" with scenarios {
  host = each("host a speed 10000%", "host a speed 1% memory 1MB")
  memory = each("1MB", "1000GB")
  input = "{host}\njob j home a memory {memory}\nrepeat 1000\ncompute 8760h\nend\nend"
  with_tool(() => {
    stdout = run_command("", input: input).stdout
    expect stdout.contains("63072000.000s  unfinished after two years")
    expect stdout.contains("0  unfinished     unfinished  -")
  })
}

test "a job's output can't control the terminal" with scenarios {
  with_tool(() => {
    result = run_command("", input: "host a\njob j home a\nprint x\u{1b}[2J\nend")
    expect result.stdout.contains("[2J") and not result.stdout.contains("\u{1b}")
  })
}

test "each way to fail has its exit code" with scenarios {
  with_tool(() => {
    expect run_command("", input: "host a\nhost a")
      == CommandResult { exit_code: 1, stderr: "away: line 2: there's already a host `a`\n" }
    expect run_command("x")
      == CommandResult { exit_code: 2, stderr: "away: \"x\": no such file or folder\n" }
    expect run_command("lone --seed many").exit_code == 2
  })
}

test "a reader that goes away ends the tool with 141" with scenarios {
  with_tool(() => {
    process = start_command("lone")
    process.close_output()
    expect process.wait_for_exit(1m) == 141
  })
}

// Pipes whose readers have moved.

fn reader_club(network: Str, work: Str, rounds: Int) -> Text {
  """
    host a speed 50%
    host b speed 300%
    network latency 5ms {network}
    job reader home a
      compute {work}
      repeat {rounds}
        write log $round
      end
      receive p
      print got $line
    end

    """
}

const late_writer = "job writer home a start 20s\nsend p hello\nend\n"

test "a reader that has come home gets its line as soon as one that never left" with scenarios {
  input = reader_club("jitter 50ms", "2s", 2) + late_writer
  stdout = """
    job reader
         0.000s  started at home on a
         1.093s  left for b, to save about 0.417s at a cost of 0.041s
         1.113s  arrived on b
         2.326s  left for a, to save about 0.060s at a cost of 0.041s
         2.350s  back home on a
        20.005s  finished
      output
      | got hello

    job writer
        20.000s  started at home on a
        20.003s  finished

    file log on a
      | 2

    job     moves     took  with no moves  result
    reader      2  20.005s        20.005s  even
    writer      0   0.003s         0.003s  even
    total                                  even

    network: 96 messages sent, 0 duplicated, 0 lost

    """
  with_tool(() => {
    expect run_command("", input: input) == CommandResult { stdout }
  })
}

test "a reader that has come home gets its line once, on a bad network" with scenarios {
  input = reader_club("jitter 200ms loss 5% duplicates 20%", "5s", 4) + late_writer
  stdout = """
    job reader
         0.000s  started at home on a
         1.054s  left for b, to save about 0.417s at a cost of 0.138s
         1.088s  arrived on b
         3.833s  left for a, to save about 1.016s at a cost of 0.138s
         3.888s  back home on a
        20.005s  finished
      output
      | got hello

    job writer
        20.000s  started at home on a
        20.003s  finished

    file log on a
      | 4

    job     moves     took  with no moves  result
    reader      2  20.005s        20.005s  even
    writer      0   0.003s         0.003s  even
    total                                  even

    network: 102 messages sent, 16 duplicated, 8 lost

    """
  with_tool(() => {
    expect run_command("--seed 17", input: input) == CommandResult { stdout }
  })
}

test "a reader that has come home keeps its place in the line" with scenarios {
  input = reader_club("jitter 50ms", "2s", 2)
    + "job second home a start 10s\nreceive p\nprint then $line\nend\n"
    + "job writer home a start 20s\nsend p hello\nsend p again\nend"
  stdout = """
    job reader
         0.000s  started at home on a
         1.093s  left for b, to save about 0.417s at a cost of 0.041s
         1.113s  arrived on b
         2.326s  left for a, to save about 0.060s at a cost of 0.041s
         2.350s  back home on a
        20.005s  finished
      output
      | got hello

    job second
        10.000s  started at home on a
        20.007s  finished
      output
      | then again

    job writer
        20.000s  started at home on a
        20.005s  finished

    file log on a
      | 2

    job     moves     took  with no moves  result
    reader      2  20.005s        20.005s  even
    second      0  10.007s        10.007s  even
    writer      0   0.005s         0.005s  even
    total                                  even

    network: 96 messages sent, 0 duplicated, 0 lost

    """
  with_tool(() => {
    expect run_command("", input: input) == CommandResult { stdout }
  })
}

test "a reader that stays away gets its line there" with scenarios {
  input = "host a speed 50%\nhost b speed 300%\nnetwork latency 5ms\n"
    + "job reader home a\ncompute 2s\nreceive p\nprint got $line\nend\n"
    + late_writer
  stdout = """
    job reader
         0.000s  started at home on a
         1.012s  left for b, to save about 0.417s at a cost of 0.016s
         1.028s  arrived on b
        20.025s  finished
      output
      | got hello

    job writer
        20.000s  started at home on a
        20.003s  finished

    job     moves     took  with no moves  result
    reader      1  20.025s        20.005s  lost 0.020s
    writer      0   0.003s         0.003s  even
    total                                  lost 0.020s

    network: 136 messages sent, 0 duplicated, 0 lost

    """
  with_tool(() => {
    expect run_command("", input: input) == CommandResult { stdout }
  })
}

test "a reader that has come home is stuck if nobody writes its pipe" with scenarios {
  input = reader_club("jitter 50ms", "2s", 2) + "job writer home a start 20s\nsend q hello\nend"
  stdout = """
    job reader
         0.000s  started at home on a
         1.093s  left for b, to save about 0.417s at a cost of 0.041s
         1.113s  arrived on b
         2.326s  left for a, to save about 0.060s at a cost of 0.041s
         2.350s  back home on a
        20.003s  still waiting for pipe p, which no job is left to write

    job writer
        20.000s  started at home on a
        20.003s  finished

    file log on a
      | 2

    job     moves    took  with no moves  result
    reader      2   stuck          stuck  -
    writer      0  0.003s         0.003s  even
    total                                 even

    network: 96 messages sent, 0 duplicated, 0 lost

    """
  with_tool(() => {
    expect run_command("", input: input) == CommandResult { stdout }
  })
}

test "a stop ends a reader that has come home to wait" with scenarios {
  input = reader_club("jitter 50ms", "2s", 2) + late_writer + "stop reader at 15s"
  stdout = """
    job reader
         0.000s  started at home on a
         1.093s  left for b, to save about 0.417s at a cost of 0.041s
         1.113s  arrived on b
         2.326s  left for a, to save about 0.060s at a cost of 0.041s
         2.350s  back home on a
        15.000s  stop acknowledged at home

    job writer
        20.000s  started at home on a
        20.003s  finished

    file log on a
      | 2

    job     moves     took  with no moves  result
    reader      2  stopped        stopped  -
    writer      0   0.003s         0.003s  even
    total                                  even

    network: 108 messages sent, 0 duplicated, 0 lost

    """
  with_tool(() => {
    expect run_command("", input: input) == CommandResult { stdout }
  })
}

// Files that are rewritten.

fn expect_report(input: Text, stdout: Text) {
  with_tool(() => {
    expect run_command("", input: input) == CommandResult { stdout }
  })
}

test "a rewritten file is read from its start" with scenarios {
  input = """
    host a
    job j home a
      write f one
      read f
      print [$line]
      write f two
      read f
      print [$line]
    end
    """
  stdout = """
    job j
         0.000s  started at home on a
         0.013s  finished
      output
      | [one]
      | [two]

    file f on a
      | two

    job    moves    took  with no moves  result
    j          0  0.013s         0.013s  even
    total                                even

    network: 0 messages sent, 0 duplicated, 0 lost

    """
  expect_report(input, stdout)
}

test "a write sends another job back to the start, even if the line is the same" with scenarios {
  input = """
    host a
    file a f one
    file a f two
    file a f three
    job reader home a
      read f
      print [$line]
      read f
      print [$line]
      receive go
      repeat 3
        read f
        print [$line]
      end
    end
    job writer home a start 1s
      write f one
      append f four
      send go now
    end
    """
  stdout = """
    job reader
         0.000s  started at home on a
         1.019s  finished
      output
      | [one]
      | [two]
      | [one]
      | [four]
      | []

    job writer
         1.000s  started at home on a
         1.007s  finished

    file f on a
      | one
      | four

    job     moves    took  with no moves  result
    reader      0  1.019s         1.019s  even
    writer      0  0.007s         0.007s  even
    total                                 even

    network: 0 messages sent, 0 duplicated, 0 lost

    """
  expect_report(input, stdout)
}

test "no append, other file, other home or stopped job sends a reader back" with scenarios {
  input = """
    host a
    host b
    file a f one
    file a f two
    job reader home a
      read f
      print [$line]
      compute 100ms
      append f three
      write g other
      read f
      print [$line]
      read f
      print [$line]
    end
    job neighbor home b start 50ms
      write f elsewhere
    end
    job late home a start 50ms
      write f never
    end
    stop late at 50ms
    """
  stdout = """
    job reader
         0.000s  started at home on a
         0.117s  finished
      output
      | [one]
      | [two]
      | [three]

    job neighbor
         0.050s  started at home on b
         0.053s  finished

    job late
         0.050s  started at home on a
         0.050s  stop acknowledged at home

    file f on a
      | one
      | two
      | three

    file g on a
      | other

    file f on b
      | elsewhere

    job       moves     took  with no moves  result
    reader        0   0.117s         0.117s  even
    neighbor      0   0.003s         0.003s  even
    late          0  stopped        stopped  -
    total                                    even

    network: 1 messages sent, 0 duplicated, 0 lost

    """
  expect_report(input, stdout)
}

test "a repeated copy of a write doesn't send a reader back" with scenarios {
  input = """
    host a speed 50%
    host b speed 300%
    network latency 5ms jitter 20ms loss 10% duplicates 50%
    job j home a
      repeat 3
        compute 3s
        write f head $round
        append f tail $round
        read f
        print $line
        read f
        print $line
      end
    end
    """
  stdout = """
    job j
         0.000s  started at home on a
         1.528s  left for b, to save about 0.834s at a cost of 0.033s
         1.544s  arrived on b
         4.966s  finished
      output
      | head 1
      | tail 1
      | head 2
      | tail 2
      | head 3
      | tail 3

    file f on a
      | head 3
      | tail 3

    job    moves    took  with no moves  result
    j          1  4.966s        18.037s  gained 13.071s
    total                                gained 13.071s

    network: 74 messages sent, 39 duplicated, 11 lost

    """
  expect_report(input, stdout)
}

// Outages.

test "a job isn't sent where its home can't be reached" with scenarios {
  input = """
    host a speed 25%
    host b
    host c speed 400%
    outage a c from 0s to 1h
    job j home a
      compute 4s
    end
    """
  stdout = """
    job j
         0.000s  started at home on a
         1.006s  left for b, to save about 0.375s at a cost of 0.013s
         1.019s  arrived on b
         4.771s  finished

    job    moves    took  with no moves  result
    j          1  4.771s        16.001s  gained 11.230s
    total                                gained 11.230s

    network: 58 messages sent, 0 duplicated, 17 lost

    """
  expect_report(input, stdout)
}

test "a job waits if no host can hear its home" with scenarios {
  input = """
    host a
    host b speed 400%
    host c speed 300%
    outage a b from 3s to 30s
    outage a c from 3s to 30s
    job j home a
      repeat 12
        compute 1s
        write f $round
      end
    end
    """
  stdout = """
    job j
         0.000s  started at home on a
         1.006s  left for b, to save about 0.375s at a cost of 0.013s
         1.019s  arrived on b
        31.168s  finished

    file f on a
      | 12

    job    moves     took  with no moves  result
    j          1  31.168s        12.025s  lost 19.143s
    total                                 lost 19.143s

    network: 460 messages sent, 0 duplicated, 278 lost

    """
  expect_report(input, stdout)
}

test "an outage changes nothing in a club of two hosts" with scenarios {
  input = """
    host a
    host b speed 400%
    outage a b from 3s to 30s
    job j home a
      repeat 12
        compute 1s
        write f $round
      end
    end
    """
  stdout = """
    job j
         0.000s  started at home on a
         1.006s  left for b, to save about 0.375s at a cost of 0.013s
         1.019s  arrived on b
        31.168s  finished

    file f on a
      | 12

    job    moves     took  with no moves  result
    j          1  31.168s        12.025s  lost 19.143s
    total                                 lost 19.143s

    network: 213 messages sent, 0 duplicated, 170 lost

    """
  expect_report(input, stdout)
}

// Reservations.

test "a reservation that doesn't end after it begins is a mistake" with scenarios {
  input = "host a\nhost b\nreserve b while busy\nreserve b from 5s to 5s\n"
  stderr = "away: line 4: a reservation has to end after it begins\n"
  with_tool(() => {
    expect run_command("", input: input) == CommandResult { exit_code: 1, stderr }
  })
}

test "a job passes over a reserved host, and its tally starts when a reservation ends"
    with scenarios {
  input = """
    host a
    host b speed 400%
    host c speed 200%
    reserve b always
    reserve c from 0s to 3s
    reserve a from 1h to 2h
    job j home a
      compute 10s
    end
    """
  stdout = """
    job j
         0.000s  started at home on a
         3.506s  left for c, to save about 0.250s at a cost of 0.013s
         3.519s  arrived on c
         6.769s  finished

    job    moves    took  with no moves  result
    j          1  6.769s        10.001s  gained 3.232s
    total                                gained 3.232s

    network: 82 messages sent, 0 duplicated, 0 lost

    """
  expect_report(input, stdout)
}

test "a large guest sits out reservations that overlap and touch, as one" with scenarios {
  input = """
    host a
    host b speed 400%
    reserve b from 11s to 12s
    reserve b from 10s to 11s
    reserve b from 11500ms to 12500ms
    job j home a memory 300MB
      compute 40s
      print done
    end
    """
  stdout = """
    job j
         0.000s  started at home on a
         5.006s  left for b, to save about 3.375s at a cost of 3.003s
         8.009s  arrived on b
        10.000s  paused on b
        12.500s  resumed on b
        19.267s  finished
      output
      | done

    job    moves     took  with no moves  result
    j          1  19.267s        40.003s  gained 20.736s
    total                                 gained 20.736s

    network: 90 messages sent, 0 duplicated, 0 lost

    """
  expect_report(input, stdout)
}

test "a guest is paused while its host is busy, and its memory doesn't count" with scenarios {
  input = """
    host a
    host b speed 400% memory 500MB
    reserve b while busy
    job guest home a memory 400MB
      compute 60s
    end
    job mine home b start 15s memory 400MB
      compute 8s
      print typeset
    end
    """
  stdout = """
    job guest
         0.000s  started at home on a
         6.006s  left for b, to save about 4.125s at a cost of 4.003s
        10.009s  arrived on b
        15.000s  paused on b
        17.003s  resumed on b
        25.514s  finished

    job mine
        15.000s  started at home on b
        17.003s  finished
      output
      | typeset

    job    moves     took  with no moves  result
    guest      1  25.514s        60.001s  gained 34.487s
    mine       0   2.003s         2.003s  even
    total                                 gained 34.487s

    network: 115 messages sent, 0 duplicated, 0 lost

    """
  expect_report(input, stdout)
}

test "a guest that's making calls carries on until it has to compute, and can be stopped"
    with scenarios {
  input = """
    host a
    host b speed 400%
    reserve b from 11300ms to 1h
    job j home a memory 300MB
      compute 18s
      repeat 100
        write f $round
      end
      compute 20s
      write f late
    end
    stop j at 13s
    """
  stdout = """
    job j
         0.000s  started at home on a
         5.006s  left for b, to save about 3.375s at a cost of 3.003s
         8.009s  arrived on b
        11.858s  paused on b
        13.000s  stop acknowledged at home

    file f on a
      | 100

    job    moves     took  with no moves  result
    j          1  stopped        stopped  -
    total                                 even

    network: 263 messages sent, 0 duplicated, 0 lost

    """
  expect_report(input, stdout)
}

// The job arrives on b at 8.009s, and would need a pause of over 3s to leave.
const large_guest = "host a\nhost b speed 400%\njob j home a memory 300MB\ncompute 40s\nend\n"

fn expect_pause_lines(input: Text, lines: [Str]) {
  with_tool(() => {
    stdout = run_command("", input: input).stdout
    shown = stdout.lines().filter(line => line.contains("paused") or line.contains("resumed"))
    expect shown.map(line => line.trim()).join("\n") == lines.join("\n")
  })
}

test "`while busy` and a span that touch make one pause" with scenarios {
  // The owner's job takes 1s.
  (start, span) = each(("10s", "11s to 12s"), ("11s", "10s to 11s"))
  owner = "job mine home b start {start}\ncompute 3996ms\nend\n"
  expect_pause_lines(large_guest + owner + "reserve b while busy\nreserve b from {span}", [
    "10.000s  paused on b",
    "12.000s  resumed on b",
  ])
}

test "reservations with a gap between them make two pauses" with scenarios {
  expect_pause_lines(large_guest + "reserve b from 10s to 11s\nreserve b from 11001ms to 12s", [
    "10.000s  paused on b",
    "11.000s  resumed on b",
    "11.001s  paused on b",
    "12.000s  resumed on b",
  ])
}

test "a job that's stopped as it starts pauses no guest" with scenarios {
  owner = "job mine home b start 10s\ncompute 1s\nend\nstop mine at 10s\n"
  expect_pause_lines(large_guest + owner + "reserve b while busy", [])
}

test "a guest that's stopped while paused doesn't resume, though its host hears late"
    with scenarios {
  reservation = "reserve b from 10s to 12s\noutage a b from 10s to 13s\n"
  later = "job later home a start 20s\nend\n"
  expect_pause_lines(large_guest + reservation + later + "stop j at 11s", ["10.000s  paused on b"])
}

test "a reservation doesn't keep a run going" with scenarios {
  club = "host a\nhost b\njob j home a\nreceive p\nend\n"
  reservation = each("from 1h to 2h", "from 0s to 2h", "while busy", "always")
  with_tool(() => {
    expect run_command("", input: club + "reserve a {reservation}") == run_command("", input: club)
  })
}

test "a small guest that's paused soon leaves for the fastest host, and not the nearest"
    with scenarios {
  input = """
    host a
    host b speed 400%
    host c speed 200%
    link b c latency 10ms
    reserve b from 3s to 1h
    job j home a
      repeat 4
        compute 4s
        append f $round
      end
    end
    """
  stdout = """
    job j
         0.000s  started at home on a
         1.006s  left for b, to save about 0.375s at a cost of 0.013s
         1.019s  arrived on b
         3.000s  paused on b
         3.188s  left for c, to save about 0.188s at a cost of 0.021s
         3.209s  arrived on c
         6.784s  finished

    file f on a
      | 1
      | 2
      | 3
      | 4

    job    moves    took  with no moves  result
    j          2  6.784s        16.009s  gained 9.225s
    total                                gained 9.225s

    network: 94 messages sent, 0 duplicated, 0 lost

    """
  expect_report(input, stdout)
}

test "a guest is paused as it arrives, and goes to its home though that's reserved" with scenarios {
  input = """
    host a
    host b speed 400%
    reserve a always
    reserve b from 3s to 1h
    job j home a memory 100MB
      compute 10s
    end
    """
  stdout = """
    job j
         0.000s  started at home on a
         2.006s  left for b, to save about 1.125s at a cost of 1.003s
         3.009s  arrived on b
         3.009s  paused on b
         4.256s  left for a, to save about 1.247s at a cost of 1.003s
         5.259s  back home on a
        13.254s  finished

    job    moves     took  with no moves  result
    j          2  13.254s        10.001s  lost 3.253s
    total                                 lost 3.253s

    network: 64 messages sent, 0 duplicated, 0 lost

    """
  expect_report(input, stdout)
}

test "the evening's best machine is its owner's while it's busy" with scenarios {
  seed = each(1..=5)
  with_tool(() => {
    write_file("evening", concat([evening, "reserve bolt while busy\n"]))
    stdout = run_command("evening --seed {seed}").stdout
    thesis = stdout.lines().first_where(line => line.starts_with("thesis")) else ""
    expect thesis.words().list().join(" ") == "thesis 0 13.337s 13.337s even"
    expect stdout.contains("| frame 1: harbor\n  | frame 2: forest\n  | frame 3: attic\n\n")
    expect stdout.contains("output\n  | the movie is ready\n\n")
    expect stdout.contains("output\n  | 3000 counted\n\n")
    expect stdout.contains("count.txt on abacus\n  | 3000 counted\n\n")
    expect stdout.contains("output\n  | pass 1\n  | pass 2\n  | pass 3\n  | pass 4\n\n")
  })
}

// Recalls.

test "a recall before its job's start, or of an undeclared job, is a mistake" with scenarios {
  (input, line) = each(
    ("host a\njob j home a start 2s\ncompute 5s\nend\nrecall j at 1999ms\n", "line 5"),
    ("host a\njob j home a\ncompute 5s\nend\nrecall j at 1s\nrecall k at 1s\n", "line 6"),
  )
  with_tool(() => {
    result = run_command("", input: input)
    expect result.exit_code == 1 and result.stdout == "" and result.stderr.contains(line)
  })
}

test "a job that's recalled as it starts never leaves" with scenarios {
  input = """
    host a
    host b speed 400%
    job j home a
      compute 10s
      append log done
    end
    recall j at 0s
    """
  stdout = """
    job j
         0.000s  started at home on a
         0.000s  recalled
        10.003s  finished

    file log on a
      | done

    job    moves     took  with no moves  result
    j          0  10.003s        10.003s  even
    total                                 even

    network: 39 messages sent, 0 duplicated, 0 lost

    """
  expect_report(input, stdout)
}

test "a recalled job stays at home though a peer has accepted it" with scenarios {
  input = """
    host a
    host b speed 400%
    job j home a
      compute 4s
    end
    recall j at 1003ms
    """
  stdout = """
    job j
         0.000s  started at home on a
         1.003s  recalled
         4.001s  finished

    job    moves    took  with no moves  result
    j          0  4.001s         4.001s  even
    total                                even

    network: 17 messages sent, 0 duplicated, 0 lost

    """
  expect_report(input, stdout)
}

test "a recalled job counts in its home's load, and another job leaves" with scenarios {
  input = """
    host a
    host b speed 400%
    job mine home a
      compute 6s
    end
    job other home a memory 10MB
      compute 6s
    end
    recall mine at 0s
    """
  stdout = """
    job mine
         0.000s  started at home on a
         0.000s  recalled
         6.504s  finished

    job other
         0.000s  started at home on a
         1.006s  left for b, to save about 0.438s at a cost of 0.103s
         1.109s  arrived on b
         2.487s  finished

    job    moves    took  with no moves  result
    mine       0  6.504s        12.001s  gained 5.497s
    other      1  2.487s        12.001s  gained 9.514s
    total                                gained 15.011s

    network: 31 messages sent, 0 duplicated, 0 lost

    """
  expect_report(input, stdout)
}

test "a job that's recalled after it has come home stays there" with scenarios {
  input = """
    host a
    host b speed 400%
    network latency 20ms
    job j home a
      compute 4s
      repeat 500
        write count $round
      end
      compute 8s
      print done
    end
    recall j at 3500ms
    """
  stdout = """
    job j
         0.000s  started at home on a
         1.042s  left for b, to save about 0.375s at a cost of 0.031s
         1.073s  arrived on b
         2.292s  left for a, to save about 0.212s at a cost of 0.031s
         2.323s  back home on a
         3.500s  recalled
        11.304s  finished
      output
      | done

    file count on a
      | 500

    job    moves     took  with no moves  result
    j          2  11.304s        13.003s  gained 1.699s
    total                                 gained 1.699s

    network: 76 messages sent, 0 duplicated, 0 lost

    """
  expect_report(input, stdout)
}

test "only the earliest recall of a running job counts, and a stop still works" with scenarios {
  input = """
    host a
    host b speed 400%
    job short home a
      compute 5s
    end
    job late home a start 4s
      compute 9s
    end
    recall short at 3s
    recall late at 5s
    recall late at 4s
    stop late at 7s
    """
  stdout = """
    job short
         0.000s  started at home on a
         1.006s  left for b, to save about 0.375s at a cost of 0.013s
         1.019s  arrived on b
         2.021s  finished

    job late
         4.000s  started at home on a
         4.000s  recalled
         7.000s  stop acknowledged at home

    job    moves     took  with no moves  result
    short      1   2.021s         6.001s  gained 3.980s
    late       0  stopped        stopped  -
    total                                 gained 3.980s

    network: 35 messages sent, 0 duplicated, 0 lost

    """
  expect_report(input, stdout)
}

test "a recall doesn't keep a run going, nor make it wait for a stop that's too late"
    with scenarios {
  club = "host a\nhost b\njob j home a\n{each("receive p", "compute 1s")}\nend\njob k home a\nend\n"
  late = "recall j at 1h\n" + each("", "stop k at 2h")
  with_tool(() => {
    expect run_command("", input: club + late) == run_command("", input: club)
  })
}

test "a recall has a line if its job is still running, as that millisecond's messages come"
    with scenarios {
  // A later job keeps the run going.
  (steps, stop, is_shown) = each(
    ("compute 998ms", "", false),
    ("compute 999ms", "", true),
    ("receive p", "", true),
    ("compute 2s", "stop j at 1000ms", false),
    ("compute 2s", "stop j at 1001ms", true),
  )
  input = "host a\njob j home a\n{steps}\nend\njob k home a start 5s\nend\nrecall j at 1s\n{stop}"
  with_tool(() => {
    expect run_command("", input: input).stdout.contains("1.000s  recalled\n") == is_shown
  })
}

test "a job that's recalled while it's away comes home, and loses no work" with scenarios {
  // It does 1.006s of its work before it leaves, 7.936s on b, and the other 11.058s at home.
  input = """
    host a
    host b speed 400%
    job j home a
      compute 20s
    end
    recall j at 3s
    """
  stdout = """
    job j
         0.000s  started at home on a
         1.006s  left for b, to save about 0.375s at a cost of 0.013s
         1.019s  arrived on b
         3.000s  recalled
         3.503s  left for a, to save about 0.500s at a cost of 0.013s
         3.516s  back home on a
        14.575s  finished

    job    moves     took  with no moves  result
    j          2  14.575s        20.001s  gained 5.426s
    total                                 gained 5.426s

    network: 66 messages sent, 0 duplicated, 0 lost

    """
  expect_report(input, stdout)
}

test "a guest that has been recalled doesn't resume, and isn't paused again" with scenarios {
  reservations = "reserve b from 10s to 11s\nreserve b from 12s to 12500ms\n"
  expect_pause_lines(large_guest + reservations + "recall j at 10500ms", ["10.000s  paused on b"])
}

test "a recalled job can be stopped while it's held, on its way or back home" with scenarios {
  // It leaves b at 13.503s, and is home at 16.506s.
  (at, legs) = each((12, 1), (15, 2), (18, 2))
  with_tool(() => {
    stdout = run_command("", input: large_guest + "recall j at 10s\nstop j at {at}s").stdout
    expect stdout.count("left for") == legs and stdout.contains("{at}.000s  stop acknowledged")
  })
}

// Homes whose jobs stay.

test "an idle peer doesn't change who gets a pipe's line, so nothing is gained or lost"
    with scenarios {
  // A report from b arrives at 753ms, as both readers are about to ask.
  input = """
    host a
    host b speed 10%
    job x home a
      compute 751ms
      print ready
      receive q
      compute 60s
    end
    job y home a start 751ms
      compute 2ms
      receive q
    end
    job feed home a start 1s
      send q one
      compute 100s
      send q two
    end
    """
  stdout = """
    job x
         0.000s  started at home on a
       121.003s  finished
      output
      | ready

    job y
         0.751s  started at home on a
       161.005s  finished

    job feed
         1.000s  started at home on a
       161.005s  finished

    job    moves      took  with no moves  result
    x          0  121.003s       121.003s  even
    y          0  160.254s       160.254s  even
    feed       0  160.005s       160.005s  even
    total                                  even

    network: 643 messages sent, 0 duplicated, 0 lost

    """
  expect_report(input, stdout)
}

test "an idle peer doesn't change the order of a file's lines" with scenarios {
  input = """
    host a
    host b speed 10%
    job x home a
      compute 751ms
      print ready
      append log x
    end
    job y home a start 751ms
      compute 2ms
      append log y
    end
    """
  stdout = """
    job x
         0.000s  started at home on a
         0.756s  finished
      output
      | ready

    job y
         0.751s  started at home on a
         0.756s  finished

    file log on a
      | x
      | y

    job    moves    took  with no moves  result
    x          0  0.756s         0.756s  even
    y          0  0.005s         0.005s  even
    total                                even

    network: 2 messages sent, 0 duplicated, 0 lost

    """
  expect_report(input, stdout)
}

// Detours.

test "a recalled job goes round an outage by the cheapest host, and not the fastest"
    with scenarios {
  input = """
    host a
    host b speed 400%
    host c speed 200%
    host d
    link a c bandwidth 1MB/s
    outage a b from 22s to 1h
    job j home a memory 500MB
      compute 200s
    end
    recall j at 20s
    """
  stdout = """
    job j
         0.000s  started at home on a
         7.506s  left for b, to save about 5.250s at a cost of 5.003s
        12.509s  arrived on b
        20.000s  recalled
        30.131s  left for d, to save about 10.128s at a cost of 5.003s
        35.134s  arrived on d
        35.503s  left for a, to save about 15.500s at a cost of 5.003s
        40.506s  back home on a
       203.025s  finished

    job    moves      took  with no moves  result
    j          3  203.025s       200.001s  lost 3.024s
    total                                  lost 3.024s

    network: 5032 messages sent, 0 duplicated, 763 lost

    """
  expect_report(input, stdout)
}

test "a recalled job waits out an outage that's shorter than its detour" with scenarios {
  input = """
    host a
    host b speed 400%
    host c speed 200%
    link a c bandwidth 1MB/s
    outage a b from 22s to 26s
    job j home a memory 500MB
      compute 200s
    end
    recall j at 20s
    """
  stdout = """
    job j
         0.000s  started at home on a
         7.506s  left for b, to save about 5.250s at a cost of 5.003s
        12.509s  arrived on b
        20.000s  recalled
        26.003s  left for a, to save about 6.000s at a cost of 5.003s
        31.006s  back home on a
       193.525s  finished

    job    moves      took  with no moves  result
    j          2  193.525s       200.001s  gained 6.476s
    total                                  gained 6.476s

    network: 2392 messages sent, 0 duplicated, 24 lost

    """
  expect_report(input, stdout)
}

test "a recalled job goes round a slow link, with no outage" with scenarios {
  input = """
    host a
    host b speed 400%
    host c speed 200%
    link a b bandwidth 1MB/s
    job j home a memory 500MB
      compute 200s
    end
    recall j at 40s
    """
  stdout = """
    job j
         0.000s  started at home on a
        11.006s  left for c, to save about 5.250s at a cost of 5.003s
        16.009s  arrived on c
        26.339s  left for b, to save about 5.162s at a cost of 5.003s
        31.342s  arrived on b
        40.000s  recalled
        50.172s  left for c, to save about 10.169s at a cost of 5.003s
        55.175s  arrived on c
        55.503s  left for a, to save about 15.500s at a cost of 5.003s
        60.506s  back home on a
       194.197s  finished

    job    moves      took  with no moves  result
    j          4  194.197s       200.001s  gained 5.804s
    total                                  gained 5.804s

    network: 2466 messages sent, 0 duplicated, 0 lost

    """
  expect_report(input, stdout)
}

test "a job that was paused before its recall takes the first of the cheapest open detours"
    with scenarios {
  input = """
    host a
    host b speed 400%
    host c speed 50%
    host d speed 200%
    host e
    link a e bandwidth 1000MB/s
    link b e bandwidth 1000MB/s
    reserve e always
    reserve b from 19s to 1h
    outage a b from 21s to 1h
    job j home a memory 500MB
      compute 200s
    end
    recall j at 20s
    """
  stdout = """
    job j
         0.000s  started at home on a
         7.506s  left for b, to save about 5.250s at a cost of 5.003s
        12.509s  arrived on b
        19.000s  paused on b
        20.000s  recalled
        29.106s  left for c, to save about 10.106s at a cost of 5.003s
        34.109s  arrived on c
        34.503s  left for a, to save about 14.500s at a cost of 5.003s
        39.506s  back home on a
       206.037s  finished

    job    moves      took  with no moves  result
    j          3  206.037s       200.001s  lost 6.036s
    total                                  lost 6.036s

    network: 8428 messages sent, 0 duplicated, 779 lost

    """
  expect_report(input, stdout)
}

// Jobs that are held or frozen.

test "a guest isn't weighed as held because another job has been recalled" with scenarios {
  input = """
    host a
    host b speed 400%
    job stay home a
      compute 60s
    end
    job back home a
      compute 20s
    end
    recall back at 5s
    """
  stdout = """
    job stay
         0.000s  started at home on a
         1.006s  left for b, to save about 0.438s at a cost of 0.013s
         1.019s  arrived on b
        17.639s  finished

    job back
         0.000s  started at home on a
         1.506s  left for b, to save about 0.374s at a cost of 0.013s
         1.519s  arrived on b
         5.000s  recalled
         5.503s  left for a, to save about 0.500s at a cost of 0.013s
         5.516s  back home on a
        17.546s  finished

    job    moves     took  with no moves  result
    stay       1  17.639s        80.001s  gained 62.362s
    back       2  17.546s        40.001s  gained 22.455s
    total                                 gained 84.817s

    network: 84 messages sent, 0 duplicated, 0 lost

    """
  expect_report(input, stdout)
}

test "a guest does no computing while its image waits out an outage" with scenarios {
  input = """
    host a
    host b speed 400%
    outage a b from 26s to 40s
    job j home a memory 500MB
      compute 200s
    end
    recall j at 20s
    """
  stdout = """
    job j
         0.000s  started at home on a
         7.506s  left for b, to save about 5.250s at a cost of 5.003s
        12.509s  arrived on b
        20.000s  recalled
        25.503s  left for a, to save about 5.500s at a cost of 5.003s
        45.527s  back home on a
       208.046s  finished

    job    moves      took  with no moves  result
    j          2  208.046s       200.001s  lost 8.045s
    total                                  lost 8.045s

    network: 943 messages sent, 0 duplicated, 115 lost

    """
  expect_report(input, stdout)
}
