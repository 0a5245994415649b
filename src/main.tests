// Tests the command itself, by running the real main on a simulated machine. report.tests checks
// what its reports say.
import server/scenarios { CommandResult, run_command, start_command, write_file }

with scenarios

const lone_job = """
  host a
  job j home a
    compute 1s
    append log one
    print hello
  end
  """

pub fn with_tool(scene: fn()) {
  scenarios.run(main, autostart: false, files: [("lone", lone_job)], scene)
}

test "the report, from a file or from standard input" {
  stdout = """
    job j
         0.000s  started at home on a
         1.005s  finished
      output
      | hello

    file log on a
      | one

    job    moves    took  with no moves  result
    j          0  1.005s         1.005s  even
    total                                even

    network: 0 messages sent, 0 duplicated, 0 lost

    """
  with_tool(() => {
    expect run_command("lone") == CommandResult { stdout }
    expect run_command("", input: lone_job) == CommandResult { stdout }
  })
}

const round_trip: [u8] = embed "../examples/round-trip.club"

test "the report shows a job's travels and the time that it gained" {
  stdout = """
    job primes
         0.000s  started at home on abacus
         1.532s  left for bolt, to save about 0.834s at a cost of 0.441s
         1.951s  arrived on bolt
        12.285s  left for abacus, to save about 0.546s at a cost of 0.441s
        12.702s  back home on abacus
        15.673s  finished
      output
      | all pages written

    file progress.txt on abacus
      | page 1500

    job     moves     took  with no moves  result
    primes      2  15.673s        63.003s  gained 47.330s
    total                                  gained 47.330s

    network: 103 messages sent, 0 duplicated, 2 lost

    """
  with_tool(() => {
    write_file("trip", round_trip)
    expect run_command("trip") == CommandResult { stdout }
    expect run_command("trip --seed 2").stdout != stdout
  })
}

test "each way to fail has its exit code" {
  with_tool(() => {
    expect run_command("", input: "host a\nhost a")
      == CommandResult { exit_code: 1, stderr: "away: line 2: there's already a host `a`\n" }
    expect run_command("x")
      == CommandResult { exit_code: 2, stderr: "away: \"x\": no such file or folder\n" }
    expect run_command("lone --seed many").exit_code == 2
  })
}

test "a missing `end` is reported at the innermost line that needs one" {
  input = "host a\njob j home a\ncompute 1s\nrepeat 2\nprint hi\n"
  stderr = "away: line 4: this has no `end`\n"
  with_tool(() => {
    expect run_command("", input: input) == CommandResult { exit_code: 1, stderr }
  })
}

test "a reservation that doesn't end after it begins is a mistake" {
  input = "host a\nhost b\nreserve b while busy\nreserve b from 5s to 5s\n"
  stderr = "away: line 4: a reservation has to end after it begins\n"
  with_tool(() => {
    expect run_command("", input: input) == CommandResult { exit_code: 1, stderr }
  })
}

test "a recall before its job's start, or of an undeclared job, is a mistake" {
  (input, line) = each(
    ("host a\njob j home a start 2s\ncompute 5s\nend\nrecall j at 1999ms\n", "line 5"),
    ("host a\njob j home a\ncompute 5s\nend\nrecall j at 1s\nrecall k at 1s\n", "line 6"),
  )
  with_tool(() => {
    result = run_command("", input: input)
    expect result.exit_code == 1 and result.stdout == "" and result.stderr.contains(line)
  })
}

test "a reader that goes away ends the tool with 141" {
  with_tool(() => {
    process = start_command("lone")
    process.close_output()
    expect process.wait_for_exit(1m) == 141
  })
}
