// These tests run the real main on a simulated machine.
import server/scenarios { CommandResult, run_command, start_command }

const lone_job = """
  host a
  job j home a
    compute 1s
    append log one
    print hello
  end
  """

fn with_tool(scene: fn()) {
  scenarios.run(main, autostart: false, files: [("lone", lone_job)], scene)
}

test "the report, from a file or from standard input" with scenarios {
  stdout = """
    job j
         0.000s  started at home on a
         1.005s  finished
      output
      | hello

    file log on a
      | one

    """
  with_tool(() => {
    expect run_command("lone") == CommandResult { stdout }
    expect run_command("", input: lone_job) == CommandResult { stdout }
  })
}

test "a job that waits for ever is reported" with scenarios {
  with_tool(() => {
    result = run_command("", input: "host a\njob j home a\nreceive p\nend")
    expect result.stdout.contains("still waiting for pipe p, which no job is left to write")
  })
}

test "a job's output can't control the terminal" with scenarios {
  with_tool(() => {
    result = run_command("", input: "host a\njob j home a\nprint x\u{1b}[2J\nend")
    expect result.stdout.contains("[2J") and not result.stdout.contains("\u{1b}")
  })
}

test "each way to fail has its exit code" with scenarios {
  with_tool(() => {
    expect run_command("", input: "host a\nhost a")
      == CommandResult { exit_code: 1, stderr: "away: line 2: there's already a host `a`\n" }
    expect run_command("x")
      == CommandResult { exit_code: 2, stderr: "away: \"x\": no such file or folder\n" }
    expect run_command("lone --seed many").exit_code == 2
  })
}

test "a reader that goes away ends the tool with 141" with scenarios {
  with_tool(() => {
    process = start_command("lone")
    process.close_output()
    expect process.wait_for_exit(1m) == 141
  })
}
