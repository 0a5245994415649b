// Checks what the report says, by running the real main.
//
// Each case in reports/ is a scenario, NAME.club, and exactly what it has to print, NAME.report. To
// add one, write those two files, and a test here that says what they show.
import server/scenarios { CommandResult, run_command, write_file }
import ./main { with_tool }

with scenarios

const case_files = embed "reports/"

fn case_file(name: Str) -> Text {
  (_, bytes) = case_files.first_where(file => file.0 == name) else panic("reports/ has the file")
  bytes.utf8() else panic("it's text")
}

fn expect_report(name: Str, options: Str = "") {
  (input, stdout) = (case_file("{name}.club"), case_file("{name}.report"))
  with_tool(() => {
    expect run_command(options, input: input) == CommandResult { stdout }
  })
}

// The job arrives on b at 8.009s, and would need a pause of over 3s to leave.
const large_guest = "host a\nhost b speed 400%\njob j home a memory 300MB\ncompute 40s\nend\n"

fn expect_pause_lines(input: Text, lines: [Str]) {
  with_tool(() => {
    stdout = run_command("", input: input).stdout
    shown = stdout.lines().filter(line => line.contains("paused") or line.contains("resumed"))
    expect shown.map(line => line.trim()).join("\n") == lines.join("\n")
  })
}

// Moves and endings.

test "a job leaves a home that it has outgrown" { expect_report("moves/outgrown") }

test "a job that ends just after it moves has lost time" {
  // The move starts at 2.006s and takes 1.003s. The last 94ms of work then take 24ms.
  input = "host a\nhost b speed 400%\njob j home a memory 100MB\ncompute 2100ms\nend"
  with_tool(() => {
    expect run_command("", input: input).stdout.contains("1  3.036s         2.101s  lost 0.935s")
  })
}

test "a job that's stopped on its way never arrives, and has no result" {
  input = "host a\nhost b speed 400%\njob j home a memory 100MB\ncompute 1m\nend\nstop j at 3s"
  with_tool(() => {
    stdout = run_command("", input: input).stdout
    expect stdout.contains("cost of 1.003s\n     3.000s  stop acknowledged at home\n\n")
    expect stdout.contains("1  stopped        stopped  -")
  })
}

test "a job that waits for ever is reported" {
  with_tool(() => {
    result = run_command("", input: "host a\njob j home a\nreceive p\nend")
    expect result.stdout.contains("still waiting for pipe p, which no job is left to write")
  })
}

test "a job that's unfinished after two years keeps its output so far" {
  expect_report("moves/unfinished")
}

test "a job that would take centuries is reported as unfinished" {
  host = each("host a speed 10000%", "host a speed 1% memory 1MB")
  memory = each("1MB", "1000GB")
  input = "{host}\njob j home a memory {memory}\nrepeat 1000\ncompute 8760h\nend\nend"
  with_tool(() => {
    stdout = run_command("", input: input).stdout
    expect stdout.contains("63072000.000s  unfinished after two years")
    expect stdout.contains("0  unfinished     unfinished  -")
  })
}

test "a job's output can't control the terminal" {
  with_tool(() => {
    result = run_command("", input: "host a\njob j home a\nprint x\u{1b}[2J\nend")
    expect result.stdout.contains("[2J") and not result.stdout.contains("\u{1b}")
  })
}

// Files.

test "`$round` is the innermost loop's, and `$line` is the last line that was read" {
  expect_report("files/nested-loops")
}

test "a rewritten file is read from its start" { expect_report("files/rewritten") }

test "a write sends another job back to the start, even if the line is the same" {
  expect_report("files/rewritten-by-another")
}

test "no append, other file, other home or stopped job sends a reader back" {
  expect_report("files/position-kept")
}

test "a repeated copy of a write doesn't send a reader back" {
  expect_report("files/repeated-write")
}

test "an idle peer doesn't change the order of a file's lines" { expect_report("files/idle-peer") }

// Pipes.

test "a reader that has come home gets its line as soon as one that never left" {
  expect_report("pipes/back-home")
}

test "a reader that has come home gets its line once, on a bad network" {
  expect_report("pipes/bad-network", options: "--seed 17")
}

test "a reader that has come home keeps its place in the line" {
  expect_report("pipes/two-readers")
}

test "a reader that stays away gets its line there" { expect_report("pipes/away") }

test "a reader that has come home is stuck if nobody writes its pipe" {
  expect_report("pipes/stuck")
}

test "a stop ends a reader that has come home to wait" { expect_report("pipes/stopped") }

test "an idle peer doesn't change who gets a pipe's line, so nothing is gained or lost" {
  expect_report("pipes/idle-peer")
}

// Outages.

test "a job isn't sent where its home can't be reached" {
  expect_report("outages/host-passed-over")
}

test "a job whose call waits on a broken link goes round it" { expect_report("outages/way-round") }

test "a job waits if no host can hear its home" { expect_report("outages/no-way-round") }

test "an outage changes nothing in a club of two hosts" { expect_report("outages/two-hosts") }

test "a guest does no computing while its image waits out an outage" {
  expect_report("outages/frozen")
}

// Reservations.

test "a job passes over a reserved host, and its tally starts when a reservation ends" {
  expect_report("reservations/host-passed-over")
}

test "a large guest sits out reservations that overlap and touch, as one" {
  expect_report("reservations/overlapping")
}

test "a guest is paused while its host is busy, and its memory doesn't count" {
  expect_report("reservations/while-busy")
}

test "a guest that's making calls carries on until it has to compute, and can be stopped" {
  expect_report("reservations/making-calls")
}

test "a small guest that's paused soon leaves for the fastest host, and not the nearest" {
  expect_report("reservations/fastest-host")
}

test "a guest is paused as it arrives, and goes to its home though that's reserved" {
  expect_report("reservations/paused-on-arrival")
}

test "`while busy` and a span that touch make one pause" {
  // The owner's job takes 1s.
  (start, span) = each(("10s", "11s to 12s"), ("11s", "10s to 11s"))
  owner = "job mine home b start {start}\ncompute 3996ms\nend\n"
  expect_pause_lines(large_guest + owner + "reserve b while busy\nreserve b from {span}", [
    "10.000s  paused on b",
    "12.000s  resumed on b",
  ])
}

test "reservations with a gap between them make two pauses" {
  expect_pause_lines(large_guest + "reserve b from 10s to 11s\nreserve b from 11001ms to 12s", [
    "10.000s  paused on b",
    "11.000s  resumed on b",
    "11.001s  paused on b",
    "12.000s  resumed on b",
  ])
}

test "a job that's stopped as it starts pauses no guest" {
  owner = "job mine home b start 10s\ncompute 1s\nend\nstop mine at 10s\n"
  expect_pause_lines(large_guest + owner + "reserve b while busy", [])
}

test "a guest that's stopped while paused doesn't resume, though its host hears late" {
  reservation = "reserve b from 10s to 12s\noutage a b from 10s to 13s\n"
  later = "job later home a start 20s\nend\n"
  expect_pause_lines(large_guest + reservation + later + "stop j at 11s", ["10.000s  paused on b"])
}

test "a reservation doesn't keep a run going" {
  club = "host a\nhost b\njob j home a\nreceive p\nend\n"
  reservation = each("from 1h to 2h", "from 0s to 2h", "while busy", "always")
  with_tool(() => {
    expect run_command("", input: club + "reserve a {reservation}") == run_command("", input: club)
  })
}

// Recalls.

test "a job that's recalled as it starts never leaves" { expect_report("recalls/at-start") }

test "a recalled job stays at home though a peer has accepted it" {
  expect_report("recalls/after-acceptance")
}

test "a recalled job counts in its home's load, and another job leaves" {
  expect_report("recalls/in-home-load")
}

test "a job that's recalled after it has come home stays there" {
  expect_report("recalls/back-home")
}

test "only the earliest recall of a running job counts, and a stop still works" {
  expect_report("recalls/earliest")
}

test "a job that's recalled while it's away comes home, and loses no work" {
  expect_report("recalls/away")
}

test "a job that's recalled on its way arrives, and then comes back" {
  expect_report("recalls/on-its-way")
}

test "a recalled job that has asked to exit goes round an outage, and not home" {
  expect_report("recalls/exiting")
}

test "a guest isn't weighed as held because another job has been recalled" {
  expect_report("recalls/another-guest")
}

test "a recall doesn't keep a run going, nor make it wait for a stop that's too late" {
  club = "host a\nhost b\njob j home a\n{each("receive p", "compute 1s")}\nend\njob k home a\nend\n"
  late = "recall j at 1h\n" + each("", "stop k at 2h")
  with_tool(() => {
    expect run_command("", input: club + late) == run_command("", input: club)
  })
}

test "a recall has a line if its job is still running, as that millisecond's messages come" {
  // A later job keeps the run going.
  (steps, stop, is_shown) = each(
    ("compute 998ms", "", false),
    ("compute 999ms", "", true),
    ("receive p", "", true),
    ("compute 2s", "stop j at 1000ms", false),
    ("compute 2s", "stop j at 1001ms", true),
  )
  input = "host a\njob j home a\n{steps}\nend\njob k home a start 5s\nend\nrecall j at 1s\n{stop}"
  with_tool(() => {
    expect run_command("", input: input).stdout.contains("1.000s  recalled\n") == is_shown
  })
}

test "a guest that has been recalled doesn't resume, and isn't paused again" {
  reservations = "reserve b from 10s to 11s\nreserve b from 12s to 12500ms\n"
  expect_pause_lines(large_guest + reservations + "recall j at 10500ms", ["10.000s  paused on b"])
}

test "a recalled job can be stopped while it's held, on its way or back home" {
  // It leaves b at 13.503s, and is home at 16.506s.
  (at, legs) = each((12, 1), (15, 2), (18, 2))
  with_tool(() => {
    stdout = run_command("", input: large_guest + "recall j at 10s\nstop j at {at}s").stdout
    expect stdout.count("left for") == legs and stdout.contains("{at}.000s  stop acknowledged")
  })
}

// Detours.

test "a recalled job goes round an outage by the cheapest host, and not the fastest" {
  expect_report("detours/cheapest")
}

test "a recalled job waits out an outage that's shorter than its detour" {
  expect_report("detours/short-outage")
}

test "a recalled job goes round a slow link, with no outage" { expect_report("detours/slow-link") }

test "a job that was paused before its recall takes the first of the cheapest open detours" {
  expect_report("detours/paused-first")
}

test "a paused guest that's recalled takes its detour by a slower host" {
  expect_report("detours/slower-host")
}

// The evening in examples/.

const evening: [u8] = embed "../examples/evening.club"

test "the evening's results don't depend on what the network loses" {
  seed = each(1..=5)
  with_tool(() => {
    write_file("evening", evening)
    stdout = run_command("evening --seed {seed}").stdout
    expect stdout.contains("| frame 1: harbor\n  | frame 2: forest\n  | frame 3: attic\n\n")
    expect stdout.contains("output\n  | 3000 counted\n\n")
    expect stdout.contains("22.000s  stop acknowledged at home")
  })
}

test "the evening's best machine is its owner's while it's busy" {
  seed = each(1..=5)
  with_tool(() => {
    write_file("evening", concat([evening, "reserve bolt while busy\n"]))
    stdout = run_command("evening --seed {seed}").stdout
    thesis = stdout.lines().first_where(line => line.starts_with("thesis")) else ""
    expect thesis.words().list().join(" ") == "thesis 0 13.337s 13.337s even"
    expect stdout.contains("| frame 1: harbor\n  | frame 2: forest\n  | frame 3: attic\n\n")
    expect stdout.contains("output\n  | the movie is ready\n\n")
    expect stdout.contains("output\n  | 3000 counted\n\n")
    expect stdout.contains("count.txt on abacus\n  | 3000 counted\n\n")
    expect stdout.contains("output\n  | pass 1\n  | pass 2\n  | pass 3\n  | pass 4\n\n")
  })
}
