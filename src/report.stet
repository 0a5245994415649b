// Says what happened in a run.
import printf
import unicode
import ./home { Status }
import ./scenario { Scenario }
import ./simulation { Leg, Simulation }
import ./units { JobId, Millis }

type Entry { at: Millis, text: Text }

// `baseline` is a run of the same scenario in which every job stayed at home.
pub fn write(scenario: Scenario, run: Simulation, baseline: Simulation) -> Text {
  var sections = List<Text>()
  for index in 0..scenario.jobs.size { sections.push(job_section(scenario, run, JobId(index))) }

  for host in run.hosts {
    for name, lines in host.home.files {
      sections.push("file {name} on {scenario.host(host.id).name}\n" + quoted(lines))
    }
  }

  sections.push(summary(scenario, run, baseline))
  sections.push(traffic(run))
  sections.join("\n").lines().map(line => printable(line) + "\n").join("")
}

// Names and lines come from the scenario, which may be someone else's.
fn printable(line: Str) -> Text { printf.replace_control_chars(line.replace("\t", " ")) }

fn job_section(scenario: Scenario, run: Simulation, id: JobId) -> Text {
  job = scenario.job(id)
  start = Entry { at: job.start, text: "started at home on {scenario.host(job.home).name}" }
  var given: List<Entry> = [start]
  if run.hosts[Int(job.home)].recalls.get(id) is some(at) {
    given.push(Entry { at, text: "recalled" })
  }

  status = run.deputy(id).status
  legs = run.travels(id).flat_map(leg => {
    leg_entries(scenario, leg) + pause_entries(scenario, leg, status)
  })

  // A process can still be traveling after its deputy has finished or been stopped.
  entries = (given + legs + [ending(scenario, run, id)]).sorted_by(entry => entry.at)

  var section = "job {job.name}\n"
  for entry in entries {
    section += "{seconds(entry.at).pad_start(11)}  {entry.text}\n"
  }

  output = run.deputy(id).output
  if not output.is_empty() { section += "  output\n" + quoted(output) }
  section
}

fn leg_entries(scenario: Scenario, leg: Leg) -> List<Entry> {
  to = scenario.host(leg.move.to).name
  estimate = "to save about {seconds(leg.move.saving)} at a cost of {seconds(leg.move.cost)}"
  departure = Entry { at: leg.left, text: "left for {to}, {estimate}" }
  at = leg.arrived else return [departure]
  text = if leg.move.to == scenario.job(leg.move.job).home { "back home" } else { "arrived" }
  [departure, Entry { at, text: "{text} on {to}" }]
}

fn pause_entries(scenario: Scenario, leg: Leg, status: Status) -> List<Entry> {
  host = scenario.host(leg.move.to).name
  var entries = List<Entry>()
  for pause in leg.pauses {
    entries.push(Entry { at: pause.from, text: "paused on {host}" })
    at = pause.resumed else continue

    // The host may have resumed the process before it heard of the stop.
    if status is :stopped(stop) and pause.from <= stop < at { continue }
    entries.push(Entry { at, text: "resumed on {host}" })
  }

  entries
}

fn ending(scenario: Scenario, run: Simulation, id: JobId) -> Entry {
  match run.deputy(id).status {
    :finished(at) => Entry { at, text: "finished" }
    :stopped(at) => Entry { at, text: "stop acknowledged at home" }
    :running if run.is_out_of_time() => Entry { at: run.now, text: "unfinished after two years" }
    :running => {
      pipe = run.hosts[Int(scenario.job(id).home)].awaited_pipe(id) else panic("the run is over")
      Entry { at: run.now, text: "still waiting for pipe {pipe}, which no job is left to write" }
    }
  }
}

// Only a job that finished in both runs has gained or lost a time that can be stated.
fn summary(scenario: Scenario, run: Simulation, baseline: Simulation) -> Text {
  var rows: List<List<Text>> = [["job", "moves", "took", "with no moves", "result"]]
  var total = 0
  for index, job in scenario.jobs {
    id = JobId(index)
    var result = "-"
    if run.deputy(id).status is :finished(end)
        and baseline.deputy(id).status is :finished(home_end) {
      total += home_end - end
      result = gain(home_end - end)
    }

    moves = "{run.travels(id).size}"
    rows.push([job.name, moves, took(run, id, job.start), took(baseline, id, job.start), result])
  }

  rows.push(["total", "", "", "", gain(total)])
  unicode.format_table(rows, [:left, :right, :right, :right, :left])
}

fn took(run: Simulation, job: JobId, start: Millis) -> Text {
  match run.deputy(job).status {
    :finished(end) => seconds(end - start)
    :stopped(_) => "stopped"
    :running => if run.is_out_of_time() { "unfinished" } else { "stuck" }
  }
}

fn gain(time: Millis) -> Text {
  if time > 0 {
    "gained {seconds(time)}"
  } else if time < 0 {
    "lost {seconds(-time)}"
  } else {
    "even"
  }
}

fn traffic(run: Simulation) -> Text {
  counts = run.network.traffic
  "network: {counts.sent} messages sent, {counts.duplicated} duplicated, {counts.lost} lost\n"
}

fn quoted(lines: [Text]) -> Text { lines.map(line => "  | {line}".trim_end() + "\n").join("") }

fn seconds(time: Millis) -> Text {
  require time >= 0

  "{time / 1000}.{(time % 1000).zero_pad(3)}s"
}

expect [0, 7, 61_250].map(time => seconds(time)) == ["0.000s", "0.007s", "61.250s"]
