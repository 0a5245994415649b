// Says what happened in a run.
import printf
import ./scenario { Scenario }
import ./simulation { Simulation }
import ./units { JobId, Millis }

pub fn write(scenario: Scenario, run: Simulation) -> Text {
  var sections = List<Text>()
  for index in 0..scenario.jobs.size { sections.push(job_section(scenario, run, JobId(index))) }

  for host in run.hosts {
    for name, lines in host.home.files {
      sections.push("file {name} on {scenario.host(host.id).name}\n" + quoted(lines))
    }
  }

  sections.join("\n").lines().map(line => printable(line) + "\n").join("")
}

// Names and lines come from the scenario, which may be someone else's.
fn printable(line: Str) -> Text { printf.replace_control_chars(line.replace("\t", " ")) }

fn job_section(scenario: Scenario, run: Simulation, id: JobId) -> Text {
  job = scenario.job(id)
  deputy = run.deputy(id)
  var section = "job {job.name}\n"
  section += event(job.start, "started at home on {scenario.host(job.home).name}")
  section += match deputy.status {
    :finished(at) => event(at, "finished")
    :stopped(at) => event(at, "stopped")
    :running => {
      pipe = run.hosts[Int(job.home)].awaited_pipe(id) else panic("the run is over")
      event(run.now, "still waiting for pipe {pipe}, which no job is left to write")
    }
  }

  if not deputy.output.is_empty() { section += "  output\n" + quoted(deputy.output) }
  section
}

fn event(at: Millis, what: Str) -> Text { "{seconds(at).pad_start(11)}  {what}\n" }

fn quoted(lines: [Text]) -> Text { lines.map(line => "  | {line}".trim_end() + "\n").join("") }

fn seconds(time: Millis) -> Text {
  require time >= 0

  "{time / 1000}.{(time % 1000).zero_pad(3)}s"
}

expect [0, 7, 61_250].map(time => seconds(time)) == ["0.000s", "0.007s", "61.250s"]
