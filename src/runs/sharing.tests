// Runs random clubs whose jobs share files and pipes, beside a plain model in which nothing moves.
//
// The model is written from README.md and NOTES.md. All that it takes from the real run is when
// each job's calls reach its home.
import random
import ./clubs
import ./stepping { step_before }
import ../host { Host }
import ../report
import ../scenario
import ../simulation { Simulation }
import ../units { JobId, Millis }

type Call = read_line(Text) | write(Text) | append(Text) | send(Text) | receive(Text) | print | exit

data Job {
  id: JobId,
  calls: List<Call>,
  stop_at: Millis?,
  done: Size = 0,
  line: Text? = none,  // what the latest call read or received, if it did
  positions: Map<Text, Size> = Map(),
  output: List<Text> = [],
  waiting_since: Millis? = none,
}

// One home, and its jobs.
data Model { files: Map<Text, List<Text>>, pipes: Map<Text, List<Text>>, jobs: List<Job> = [] }

// No two calls write the same text.
fn text_of(job: JobId, number: Size) -> Text { "{Int(job)}.{number}" }

// Performs a job's next call, or returns false if that has to wait.
fn Model.perform(edit self, index: Int) -> Bool {
  edit job = @jobs[index]
  text = text_of(job.id, job.done)
  latest = job.line.take()
  match job.calls[job.done] {
    :read_line(file) => {
      edit position = job.positions.get_or_insert(file, 0)
      job.line = ""
      if @files.get(file) is some(lines) and position < lines.size {
        job.line = lines[position]
        position += 1
      }
    }
    :write(file) => {
      @files[file] = [text]
      for edit each in @jobs { each.positions[file] = 0 }
    }
    :append(file) => @files.get_or_insert(file, []).push(text)
    :send(pipe) => @pipes[pipe].push(text)
    :receive(pipe) => {
      if @pipes[pipe].is_empty() { return false }
      job.line = @pipes[pipe].remove(0)
    }
    :print => job.output.push(latest else panic("each print follows a read or a receive"))
    :exit => {}
  }

  @jobs[index].done += 1
  true
}

fn Model.matches(self, host: Host) -> Bool {
  for name, lines in @pipes {
    if lines != (host.home.pipes.get(name) else Deque()).into_list() { return false }
  }

  @files == host.home.files and @jobs.all(job => {
    deputy = host.home.deputies.get(job.id) else return job.done == 0
    is_answered = if job.line is some(line) { deputy.last_answer == :line(line) } else { true }
    is_answered and deputy.next_call == job.done and deputy.output == job.output
  })
}

// Calls in the same millisecond can come in any order, so this looks for one that fits the host.
fn Model.after_calls_by(self, callers: [Int], host: Host) -> Model? {
  if callers.is_empty() {
    return if @matches(host) { self } else { none }
  }

  for first in callers {
    var next = copy self
    if not next.perform(first) { continue }
    if next.after_calls_by(callers.filter(each => each != first), host) is some(end) { return end }
  }

  none
}

fn Job.is_stopped(self, now: Millis) -> Bool { @stop_at is some(at) and at <= now }

// Does what the host has just done, and expects that the rules allowed it.
fn Model.follow(edit self, host: Host, now: Millis) {
  var callers = List<Int>()
  for index, job in @jobs {
    if (host.home.deputies.get(job.id)?.next_call else 0) == job.done { continue }
    expect not job.is_stopped(now)
    callers.push(index)
  }

  // No reader is served before one that has waited longer, and is still waiting.
  for index in callers {
    served = @jobs[index]
    :receive(pipe) = served.calls[served.done] else continue
    for at, other in @jobs {
      if callers.has(at) or other.is_stopped(now) { continue }
      since = other.waiting_since else continue
      expect other.calls[other.done] != :receive(pipe) or since >= (served.waiting_since else now)
    }
  }

  for index in callers { @jobs[index].waiting_since = none }
  next = @after_calls_by(callers, host)
  expect next is not none
  self = next else return

  // A job waits only for the pipe that its next call names, and only while that's empty.
  for edit job in @jobs {
    pipe = host.awaited_pipe(job.id) else continue
    expect job.calls[job.done] == :receive(pipe) and @pipes[pipe].is_empty()
    expect not job.is_stopped(now)
    job.waiting_since = job.waiting_since else now
  }
}

fn Call.step(self, text: Str) -> Text {
  match self {
    :read_line(file) => "read {file}"
    :write(file) => "write {file} {text}"
    :append(file) => "append {file} {text}"
    :send(pipe) => "send {pipe} {text}"
    :receive(pipe) => "receive {pipe}"
    :print => "print $line"
    :exit => "end"
  }
}

// Returns the job's statements too. It computes, which draws it away, and then makes some calls.
fn random_job(edit rng: random.Rng, id: JobId, home: Int) -> (Job, Text) {
  var menu: List<Call> = [:read_line("f"), :append("f"), :read_line("g"), :append("g"), :write("g")]
  for pipe in ["p", "q"] {
    menu.push(if rng.below(5) < 3 { :send(pipe) } else { :receive(pipe) })
  }

  var text = "job j{Int(id)} home h{home} start {rng.below(2000)}ms\n", calls = List<Call>()
  for _ in 0..rng.between(2, 5) {
    text += "grow {rng.between(1, 4)}MB\ncompute {rng.between(1, 4000)}ms\n"
    for _ in 0..rng.between(1, 20) {
      call = menu[rng.below(menu.size)]
      burst: List<Call> = if call is :read_line(_) | :receive(_) { [call, :print] } else { [call] }
      for each in burst {
        text += each.step(text_of(id, calls.size)) + "\n"
        calls.push(each)
      }
    }
  }

  stop_at: Millis? = if rng.below(4) == 0 { rng.between(2000, 15_000) } else { none }
  text += Call.exit.step("") + "\n"
  if stop_at is some(at) { text += "stop j{Int(id)} at {at}ms\n" }
  (Job { id, calls: calls + [:exit], stop_at }, text)
}

// The two homes use the same names for their files and pipes, but mustn't share them.
fn sharing_club(seed: Int) -> (Text, List<Model>) {
  var rng = random.new(seed), models = List<Model>()
  var text = clubs.random_hosts(edit rng)
  for home in 0..2 {
    text += "file h{home} f from h{home}\n"
    files: Map<Text, List<Text>> = Map.of_pairs([("f", ["from h{home}"])])
    models.push(Model { files, pipes: Map.of_pairs([("p", []), ("q", [])]) })
  }

  for index in 0..rng.between(2, 5) {
    home = if rng.below(5) == 0 { 1 } else { 0 }
    (job, statements) = random_job(edit rng, JobId(index), home)
    text += statements
    models[home].jobs.push(job)
  }

  (text, models)
}

// What became of a job, for checking that the clubs reach the hard cases.
type Sight = finished | woken_away | stopped_waiting | stuck_away | stuck_at_home

type Trial { run: Simulation, models: List<Model>, sights: List<Sight> = [] }

fn Trial.step(edit self) {
  step_before(edit @run)
  for home in 0..@models.size {
    host = @run.hosts[home]
    waiting = @models[home].jobs.map(job => job.waiting_since is not none)
    @models[home].follow(host, @run.now)
    for index, job in @models[home].jobs {
      is_woken = waiting[index] and job.waiting_since is none
      if is_woken and not host.running_jobs().has(job.id) { @sights.push(:woken_away) }
    }
  }
}

// Expects each job to have finished, been stopped, or be stuck. Returns those that are stuck.
fn Trial.expect_endings(edit self) -> List<JobId> {
  var stuck = List<JobId>()
  for home, model in @models {
    for job in model.jobs {
      status = @run.deputy(job.id).status
      if job.done == job.calls.size {
        expect status is :finished(_)
        @sights.push(:finished)
      } else if job.stop_at is some(at) {
        expect status == :stopped(at)
        if job.waiting_since is not none { @sights.push(:stopped_waiting) }
      } else {
        expect status is :running
        expect job.calls[job.done] is :receive(pipe) and model.pipes[pipe].is_empty()
        is_home = @run.hosts[home].running_jobs().has(job.id)
        @sights.push(if is_home { :stuck_at_home } else { :stuck_away })
        stuck.push(job.id)
      }
    }
  }

  stuck
}

fn Trial.running_jobs(self) -> List<JobId> {
  @run.hosts.flat_map(host => host.running_jobs()).sorted()
}

fn check_sharing(seed: Int, has_recalls: Bool = false) -> List<Sight> {
  (text, models) = sharing_club(seed)
  recalls = if has_recalls { clubs.random_recalls(seed, scenario.parse(text)) } else { "" }
  club = scenario.parse(text + recalls)
  var trial = Trial { run: Simulation(club, :share_jobs, seed), models }
  while not trial.run.is_over() { trial.step() }
  stuck = trial.expect_endings()
  printed = report.write(club, trial.run, simulation.run(club, :stay_home, seed))
  expect printed.count("which no job is left to write") == stuck.size

  // Stray messages get time to do harm. Each job that has ended has to hear so, and free its host.
  end = trial.run.now + 5000
  while trial.run.now < end or trial.running_jobs() != stuck.sorted() {
    trial.step()
    expect trial.run.is_over()
  }

  trial.sights
}

test "jobs that share files and pipes do just what they could have done at home" (seed: u32) {
  set_time_limit(120s)
  _ = check_sharing(seed)
}

test "so do jobs that are recalled" (seed: u32) {
  set_time_limit(120s)
  _ = check_sharing(seed, has_recalls: true)
}

test "the sharing clubs do wake, stop and strand readers, at home and away" {
  set_time_limit(120s)
  sights = List.filled_by(40, seed => check_sharing(seed)).join([])
  expect Sight.all.filter(sight => sights.count(each => each == sight) < 5) == []
}
