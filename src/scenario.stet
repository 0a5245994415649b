// A scenario: the club's machines, their network and the jobs to run. README.md gives the format.
import ./home { Files }
import ./links { Link, Pair, Wiring }
import ./machine { Machine }
import ./network { Outage }
import ./process { Step }
import ./reservations { Reservations, Span }
import ./scripts
import ./units { Delay, HostId, JobId, Megabytes }
import ./words { Mistake, Words }

pub data Workstation {
  name: Text,
  machine: Machine,
  files: Files = Map(),
  reservations: Reservations = Reservations {},
}

pub data Job {
  name: Text,
  home: HostId,
  start: Delay,
  memory: Megabytes,
  script: List<Step>,
  recall_at: Delay? = none,  // the earliest, since only that one counts
}

pub data Stop { job: JobId, at: Delay }

pub type Scenario {
  pub readonly hosts: List<Workstation> = [],
  pub readonly jobs: List<Job> = [],
  pub readonly stops: List<Stop> = [],
  pub readonly wiring: Wiring = Wiring {},
  pub readonly outages: List<Outage> = [],
}

pub fn Scenario.host(self, id: HostId) -> read Workstation { @hosts[Int(id)] }

pub fn Scenario.job(self, id: JobId) -> read Job { @jobs[Int(id)] }

pub fn parse(text: Str) -> Scenario {
  var scenario = Scenario {}, lines = scripts.split_lines(text)
  loop {
    var words = lines.pop_front() else return scenario
    match words.word("a statement")[..] {
      "host" => scenario.read_host(edit words)
      "network" => scenario.read_network(edit words)
      "link" => scenario.read_link(edit words)
      "outage" => scenario.read_outage(edit words)
      "reserve" => scenario.read_reserve(edit words)
      "file" => scenario.read_file(edit words)
      "job" => scenario.read_job(edit words, edit lines)
      "stop" => scenario.read_stop(edit words)
      "recall" => scenario.read_recall(edit words)
      other => fail words.mistake("`{other}` isn't a statement")
    }

    words.finish()
  }
}

fn Scenario.read_host(edit self, edit words: Words) {
  name = words.word("the host's name")
  if @hosts.any(host => host.name == name) { fail words.mistake("there's already a host `{name}`") }

  var machine = Machine {}
  while words.next() is some(setting) {
    match setting[..] {
      "speed" => machine.speed = words.count(1, 10_000, "%")
      "memory" => machine.memory = words.megabytes()
      else => fail words.mistake("a host has no `{setting}`")
    }
  }

  @hosts.push(Workstation { name, machine })
}

fn Scenario.read_network(edit self, edit words: Words) {
  // Each link starts from the network's settings, so it would miss these.
  if not @wiring.special.is_empty() { fail words.mistake("`network` goes before every `link`") }
  @wiring.usual = read_link_settings(edit words, @wiring.usual)
}

fn Scenario.read_link(edit self, edit words: Words) {
  hosts = @read_pair(edit words)
  link = read_link_settings(edit words, @wiring.special.get(hosts) else @wiring.usual)
  @wiring.special[hosts] = link
}

fn read_link_settings(edit words: Words, defaults: Link) -> Link {
  var link = defaults
  while words.next() is some(setting) {
    match setting[..] {
      "latency" => link.latency = words.time()
      "jitter" => link.jitter = words.time()
      "bandwidth" => link.bandwidth = words.count(1, 1_000_000, "MB/s")
      "loss" => link.loss = words.count(0, 99, "%")
      "duplicates" => link.duplicates = words.count(0, 99, "%")
      else => fail words.mistake("a link has no `{setting}`")
    }
  }

  link
}

fn Scenario.read_outage(edit self, edit words: Words) {
  hosts = @read_pair(edit words)
  words.keyword("from")
  from = words.time()
  words.keyword("to")
  to = words.time()
  if to <= from { fail words.mistake("an outage has to end after it begins") }
  @outages.push(Outage { hosts, from, to })
}

fn Scenario.read_reserve(edit self, edit words: Words) {
  host = @read_host_name(edit words)
  edit reservations = @hosts[Int(host)].reservations
  forms = "`from`, `while busy` or `always`"
  match words.word(forms)[..] {
    "from" => {
      from = words.time()
      words.keyword("to")
      to = words.time()
      if to <= from {
        fail words.mistake("a reservation has to end after it begins")
      }

      reservations.spans.push(Span { from, to })
    }
    "while" => {
      words.keyword("busy")
      reservations.while_busy = true
    }
    "always" => reservations.always = true
    else => fail words.mistake("expected {forms}")
  }
}

fn Scenario.read_file(edit self, edit words: Words) {
  host = @read_host_name(edit words)
  name = words.word("a file's name")
  @hosts[Int(host)].files.get_or_insert(name, []).push(words.text())
}

fn Scenario.read_job(edit self, edit words: Words, edit lines: Deque<Words>) {
  name = words.word("the job's name")
  if @jobs.any(job => job.name == name) { fail words.mistake("there's already a job `{name}`") }
  words.keyword("home")
  home = @read_host_name(edit words)

  var start: Delay = 0, memory: Megabytes = 1
  while words.next() is some(setting) {
    match setting[..] {
      "start" => start = words.time()
      "memory" => memory = words.megabytes()
      else => fail words.mistake("a job has no `{setting}`")
    }
  }

  script = scripts.read_script(edit lines, words.line_number, memory)
  @jobs.push(Job { name, home, start, memory, script })
}

fn Scenario.read_stop(edit self, edit words: Words) {
  (job, at) = @read_job_and_time(edit words)
  @stops.push(Stop { job, at })
}

fn Scenario.read_recall(edit self, edit words: Words) {
  (id, at) = @read_job_and_time(edit words)
  edit job = @jobs[Int(id)]
  job.recall_at = min(at, job.recall_at else at)
}

fn Scenario.read_job_and_time(self, edit words: Words) -> (JobId, Delay) {
  name = words.word("a job's name")
  index = @jobs.find_where(job => job.name == name)
    else fail words.mistake("there's no job `{name}` above this line")
  words.keyword("at")
  at = words.time()
  if at < @jobs[index].start { fail words.mistake("`{name}` hasn't started by then") }
  (JobId(index), at)
}

fn Scenario.read_host_name(self, edit words: Words) -> HostId {
  name = words.word("a host's name")
  index = @hosts.find_where(host => host.name == name)
    else fail words.mistake("there's no host `{name}` above this line")
  HostId(index)
}

fn Scenario.read_pair(self, edit words: Words) -> Pair {
  first = @read_host_name(edit words)
  second = @read_host_name(edit words)
  if first == second { fail words.mistake("expected two different hosts") }
  Pair(first, second)
}
