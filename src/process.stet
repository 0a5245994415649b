// A running job. This is all that has to travel for the job to carry on at another host.
import ./home { Answer, Call, Request }
import ./units { HostId, JobId, Megabytes, Work }

// In a script, each `repeat` has a matching `end` with at least one step between them.
pub type Step = compute(Work) | grow(Megabytes) | call(Request) | repeat(Int) | end

pub type State = computing(left: Work) | calling(Request) | exited

type Repeat { first_step: Size, rounds: Int, round: Int = 1 }

pub type Process {
  pub readonly job: JobId,
  pub readonly home: HostId,
  pub readonly memory: Megabytes,
  pub readonly state: State = :computing(0),
  pub readonly calls_answered: Size = 0,
  script: List<Step>,
  next_step: Size = 0,
  repeats: List<Repeat> = [],
  last_line: Text = "",
}
  // A job doesn't go past a call until that call is answered.
  claim every method except [take_answer, advance] {
    @calls_answered == old @calls_answered
      and (old @state is not :calling(_) or @state == old @state)
  }

pub fn Process.new(
  job: JobId,
  home: HostId,
  memory: Megabytes,
  take script: List<Step>,
) -> Process {
  var process = Process { job, home, memory, script }
  process.advance()
  process
}

pub fn Process.open_call(self) -> Call? {
  :calling(request) = @state else return none
  Call { job: @job, number: @calls_answered, request }
}

// Returns the work that was done. It stops early at a call, and when the job grows, since that may
// change how much its host can offer.
pub fn Process.compute(edit self, offered: Work) -> Work {
  // A job that can go on computing at the same size wastes none of its share.
  claim result == offered or @state is not :computing(_) or @memory != old @memory

  var unused = offered
  memory = @memory
  while @state is :computing(left) and @memory == memory {
    if unused < left {
      @state = :computing(left - unused)
      return offered
    }

    unused -= left
    @advance()
  }

  offered - unused
}

// Returns false, and changes nothing, unless this answers the open call.
pub fn Process.take_answer(edit self, number: Size, answer: Answer) -> Bool {
  claim result == (old @state is :calling(_) and number == old @calls_answered)
  claim if result { @calls_answered == number + 1 } else { identical(self, old self) }

  if @state is not :calling(_) or number != @calls_answered { return false }
  @calls_answered += 1
  if answer is :line(line) { @last_line = line }
  if @state is :calling(:exit) { @state = :exited } else { @advance() }
  true
}

// Runs the steps that take no time, up to one that does.
fn Process.advance(edit self) {
  claim @calls_answered == old @calls_answered

  while @next_step < @script.size {
    @next_step += 1
    match @script[@next_step - 1] {
      :compute(work) => {
        @state = :computing(work)
        return
      }
      :call(request) => {
        @state = :calling(@filled_in(request))
        return
      }
      :grow(megabytes) => @memory += megabytes
      :repeat(rounds) => @repeats.push(Repeat { first_step: @next_step, rounds })
      :end => {
        repeat = @repeats.pop() else panic("each end has a repeat")
        if repeat.round < repeat.rounds {
          @next_step = repeat.first_step
          @repeats.push(Repeat { ..repeat, round: repeat.round + 1 })
        }
      }
    }
  }

  @state = :calling(:exit)
}

fn Process.filled_in(self, request: Request) -> Request {
  match request {
    :write(file, line) => :write(file, @expand(line))
    :append(file, line) => :append(file, @expand(line))
    :send(pipe, line) => :send(pipe, @expand(line))
    :print(line) => :print(@expand(line))
    :read_line(_) | :receive(_) | :exit => request
  }
}

// `$line` goes last, so that a line which was read is never expanded itself.
fn Process.expand(self, text: Str) -> Text {
  round = @repeats.last()?.round else 1
  text.replace("$round", "{round}").replace("$line", @last_line)
}
