// What a job leaves behind: its home's files and pipes, and a deputy that acts on them for it.
//
// A job numbers its calls from 0, and repeats each until it's answered. The count is kept here and
// in the process, and not in a connection, so it doesn't matter which host a call comes from.
part once_in_order

import ./units { JobId, Millis }

pub type Request =
  | read_line(file: Text)
  | write(file: Text, line: Text)
  | append(file: Text, line: Text)
  | send(pipe: Text, line: Text)
  | receive(pipe: Text)
  | print(line: Text)
  | exit

pub data Call { job: JobId, number: Size, request: Request }
pub type Answer = done | line(Text)

pub type Outcome =
  | answered(Answer)
  | waiting  // The pipe is empty, so the call has to be served again later.
  | ignored

pub type Status = running | finished(Millis) | stopped(Millis)

pub data Deputy {
  status: Status = :running,
  next_call: Size = 0,
  // A job has one call open at a time, so this is the only answer that it can still be missing.
  last_answer: Answer = :done,
  output: List<Text> = [],
}

pub type Files = Map<Text, List<Text>>

// Each file has its readers' positions, so that a write can drop them all at once.
type Positions = Map<Text, Map<JobId, Size>>

pub type Home {
  pub readonly files: Files,
  pub readonly pipes: Map<Text, Deque<Text>> = Map(),
  pub readonly deputies: Map<JobId, Deputy> = Map(),
  lines_read: Positions = Map(),
}
  // No job's position is past the end of a file, where it would miss the lines that come next.
  claim every job: JobId {
    every file: Text { @position(job, file) <= lines_of(@files, file).size }
  }

  // Only a job's call changes a file, a position in one or a pipe.
  claim every method except [serve] { @has_same_files(old self) and identical(@pipes, old @pipes) }

  // Nothing revives a stopped job.
  claim every method {
    every job: JobId {
      if (old self).is_stopped(job) { @is_stopped(job) }
    }
  }

  // Only a job's call changes which of its calls is next.
  claim every method except [serve] {
    every job, deputy in old @deputies { @next_call(job) == deputy.next_call }
  }

pub fn Home.new(take files: Files) -> Home { Home { files } }

pub fn Home.is_running(self, job: JobId) -> Bool {
  @deputies.get(job) is some(deputy) and deputy.status is :running
}

pub fn Home.is_stopped(self, job: JobId) -> Bool {
  @deputies.get(job) is some(deputy) and deputy.status is :stopped(_)
}

pub spec fn Home.next_call(self, job: JobId) -> Int? {
  if @deputies.get(job) is some(deputy) { deputy.next_call } else { none }
}

pub spec fn Home.is_due(self, call: Call) -> Bool {
  @is_running(call.job) and @next_call(call.job) == call.number
}

spec fn lines_of(files: Files, name: Text) -> [Text] {
  if files.get(name) is some(lines) { lines } else { [] }
}

// What the file `name` should hold after a request, if it held `lines` before.
spec fn lines_after(request: Request, name: Text, lines: [Text]) -> [Text] {
  match request {
    :write(file, line) if file == name => [line]
    :append(file, line) if file == name => lines + [line]
    else => lines
  }
}

// The lines in a pipe, oldest first.
pub spec fn Home.in_pipe(self, name: Text) -> [Text] {
  if @pipes.get(name) is some(lines) { lines.items() } else { [] }
}

// What the pipe `name` should hold after a request, if it held `lines` before.
pub spec fn pipe_after(request: Request, name: Text, lines: [Text]) -> [Text] {
  match request {
    :send(pipe, line) if pipe == name => lines + [line]
    :receive(pipe) if pipe == name and lines.size > 0 => lines[1..]
    else => lines
  }
}

// How many lines of a file the job has read since that was last written.
spec fn Home.position(self, job: JobId, file: Text) -> Int {
  readers = @lines_read.get(file) else return 0
  readers.get(job) else 0
}

// True if the files are the same, and so is each job's position in each.
pub spec fn Home.has_same_files(self, other: Home) -> Bool {
  identical(@files, other.files) and identical(@lines_read, other.lines_read)
}

spec fn Home.next_line(self, job: JobId, file: Text) -> Text? {
  lines_of(@files, file).get(@position(job, file))
}

// Where a job should be in the file `name` once a call, which may be another's, has been performed.
spec fn Home.position_after(self, call: Call, job: JobId, name: Text) -> Int {
  match call.request {
    :write(file, _) if file == name => 0
    :read_line(file) if file == name and job == call.job and @next_line(job, name) is not none =>
      @position(job, name) + 1
    else => @position(job, name)
  }
}

spec fn Home.is_right_answer(self, call: Call, answer: Answer) -> Bool {
  match call.request {
    :read_line(file) => answer is :line(line) and line == (@next_line(call.job, file) else "")
    :receive(pipe) => answer is :line(line) and @in_pipe(pipe).first() == line
    else => answer is :done
  }
}

// True if this answers the latest call that was performed for the job.
pub spec fn Home.has_answered(self, job: JobId, number: Int, answer: Answer) -> Bool {
  @deputies.get(job) is some(deputy)
    and deputy.next_call == number + 1
    and deputy.last_answer == answer
}

// True if the call was performed, and gave this answer unless the job has gone on to another.
pub spec fn Home.stands_by(self, job: JobId, number: Int, answer: Answer) -> Bool {
  @has_answered(job, number, answer) or (@next_call(job) is some(next) and next > number + 1)
}

// True if this was the job's latest call to be performed, so that it may lack the answer.
pub spec fn Home.owes_answer(self, call: Call) -> Bool {
  @next_call(call.job) == call.number + 1 and not @is_stopped(call.job)
}

pub spec fn Home.differs_only_in(self, other: Home, a: JobId, b: JobId) -> Bool {
  every job: JobId {
    job == a or job == b or identical(@deputies.get(job), other.deputies.get(job))
  }
}

pub spec fn Home.changes_only_deputy(self, job: JobId, before: Home) -> Bool {
  @has_same_files(before) and identical(@pipes, before.pipes) and @differs_only_in(before, job, job)
}

// True if a call is a `receive` that's due, from a pipe that's empty.
pub spec fn Home.must_wait(self, call: Call) -> Bool {
  @is_due(call) and call.request is :receive(pipe) and @in_pipe(pipe).is_empty()
}

// What the arrival of a call does to a home's files, and to the job's deputy. If it's due, it takes
// effect and its number is used up, unless it has to wait. Otherwise it changes nothing at all.
pub spec fn Home.follows(self, before: Home, call: Call) -> Bool {
  if not before.is_due(call) { return identical(self, before) }
  every name: Text {
    lines_of(@files, name) == lines_after(call.request, name, lines_of(before.files, name))
      and every job: JobId {
        @position(job, name) == before.position_after(call, job, name)
      }
  }
    and @deputies.get(call.job) is some(deputy)
    and before.deputies.get(call.job) is some(earlier)
    and if before.must_wait(call) {
      identical(deputy, earlier)
    } else {
      deputy.has_performed(call, earlier) and before.is_right_answer(call, deputy.last_answer)
    }
}

spec fn Deputy.has_performed(self, call: Call, before: Deputy) -> Bool {
  printed: [Text] = if call.request is :print(line) { [line] } else { [] }
  @next_call == call.number + 1
    and @output == before.output + printed
    and (if call.request is :exit { @status is :finished(_) } else { @status is :running })
}

pub fn Home.add_deputy(edit self, job: JobId) {
  require not @deputies.has(job)
  claim @is_running(job) and @next_call(job) == 0

  @deputies[job] = Deputy {}
}

// Acknowledges a stop signal. It takes effect here, before the process has heard of it.
pub fn Home.stop(edit self, job: JobId, now: Millis) {
  claim if (old self).is_running(job) { @is_stopped(job) }

  if edit @deputies.get(job) is some(deputy) and deputy.status is :running {
    deputy.status = :stopped(now)
  }
}

pub fn Home.serve(edit self, call: Call, now: Millis) -> Outcome {
  // Only the call that's due changes a file, so a repeat, or a stopped job's call, changes nothing.
  claim @follows(old self, call)

  // The call that's due takes effect, and then the one after it is due. Only a pipe can delay it.
  claim if (old self).is_due(call) {
    if result is :waiting {
      call.request is :receive(_) and @next_call(call.job) == call.number
    } else {
      result is :answered(_) and @next_call(call.job) == call.number + 1
    }
  }

  // A pipe gives out each line once, oldest first, and a reader waits only while it's empty.
  claim if (old self).is_due(call) {
    every name: Text {
      @in_pipe(name) == pipe_after(call.request, name, (old self).in_pipe(name))
    }
  }

  claim (result is :waiting) == (old self).must_wait(call)

  // Only a call that has been performed is answered, and a repeat gets the same answer again.
  claim if result is :answered(answer) { @has_answered(call.job, call.number, answer) }
  claim if @owes_answer(call) { result is :answered(_) }

  // No job's call disturbs another's deputy.
  claim every other: JobId {
    other == call.job or identical(@deputies.get(other), (old @deputies).get(other))
  }

  edit deputy = @deputies.get(call.job) else return :ignored
  if deputy.status is :stopped(_) { return :ignored }
  if call.number == deputy.next_call - 1 { return :answered(deputy.last_answer) }
  if call.number != deputy.next_call or deputy.status is :finished(_) { return :ignored }

  var answer = Answer.done
  match call.request {
    :read_line(file) => answer = :line(read_line(@files, edit @lines_read, call.job, file))
    :write(file, line) => {
      @files[file] = [line]
      _ = @lines_read.swap_remove(file)
    }
    :append(file, line) => @files.get_or_insert(file, []).push(line)
    :send(pipe, line) => @pipes.get_or_insert(pipe, Deque()).push_back(line)
    :receive(pipe) => {
      edit messages = @pipes.get(pipe) else return :waiting
      line = messages.pop_front() else return :waiting
      answer = :line(line)
    }
    :print(line) => deputy.output.push(line)
    :exit => deputy.status = :finished(now)
  }

  deputy.next_call += 1
  deputy.last_answer = answer
  :answered(answer)
}

// Returns the job's next line of the file, or an empty one if there isn't one yet.
fn read_line(files: Files, edit lines_read: Positions, job: JobId, file: Text) -> Text {
  lines = files.get(file) else return ""
  edit position = lines_read.get_or_insert(file, Map()).get_or_insert(job, 0)
  line = lines.get(position) else return ""
  position += 1
  line
}
