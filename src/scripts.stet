// Reads a job's script, one line at a time.
import ./process { Step }
import ./units { Megabytes, max_megabytes, work_per_ms }
import ./words { Mistake, Words }

const max_rounds = 1_000_000_000

// The job itself, or a `repeat` in it, that hasn't had its `end` yet. `growth` is the memory that
// one round adds.
type Block { line_number: Int, rounds: Int, growth: Int = 0 }

// Reads up to the `end` that closes the job. Every round of a repeat has to take time or memory, so
// that no script can spin without the clock moving.
pub fn read_script(edit lines: Deque<Words>, job_line: Int, memory: Megabytes) -> List<Step> {
  var steps = List<Step>(), outer = List<Block>()
  var block = Block { line_number: job_line, rounds: 1, growth: memory }
  loop {
    var words = lines.pop_front()
      else fail Mistake { line_number: block.line_number, message: "this has no `end`" }
    step = read_step(edit words)
    words.finish()

    match step {
      :repeat(rounds) => {
        outer.push(block)
        block = Block { line_number: words.line_number, rounds }
      }
      :end => {
        parent = outer.pop() else return steps
        if steps.last() is some(:repeat(_)) { fail words.mistake("there's nothing to repeat") }
        block = Block { ..parent, growth: parent.growth + block.rounds * block.growth }
      }
      :grow(megabytes) => block.growth += megabytes
      :compute(_) | :call(_) => {}
    }

    if block.growth > max_megabytes { fail words.mistake("the job would grow past 1000GB") }
    steps.push(step)
  }
}

fn read_step(edit words: Words) -> Step {
  match words.word("a step")[..] {
    "compute" => {
      time = words.time()
      if time == 0 { fail words.mistake("expected at least 1ms") }
      :compute(time * work_per_ms)
    }
    "grow" => :grow(words.megabytes())
    "read" => :call(:read_line(words.word("a file's name")))
    "write" => :call(:write(words.word("a file's name"), words.text()))
    "append" => :call(:append(words.word("a file's name"), words.text()))
    "send" => :call(:send(words.word("a pipe's name"), words.text()))
    "receive" => :call(:receive(words.word("a pipe's name")))
    "print" => :call(:print(words.text()))
    "repeat" => :repeat(words.count(1, max_rounds))
    "end" => :end
    other => fail words.mistake("`{other}` isn't a step")
  }
}

// Leaves out blank lines and comments.
pub fn split_lines(text: Str) -> Deque<Words> {
  var lines = Deque<Words>()
  for index, line in text.lines() {
    if line.is_blank() or line.trim().starts_with("#") { continue }
    lines.push_back(Words(index + 1, line))
  }

  lines
}
