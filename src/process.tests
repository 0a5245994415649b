fn start(take script: List<Step>) -> Process { Process(JobId(0), HostId(0), 10, script) }

// Answers each call at once, and returns what the process asked for.
fn requests_of(take script: List<Step>, answer: Answer = :done) -> List<Request> {
  var process = start(script), requests = List<Request>()
  while process.open_call() is some(call) {
    expect call.number == requests.size
    requests.push(call.request)
    expect process.take_answer(call.number, answer)
  }

  expect process.state is :exited
  requests
}

expect requests_of([]) == [:exit]

test "repeats nest, and $round counts the innermost" {
  script: List<Step> = [
    :repeat(2),
    :repeat(2),
    :call(:print("in $round")),
    :end,
    :call(:print("out $round")),
    :end,
  ]
  lines = ["in 1", "in 2", "out 1", "in 1", "in 2", "out 2"]
  expect requests_of(script) == lines.map(line => Request.print(line)) + [:exit]
}

test "$line is the last line that came in, exactly as it came" {
  script: List<Step> = [:call(:receive("p")), :call(:append("f", "got $line"))]
  expect requests_of(script, :line("$round"))[1] == :append("f", "got $round")
}

test "work is used up a piece at a time, and memory grows between steps" {
  var process = start([:compute(100), :grow(5), :compute(7)])
  expect process.compute(60) == 60 and process.state == :computing(40) and process.memory == 10
  expect process.compute(60) == 40 and process.state == :computing(7) and process.memory == 15
}

test "an answer to an earlier call isn't taken for the open one" {
  var process = start([:call(:read_line("f")), :call(:read_line("f")), :call(:print("$line"))])
  expect process.take_answer(0, :line("first"))
  expect not process.take_answer(0, :line("first"))
  expect process.take_answer(1, :line("second"))
  expect process.state == :calling(:print("second"))
}
