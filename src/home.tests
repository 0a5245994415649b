const ann = JobId(0)
const bob = JobId(1)

fn two_jobs() -> Home {
  var home = Home.new(Map.of_pairs([("in", ["one", "two"])]))
  home.add_deputy(ann)
  home.add_deputy(bob)
  home
}

fn Home.ask(edit self, job: JobId, number: Size, take request: Request) -> Outcome {
  @serve(Call { job, number, request }, 5)
}

test "a repeated append is answered again, but written once" {
  var home = two_jobs()
  for _ in 0..3 {
    expect home.ask(ann, 0, :append("log", "a")) == :answered(:done)
  }

  expect home.files["log"] == ["a"]
}

test "a late copy of a write doesn't undo a newer one" {
  var home = two_jobs()
  for number, line in ["a", "b", "c"] { _ = home.ask(ann, number, :write("log", line)) }
  expect home.ask(ann, 0, :write("log", "a")) == :ignored
  expect home.ask(ann, 4, :write("log", "early")) == :ignored
  expect home.files["log"] == ["c"]
}

test "a repeated read gives the same line, and each job has its own position" {
  var home = two_jobs()
  for _ in 0..2 {
    expect home.ask(ann, 0, :read_line("in")) == :answered(:line("one"))
  }

  expect home.ask(ann, 1, :read_line("in")) == :answered(:line("two"))
  expect home.ask(ann, 2, :read_line("in")) == :answered(:line(""))
  expect home.ask(bob, 0, :read_line("in")) == :answered(:line("one"))
  expect home.ask(bob, 1, :read_line("missing")) == :answered(:line(""))
}

test "a write sends every reader back, but a repeated read still gets its first answer" {
  var home = two_jobs()
  for number in 0..2 { _ = home.ask(ann, number, :read_line("in")) }
  _ = home.ask(bob, 0, :write("in", "new"))
  expect home.ask(ann, 1, :read_line("in")) == :answered(:line("two"))
  expect home.ask(ann, 2, :read_line("in")) == :answered(:line("new"))

  _ = home.ask(bob, 0, :write("in", "new"))
  expect home.ask(ann, 3, :read_line("in")) == :answered(:line(""))
}

test "a pipe gives each message out once, in order" {
  var home = two_jobs()
  expect home.ask(bob, 0, :receive("p")) == :waiting
  _ = home.ask(ann, 0, :send("p", "a"))
  _ = home.ask(ann, 1, :send("p", "b"))
  for _ in 0..2 {
    expect home.ask(bob, 0, :receive("p")) == :answered(:line("a"))
  }

  expect home.ask(bob, 1, :receive("p")) == :answered(:line("b"))
  expect home.ask(bob, 2, :receive("p")) == :waiting
}

test "a stop shuts out that job alone" {
  var home = two_jobs()
  home.stop(ann, 3)
  expect home.ask(ann, 0, :append("log", "a")) == :ignored
  expect home.ask(bob, 0, :append("log", "b")) == :answered(:done)
  expect home.files["log"] == ["b"]
}

test "a job that has exited stays finished, and its exit is still answered" {
  var home = two_jobs()
  _ = home.ask(ann, 0, :exit)
  home.stop(ann, 9)
  expect home.ask(ann, 0, :exit) == :answered(:done)
  expect home.ask(ann, 1, :print("late")) == :ignored
  expect home.deputies[ann].status == :finished(5)
}

// A proof would also hold of a home that performed nothing.
test "the proof of rule 1 is about appends that do take effect" {
  home = prove_appends_once_in_order(ann, "f", ["a", "b", "c"], [1, 0, 0, 2, 1, 0])
  expect home.files["f"] == ["a", "b"]
}
