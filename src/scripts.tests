fn script(text: Str) -> List<Step> {
  var lines = split_lines(text)
  read_script(edit lines, 0, 10)
}

test "each kind of step" {
  text = """
    compute 2s
    # A comment, and then a blank line.

    repeat 3
      grow 1GB
      read in
      append\tout  two  words # and more
    end
    write out
    send p $line
    receive p
    print done
    end
    """
  expect script(text) == [
    :compute(2_000_000_000),
    :repeat(3),
    :grow(1000),
    :call(:read_line("in")),
    :call(:append("out", "two  words # and more")),
    :end,
    :call(:write("out", "")),
    :call(:send("p", "$line")),
    :call(:receive("p")),
    :call(:print("done")),
  ]
}

fn mistake_in(text: Str) -> Text {
  _ = script(text) catch mistake { return "{mistake.line_number}: {mistake.message}" }
  "none"
}

expect mistake_in("jump\nend") == "1: `jump` isn't a step"
expect mistake_in("read a b\nend") == "1: unexpected `b`"
expect mistake_in("compute 0s\nend") == "1: expected at least 1ms"
expect mistake_in("print\nrepeat 2\nprint") == "2: this has no `end`"
expect mistake_in("repeat 2\nend\nend") == "2: there's nothing to repeat"
expect mistake_in("repeat 0") == "1: expected a whole number from 1 to 1000000000"

expect mistake_in("repeat 999\nrepeat 1001\ngrow 1MB\nend\nend\nend")
  == "5: the job would grow past 1000GB"

expect mistake_in("repeat 999990\ngrow 1MB\nend\nend") == "none"
