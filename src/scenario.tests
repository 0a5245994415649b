const sample = """
  host a
  host b speed 250% memory 2GB
  host c
  network latency 5ms loss 10%
  link c a jitter 1s bandwidth 3MB/s duplicates 4%
  outage b a from 1s to 1m
  reserve a from 2s to 1m
  reserve a while busy
  reserve a from 0s to 3s
  reserve c always
  file b in first line
  file b in second
  job j home b start 2s memory 30MB
    repeat 2
      compute 1ms
    end
  end
  stop j at 2s
  recall j at 4s
  recall j at 3s
  recall j at 5s
  """

test "each kind of statement" {
  scenario = parse(sample)
  (a, b, c) = (HostId(0), HostId(1), HostId(2))
  expect scenario.host(a).machine == Machine { speed: 100, memory: 1024 }
  expect scenario.host(b).machine == Machine { speed: 250, memory: 2000 }
  expect scenario.host(b).files["in"] == ["first line", "second"]
  expect scenario.wiring.between(a, b) == Link { latency: 5, loss: 10 }
  expect scenario.wiring.between(a, c)
    == Link { latency: 5, jitter: 1000, bandwidth: 3, loss: 10, duplicates: 4 }
  expect scenario.outages == [Outage { hosts: Pair(a, b), from: 1000, to: 60_000 }]

  spans: List<Span> = [Span { from: 2000, to: 60_000 }, Span { from: 0, to: 3000 }]
  expect scenario.hosts.map(host => host.reservations)
    == [Reservations { spans, while_busy: true }, Reservations {}, Reservations { always: true }]

  script: List<Step> = [:repeat(2), :compute(1_000_000), :end]
  expect scenario.jobs
    == [Job { name: "j", home: b, start: 2000, memory: 30, script, recall_at: 3000 }]
  expect scenario.stops == [Stop { job: JobId(0), at: 2000 }]
}

fn mistake_in(text: Str) -> Text {
  _ = parse("host a\nhost b\n{text}") catch mistake {
    return "{mistake.line_number}: {mistake.message}"
  }

  "none"
}

expect mistake_in("hots c") == "3: `hots` isn't a statement"
expect mistake_in("host a") == "3: there's already a host `a`"
expect mistake_in("host c speed 0%") == "3: expected a whole number from 1% to 10000%"
expect mistake_in("host c color red") == "3: a host has no `color`"
expect mistake_in("network loss 100%") == "3: expected a whole number from 0% to 99%"
expect mistake_in("link a b\nnetwork") == "4: `network` goes before every `link`"
expect mistake_in("link a a") == "3: expected two different hosts"
expect mistake_in("outage a b from 2s to 2s") == "3: an outage has to end after it begins"
expect mistake_in("reserve c always") == "3: there's no host `c` above this line"
expect mistake_in("reserve b from 5s to 5s") == "3: a reservation has to end after it begins"
expect mistake_in("reserve b from 5s to 4s") == "3: a reservation has to end after it begins"
expect mistake_in("reserve b from 5s") == "3: expected `to`"
expect mistake_in("reserve b") == "3: expected `from`, `while busy` or `always`"
expect mistake_in("reserve b tonight") == "3: expected `from`, `while busy` or `always`"
expect mistake_in("reserve b while idle") == "3: expected `busy`"
expect mistake_in("reserve b always while busy") == "3: unexpected `while busy`"
expect mistake_in("job j home c\nend") == "3: there's no host `c` above this line"
expect mistake_in("job j\nend") == "3: expected `home`"
expect mistake_in("job j home a") == "3: this has no `end`"
expect mistake_in("job j home a\nend\njob j home b\nend") == "5: there's already a job `j`"
expect mistake_in("stop j at 1s") == "3: there's no job `j` above this line"
expect mistake_in("job j home a start 2s\nend\nstop j at 1s") == "5: `j` hasn't started by then"
expect mistake_in("recall j at 1s") == "3: there's no job `j` above this line"
expect mistake_in("job j home a start 2s\nend\nrecall j at 1s") == "5: `j` hasn't started by then"
expect mistake_in("recall") == "3: expected a job's name"
expect mistake_in("job j home a\nend\nrecall j") == "5: expected `at`"
expect mistake_in("job j home a\nend\nrecall j at 1s to b") == "5: unexpected `to b`"

test "a damaged scenario is read or refused, with no panic" (position: u16, new_byte: u8?) {
  var bytes = copy sample.bytes
  index = Int(position) % bytes.size
  if new_byte is some(byte) { bytes[index] = byte } else { bytes.truncate(index) }
  _ = parse(bytes.utf8_lossy()) catch mistake {
    expect 1 <= mistake.line_number <= sample.lines().size + 1
    return
  }
}
