// When a member keeps their machine for its own jobs.
import ./units { Delay, Millis }

// It includes its start, but not its end.
pub data Span { from: Delay, to: Delay }

// All of one host's `reserve` statements. The spans are in any order, and may overlap.
pub data Reservations { spans: List<Span> = [], while_busy: Bool = false, always: Bool = false }

// `is_busy` says whether one of the host's own jobs is on it.
pub spec fn Reservations.hold_at(self, time: Int, is_busy: Bool) -> Bool {
  @always or (@while_busy and is_busy) or any span in @spans { span.from <= time < span.to }
}

// Follows a host's reservations as time passes, without going through all of them at each event.
pub type Calendar {
  pub readonly reservations: Reservations,
  pub readonly now: Millis = 0,
  passed: Size = 0,  // how many of the spans come before the first that hasn't ended
}
  claim @reservations.spans.map(span => span.from).is_sorted()
  claim every index, span in @reservations.spans {
    (index >= @passed or span.to <= @now) and (index != @passed or span.to > @now)
  }

pub fn Calendar.new(take reservations: Reservations) -> Calendar {
  claim result.now == 0
  claim every time: Int {
    every is_busy: Bool {
      result.reservations.hold_at(time, is_busy) == (old reservations).hold_at(time, is_busy)
    }
  }

  reservations.spans.sort_by(span => span.from)
  Calendar { passed: first_open(reservations.spans, 0, 0), reservations }
}

pub fn Calendar.advance(edit self, now: Millis) {
  require now >= @now
  claim @now == now and identical(@reservations, old @reservations)

  @passed = first_open(@reservations.spans, @passed, now)
  @now = now
}

// The first span from `start` on that hasn't ended by now.
fn first_open(spans: [Span], start: Size, now: Millis) -> Size {
  var index = start
  while index < spans.size and spans[index].to <= now { index += 1 }
  index
}

pub fn Calendar.is_reserved(self, is_busy: Bool) -> Bool {
  claim result == @reservations.hold_at(@now, is_busy)

  @reservations.always
    or (@reservations.while_busy and is_busy)
    or (@reservations.spans.get(@passed) is some(span) and span.from <= @now)
}

// Until this time, only a job's coming or going can begin or end a reservation.
pub fn Calendar.next_change(self) -> Millis? {
  claim if result is some(change) { change > @now }
  claim every time: Int {
    every is_busy: Bool {
      if @now <= time and not (result is some(change) and change <= time) {
        @reservations.hold_at(time, is_busy) == @reservations.hold_at(@now, is_busy)
      }
    }
  }

  span = try @reservations.spans.get(@passed)
  if span.from > @now { span.from } else { span.to }
}

test "spans hold from their start until their end, however they overlap, touch or are ordered" {
  times: List<(Delay, Delay)> = [(7, 8), (3, 4), (2, 5), (0, 1), (5, 6), (2, 3)]
  var calendar = Calendar(Reservations { spans: times.map(((from, to)) => Span { from, to }) })
  var seen = ""
  for now in 0..10 {
    calendar.advance(now)
    seen += if calendar.is_reserved(is_busy: true) { "#" } else { "." }
  }

  expect seen == "#.####.#.." and calendar.next_change() is none
}
