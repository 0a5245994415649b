// What a host has seen of one job since it came.
import ./machine { fully_busy }
import ./placement { Activity }
import ./units { HostId, Millis, Work }

pub type Habits {
  // How much of its recent time it has spent computing. A newcomer is taken to be fully busy.
  pub readonly busy: Size = fully_busy,

  // For each host, what the job has done since that host last looked no better than this one.
  stretches: Map<HostId, Activity> = Map(),

  // These cover the time since the last review.
  recent: Activity = Activity {},
  watched: Millis = 0,
  computing: Millis = 0,
}

pub fn Habits.new() -> Habits { Habits {} }

pub fn Habits.note_time(edit self, elapsed: Millis, work: Work) {
  @watched += elapsed
  if work > 0 { @computing += elapsed }
  @recent.work += work
}

pub fn Habits.note_call(edit self) { @recent.calls += 1 }

pub fn Habits.forecast(self, peer: HostId) -> Activity { @stretches.get(peer) else Activity {} }

pub fn Habits.forget(edit self, peer: HostId) { @stretches[peer] = Activity {} }

// `is_better` says whether a peer would have been quicker than this host at some activity.
pub fn Habits.review(edit self, peers: [HostId], is_better: fn(HostId, Activity) -> Bool) {
  for peer in peers {
    stretch = @forecast(peer).plus(@recent)
    @stretches[peer] = if is_better(peer, stretch) { stretch } else { Activity {} }
  }

  if @watched > 0 {
    // This halves the gap, rounding toward the latest figure, so that a steady one is reached.
    latest = @computing * fully_busy / @watched
    @busy = latest + (@busy - latest) / 2
  }

  @recent = Activity {}
  @watched = 0
  @computing = 0
}

test "a stretch grows while a peer looks better, and starts again when it doesn't" {
  peer = HostId(1)
  var habits = Habits {}
  for (is_better, work) in [(true, 7), (true, 14), (false, 0), (true, 7)] {
    habits.note_time(500, 7)
    habits.review([peer], (_, _) => is_better)
    expect habits.forecast(peer).work == work and habits.busy == fully_busy
  }
}

test "a job that waits counts for less and less" {
  var habits = Habits {}
  for busy in [500, 250, 125] {
    habits.note_time(500, 0)
    habits.review([], (_, _) => true)
    expect habits.busy == busy
  }
}

test "a job that keeps to one pace comes to count for just that, whatever it did before" {
  (earlier, steady) = (each(0, 1, 250, 499, 500), each(0..=500))
  var habits = Habits {}
  for computing in List.filled(12, earlier) + List.filled(12, steady) {
    habits.note_time(computing, 1)
    habits.note_time(500 - computing, 0)
    habits.review([], (_, _) => true)
  }

  expect habits.busy == steady * fully_busy / 500
}
