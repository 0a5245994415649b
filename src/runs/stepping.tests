// Steps through a run, for any test of whole runs. The test fails if the run goes on for too long.
import ../scenario
import ../simulation { Simulation }
import ../units { JobId, Millis }

// Hosts go on trading reports while a job hangs, so such a run would last for two simulated years.
// Even the slowest club needs only a few minutes, unless its test gives another limit.
pub const patience = 30 * 60_000

pub fn step_before(edit run: Simulation, limit: Millis = patience) {
  run.step()
  expect run.now < limit
}

pub fn run_text(text: Str, seed: Int = 1, limit: Millis = patience) -> Simulation {
  var run = Simulation(scenario.parse(text), :share_jobs, seed)
  while not run.is_over() { step_before(edit run, limit) }
  run
}

// This goes on even if the run is over.
pub fn run_until(edit run: Simulation, time: Millis) {
  while run.now < time { run.step() }
}

// The hosts that a job was sent to, in order.
pub fn route(run: Simulation, job: JobId) -> List<Int> {
  run.travels(job).map(leg => Int(leg.move.to))
}
