// The names and quantities that all parts of the program share.

// A host's or a job's position in the scenario.
pub type HostId = distinct Int
pub type JobId = distinct Int

// Simulated time, either since the run began or as a length.
pub type Millis = Int

// A time that a scenario gives. The limit, a year, keeps the arithmetic in range.
pub const max_delay = 365 * 24 * 3_600_000
pub type Delay = Int where 0 <= it <= max_delay

// Computing, in the nanoseconds that it takes on an idle machine whose speed is 100%.
pub type Work = Int
pub const work_per_ms = 1_000_000

pub const max_megabytes = 1_000_000
pub type Megabytes = Int where 1 <= it <= max_megabytes
