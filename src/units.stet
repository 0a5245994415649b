// The names and quantities that all parts of the program share.

// A host's or a job's position in the scenario.
pub type HostId = distinct Int
pub type JobId = distinct Int

// Simulated time, either since the run began or as a length.
pub type Millis = Int

// Computing, in the nanoseconds that it takes on an idle machine whose speed is 100%.
pub type Work = Int
pub const work_per_ms = 1_000_000

pub const max_megabytes = 1_000_000
pub type Megabytes = Int where 1 <= it <= max_megabytes
