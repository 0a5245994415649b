// The names and quantities that all parts of the program share.

// A host's or a job's position in the scenario.
pub type HostId = distinct Int
pub type JobId = distinct Int

// Simulated time, either since the run began or as a length.
pub type Millis = Int
