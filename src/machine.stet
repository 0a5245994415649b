// A workstation's hardware, and how its jobs share it.
import ./units { Megabytes, Work, work_per_ms }

pub type Speed = Int where 1 <= it <= 10_000  // percent

pub data Machine { speed: Speed = 100, memory: Megabytes = 1024 }

// How much a job wants the processor, from 0 for one that only waits to `fully_busy`.
pub const fully_busy = 1000

// What some jobs ask of a machine, added up.
pub data Load { busy: Size = 0, memory: Size = 0 }

pub fn Load.plus(self, other: Load) -> Load {
  Load { busy: @busy + other.busy, memory: @memory + other.memory }
}

pub fn Load.minus(self, part: Load) -> Load {
  Load { busy: @busy - part.busy, memory: @memory - part.memory }
}

// The work that each computing job gets done in a millisecond. They take equal turns, and if the
// jobs don't fit in memory, swapping slows the machine down in proportion.
pub fn Machine.work_rate(self, load: Load) -> Work {
  claim result >= 1

  full_rate = work_per_ms / 100 * @speed
  rate = if load.memory > @memory { full_rate * @memory / load.memory } else { full_rate }

  // A job that is alone has the whole machine, and even the most crowded one gets somewhere.
  max(rate * fully_busy / max(load.busy, fully_busy), 1)
}

const fast = Machine { speed: 200, memory: 100 }

expect fast.work_rate(Load { busy: 1000, memory: 100 }) == 2_000_000
expect fast.work_rate(Load { busy: 4000, memory: 100 }) == 500_000
expect fast.work_rate(Load { busy: 1000, memory: 400 }) == 500_000
expect fast.work_rate(Load { busy: 2000, memory: 200 }) == 500_000
