// Decides whether a job is better off elsewhere, by weighing crowding against calling home.
//
// A host can't see what a job will do next. So for each other host, it adds up what the job has
// done during the stretch in which that host would have been better, and expects as much again.
// Like renting until the rent has matched the price, this never pays much for a brief change.
import ./links { Link }
import ./machine { Load, Machine, fully_busy }
import ./units { HostId, JobId, Megabytes, Millis, Work }

pub data Activity { work: Work = 0, calls: Int = 0 } where work >= 0 and calls >= 0

pub fn Activity.plus(self, other: Activity) -> Activity {
  Activity { work: @work + other.work, calls: @calls + other.calls }
}

// A host as one job would find it. `others` leaves out that job.
pub data Site { host: HostId, machine: Machine, others: Load, home_link: Link }

// A job that might move, and what it's expected to do. If one of those calls is already waiting, on
// a host that's cut off from the job's home, `silence` is how long that home has been silent.
// `time_held` is how long the job has been held by a pause or a recall, if it is.
pub data Prospect {
  job: JobId,
  memory: Megabytes,
  forecast: Activity,
  silence: Millis = 0,
  time_held: Millis? = none,
} where silence == 0 or forecast.calls > 0

// Only this module can make a Move, and a process can't be sent without one.
pub type Move {
  pub readonly job: JobId,
  pub readonly from: HostId,
  pub readonly to: HostId,
  pub readonly saving: Millis,
  pub readonly cost: Millis,
}
  claim @saving > @cost

pub fn Move.gain(self) -> Millis { @saving - @cost }

// `link` joins the two hosts.
pub fn weigh(prospect: Prospect, here: Site, there: Site, link: Link) -> Move? {
  claim (result is not none)
    == (saving(prospect, here, there) > transfer_time(link, prospect.memory))
  claim if result is some(move) {
    move.job == prospect.job
      and move.from == here.host
      and move.to == there.host
      and move.saving == saving(prospect, here, there)
      and move.cost == transfer_time(link, prospect.memory)
  }

  claim if result is some(move) { link.can_carry(prospect.memory, move.cost) }

  // A held job doesn't go until it has waited for longer than the move would take.
  claim if prospect.time_held is some(time) and result is some(move) {
    move.saving == time and move.cost < time
  }

  // No other job goes to a host where it would neither compute faster nor reach home sooner.
  claim if prospect.time_held is none and result is not none {
    there.work_rate(prospect.memory) > here.work_rate(prospect.memory)
      or call_time(there.home_link) < max(call_time(here.home_link), prospect.silence)
  }

  approve(prospect.job, prospect.memory, saving(prospect, here, there), here.host, there.host, link)
}

// Makes the move if it saves more than it costs. Every move comes from here.
pub fn approve(
  job: JobId,
  memory: Megabytes,
  saved: Millis,
  from: HostId,
  to: HostId,
  link: Link,
) -> Move? {
  claim (result is not none) == (saved > transfer_time(link, memory))
  claim if result is some(move) {
    move.job == job
      and move.from == from
      and move.to == to
      and move.saving == saved
      and link.can_carry(memory, move.cost)
  }

  cost = transfer_time(link, memory)
  if saved <= cost { return none }
  Move { job, from, to, saving: saved, cost }
}

pub fn saving(prospect: Prospect, here: Site, there: Site) -> Millis {
  // A held job is expected to stay held for as long again, and any move ends that.
  if prospect.time_held is some(time) { return time }

  // If the job stays, its waiting call takes as long again as the silence, unless that's less than
  // any call takes from here.
  held_up = max(prospect.silence - call_time(here.home_link), 0)
  here.time_for(prospect) + held_up - there.time_for(prospect)
}

fn Site.time_for(self, prospect: Prospect) -> Millis {
  computing = prospect.forecast.work / @work_rate(prospect.memory)
  computing + prospect.forecast.calls * call_time(@home_link)
}

pub fn Site.work_rate(self, memory: Megabytes) -> Work {
  @machine.work_rate(@others.plus(Load { busy: fully_busy, memory }))
}

// The average time for a call and its answer, with a timeout for each try in which either is lost.
// The way that `retry_delay` thins out the tries adds at most a seventh to this.
pub fn call_time(link: Link) -> Millis {
  both_arrive = link.round_trip_odds()
  2 * link.least_delay(0) + link.jitter + link.timeout(0) * (10_000 - both_arrive) / both_arrive
}

// The average time for which a moving job is frozen. A lost image has to be sent again whole.
pub fn transfer_time(link: Link, memory: Megabytes) -> Millis {
  // No estimate is less than the link needs to carry the job once.
  claim link.can_carry(memory, result)

  link.least_delay(memory) + link.jitter / 2 + link.timeout(memory) * link.loss / (100 - link.loss)
}
