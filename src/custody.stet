// Terms for the claims that a host never loses a process, makes one up or passes one on twice.
part of host

// How far a process has got.
data Progress { job: JobId, moves: Int, calls_answered: Int }

spec fn progress_of(process: Process, moves: Size) -> Progress {
  Progress { job: process.job, moves, calls_answered: process.calls_answered }
}

// True if such a process is running here, or is frozen here while its image is sent.
spec fn Host.holds(self, progress: Progress) -> Bool {
  (any resident in @residents { progress_of(resident.process, resident.moves) == progress })
    or any leaving in @leaving {
      progress_of(leaving.image.process, leaving.image.number - 1) == progress
    }
}

spec fn Host.runs(self, process: Process) -> Bool {
  any resident in @residents { identical(resident.process, process) }
}

// True if just this process is here, running or frozen, with the same work left to do.
spec fn Host.keeps(self, process: Process) -> Bool {
  @runs(process) or any leaving in @leaving { identical(leaving.image.process, process) }
}

// Only an image is recorded as an arrival, and its first copy leaves this host holding the process.
spec fn Host.has_taken_in(self, message: Message, arrived_before: Map<Trip, Millis>) -> Bool {
  :image(image) = message else return identical(@arrivals, arrived_before)
  (arrived_before.has(image.trip())
      or @holds(progress_of(image.process, image.number))
      or @home.is_stopped(image.process.job))
    and every trip: Trip {
      @arrivals.has(trip) == (arrived_before.has(trip) or trip == image.trip())
    }
}

// True if the message lets a host stop holding a process at this point.
spec fn Message.releases(self, progress: Progress) -> Bool {
  match self {
    :answer(job, number, _) => job == progress.job and number == progress.calls_answered
    :arrived(trip) => trip.job == progress.job and trip.number == progress.moves + 1
    :stopped(jobs) => jobs.has(progress.job)
    else => false
  }
}

// True if the message brings a process here at this point, or takes one past the call before it.
spec fn Message.brings(self, progress: Progress) -> Bool {
  match self {
    :answer(job, number, _) => job == progress.job and number + 1 == progress.calls_answered
    :image(image) => progress == progress_of(image.process, image.number)
    else => false
  }
}

// True unless the packet speaks for a process, and says something other than that process does.
spec fn Host.is_current(self, packet: Packet<Message>) -> Bool {
  match packet.message {
    :call(call) => any resident in @residents {
      resident.process.open_call() == call and resident.process.home == packet.to
    }
    :image(image) => any leaving in @leaving { identical(leaving.image, image) }
    :offer(offer) => @has_job_of(offer)
    else => true
  }
}

spec fn Host.has_job_of(self, offer: Offer) -> Bool {
  any resident in @residents {
    resident.process.job == offer.prospect.job and resident.process.home == offer.home
  }
}

// True if the job came here on that move. Move 0 is its start at home.
spec fn Host.has_received(self, job: JobId, moves: Int) -> Bool {
  if moves == 0 { return @home.deputies.has(job) }
  Size.of(moves) is some(number) and @arrivals.has(Trip { job, number })
}

spec fn Host.has_sent(self, job: JobId, moves: Int) -> Bool {
  any departure in @departures { departure.trip.job == job and departure.trip.number == moves }
}
