// Keeps guests off a reserved machine. A guest is a job on a host that isn't its home.
part of host

fn Host.is_reserved(self) -> Bool {
  claim result == @is_reserved_at(@now)

  @calendar.is_reserved(@calendar.reservations.while_busy and @is_busy())
}

// A process can outlast its job's finish or stop, but it's those that the report shows.
fn Host.is_busy(self) -> Bool {
  @residents.any(
    resident => resident.process.home == @id and @home.is_running(resident.process.job)
  )
}

// True if the host would be reserved at that time, with the jobs that it has now.
spec fn Host.is_reserved_at(self, time: Int) -> Bool {
  is_busy = any resident in @residents {
    resident.process.home == @id and @home.is_running(resident.process.job)
  }

  @calendar.reservations.hold_at(time, is_busy)
}
