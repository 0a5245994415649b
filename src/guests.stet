// Pauses the guests on a reserved machine. A guest is a job on a host that isn't its home.
part of host

// A pause has no `resumed` while it lasts, or if the guest left or was discarded during it.
pub data Pause { from: Millis, resumed: Millis? = none }

fn Host.is_reserved(self) -> Bool {
  claim result == @is_reserved_at(@now)

  @calendar.is_reserved(@calendar.reservations.while_busy and @is_busy())
}

// A process can outlast its job's finish or stop, but it's those that the report shows.
fn Host.is_busy(self) -> Bool {
  @residents.any(
    resident => resident.process.home == @id and @home.is_running(resident.process.job)
  )
}

// True if a guest is here, and a reservation may have begun or ended before now with no event.
fn Host.skips_change(self, now: Millis) -> Bool {
  @calendar.next_change() is some(change)
    and change < now
    and @residents.any(resident => resident.process.home != @id)
}

// The trip that brought the job here.
fn Resident.trip(self) -> Trip { Trip { job: @process.job, number: @moves } }

// How long the job has been paused, or none if it isn't.
fn Host.time_paused(self, resident: Resident) -> Millis? {
  if resident.process.state is not :computing(_) { return none }
  pause = try (try @pauses.get(resident.trip())).last()
  if pause.resumed is none { @now - pause.from } else { none }
}

// Records the pauses that have just begun or ended. A reservation can end and begin again in one
// millisecond, or the reverse, and then the second change undoes the first.
fn Host.note_pauses(edit self) {
  claim identical(self, Host { ..old self, pauses: @pauses })

  if @residents.is_empty() { return }
  is_reserved = @is_reserved()
  if not is_reserved and @pauses.is_empty() { return }
  for resident in @residents {
    if resident.process.home == @id or resident.process.state is not :computing(_) { continue }
    if @recalls.has(resident.process.job) { continue }  // It won't compute here again.
    if is_reserved {
      begin_pause(edit @pauses.get_or_insert(resident.trip(), []), @now)
    } else if edit @pauses.get(resident.trip()) is some(pauses) {
      end_pause(edit pauses, @now)
    }
  }
}

fn begin_pause(edit pauses: List<Pause>, now: Millis) {
  if edit pauses.last() is some(last) and (last.resumed is none or last.resumed == now) {
    last.resumed = none
  } else {
    pauses.push(Pause { from: now })
  }
}

fn end_pause(edit pauses: List<Pause>, now: Millis) {
  edit last = pauses.last() else return
  if last.resumed is not none { return }
  if last.from == now { _ = pauses.pop() } else { last.resumed = now }
}

// True if the host would be reserved at that time, with the jobs that it has now.
spec fn Host.is_reserved_at(self, time: Int) -> Bool {
  is_busy = any resident in @residents {
    resident.process.home == @id and @home.is_running(resident.process.job)
  }

  @calendar.reservations.hold_at(time, is_busy)
}

// True if the message offers a guest, and the host is reserved at that time.
spec fn Host.must_decline(self, message: Message, time: Int) -> Bool {
  message is :offer(offer) and offer.home != @id and @is_reserved_at(time)
}
