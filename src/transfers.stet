// Carries a process from one host to another.
//
// The sender freezes it, and sends the image until that's acknowledged. It never gives up and
// resumes the process, since it can't tell a lost image from a lost acknowledgment.
part of host

// A job's moves are numbered from 1.
pub data Trip { job: JobId, number: Size }

pub data Image { process: Process, move: Move, number: Size } where number >= 1

// `silence` is how long the job's home had been silent, if the host was cut off from it.
pub data Departure { at: Millis, move: Move, trip: Trip, silence: Millis }

type Leaving { image: Image, send_at: Millis }

fn Image.trip(self) -> Trip { Trip { job: @process.job, number: @number } }

// True if the move was weighed for this process as it is now, and for the link that it will take.
// A job that's exiting has only that one call left to save time on.
spec fn Host.justifies(self, move: Move, process: Process, silence: Int) -> Bool {
  move.job == process.job
    and move.from == @id
    and move.saving > move.cost
    and @wiring.between(@id, move.to).can_carry(process.memory, move.cost)
    and (process.state is not :calling(:exit)
      or move.saving <= max(placement.call_time(@wiring.between(@id, process.home)), silence))
}

// True if the image's move is justified, and is the one that the report will show.
spec fn Host.has_approved(self, image: Image) -> Bool {
  any departure in @departures {
    departure.trip == image.trip()
      and departure.move == image.move
      and @justifies(image.move, image.process, departure.silence)
  }
}

fn Host.depart(edit self, move: Move) {
  proved require @find_resident(move.job) is some(index)
    and @justifies(
      move,
      @residents[index].process,
      @time_out_of_touch(@residents[index].process.home),
    )
  proved require if @find_resident(move.job) is some(index)
      and @time_paused(@residents[index]) is some(time) {
    move.saving == time
  }

  proved require if @find_resident(move.job) is some(index) and @recalls.has(move.job) {
    @residents[index].process.home != @id and @respects_recall(move, @residents[index])
  }

  // Only a job that's itself paused or recalled goes where it would be no better off.
  proved require if @find_resident(move.job) is some(index) and not @is_held(@residents[index]) {
    resident = @residents[index]
    @heard.get(move.to) is some(heard)
      and @is_better_off(resident.process, @own_site(resident, @report()), move.to, heard.report)
  }

  index = @find_resident(move.job) else panic("a move is for a job that's here")
  resident = @residents.remove(index)
  image = Image { process: resident.process, move, number: resident.moves + 1 }
  silence = @silence(image.process.home)
  @departures.push(Departure { at: @now, move, trip: image.trip(), silence })
  @leaving.push(Leaving { image, send_at: @now })
}

fn Host.send_images(edit self) {
  claim every packet in @outbox { (old @outbox).has(packet) or @is_current(packet) }

  for edit leaving in @leaving {
    if leaving.send_at > @now { continue }
    to = leaving.image.move.to
    megabytes = leaving.image.process.memory
    @outbox.push(Packet { from: @id, to, megabytes, message: :image(Box.of(leaving.image)) })
    leaving.send_at = @now + @wiring.between(@id, to).timeout(megabytes)
  }
}

fn Host.admit(edit self, image: Image) {
  // However often an image arrives, only its first copy starts the process.
  claim @arrivals.has(image.trip())
  claim if (old @arrivals).has(image.trip()) {
    identical(@residents, old @residents)
  } else {
    @residents.size == (old @residents).size + 1
      and @residents.last() is some(resident)
      and identical(resident.process, image.process)
  }

  trip = image.trip()
  if not @arrivals.has(trip) {
    @arrivals[trip] = @now
    @expected.retain(booking => booking.job != trip.job)
    @residents.push(Resident { process: image.process, moves: image.number })
  }

  @send(image.move.from, :arrived(trip))
}
