// Notices outages. A host is cut off from another if it has had no message from it for a while.
part of host

const longest_silence = 2000

fn Host.is_cut_off(self, other: HostId) -> Bool {
  claim result == not @is_in_touch(other)

  if other == @id { return false }
  at = @last_message.get(other) else return true
  @now - at > longest_silence
}

// How long the other host has been silent, or 0 unless this one is cut off from it.
fn Host.silence(self, other: HostId) -> Millis {
  claim result == @time_out_of_touch(other)

  if @is_cut_off(other) { @now - (@last_message.get(other) else 0) } else { 0 }
}

// True if the other host is this one, or a message of any kind came from it in the last 2s.
spec fn Host.is_in_touch(self, other: HostId) -> Bool {
  other == @id or (@last_message.get(other) is some(at) and @now - at <= 2000)
}

spec fn Host.time_out_of_touch(self, other: HostId) -> Int {
  if @is_in_touch(other) { return 0 }
  if @last_message.get(other) is some(at) { @now - at } else { @now }
}

// True unless the packet accepts a job that `message` didn't offer, or whose home is out of touch.
spec fn Host.may_accept(self, message: Message, packet: Packet<Message>) -> Bool {
  :accept(job, _) = packet.message else return true
  message is :offer(offer) and offer.prospect.job == job and @is_in_touch(offer.home)
}
