// Ways to take packets from each kind of sender.
import remap { Report, Sender, Snapshot, TimedSender, Volume }

pub const packet_size = 1400

// Takes a sender's packets until it runs out, or has given limit of them.
pub fn drain(
  edit sender: Sender,
  volume: Volume,
  max_size: Int = packet_size,
  limit: Int = Int.max_value(),
) -> List<List<u8>> {
  var packets = List<List<u8>>()
  while packets.size < limit and sender.next_packet(volume, max_size) is some(packet) {
    expect packet.size <= max_size
    packets.push(packet)
  }

  packets
}

// Takes all that a timed sender has to send at this time.
pub fn drain_at(edit sender: TimedSender, volume: Volume, now: Int) -> List<List<u8>> {
  var packets = List<List<u8>>()
  while sender.next_packet(volume, packet_size, now) is some(packet) { packets.push(packet) }
  packets
}

pub type Kind = untimed | timed

// For a test of both kinds. One without a patience ignores the time.
pub type AnySender = untimed(Sender) | timed(TimedSender)

pub fn AnySender.new(
  kind: Kind,
  volume: Volume,
  target: Snapshot,
  report: Report,
  patience: Int,
  is_straight: Bool = false,
) -> AnySender {
  match (kind, is_straight) {
    (:untimed, false) => :untimed(Sender.new(volume, target, report))
    (:untimed, true) => :untimed(Sender.straight_to(volume, target, report))
    (:timed, false) => :timed(TimedSender.new(volume, target, report, patience))
    (:timed, true) => :timed(TimedSender.straight_to(volume, target, report, patience))
  }
}

pub fn AnySender.drain(edit self, volume: Volume, now: Int) -> List<List<u8>> {
  match edit self {
    :untimed(sender) => drain(edit sender, volume)
    :timed(sender) => drain_at(edit sender, volume, now)
  }
}

pub fn AnySender.next_packet(edit self, volume: Volume, max_size: Int, now: Int) -> List<u8>? {
  match edit self {
    :untimed(sender) => sender.next_packet(volume, max_size)
    :timed(sender) => sender.next_packet(volume, max_size, now)
  }
}

pub fn AnySender.take_report(edit self, report: Report, now: Int) {
  match edit self {
    :untimed(sender) => sender.resume(report)
    :timed(sender) => sender.take_report(report, now)
  }
}

pub fn AnySender.is_finished(self) -> Bool {
  match self {
    :untimed(sender) => sender.is_finished()
    :timed(sender) => sender.is_finished()
  }
}
