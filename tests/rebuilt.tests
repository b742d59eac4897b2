// The sending side restarts in mid-transfer, and rebuilds its volume with other bytes.
import remap { Refusal, Sender, Snapshot, TimedSender, Volume }
import ./advice
import ./site { Site, numbers, packet_size }

// Replaces the volume with a new one, whose block 7 differs, and returns its first snapshot.
fn Site.rebuild(edit self) -> Snapshot {
  var bytes = List.filled(@blocks * 4096, u8(0))
  @volume.read(0, edit bytes)
  bytes[7 * 4096 + 100] += 1
  @volume = Volume.new("land", @volume.geometry())
  @volume.write(0, bytes)
  @volume.take_snapshot()
}

// Delivers all that a new sender has to send, and returns how many packets that was.
fn Site.send(edit self, target: Snapshot, is_timed: Bool) -> Int {
  var packets = List<List<u8>>()
  if is_timed {
    var sender = TimedSender.new(@volume, target, @standby.report(), patience: 100)
    while sender.next_packet(@volume, packet_size, now: 0) is some(packet) { packets.push(packet) }
  } else {
    var sender = Sender.new(@volume, target, @standby.report())
    while sender.next_packet(@volume, packet_size) is some(packet) { packets.push(packet) }
  }

  for packet in packets { _ = @standby.receive(packet) }
  packets.size
}

test "a volume that's rebuilt during its first copy is refused, and README gives a way on" {
  var site = Site.new()
  _ = site.deliver(numbers(0, 400))
  (target, is_timed) = (site.rebuild(), each(false, true))
  expect site.send(target, is_timed) fails Refusal.busy

  advice.get_past_busy(edit site.standby)
  expect site.send(target, is_timed) == 1481
  site.expect_standby_reads_as(target)
}

test "a later snapshot gets past too, even if the old sender's offer comes late" {
  var site = Site.new()
  _ = site.deliver(numbers(0, 400))
  _ = site.rebuild()
  site.standby.abandon()
  expect site.deliver([0]) == [:accepted]

  target = advice.overtake(edit site.volume, site.standby.report())
  expect target.generation == 2 and site.send(target, each(false, true)) == 1481
  expect site.deliver([0]) fails Refusal.wrong_base
  site.expect_standby_reads_as(target)
}

type Few = Int where 0 <= it <= 2
type Cut = Int where 1 <= it <= 6

// Both volumes begin with some snapshots that the standby has been sent, and then go their own
// ways.
test "README gets the standby to the newest snapshot, wherever the sending side restarted" (
  in_common: Few,
  forgotten: Few,
  since: Few,
  delivered: Cut,
  is_timed: Bool,
  can_reach_standby: Bool,
) {
  var site = Site.new(blocks: 2)
  for _ in 0..in_common { _ = site.send(site.volume.take_snapshot(), is_timed) }
  rebuilt = copy site.volume

  for _ in 0..forgotten { _ = site.volume.take_snapshot() }
  site.volume.write(0, "lost".repeat(1024) + "gone".repeat(1024))
  unfinished = site.volume.take_snapshot()
  var before = Sender.new(site.volume, unfinished, site.standby.report())
  for _ in 0..delivered {
    _ = site.standby.receive(before.next_packet(site.volume, packet_size) else panic("it has more"))
  }

  site.volume = rebuilt
  for _ in 0..since { _ = site.volume.take_snapshot() }
  var newest = site.snapshot_after_rewriting(0)
  _ = site.send(newest, is_timed) catch Refusal.busy {
    if can_reach_standby {
      advice.get_past_busy(edit site.standby)
    } else {
      newest = advice.overtake(edit site.volume, site.standby.report())
    }

    site.send(newest, is_timed)
  }

  site.expect_standby_reads_as(newest)
}
