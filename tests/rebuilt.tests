// The sending side restarts in mid-transfer, and rebuilds its volume with other bytes.
import remap { Refusal, Snapshot, Volume }
import ./advice
import ./senders { AnySender, Kind }
import ./site { Site, numbers }

// Replaces the volume with a new one, whose block 7 differs, and returns its first snapshot.
fn Site.rebuild(edit self) -> Snapshot {
  var bytes = List.filled(@blocks * 4096, u8(0))
  @volume.read(0, edit bytes)
  bytes[7 * 4096 + 100] += 1
  @volume = Volume.new("land", @volume.geometry())
  @volume.write(0, bytes)
  @volume.take_snapshot()
}

// Carries all that a new sender has to send, and returns how many packets that was.
fn Site.replicate(edit self, target: Snapshot, kind: Kind) -> Int {
  var sender = AnySender.new(kind, @volume, target, @standby.report(), patience: 100)
  @carry(sender.drain(@volume, now: 0)).size
}

test "a volume that's rebuilt during its first copy is refused, and the advice gives a way on" {
  var site = Site.new()
  _ = site.deliver(numbers(0, 400))
  (target, kind) = (site.rebuild(), each(Kind.all))
  expect site.replicate(target, kind) fails Refusal.busy

  advice.get_past_busy(edit site.standby)
  expect site.replicate(target, kind) == 1481
  site.expect_standby_reads_as(target)
}

test "a later snapshot gets past too, even if the old sender's offer comes late" {
  var site = Site.new()
  _ = site.deliver(numbers(0, 400))
  _ = site.rebuild()
  site.standby.abandon()
  expect site.deliver([0]) == [:accepted]

  target = advice.overtake(edit site.volume, site.standby.report())
  expect target.generation == 2 and site.replicate(target, each(Kind.all)) == 1481
  expect site.deliver([0]) fails Refusal.wrong_base
  site.expect_standby_reads_as(target)
}

type Few = Int where 0 <= it <= 2
type Cut = Int where 1 <= it <= 6

// Both volumes begin with some snapshots that the standby has been sent, and then go their own
// ways.
test "the advice gets the standby to the newest snapshot, wherever the sending side restarted" (
  in_common: Few,
  forgotten: Few,
  since: Few,
  delivered: Cut,
  kind: Kind,
  can_reach_standby: Bool,
) {
  var site = Site.new(blocks: 2)
  for _ in 0..in_common { _ = site.replicate(site.volume.take_snapshot(), kind) }
  rebuilt = copy site.volume

  for _ in 0..forgotten { _ = site.volume.take_snapshot() }
  site.volume.write(0, "lost".repeat(1024) + "gone".repeat(1024))
  unfinished = site.volume.take_snapshot()
  var before = site.new_sender(unfinished)
  expect site.send(edit before, limit: delivered) == delivered

  site.volume = rebuilt
  for _ in 0..since { _ = site.volume.take_snapshot() }
  var newest = site.snapshot_after_rewriting(0)
  _ = site.replicate(newest, kind) catch Refusal.busy {
    if can_reach_standby {
      advice.get_past_busy(edit site.standby)
    } else {
      newest = advice.overtake(edit site.volume, site.standby.report())
    }

    site.replicate(newest, kind)
  }

  site.expect_standby_reads_as(newest)
}
