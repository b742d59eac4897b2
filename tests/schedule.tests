// Snapshots are taken on a schedule, faster than the link can carry them, and each gets a sender.
import remap { Progress, Receiver, Report, Sender, Snapshot, UnknownSnapshot, Volume }
import ./advice
import ./model { Edits, Model, apply, new_buffer, shape }
import ./senders { drain, packet_size }
import ./site { Site }

const first_copy_size = 2_048_004

// The standby has about a quarter of the first snapshot when the second is taken.
fn interrupted_copy() -> (Site, Snapshot, Snapshot) {
  var site = Site.new()
  first = site.first
  var sender = site.new_sender(first)
  _ = site.send(edit sender, limit: 400)
  expect site.standby.report().building == Progress { target: first, bytes_received: 552_229 }
  second = site.snapshot_after_rewriting(7)
  (site, first, second)
}

test "a sender finishes the unfinished snapshot, and then goes on to its target" {
  (start, first, second) = interrupted_copy()
  var site = start, sender = site.new_sender(second)
  expect sender.stream_size() == first_copy_size

  // A chunk's frame takes 16 bytes here, so all the rest of this one is new.
  _ = site.send(edit sender, limit: 1)
  expect site.standby.report().building
    == Progress { target: first, bytes_received: 552_229 + packet_size - 16 }
  expect site.send(edit sender) == 1080 and site.standby.exposed == first

  sender.resume(site.standby.report())
  expect not sender.is_finished() and sender.stream_size() == 4099
  expect site.send(edit sender) == 4 and site.published == [1, 2]
  expect not sender.is_finished()

  sender.resume(site.standby.report())
  expect sender.is_finished()
  site.expect_standby_reads_as(second)
}

test "a sender never goes back to its first stream" {
  (start, _, second) = interrupted_copy()
  var site = start, sender = site.new_sender(second)
  stale = site.standby.report()
  _ = site.send(edit sender)
  sender.resume(site.standby.report())
  _ = site.send(edit sender, limit: 2)

  expect sender.resume(stale) fails :wrong_base
  expect site.send(edit sender) == 2 and site.published == [1, 2]
}

test "a sender goes straight to its target if the unfinished snapshot was dropped" {
  (start, first, second) = interrupted_copy()
  var site = start
  site.volume.drop_snapshot(first)
  var sender = site.new_sender(second)
  _ = site.send(edit sender, limit: 1)
  expect sender.stream_size() == first_copy_size
  expect site.standby.report() == Report {
    exposed: site.volume.blank_snapshot(),
    building: Progress { target: second, bytes_received: 0 },
  }

  _ = site.send(edit sender)
  expect site.published == [2]
  site.expect_standby_reads_as(second)
}

test "a caller can ask for the same packets without dropping the unfinished snapshot" {
  (start, first, second) = interrupted_copy()
  var site = start, without_first = copy site.volume
  without_first.drop_snapshot(first)
  var sender = Sender.straight_to(site.volume, second, site.standby.report())
  var other = Sender.new(without_first, second, site.standby.report()), twin = copy sender
  expect drain(edit twin, site.volume) == drain(edit other, without_first)

  _ = site.send(edit sender)
  expect site.published == [2] and site.volume.snapshots() == [first, second]
}

test "going straight to a target keeps the progress on that target" {
  (start, first, _) = interrupted_copy()
  var site = start, sender = Sender.straight_to(site.volume, first, site.standby.report())
  expect site.send(edit sender) == 1081 and site.published == [1]
}

test "a snapshot whose own stream never began is skipped" {
  (start, _, second) = interrupted_copy()
  var site = start, thrown_away = site.new_sender(second)
  _ = site.send(edit thrown_away, limit: 100)
  third = site.snapshot_after_rewriting(9)

  var sender = site.new_sender(third)
  expect site.send(edit sender) == 1081 - 100
  sender.resume(site.standby.report())
  expect sender.stream_size() == 8198
  _ = site.send(edit sender)
  expect site.published == [1, 3]
  site.expect_standby_reads_as(third)
}

test "a first copy that takes four intervals catches up in the fourth" {
  var site = Site.new()
  for round in 1..=30 {
    target = site.snapshot_after_rewriting(round)
    var sender = site.new_sender(target), packets_left = 400
    while packets_left > 0 and not sender.is_finished() {
      packets_left -= site.send(edit sender, limit: packets_left)
      sender.resume(site.standby.report())
    }

    expect site.standby.exposed == if round < 4 { site.volume.blank_snapshot() } else { target }
  }

  expect site.bytes_carried < 2_200_000
}

test "only that very snapshot is finished first, and not another of its generation" {
  (site, first, second) = interrupted_copy()
  var other = copy first
  other.digest[0] ^= 1
  building = Progress { target: other, bytes_received: 552_229 }
  report = Report { exposed: site.standby.exposed, building }
  var sender = Sender.new(site.volume, second, report)
  var straight = Sender.straight_to(site.volume, second, report)
  expect drain(edit sender, site.volume) == drain(edit straight, site.volume)
}

test "progress on a snapshot that's no newer than the exposed one is ignored" {
  (start, first, second) = interrupted_copy()
  var site = start
  third = site.snapshot_after_rewriting(9)
  building = Progress { target: each(first, second), bytes_received: 1 }
  expect Sender.new(site.volume, third, Report { exposed: second, building }).stream_size() == 4099
}

test "a sender that can't reach its target says so at once" {
  (start, first, second) = interrupted_copy()
  var site = start
  building = Progress { target: first, bytes_received: first_copy_size + 1 }
  report = Report { exposed: site.standby.exposed, building }
  expect Sender.new(site.volume, second, report) fails :invalid

  site.volume.drop_snapshot(second)
  expect site.new_sender(second) fails UnknownSnapshot { generation: 2 }
}

test "the first stream starts over if the standby abandons it" {
  (start, _, second) = interrupted_copy()
  var site = start, sender = site.new_sender(second)
  site.standby.abandon()
  sender.resume(site.standby.report())
  expect site.send(edit sender) == 400 + 1081 and site.published == [1]
}

test "the first stream fails if its snapshot is dropped, and a new sender goes on without it" {
  (start, first, second) = interrupted_copy()
  var site = start, sender = site.new_sender(second)
  site.volume.drop_snapshot(first)
  expect site.send(edit sender) fails UnknownSnapshot { generation: 1 }

  sender = site.new_sender(second)
  _ = site.send(edit sender)
  expect site.published == [2]
}

test "the second stream is unaffected by dropping its base" {
  (start, first, second) = interrupted_copy()
  var site = start, sender = site.new_sender(second)
  _ = site.send(edit sender)
  site.volume.drop_snapshot(first)
  sender.resume(site.standby.report())
  _ = site.send(edit sender)
  site.expect_standby_reads_as(second)
}

test "a sender takes up its second stream where another has left it" {
  (start, _, second) = interrupted_copy()
  var site = start, idle = site.new_sender(second), other = site.new_sender(second)
  _ = site.send(edit other)
  other.resume(site.standby.report())
  _ = site.send(edit other, limit: 2)

  idle.resume(site.standby.report())
  expect site.send(edit idle) == 2 and site.published == [1, 2]
}

test "a sender on its first stream is finished if another gets to its target" {
  (start, _, second) = interrupted_copy()
  var site = start, idle = site.new_sender(second)
  var other = Sender.straight_to(site.volume, second, site.standby.report())
  _ = site.send(edit other, limit: 2)
  expect idle.resume(site.standby.report()) fails :busy

  _ = site.send(edit other)
  idle.resume(site.standby.report())
  expect idle.is_finished() and site.send(edit idle) == 0
}

test "a refused report doesn't move a sender on to its second stream" {
  (start, first, second) = interrupted_copy()
  var site = start, sender = site.new_sender(second)
  third = site.snapshot_after_rewriting(9)
  (target, reason) = each((third, remap.Refusal.busy), (second, remap.Refusal.invalid))
  report = Report { exposed: first, building: Progress { target, bytes_received: 4100 } }
  expect sender.resume(report) fails found and found == reason
  expect sender.stream_size() == first_copy_size and site.send(edit sender) == 1081
}

// The time from one snapshot to the next, and how many packets the link carries in it.
data Interval { edits: Edits, packets: PacketCount }
type PacketCount = Int where 0 <= it <= 5
type Intervals = List<Interval> where 1 <= it.size <= 8

// Whether the standby got further with what it was building, or finished it.
fn has_advanced(before: Report, after: Report) -> Bool {
  was = before.building else return after != before
  now = after.building else return after.exposed == was.target
  now.target == was.target and now.bytes_received > was.bytes_received
}

test "on any schedule, every packet takes the standby further" (intervals: Intervals) {
  var volume = Volume.new("land", shape), standby = Receiver.new("land", shape), live = Model {}
  for index, interval in intervals {
    apply(interval.edits, edit volume, edit live)
    target = volume.take_snapshot()
    var sender = Sender.new(volume, target, standby.report())
    for _ in 0..if index == intervals.size - 1 { 1000 } else { interval.packets } {
      before = standby.report()
      packet = sender.next_packet(volume, 96) else break
      _ = standby.receive(packet)
      expect has_advanced(before, standby.report())

      for snapshot in volume.snapshots() {
        if advice.may_drop(snapshot, standby.report()) { volume.drop_snapshot(snapshot) }
      }

      sender.resume(standby.report())
      expect sender.is_finished() == (standby.exposed == target)
    }
  }

  var received = new_buffer()
  standby.read(0, edit received)
  expect standby.exposed.generation == intervals.size and received == live.bytes()
}
