import random
import remap { Geometry, Receiver, Sender, Snapshot, UnknownSnapshot, Volume }
import ./advice
import ./senders { drain }

const shape = Geometry { block_size: 512, block_count: 200 }
const packet_size = 200

// A volume whose first 50 blocks are all different, and its first snapshot.
fn filled_volume() -> (Volume, Snapshot) {
  var volume = Volume.new("land", shape), rng = random.new(1)
  volume.write(0, rng.bytes(50 * 512))
  first = volume.take_snapshot()
  (volume, first)
}

// Carries at most limit packets to the standby, and then its report back. Returns how many bytes
// the packets had.
fn round_trip(
  edit sender: Sender,
  volume: Volume,
  edit standby: Receiver,
  limit: Int = 1000,
) -> Int {
  packets = drain(edit sender, volume, packet_size, limit)
  for packet in packets { expect standby.receive(packet) is :accepted | :published }
  sender.resume(standby.report())
  packets.sum(packet => packet.size)
}

fn replicate(volume: Volume, target: Snapshot, edit standby: Receiver) -> Int {
  var sender = Sender.new(volume, target, standby.report())
  bytes_sent = round_trip(edit sender, volume, edit standby)
  expect sender.is_finished() and standby.exposed == target

  var sent = List.filled(200 * 512, u8(1)), received = List.filled(200 * 512, u8(2))
  volume.read_snapshot(target, 0, edit sent)
  standby.read(0, edit received)
  expect received == sent
  bytes_sent
}

test "25 kB that moved cross the link in about a hundred bytes, and take no new space" {
  (original, first) = filled_volume()
  var volume = original, standby = Receiver.new("land", shape)
  expect replicate(volume, first, edit standby) > 50 * 512

  volume.move(0, 120, 50)
  moved = volume.take_snapshot()

  // The offer takes 72 bytes, a chunk's frame 14, the hole 3 and the move 4.
  expect replicate(volume, moved, edit standby) == 93
  expect standby.blocks_in_use() == 50
}

test "a new sender resumes at the first missing byte, with any size of packet" {
  (volume, first) = filled_volume()
  var standby = Receiver.new("land", shape), sender = Sender.new(volume, first, standby.report())
  _ = round_trip(edit sender, volume, edit standby, limit: each(1, 2, 70, 138))
  progress = standby.report().building else panic("the transfer was cut short")
  expect standby.exposed == volume.blank_snapshot() and not sender.is_finished()

  var restarted = Sender.new(volume, progress.target, standby.report())
  rest = restarted.next_packet(volume, 1 << 20) else panic("there's more to send")

  // A chunk's frame takes 14 to 16 bytes, depending on its offset.
  expect 14 <= rest.size - (sender.stream_size() - progress.bytes_received) <= 16
  expect standby.receive(rest) == :published and standby.exposed == first
}

test "a transfer is unaffected by later writes, and by dropping its base" {
  (original, first) = filled_volume()
  var volume = original, standby = Receiver.new("land", shape)
  _ = replicate(volume, first, edit standby)
  volume.write(3, "a".repeat(512))
  volume.move(10, 100, 5)
  second = volume.take_snapshot()
  var sender = Sender.new(volume, second, standby.report())
  _ = round_trip(edit sender, volume, edit standby, limit: 2)

  volume.drop_snapshot(first)
  volume.punch(0, 200)
  volume.write(3, "b".repeat(512))
  _ = round_trip(edit sender, volume, edit standby)
  expect sender.is_finished() and standby.exposed == second
}

test "a transfer that was given up may still arrive, and be the next one's base" {
  (original, first) = filled_volume()
  var volume = original, standby = Receiver.new("land", shape)
  var given_up = Sender.new(volume, first, standby.report())
  delayed = drain(edit given_up, volume, packet_size)

  volume.write(3, "a".repeat(512))
  second = volume.take_snapshot()
  if advice.may_drop(first, standby.report()) { volume.drop_snapshot(first) }

  for packet in delayed { _ = standby.receive(packet) }

  expect standby.exposed == first
  expect replicate(volume, second, edit standby) < 2 * 512
}

test "a sender has nothing to do if only the last report was lost" {
  (volume, first) = filled_volume()
  var standby = Receiver.new("land", shape)
  stale = standby.report()
  _ = replicate(volume, first, edit standby)

  var sender = Sender.new(volume, first, standby.report())
  sender.resume(stale)
  expect sender.is_finished() and sender.next_packet(volume, packet_size) is none
}

test "a sender gives up on a receiver that won't take its stream" {
  (original, first) = filled_volume()
  var volume = original, standby = Receiver.new("land", shape)
  second = volume.take_snapshot()
  var overtaken = Sender.new(volume, first, standby.report())
  var sender = Sender.new(volume, second, standby.report())
  _ = round_trip(edit sender, volume, edit standby, limit: 2)
  expect overtaken.resume(standby.report()) fails :busy

  _ = round_trip(edit sender, volume, edit standby)
  expect overtaken.resume(standby.report()) fails :wrong_base
  expect Sender.new(volume, first, standby.report()) fails :not_newer

  stranger = Receiver.new("tax", shape)
  expect Sender.new(volume, first, stranger.report()) fails UnknownSnapshot { generation: 0 }
}

test "a report of more bytes than the stream has is invalid" {
  (volume, first) = filled_volume()
  progress = remap.Progress { target: first, bytes_received: 1 << 40 }
  report = remap.Report { exposed: volume.blank_snapshot(), building: progress }
  expect Sender.new(volume, first, report) fails :invalid
}

test "a block crosses the whole of the largest volume" {
  largest = Geometry { block_size: each(1, 70_000), block_count: 1 << 60 }
  last = largest.block_count - 1
  var volume = Volume.new("land", largest), standby = Receiver.new("land", largest)
  block = List.filled(largest.block_size, u8('z'))
  volume.write(last, block)
  first = volume.take_snapshot()
  volume.move(last, 0, 1)
  second = volume.take_snapshot()

  for (target, address) in [(first, last), (second, 0)] {
    var sender = Sender.new(volume, target, standby.report())
    _ = round_trip(edit sender, volume, edit standby)
    var received = List.filled(largest.block_size, u8(0))
    standby.read(address, edit received)
    expect standby.exposed == target and received == block and standby.blocks_in_use() == 1
  }
}

test "a volume with no blocks replicates too" {
  empty = Geometry { block_size: 512, block_count: 0 }
  var volume = Volume.new("land", empty), standby = Receiver.new("land", empty)
  target = volume.take_snapshot()
  var sender = Sender.new(volume, target, standby.report())
  _ = round_trip(edit sender, volume, edit standby)
  expect sender.is_finished() and standby.exposed == target and standby.geometry() == empty
}

test "a sender can carry on from another volume that stores the same snapshot elsewhere" {
  (volume, first) = filled_volume()
  var twin = Volume.new("land", shape), block = List.filled(512, u8(0))
  for address in reverse 0..50 {
    volume.read(address, edit block)
    twin.write(address, block)
  }

  expect twin.take_snapshot() == first
  var standby = Receiver.new("land", shape), sender = Sender.new(volume, first, standby.report())
  _ = round_trip(edit sender, volume, edit standby, limit: 70)
  _ = round_trip(edit sender, twin, edit standby)
  expect sender.is_finished() and standby.exposed == first
}
