import random
import remap { Geometry, Snapshot, UnknownSnapshot, Volume }
import ./model { Edits, Model, apply, new_buffer, shape }

type Step = change(Edits) | take_snapshot | drop_snapshot(u8)
type Steps = List<Step> where it.size <= 16

test "snapshots keep their bytes, and dropping them all frees their space" (steps: Steps) {
  var volume = Volume.new("land", shape), live = Model {}, kept = List<(Snapshot, Model)>()
  var buffer = new_buffer()
  for step in steps {
    match step {
      :change(edits) => apply(edits, edit volume, edit live)
      :take_snapshot => kept.push((volume.take_snapshot(), live))
      :drop_snapshot(pick) => if not kept.is_empty() {
        volume.drop_snapshot(kept.remove(Int(pick) % kept.size).0)
      }
    }

    volume.read(0, edit buffer)
    expect buffer == live.bytes()
  }

  expect volume.snapshots() == kept.map(((snapshot, _)) => snapshot)
  for (snapshot, expected) in kept {
    volume.read_snapshot(snapshot, 0, edit buffer)
    expect buffer == expected.bytes()
    volume.drop_snapshot(snapshot)
  }

  expect volume.blocks_in_use() == live.blocks.count(value => value != 0)
}

test "two snapshots have the same digest exactly when they have the same bytes" (
  first: Edits,
  second: Edits,
) {
  var volume = Volume.new("land", shape), live = Model {}
  apply(first, edit volume, edit live)
  (before, earlier) = (volume.take_snapshot(), copy live)
  apply(second, edit volume, edit live)
  after = volume.take_snapshot()
  expect after != before and (after.digest == before.digest) == (live == earlier)

  var rewritten = Volume.new("land", shape)
  rewritten.write(0, live.bytes())
  expect rewritten.take_snapshot().digest == after.digest
}

test "a dropped snapshot is unknown, and so is one of another volume" {
  var volume = Volume.new("land", shape), buffer = new_buffer()
  var other = each(
    Volume.new("tax", shape),
    Volume.new("land", Geometry { ..shape, block_size: 4 }),
    Volume.new("land", Geometry { ..shape, block_count: 1101 }),
  )
  snapshot = volume.take_snapshot()
  expect volume.drop_snapshot(other.take_snapshot()) fails UnknownSnapshot { generation: 1 }
  expect volume.drop_snapshot(other.blank_snapshot()) fails UnknownSnapshot { generation: 0 }

  volume.drop_snapshot(snapshot)
  expect volume.drop_snapshot(snapshot) fails UnknownSnapshot { generation: 1 }
  expect volume.read_snapshot(snapshot, 0, edit buffer) fails UnknownSnapshot { generation: 1 }
}

test "an edit that reaches outside the volume is refused whole" {
  var volume = Volume.new("land", shape)
  volume.write(1098, "abcdef")
  before = volume.take_snapshot()
  expect volume.write(1099, "uvwxyz") fails :outside_volume
  expect volume.write(-1, "uvwxyz") fails :outside_volume
  expect volume.write(0, "uvwx") fails :partial_block
  expect volume.punch(1099, 2) fails :outside_volume
  expect volume.move(1098, 1099, 2) fails :outside_volume
  expect volume.move(1099, 0, 2) fails :outside_volume
  expect volume.take_snapshot().digest == before.digest
}

test "a volume holds exactly the blocks that it or a snapshot can read" (seed: u32) {
  var volume = Volume.new("land", shape), rng = random.new(seed), buffer = new_buffer()
  for step in 1..=40 {
    (here, there) = (rng.below(3) * 500 + rng.below(3), rng.below(3) * 500 + rng.below(3))
    kept = volume.snapshots()
    match rng.below(8) {
      0 => volume.write(here, model.bytes_of([u8(3 * step), u8(3 * step + 1)]))
      1 => volume.punch(min(here, there), (here - there).abs())
      2 | 3 => _ = volume.take_snapshot()
      4 => if rng.choice(kept) is some(snapshot) { volume.drop_snapshot(snapshot) }
      else => volume.move(here, there, rng.between(1, 3))
    }
  }

  // No two writes were alike, so each value is one block.
  var values = Set.of([u8(0)])
  volume.read(0, edit buffer)
  values.extend(buffer)
  for snapshot in volume.snapshots() {
    volume.read_snapshot(snapshot, 0, edit buffer)
    values.extend(buffer)
  }

  expect volume.blocks_in_use() == values.size - 1
}

test "a read that's shared among cores has every block and every hole" {
  size = each(1000, 4096, 70_000)
  count = 1_500_000 / size
  var volume = Volume.new("land", Geometry { block_size: size, block_count: count + 3 })
  var rng = random.new(1), expected = List.filled(count * size, u8(0))
  for _ in 0..count / 8 {
    (at, bytes) = (rng.below(count - 2), rng.bytes(rng.between(1, 3) * size))
    volume.write(3 + at, bytes)
    expected[at * size..at * size + bytes.size].copy_from(bytes)
  }

  var buffer = List.filled(expected.size, u8(each(0, 0xee)))
  volume.read(3, edit buffer)
  expect buffer == expected
}
