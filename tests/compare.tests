import remap { Change, Comparison, Geometry, UnknownSnapshot, Volume }
import ./model { Edits, Model, apply, shape }

// Compares two volumes of one-byte blocks, in which a dot is a hole.
fn changes_between(before: Str, after: Str) -> List<Change> {
  var volume = Volume.new("land", Geometry { block_size: 1, block_count: before.size })
  volume.write(0, before.bytes.replace(".", [0]))
  base = volume.take_snapshot()
  volume.write(0, after.bytes.replace(".", [0]))
  target = volume.take_snapshot()
  volume.compare(base, target).changes
}

test "neighboring changes of one kind become a run" {
  expect changes_between("abcdef..", "XY..efZ.") == [
    Change { start: 0, count: 2, action: :write },
    Change { start: 2, count: 2, action: :hole },
    Change { start: 6, count: 1, action: :write },
  ]
}

test "blocks that swap places are two moves" {
  expect changes_between("abcde", "deabc") == [
    Change { start: 0, count: 2, action: :move(3) },
    Change { start: 2, count: 3, action: :move(0) },
  ]
}

test "a new block is written once, however often it appears" {
  expect changes_between("......", "ababab") == [
    Change { start: 0, count: 2, action: :write },
    Change { start: 2, count: 2, action: :repeat(0) },
    Change { start: 4, count: 2, action: :repeat(0) },
  ]
}

test "a copy of a block that stayed in place is a write" {
  expect changes_between("a.", "aa") == [Change { start: 1, count: 1, action: :write }]
}

fn compared(first: Edits, second: Edits) -> (Model, Model, Comparison) {
  var volume = Volume.new("land", shape), live = Model {}
  apply(first, edit volume, edit live)
  (base, before) = (volume.take_snapshot(), copy live)
  apply(second, edit volume, edit live)
  target = volume.take_snapshot()
  (before, live, volume.compare(base, target))
}

fn changed_addresses(before: Model, after: Model) -> List<Int> {
  List
    .filled_by(shape.block_count, address => Int(address))
    .filter(address => before.blocks[address] != after.blocks[address])
}

test "the changes cover just what differs, and rebuild the target" (first: Edits, second: Edits) {
  (before, after, comparison) = compared(first, second)
  var built = copy before.blocks, covered = List<Int>()
  for change in comparison.changes {
    for offset in 0..change.count {
      address = change.start + offset
      covered.push(address)
      built[address] = match change.action {
        :write => after.blocks[address]
        :hole => 0
        :move(source) => before.blocks[source + offset]
        :repeat(source) => built[source + offset]
      }
    }
  }

  expect built == after.blocks and covered == changed_addresses(before, after)
}

test "nothing is written that moved, is zeros, or was written already" (
  first: Edits,
  second: Edits,
) {
  (before, after, comparison) = compared(first, second)
  var known = Set.of(changed_addresses(before, after).map(address => before.blocks[address]))
  known.add(0)
  for change in comparison.changes.filter(change => change.action is :write) {
    for value in after.blocks[change.start..change.start + change.count] {
      expect not known.has(value)
      known.add(value)
    }
  }
}

test "only the branches above a changed block are opened" (first: Edits, second: Edits) {
  (before, after, comparison) = compared(first, second)
  changed = changed_addresses(before, after)
  above = [32, 1024, 32_768].sum(span => Set.of(changed.map(address => address / span)).size)
  expect comparison.branches_opened == above
}

test "a comparison is the same after later snapshots, and fails after a drop" (
  first: Edits,
  second: Edits,
) {
  var volume = Volume.new("land", shape), live = Model {}
  apply(first, edit volume, edit live)
  base = volume.take_snapshot()
  apply(second, edit volume, edit live)
  target = volume.take_snapshot()
  (forward, backward) = (volume.compare(base, target), volume.compare(target, base))

  var later = copy volume
  _ = later.take_snapshot()
  expect later.compare(base, target) == forward and later.compare(target, base) == backward

  dropped = each(base, target)
  volume.drop_snapshot(dropped)
  expect volume.compare(base, target) fails UnknownSnapshot { .. }
}
