// A plain way to work out the changes, and why they're right.
part of changes

// The changes for the first count edits.
pub spec fn plain_changes(edits: [Edit], count: Int) -> List<Change> {
  if not (0 < count <= edits.size) { return [] }
  appended(plain_changes(edits, count - 1), edits[count - 1].address, action_for(edits, count - 1))
}

spec fn appended(changes: [Change], address: Address, action: Action) -> List<Change> {
  opaque

  if changes.last() is some(run)
      and run.count < max_block_count
      and address == run.start + run.count
      and is_shifted(run.action, run.count, action) {
    return changes.with_item_at(changes.size - 1, Change { ..run, count: run.count + 1 })
  }

  changes + [Change { start: address, count: 1, action }]
}

// Whether a run's action amounts to this one for the block at an offset in it.
spec fn is_shifted(run: Action, offset: Int, action: Action) -> Bool {
  match run {
    :write | :hole => action == run
    :move(source) => action is :move(next) and next == source + offset
    :repeat(source) => action is :repeat(next) and next == source + offset
  }
}

spec fn action_for(edits: [Edit], index: Int) -> Action {
  require 0 <= index < edits.size

  digest = edits[index].after else return :hole
  reference(edits, digest, index) else :write
}

// The first place that a block left, or else where it first arrived in the first count edits.
spec fn reference(edits: [Edit], digest: [u8], count: Int) -> Action? {
  if not (0 < count <= edits.size) { return departure(edits, digest, edits.size) }
  if reference(edits, digest, count - 1) is some(earlier) { return earlier }
  if edits[count - 1].after == digest { :repeat(edits[count - 1].address) } else { none }
}

// The first place that a block left, in the first count edits.
spec fn departure(edits: [Edit], digest: [u8], count: Int) -> Action? {
  if not (0 < count <= edits.size) { return none }
  if departure(edits, digest, count - 1) is some(earlier) { return earlier }
  if edits[count - 1].before == digest { :move(edits[count - 1].address) } else { none }
}

proof fn departure_is_right(edits: [Edit], digest: [u8], count: Int) {
  require 0 <= count <= edits.size
  claim match departure(edits, digest, count) {
    none => every i in 0..count { edits[i].before != digest }
    some(:move(source)) => any other in edits { other.address == source and other.before == digest }
    else => false
  }

  if count > 0 { departure_is_right(edits, digest, count - 1) }
}

proof fn reference_is_right(edits: [Edit], digest: [u8], count: Int) {
  spec has_left = any other in edits { other.before == digest }

  require 0 <= count <= edits.size

  claim match reference(edits, digest, count) {
    none => not has_left and every i in 0..count { edits[i].after != digest }
    some(:move(source)) => any other in edits { other.address == source and other.before == digest }
    some(:repeat(source)) => not has_left
      and any i in 0..count { edits[i].address == source and edits[i].after == digest }
    else => false
  }

  if count > 0 {
    reference_is_right(edits, digest, count - 1)
  } else {
    departure_is_right(edits, digest, edits.size)
  }
}

proof fn edits_are_in_order(blocks: Pool, differences: [Difference]) {
  require every i in 1..differences.size { differences[i - 1].address < differences[i].address }
  claim are_in_order(edits_of(blocks, differences))
}

pub proof fn plain_changes_are_right(edits: [Edit], count: Int) {
  require 0 <= count <= edits.size, are_in_order(edits)
  claim are_right(edits, plain_changes(edits, count))
  claim every i in 0..count { is_covered(plain_changes(edits, count), edits[i].address) }

  if count == 0 { return }
  plain_changes_are_right(edits, count - 1)
  arrival = edits[count - 1]
  if arrival.after is some(digest) { reference_is_right(edits, digest, count - 1) }
}

proof fn moved_blocks_are_references(blocks: Pool, differences: [Difference], changes: [Change]) {
  require every i in 1..differences.size { differences[i - 1].address < differences[i].address }
  require are_right(edits_of(blocks, differences), changes)
  claim every difference in differences {
    if has_moved(blocks, differences, difference) { is_only_moved(changes, difference.address) }
  }

  edits = edits_of(blocks, differences)
  prove every j in 0..differences.size {
    every i in 0..j { differences[i].address < differences[j].address }
  }

  prove every j, difference in differences {
    if has_moved(blocks, differences, difference) { is_only_moved(changes, difference.address) }
  } by {
    prove every change in changes {
      if covers(change, difference.address) { change.action is :move(_) }
    } by {
      prove is_right(edits, edits[j], change.action, difference.address - change.start)
    }
  }
}
