// Turns the differences between two trees into runs of writes, holes and references.
import ./diff { Difference }
import ./geometry { Address, BlockCount }
import ./hashing { Digest }
import ./pool { Pool, zero_block }

// Where the receiver gets a run's blocks.
pub type Action =
  | write            // They cross the link.
  | hole             // They're zeros.
  | move(Address)    // They're at this address in the base.
  | repeat(Address)  // They were written at this address, earlier in the same stream.

pub data Change { start: Address, count: BlockCount, action: Action }

// The address just after the run.
pub fn Change.end(self) -> Int { @start + @count }

// Takes differences in order of address, and returns changes in that order.
//
// A block that moved has left its old address, so that address is one of the differences too, and
// no shared branch has to be searched for it. Blocks are matched by digest, which also finds those
// that a file system moved by reading and rewriting them.
pub fn from_differences(blocks: Pool, differences: [Difference]) -> List<Change> {
  require every i in 1..differences.size { differences[i - 1].address < differences[i].address }

  // No difference is left out, and a block that moved is only ever sent as a reference.
  claim every difference in differences { is_covered(result, difference.address) }
  claim every difference in differences {
    if has_moved(blocks, differences, difference) { is_only_moved(result, difference.address) }
  }

  var references = departures(blocks, differences), changes = List<Change>()
  for index, difference in differences {
    invariant knows_departures(references, blocks, differences)
    invariant every change in changes {
      index > 0 and change.start + change.count <= differences[index - 1].address + 1
    }

    invariant every i in 0..index { differences[i].address <= differences[index - 1].address }
    invariant every i in 0..index { is_covered(changes, differences[i].address) }
    invariant every i in 0..index {
      if has_moved(blocks, differences, differences[i]) {
        is_only_moved(changes, differences[i].address)
      }
    }

    action = action_for(blocks, difference, edit references)
    append(edit changes, difference.address, action)
  }

  changes
}

// Returns a reference to each block of the base that's no longer where it was.
fn departures(blocks: Pool, differences: [Difference]) -> Map<Digest, Action> {
  claim knows_departures(result, blocks, differences)

  var references = Map<Digest, Action>()
  for index, difference in differences {
    invariant every _, reference in references { reference is :move(_) }
    invariant knows_departures(references, blocks, differences[..index])

    if difference.before == zero_block { continue }
    _ = references.get_or_insert(blocks.digest(difference.before), :move(difference.address))
  }

  references
}

// A block is only written if there's no reference to it, and from then on there is one.
fn action_for(
  blocks: Pool,
  difference: Difference,
  edit references: Map<Digest, Action>,
) -> Action {
  if difference.after == zero_block { return :hole }
  digest = blocks.digest(difference.after)
  if references.get(digest) is some(reference) { return reference }
  references[digest] = :repeat(difference.address)
  :write
}

fn append(edit changes: List<Change>, address: Address, action: Action) {
  claim is_covered(changes, address)
  claim every other: Int {
    if is_covered(old changes, other) { is_covered(changes, other) }
  }

  claim every other: Int {
    if is_only_moved(old changes, other) and (other != address or action is :move(_)) {
      is_only_moved(changes, other)
    }
  }

  if edit changes.last() is some(run) and run.is_continued_by(address, action) {
    run.count += 1
    return
  }

  changes.push(Change { start: address, count: 1, action })
}

fn Change.is_continued_by(self, address: Address, action: Action) -> Bool {
  if address != @end() { return false }
  match @action {
    :write => action is :write
    :hole => action is :hole
    :move(source) => action is :move(next) and next == source + @count
    :repeat(source) => action is :repeat(next) and next == source + @count
  }
}

// Whether the block that's now at this address is one that left some address of the base.
spec fn has_moved(blocks: Pool, differences: [Difference], arrival: Difference) -> Bool {
  arrival.after != zero_block and any departure in differences {
    departure.before != zero_block
      and blocks.digest(departure.before) == blocks.digest(arrival.after)
  }
}

spec fn covers(change: Change, address: Int) -> Bool {
  change.start <= address < change.start + change.count
}

spec fn is_covered(changes: [Change], address: Int) -> Bool {
  any change in changes { covers(change, address) }
}

spec fn is_only_moved(changes: [Change], address: Int) -> Bool {
  every change in changes {
    if covers(change, address) { change.action is :move(_) }
  }
}

spec fn knows_departures(
  references: Map<Digest, Action>,
  blocks: Pool,
  differences: [Difference],
) -> Bool {
  every difference in differences {
    if difference.before != zero_block {
      references.get(blocks.digest(difference.before)) is some(:move(_))
    }
  }
}
