// Turns the differences between two trees into runs of writes, holes and references.
import ./diff { Difference }
import ./geometry { Address, BlockCount }
import ./pool { Pool, zero_block }
import ./references { References }

// Where the receiver gets a run's blocks.
pub type Action =
  | write            // They cross the link.
  | hole             // They're zeros.
  | move(Address)    // They're at this address in the base.
  | repeat(Address)  // They were written at this address, earlier in the same stream.

pub data Change { start: Address, count: BlockCount, action: Action }

// The address just after the run.
pub fn Change.end(self) -> Int { @start + @count }

// Takes differences in order of address, and returns changes in that order.
//
// A block that moved has left its old address, so that address is one of the differences too, and
// no shared branch has to be searched for it. Blocks are matched by digest, which also finds those
// that a file system moved by reading and rewriting them. The seed is for References.
pub fn from_differences(blocks: Pool, differences: [Difference], seed: u64) -> List<Change> {
  require every i in 1..differences.size { differences[i - 1].address < differences[i].address }

  // No difference is left out, and a block that moved is only ever sent as a reference.
  claim every difference in differences { is_covered(result, difference.address) }
  tested claim every difference in differences {
    if has_moved(blocks, differences, difference) { is_only_moved(result, difference.address) }
  }

  var references = References.new(differences, seed), changes = List<Change>()
  for index, difference in differences {
    if difference.before == zero_block { continue }
    _ = references.find_or_add(blocks, differences, index, :before)
  }

  for index, difference in differences {
    invariant every change in changes {
      index > 0 and change.start + change.count <= differences[index - 1].address + 1
    }

    invariant every i in 0..index { differences[i].address <= differences[index - 1].address }
    invariant every i in 0..index { is_covered(changes, differences[i].address) }

    // A block is only written if there's no reference to it, and from then on there is one.
    action: Action = if difference.after == zero_block {
      :hole
    } else {
      references.find_or_add(blocks, differences, index, :after) else :write
    }

    append(edit changes, difference.address, action)
  }

  changes
}

fn append(edit changes: List<Change>, address: Address, action: Action) {
  claim is_covered(changes, address)
  claim every other: Int {
    if is_covered(old changes, other) { is_covered(changes, other) }
  }

  claim every other: Int {
    if is_only_moved(old changes, other) and (other != address or action is :move(_)) {
      is_only_moved(changes, other)
    }
  }

  if edit changes.last() is some(run) and run.is_continued_by(address, action) {
    run.count += 1
    return
  }

  changes.push(Change { start: address, count: 1, action })
}

fn Change.is_continued_by(self, address: Address, action: Action) -> Bool {
  if address != @end() { return false }
  match @action {
    :write => action is :write
    :hole => action is :hole
    :move(source) => action is :move(next) and next == source + @count
    :repeat(source) => action is :repeat(next) and next == source + @count
  }
}

// Whether the block that's now at this address is one that left some address of the base.
spec fn has_moved(blocks: Pool, differences: [Difference], arrival: Difference) -> Bool {
  arrival.after != zero_block and any departure in differences {
    departure.before != zero_block
      and blocks.digest(departure.before) == blocks.digest(arrival.after)
  }
}

spec fn covers(change: Change, address: Int) -> Bool {
  change.start <= address < change.start + change.count
}

spec fn is_covered(changes: [Change], address: Int) -> Bool {
  any change in changes { covers(change, address) }
}

spec fn is_only_moved(changes: [Change], address: Int) -> Bool {
  every change in changes {
    if covers(change, address) { change.action is :move(_) }
  }
}
