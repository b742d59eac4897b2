// Turns the differences between two trees into runs of writes, holes and references.
part proofs/changes

import ./diff { Difference }
import ./geometry { Address, BlockCount, max_block_count }
import ./hashing { Digest }
import ./pool { Pool, zero_block }
import ./references { References }

// Where the receiver gets a run's blocks.
pub type Action =
  | write            // They cross the link.
  | hole             // They're zeros.
  | move(Address)    // They're at this address in the base.
  | repeat(Address)  // They were written at this address, earlier in the same stream.

pub data Change { start: Address, count: BlockCount, action: Action }

// The address just after the run.
pub fn Change.end(self) -> Int { @start + @count }

// The changes, and how many slots of References it took to find them.
pub data Matching { changes: List<Change>, probes: Int }

// Takes differences in order of address, and returns changes in that order.
//
// A block that moved has left its old address, so that address is one of the differences too, and
// no shared branch has to be searched for it. Blocks are matched by digest, which also finds those
// that a file system moved by reading and rewriting them. The seed is for References.
pub fn from_differences(blocks: Pool, differences: [Difference], seed: u64) -> Matching {
  spec edits = edits_of(blocks, differences)

  require every i in 1..differences.size { differences[i - 1].address < differences[i].address }

  // No difference is left out, and a block that moved is only ever sent as a reference.
  claim every difference in differences { is_covered(result.changes, difference.address) }
  claim every difference in differences {
    if has_moved(blocks, differences, difference) {
      is_only_moved(result.changes, difference.address)
    }
  }

  // Only differences are covered, and each reference names a block with the right digest.
  claim are_right(edits, result.changes)

  // Nothing but the addresses and the digests has a say in the changes.
  claim result.changes == plain_changes(edits, edits.size)

  var references = References.new(differences, seed), changes = List<Change>()
  for index, difference in differences {
    invariant references.is_for(blocks, differences)
    invariant every digest: Digest {
      references.reference(differences, digest) == departure(edits, digest, index)
    }

    if difference.before == zero_block { continue }
    _ = references.find_or_add(blocks, differences, index, :before)
  }

  for index, difference in differences {
    invariant references.is_for(blocks, differences)
    invariant every digest: Digest {
      references.reference(differences, digest) == reference(edits, digest, index)
    }

    invariant changes == plain_changes(edits, index)

    // A block is only written if there's no reference to it, and from then on there is one.
    action: Action = if difference.after == zero_block {
      :hole
    } else {
      references.find_or_add(blocks, differences, index, :after) else :write
    }

    prove action == action_for(edits, index)
    append(edit changes, difference.address, action)
  }

  proof edits_are_in_order(blocks, differences)
  proof plain_changes_are_right(edits, edits.size)
  proof moved_blocks_are_references(blocks, differences, changes)
  Matching { changes, probes: references.probes }
}

fn append(edit changes: List<Change>, address: Address, action: Action) {
  claim changes == appended(old changes, address, action)

  if edit changes.last() is some(run) and run.is_continued_by(address, action) {
    run.count += 1
    return
  }

  changes.push(Change { start: address, count: 1, action })
}

fn Change.is_continued_by(self, address: Address, action: Action) -> Bool {
  if address != @end() { return false }
  match @action {
    :write => action is :write
    :hole => action is :hole
    :move(source) => action is :move(next) and next == source + @count
    :repeat(source) => action is :repeat(next) and next == source + @count
  }
}

// Whether the block that's now at this address is one that left some address of the base.
spec fn has_moved(blocks: Pool, differences: [Difference], arrival: Difference) -> Bool {
  arrival.after != zero_block and any other in differences {
    digest_of(blocks, other.before) == digest_of(blocks, arrival.after)
  }
}

pub spec fn covers(change: Change, address: Int) -> Bool {
  change.start <= address < change.start + change.count
}

pub spec fn is_covered(changes: [Change], address: Int) -> Bool {
  any change in changes { covers(change, address) }
}

spec fn is_only_moved(changes: [Change], address: Int) -> Bool {
  every change in changes {
    if covers(change, address) { change.action is :move(_) }
  }
}

// A difference, with digests in place of physical addresses. A hole has none.
pub spec data Edit { address: Address, before: List<u8>?, after: List<u8>? }

pub spec fn edits_of(blocks: Pool, differences: [Difference]) -> List<Edit> {
  differences.map(each => Edit {
    address: each.address,
    before: digest_of(blocks, each.before),
    after: digest_of(blocks, each.after),
  })
}

pub spec fn digest_of(blocks: Pool, block: u32) -> List<u8>? {
  if block == zero_block { none } else { some(blocks.digests.get(block) else pool.hole_digest) }
}

// Each address that a change covers is that of an edit, and gets the block that arrived there.
pub spec fn are_right(edits: [Edit], changes: [Change]) -> Bool {
  every change in changes {
    every offset in 0..change.count {
      any arrival in edits {
        arrival.address == change.start + offset and is_right(edits, arrival, change.action, offset)
      }
    }
  }
}

// Whether a run's action is the right one for the edit at this offset in it.
pub spec fn is_right(edits: [Edit], arrival: Edit, action: Action, offset: Int) -> Bool {
  digest = arrival.after else return action is :hole
  has_left = any other in edits { other.before == digest }
  match action {
    :hole => false
    :write => not has_left
      and every other in edits { other.address >= arrival.address or other.after != digest }
    :move(source) => any other in edits {
      other.address == source + offset and other.before == digest
    }
    :repeat(source) => not has_left
      and source + offset < arrival.address
      and any other in edits { other.address == source + offset and other.after == digest }
  }
}

pub spec fn are_in_order(edits: [Edit]) -> Bool {
  every j in 0..edits.size {
    every i in 0..j { edits[i].address < edits[j].address }
  }
}
