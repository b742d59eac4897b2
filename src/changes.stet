// Turns the differences between two trees into runs of writes, holes and references.
import ./diff { Difference }
import ./geometry { Address, BlockCount }
import ./pool { Digest, Pool, zero_block }

// Where the receiver gets a run's blocks.
pub type Action =
  | write            // They cross the link.
  | hole             // They're zeros.
  | move(Address)    // They're at this address in the base.
  | repeat(Address)  // They were written at this address, earlier in the same stream.

pub data Change { start: Address, count: BlockCount, action: Action }

// The address just after the run.
pub fn Change.end(self) -> Int { @start + @count }

// Takes differences in order of address, and returns changes in that order.
//
// A block that moved has left its old address, so that address is one of the differences too, and
// no shared branch has to be searched for it. Blocks are matched by digest, which also finds those
// that a file system moved by reading and rewriting them.
pub fn from_differences(blocks: Pool, differences: [Difference]) -> List<Change> {
  var references = departures(blocks, differences), changes = List<Change>()
  for difference in differences {
    action = action_for(blocks, difference, edit references)
    append(edit changes, difference.address, action)
  }

  changes
}

// Returns a reference to each block of the base that's no longer where it was.
fn departures(blocks: Pool, differences: [Difference]) -> Map<Digest, Action> {
  var references = Map<Digest, Action>()
  for difference in differences {
    if difference.before == zero_block { continue }
    _ = references.get_or_insert(blocks.digest(difference.before), :move(difference.address))
  }

  references
}

// A block is only written if there's no reference to it, and from then on there is one.
fn action_for(
  blocks: Pool,
  difference: Difference,
  edit references: Map<Digest, Action>,
) -> Action {
  if difference.after == zero_block { return :hole }
  digest = blocks.digest(difference.after)
  if references.get(digest) is some(reference) { return reference }
  references[digest] = :repeat(difference.address)
  :write
}

fn append(edit changes: List<Change>, address: Address, action: Action) {
  if edit changes.last() is some(run) and run.is_continued_by(address, action) {
    run.count += 1
    return
  }

  changes.push(Change { start: address, count: 1, action })
}

fn Change.is_continued_by(self, address: Address, action: Action) -> Bool {
  if address != @end() { return false }
  match @action {
    :write => action is :write
    :hole => action is :hole
    :move(source) => action is :move(next) and next == source + @count
    :repeat(source) => action is :repeat(next) and next == source + @count
  }
}
