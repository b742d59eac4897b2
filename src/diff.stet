// Walks two sealed trees together, and finds the addresses at which their bytes differ.
import ./geometry { Address }
import ./pool { PhysicalAddress }
import ./tree { Forest, Level, Link, differing_slots, hole, span }

pub data Difference { address: Address, before: PhysicalAddress, after: PhysicalAddress }

// The differences are in order of address. branches_opened counts the pairs of branches that the
// walk looked inside, and so measures its work.
pub data Diff { differences: List<Difference> = [], branches_opened: Int = 0 }

// How many pairs ahead the walk asks for what it's about to read.
const lookahead = 16

// The walk goes a level at a time, so that it knows which branches and digests it will need next.
// Above level 0, a Difference is a pair of branches, and the address at which they begin.
pub fn diff(forest: Forest, before: Link, after: Link) -> Diff {
  var pairs: List<Difference> = [Difference { address: 0, before, after }], branches_opened = 0
  for level in reverse 1..=forest.height {
    var below = List<Difference>()
    for index, pair in pairs {
      if pairs.get(index + lookahead) is some(later) {
        forest.prefetch(later.before, level)
        forest.prefetch(later.after, level)
      }

      if not differs(forest, pair, level) { continue }
      branches_opened += 1
      descend(forest, pair, level, edit below)
    }

    pairs = below
  }

  var kept = 0
  for index in 0..pairs.size {
    if pairs.get(index + lookahead) is some(later) {
      forest.prefetch(later.before, 0)
      forest.prefetch(later.after, 0)
    }

    if not differs(forest, pairs[index], 0) { continue }
    pairs[kept] = pairs[index]
    kept += 1
  }

  pairs.truncate(kept)
  Diff { differences: pairs, branches_opened }
}

inline fn differs(forest: Forest, pair: Difference, level: Level) -> Bool {
  if pair.before == pair.after { return false }
  if pair.before == hole or pair.after == hole { return true }

  // Edits that were undone leave two separate links with the same bytes below them.
  forest.digest(pair.before, level) != forest.digest(pair.after, level)
}

// Adds the pairs of children that two branches don't share.
fn descend(forest: Forest, pair: Difference, level: Level, edit below: List<Difference>) {
  require level > 0

  // A shared branch is never descended.
  proved require pair.before != pair.after

  (left, right) = (forest.children(pair.before), forest.children(pair.after))
  var slots = differing_slots(left, right)
  while slots != 0 {
    slot = slots.trailing_zeros()
    slots &= slots - 1
    address = pair.address + slot * span(level - 1)
    below.push(Difference { address, before: left[slot], after: right[slot] })
  }
}
