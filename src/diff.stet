// Walks two sealed trees together, and finds the addresses at which their bytes differ.
part proofs/diff

import ./collisions
import ./geometry { Address }
import ./hashing { is_standard }
import ./image { Image }
import ./pool { PhysicalAddress }
import ./tree { Forest, Level, Link, differing_slots, fanout, hole, span, take_lowest }

pub data Difference { address: Address, before: PhysicalAddress, after: PhysicalAddress }

// The differences are in order of address. branches_opened counts the pairs of branches that the
// walk looked inside, and so measures its work.
pub data Diff { differences: List<Difference> = [], branches_opened: Int = 0 }

// For proofs: where two kept trees are in their forest's line.
pub data Positions { before: Int, after: Int }

// How many pairs ahead the walk asks for what it's about to read.
const lookahead = 16

// The walk goes a level at a time, so that it knows which branches and digests it will need next.
// Above level 0, a Difference is a pair of branches, and the address at which they begin.
pub fn diff(forest: Forest, before: Link, after: Link, positions: ProofOnly<Positions>) -> Diff {
  spec walk = walk_of(forest, positions)

  proved require are_kept(forest, positions)
  proved require before == forest.root_of(walk.before) and after == forest.root_of(walk.after)

  // The result depends only on the two trees' images.
  claim if is_standard() {
    walk.has_pairs(result.differences, 0, walk.found())
      and result.branches_opened == walk.opened_above(0)
  }

  var pairs: List<Difference> = [Difference { address: 0, before, after }], branches_opened = 0
  for lower in reverse 0..forest.height {
    invariant if is_standard() {
      walk.has_pairs(pairs, lower, walk.visits(lower))
        and branches_opened == walk.opened_above(lower)
    }

    level: Level = lower + 1
    spec visits = walk.visits(level)
    var below = List<Difference>()
    for index, pair in pairs {
      invariant if is_standard() {
        walk.has_pairs(below, lower, walk.children(level, visits, index))
          and branches_opened
            == walk.opened_above(level) + walk.differing(level, visits, index).size
      }

      if pairs.get(index + lookahead) is some(later) {
        forest.prefetch(later.before, level)
        forest.prefetch(later.after, level)
      }

      spec place = visits.get(index) else 0
      proof digests_tell(forest, positions, pair, level, place)
      if not differs(forest, pair, level) { continue }
      branches_opened += 1
      spec was_below = below
      descend(forest, pair, level, edit below)
      proof descent_lists_children(forest, positions, pair, level, visits, index, was_below, below)
    }

    pairs = below
  }

  spec leaves = pairs
  var kept = 0
  for index in 0..pairs.size {
    invariant 0 <= kept <= index
      and pairs.size == leaves.size
      and every rest in index..pairs.size { pairs[rest] == leaves[rest] }
    invariant if is_standard() {
      walk.has_pairs(pairs[..kept], 0, walk.differing(0, walk.visits(0), index))
    }

    if pairs.get(index + lookahead) is some(later) {
      forest.prefetch(later.before, 0)
      forest.prefetch(later.after, 0)
    }

    if not differs(forest, pairs[index], 0) { continue }
    pairs[kept] = pairs[index]
    kept += 1
  }

  pairs.truncate(kept)
  Diff { differences: pairs, branches_opened }
}

inline fn differs(forest: Forest, pair: Difference, level: Level) -> Bool {
  claim result == seems_to_differ(forest, pair, level)

  if pair.before == pair.after { return false }
  if pair.before == hole or pair.after == hole { return true }

  // Edits that were undone leave two separate links with the same bytes below them.
  forest.digest(pair.before, level) != forest.digest(pair.after, level)
}

// Adds the pairs of children that two branches don't share.
fn descend(forest: Forest, pair: Difference, level: Level, edit below: List<Difference>) {
  require level > 0

  // A shared branch is never descended.
  proved require pair.before != pair.after
  claim below == old below + unshared_pairs(forest, pair, level, fanout)

  (left, right) = (forest.children(pair.before), forest.children(pair.after))
  var slots = differing_slots(left, right)
  spec var done = 0
  while slots != 0 {
    invariant 0 <= done <= fanout and below == old below + unshared_pairs(forest, pair, level, done)
    invariant every slot in 0..fanout {
      has_bit32(slots, slot) == (slot >= done and left[slot] != right[slot])
    }

    slot = take_lowest(edit slots)
    proof shared_slots_add_nothing(forest, pair, level, done, slot)
    spec done = slot + 1
    address = pair.address + slot * span(level - 1)
    below.push(Difference { address, before: left[slot], after: right[slot] })
  }

  proof shared_slots_add_nothing(forest, pair, level, done, fanout)
}
