// Walks two sealed trees together, and finds the addresses at which their bytes differ.
import ./geometry { Address }
import ./pool { PhysicalAddress }
import ./tree { Forest, Level, Link, fanout, span }

pub data Difference { address: Address, before: PhysicalAddress, after: PhysicalAddress }

// The differences are in order of address. branches_opened counts the pairs of branches that the
// walk looked inside, and so measures its work.
pub data Diff { differences: List<Difference> = [], branches_opened: Int = 0 }

pub fn diff(forest: Forest, before: Link, after: Link) -> Diff {
  var found = Diff {}
  found.visit(forest, before, after, forest.height, 0)
  found
}

fn Diff.visit(edit self, forest: Forest, before: Link, after: Link, level: Level, origin: Int) {
  decreases 2 * level + 1

  if before == after { return }

  // Edits that were undone leave two separate links with the same bytes below them.
  if forest.digest(before, level) == forest.digest(after, level) { return }

  if level == 0 {
    @differences.push(Difference { address: origin, before, after })
  } else {
    @descend(forest, before, after, level, origin)
  }
}

fn Diff.descend(edit self, forest: Forest, before: Link, after: Link, level: Level, origin: Int) {
  require level > 0
  decreases 2 * level

  // A shared branch is never descended.
  proved require before != after

  @branches_opened += 1
  (left, right) = (forest.children(before), forest.children(after))
  for slot in 0..fanout {
    @visit(forest, left[slot], right[slot], level - 1, origin + slot * span(level - 1))
  }
}
