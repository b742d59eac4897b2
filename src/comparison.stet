// What a comparison of two images comes to.
import ./changes { Change, Edit }
import ./diff { Difference, Positions, Walk }
import ./hashing { is_standard }
import ./image { Image, most_places }
import ./tree { Forest, hole }

pub spec fn plain_changes(walk: Walk) -> List<Change> {
  opaque

  changes.plain_changes(edits_of(walk), walk.found().size)
}

pub spec fn edits_of(walk: Walk) -> List<Edit> {
  walk.found().map(address => Edit {
    address: address.clamp(0, most_places),
    before: digest_at(walk.before, address),
    after: digest_at(walk.after, address),
  })
}

spec fn digest_at(tree: Image, address: Int) -> List<u8>? {
  if tree.link(0, address) == hole { none } else { some(tree.digest(0, address)) }
}

pub proof fn stored_edits_are_fresh(
  forest: Forest,
  positions: Positions,
  differences: [Difference],
) {
  spec walk = diff.walk_of(forest, positions)

  require diff.are_kept(forest, positions),
    not is_standard() or walk.has_pairs(differences, 0, walk.found())

  claim if is_standard() {
    plain_changes(walk)
      == changes.plain_changes(changes.edits_of(forest.blocks, differences), differences.size)
  }

  if not is_standard() { return }
  (stored, fresh) = (changes.edits_of(forest.blocks, differences), edits_of(walk))
  prove every at in 0..differences.size { stored[at] == fresh[at] } by {
    prove walk.is_pair(differences[at], 0, walk.found()[at])
    if differences[at].before != hole {
      forest.kept_digest_is_fresh(positions.before, 0, walk.found()[at])
    }

    if differences[at].after != hole {
      forest.kept_digest_is_fresh(positions.after, 0, walk.found()[at])
    }
  }

  prove stored == fresh
  unfold plain_changes(walk)
}
