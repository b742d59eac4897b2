// What a comparison of two images comes to.
import ./changes { Action, Change, Edit }
import ./collisions { has_colliding_blocks, has_collision }
import ./diff { Difference, Positions, Walk }
import ./geometry { Geometry }
import ./hashing { is_standard }
import ./image { Image, most_places }
import ./tree { Forest, hole }

// Whether a collision in SHA-256 could mislead this comparison.
pub spec fn may_collide(walk: Walk) -> Bool {
  has_collision(walk.before, walk.after)
    or has_colliding_blocks(walk.before, walk.after)
    or has_colliding_blocks(walk.after, walk.after)
}

// Whether the changes cover just the addresses whose bytes differ, each with the right action.
pub spec fn are_right(found: [Change], walk: Walk, geometry: Geometry) -> Bool {
  opaque

  (every address in 0..geometry.block_count {
    not has_changed(walk, geometry, address) or changes.is_covered(found, address)
  })
    and every change in found {
      every offset in 0..change.count {
        is_right(walk, geometry, change.start + offset, change.action, offset)
      }
    }
}

spec fn has_changed(walk: Walk, geometry: Geometry, address: Int) -> Bool {
  walk.before.bytes_at(address, geometry.block_size)
    != walk.after.bytes_at(address, geometry.block_size)
}

// Whether a run's action is the right one for an address that's at this offset in it.
spec fn is_right(
  walk: Walk,
  geometry: Geometry,
  address: Int,
  action: Action,
  offset: Int,
) -> Bool {
  size = geometry.block_size
  wanted = walk.after.bytes_at(address, size)
  has_changed(walk, geometry, address)
    and (action is :hole) == (wanted == repeated_byte(0, size))
    and match action {
      :hole => true
      :move(source) => walk.before.bytes_at(source + offset, size) == wanted
      :repeat(source) =>
        source + offset < address and walk.after.bytes_at(source + offset, size) == wanted
      // A block is only sent as data if it didn't move, and hasn't been sent already.
      :write => every other in 0..geometry.block_count {
        not has_changed(walk, geometry, other)
          or (walk.before.bytes_at(other, size) != wanted
            and (other >= address or walk.after.bytes_at(other, size) != wanted))
      }
    }
}

pub spec fn plain_changes(walk: Walk) -> List<Change> {
  opaque

  changes.plain_changes(edits_of(walk), walk.found().size)
}

pub spec fn edits_of(walk: Walk) -> List<Edit> {
  walk.found().map(address => Edit {
    address: address.clamp(0, most_places),
    before: digest_at(walk.before, address),
    after: digest_at(walk.after, address),
  })
}

spec fn digest_at(tree: Image, address: Int) -> List<u8>? {
  if tree.link(0, address) == hole { none } else { some(tree.digest(0, address)) }
}

pub proof fn stored_edits_are_fresh(
  forest: Forest,
  positions: Positions,
  differences: [Difference],
) {
  spec walk = diff.walk_of(forest, positions)

  require diff.are_kept(forest, positions),
    not is_standard() or walk.has_pairs(differences, 0, walk.found())

  claim if is_standard() {
    plain_changes(walk)
      == changes.plain_changes(changes.edits_of(forest.blocks, differences), differences.size)
  }

  if not is_standard() { return }
  (stored, fresh) = (changes.edits_of(forest.blocks, differences), edits_of(walk))
  prove every at in 0..differences.size { stored[at] == fresh[at] } by {
    if differences[at].before != hole {
      forest.kept_digest_is_fresh(positions.before, 0, walk.found()[at])
    }

    if differences[at].after != hole {
      forest.kept_digest_is_fresh(positions.after, 0, walk.found()[at])
    }
  }
}

// Whether the edits are those of just the addresses whose bytes differ.
spec fn lists_differences(edits: [Edit], walk: Walk, geometry: Geometry) -> Bool {
  (every each in edits {
    each.address < most_places
      and has_changed(walk, geometry, each.address)
      and each.before == digest_at(walk.before, each.address)
      and each.after == digest_at(walk.after, each.address)
  })
    and every address in 0..geometry.block_count {
      not has_changed(walk, geometry, address) or any each in edits { each.address == address }
    }
}

proof fn edits_are_differences(walk: Walk, geometry: Geometry) {
  require walk.is_fair(geometry.block_size),
    every address in 0..geometry.block_count { image.ancestor(0, address, walk.height) == 0 }
  claim lists_differences(edits_of(walk), walk, geometry) and changes.are_in_order(edits_of(walk))

  (edits, found) = (edits_of(walk), walk.found())
  walk.finds_only_differences(geometry.block_size)
  prove every address in 0..geometry.block_count {
    not has_changed(walk, geometry, address) or any each in edits { each.address == address }
  } by {
    walk.finds_difference(geometry.block_size, address)
  }
}

proof fn right_digests_are_right_bytes(
  walk: Walk,
  geometry: Geometry,
  edits: [Edit],
  at: Int,
  action: Action,
  offset: Int,
) {
  spec size = geometry.block_size

  require walk.before.is_well_formed(walk.height, size),
    walk.after.is_well_formed(walk.height, size),
    not may_collide(walk)
  require lists_differences(edits, walk, geometry),
    0 <= at < edits.size,
    changes.is_right(edits, edits[at], action, offset)

  claim is_right(walk, geometry, edits[at].address, action, offset)

  if action is :hole { return }

  // Matching went by digest, and with no collision, the same digest means the same bytes.
  if action is :move(source) {
    collisions.same_digest_is_same_block(
      walk.before,
      walk.after,
      source + offset,
      edits[at].address,
    )
  } else if action is :repeat(source) {
    collisions.same_digest_is_same_block(walk.after, walk.after, source + offset, edits[at].address)
  }
}

pub proof fn plain_changes_are_right(forest: Forest, positions: Positions) {
  spec walk = diff.walk_of(forest, positions)

  require diff.are_kept(forest, positions)

  claim may_collide(walk) or are_right(plain_changes(walk), walk, forest.geometry)

  if may_collide(walk) { return }
  (geometry, edits, found) = (forest.geometry, edits_of(walk), plain_changes(walk))
  forest.tree_is_well_formed(positions.before)
  forest.tree_is_well_formed(positions.after)
  prove walk.is_fair(geometry.block_size) by {
    forest.trees_share(positions.before, positions.after)
  }

  edits_are_differences(walk, geometry)
  changes.plain_changes_are_right(edits, edits.size)
  prove every change in found {
    every offset in 0..change.count {
      is_right(walk, geometry, change.start + offset, change.action, offset)
    }
  } by {
    prove every at, arrival in edits {
      if changes.is_right(edits, arrival, change.action, offset) {
        is_right(walk, geometry, arrival.address, change.action, offset)
      }
    } by {
      right_digests_are_right_bytes(walk, geometry, edits, at, change.action, offset)
    }
  }
}
