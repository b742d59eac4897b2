// What digests say about bytes. Nobody can prove that SHA-256 has no collision, since it has many,
// so a proof that goes from digests to bytes supposes that these two trees don't happen to hold
// one.
import sha256
import ./image { Image, ancestor, most_places }
import ./tree { hole }

// Whether two trees have the same digest at some place, for different messages or for a hole and a
// message.
pub spec fn has_collision(one: Image, other: Image) -> Bool {
  opaque

  any level in 0..=12 {
    any index in 0..most_places { collides_at(one, other, level, index) }
  }
}

spec fn collides_at(one: Image, other: Image, level: Int, index: Int) -> Bool {
  (is_hole, is_other_hole) = (one.link(level, index) == hole, other.link(level, index) == hole)
  one.digest(level, index) == other.digest(level, index)
    and (is_hole != is_other_hole
      or (not is_hole and one.message(level, index) != other.message(level, index)))
}

// Whether a block of one tree has the same digest as a different block anywhere in another.
pub spec fn has_colliding_blocks(one: Image, other: Image) -> Bool {
  opaque

  any here in 0..most_places {
    any there in 0..most_places { blocks_collide(one, other, here, there) }
  }
}

spec fn blocks_collide(one: Image, other: Image, here: Int, there: Int) -> Bool {
  one.link(0, here) != hole
    and other.link(0, there) != hole
    and one.block(here) != other.block(there)
    and sha256.sha256_of(one.block(here)) == sha256.sha256_of(other.block(there))
}

pub proof fn same_digest_is_same_block(one: Image, other: Image, here: Int, there: Int) {
  require not has_colliding_blocks(one, other),
    one.link(0, here) != hole,
    other.link(0, there) != hole
  claim (one.digest(0, here) == other.digest(0, there)) == (one.block(here) == other.block(there))
}

// A byte that differs makes every digest above it differ.
pub proof fn difference_reaches_digests(
  one: Image,
  other: Image,
  height: Int,
  size: Size,
  address: Int,
  level: Int,
) {
  spec index = ancestor(0, address, level)

  require one.is_well_formed(height, size),
    other.is_well_formed(height, size),
    not has_collision(one, other)
  require 0 <= level <= height <= 12,
    0 <= address < most_places,
    one.bytes_at(address, size) != other.bytes_at(address, size)
  decreases level

  claim one.digest(level, index) != other.digest(level, index)

  if level > 0 {
    difference_reaches_digests(one, other, height, size, address, level - 1)
    image.ancestors_parent(0, address, level)
    if one.message(level, index) == other.message(level, index) {
      same_entries_are_same_digests(one, other, level - 1, 32 * index, 32)
    }
  }
}

proof fn same_entries_are_same_digests(
  one: Image,
  other: Image,
  level: Int,
  start: Int,
  count: Int,
) {
  require level >= 0,
    0 <= count <= 32,
    one.entries(level, start, count) == other.entries(level, start, count)
  claim every index in start..start + count {
    one.digest(level, index) == other.digest(level, index)
  }

  if count == 0 { return }

  // Entries are all one size and begin with their slot, so the last one says whether the last slot
  // is a hole.
  one.one_more_entry(level, start, count)
  other.one_more_entry(level, start, count)
  last_slot_is_in_range(one, level, start, count - 1)
  same_entries_are_same_digests(one, other, level, start, count - 1)
}

proof fn last_slot_is_in_range(tree: Image, level: Int, start: Int, count: Int) {
  spec entries = tree.entries(level, start, count)

  require level >= 0, 0 <= count <= 32

  claim entries.size == 0 or (entries.size >= 33 and entries[entries.size - 33] < count)

  if count > 0 { last_slot_is_in_range(tree, level, start, count - 1) }
}

// Two trees with the same digest have the same bytes, wherever each of them is stored.
pub proof fn same_digest_is_same_bytes(
  one: Image,
  other: Image,
  height: Int,
  size: Size,
  start: Int,
  count: Int,
) {
  require one.is_well_formed(height, size),
    other.is_well_formed(height, size),
    not has_collision(one, other)
  require 0 <= height <= 12,
    one.digest(height, 0) == other.digest(height, 0),
    0 <= start,
    start + count <= most_places
  require every address in start..start + count { ancestor(0, address, height) == 0 }
  decreases count
  claim one.bytes(start, count, size) == other.bytes(start, count, size)

  if count <= 0 { return }
  same_digest_is_same_bytes(one, other, height, size, start, count - 1)
  last = start + count - 1
  if one.bytes_at(last, size) != other.bytes_at(last, size) {
    difference_reaches_digests(one, other, height, size, last, height)
  }
}
