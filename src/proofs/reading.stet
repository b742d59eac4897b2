// Why a read gives the bytes that a tree's image has.
part of tree

// The block that's reached by following an address down from a link.
pub spec fn Forest.descent(self, link: Link, level: Level, address: Address) -> Link {
  decreases level

  if level == 0 { return link }
  @descent((@branches.get(link) else empty_branch)[slot_of(address, level)], level - 1, address)
}

// The blocks at the count addresses from start on, taken one at a time.
pub spec fn Forest.listing(self, root: Link, start: Int, count: Int) -> List<Mapping> {
  decreases count

  if count <= 0 or start < 0 or start + count > most_places { return [] }
  block = @descent(root, @height, start + count - 1)
  @listing(root, start, count - 1)
    + if block == hole { [] } else { [Mapping { offset: count - 1, block }] }
}

spec fn Forest.is_subtree(self, root: Link, link: Link, level: Level, origin: Int) -> Bool {
  0 <= origin
    and origin % span(level) == 0
    and origin + span(level) <= most_places
    and every address in origin..origin + span(level) {
      @descent(root, @height, address) == @descent(link, level, address)
    }
}

proof fn slots_cover_range(origin: Int, level: Level, start: Int, end: Int) {
  spec first = slots_within(origin, level, start, end).0
  spec last = slots_within(origin, level, start, end).1

  require level > 0,
    0 <= start < end <= most_places,
    0 <= origin < end,
    start < origin + span(level)

  claim first <= last
    and max(origin + first * span(level - 1), start) == max(origin, start)
    and start < origin + (first + 1) * span(level - 1)
    and origin + last * span(level - 1) < end
    and min(origin + (last + 1) * span(level - 1), end) == min(origin + span(level), end)
}

proof fn Forest.child_is_subtree(
  self,
  root: Link,
  link: Link,
  level: Level,
  origin: Int,
  slot: Int,
) {
  spec child_origin = origin + slot * span(level - 1)

  require level > 0,
    0 <= slot < fanout,
    link < @branches.size,
    @is_subtree(root, link, level, origin)

  claim @is_subtree(root, @branches[link][slot], level - 1, child_origin)

  prove every address in child_origin..child_origin + span(level - 1) {
    slot_of(address, level) == slot
  }
}

proof fn Forest.hole_is_all_holes(self, level: Level, address: Address) {
  claim @descent(hole, level, address) == hole

  if level > 0 { @hole_is_all_holes(level - 1, address) }
}

proof fn Forest.hole_lists_nothing(
  self,
  root: Link,
  level: Level,
  origin: Int,
  start: Int,
  from: Int,
  to: Int,
) {
  require @is_subtree(root, hole, level, origin),
    0 <= start <= from,
    origin <= from <= to <= origin + span(level)
  decreases to - from
  claim @listing(root, start, to - start) == @listing(root, start, from - start)

  if from < to {
    @hole_lists_nothing(root, level, origin, start, from, to - 1)
    @hole_is_all_holes(level, to - 1)
  }
}

proof fn Forest.descent_follows_image(self, tree: Image, level: Level, address: Address) {
  require is_image_of(tree, @branches, @height), level <= @height, address < most_places
  claim @descent(tree.link(level, ancestor(0, address, level)), level, address)
    == tree.link(0, address)

  if level > 0 {
    @descent_follows_image(tree, level - 1, address)
    slots_lead_to(address, level)
  }
}

// Following an address down from a tree's root finds the block that its image has there.
pub proof fn Forest.descent_finds_block(self, position: Int, address: Address) {
  spec tree = @tree_at(position)
  spec block = @descent(@root_of(tree), @height, address)

  require 0 <= position <= @earlier.size, address < @geometry.block_count

  claim block == tree.link(0, address)
    and @blocks.bytes_of(block) == tree.bytes_at(address, @geometry.block_size)
  claim block == hole or @blocks.owners_of(block) > 0

  slots_lead_to(address, @height)
  @descent_follows_image(tree, @height, address)
  mapped_block_is_owned(@blocks, @line(), @unplaced, position, address)
}

// The offset just after the first count mappings.
spec fn end_of(mappings: [Mapping], count: Int) -> Int {
  if mappings.get(count - 1) is some(last) { last.offset + 1 } else { 0 }
}

// Whether a mapping is the first block after the one before it. Past the last, there's none.
spec fn is_next(tree: Image, mappings: [Mapping], start: Int, index: Int, count: Int) -> Bool {
  offset = if mappings.get(index) is some(mapping) { Int(mapping.offset) } else { count }
  end_of(mappings, index) <= offset
    and (every address in start + end_of(mappings, index)..start + offset {
      tree.link(0, address) == hole
    })
    and if mappings.get(index) is some(mapping) {
      offset < count and mapping.block != hole and mapping.block == tree.link(0, start + offset)
    }
}

proof fn Forest.listing_has_all(self, position: Int, start: Int, count: Int) {
  spec tree = @tree_at(position)
  spec mappings = @listing(@root_of(tree), start, count)

  require 0 <= position <= @earlier.size,
    0 <= start,
    0 <= count,
    start + count <= @geometry.block_count
  decreases count

  claim every index in 0..mappings.size + 1 { is_next(tree, mappings, start, index, count) }

  if count == 0 { return }
  @listing_has_all(position, start, count - 1)
  @descent_finds_block(position, start + count - 1)
}

proof fn holes_are_zeros(tree: Image, start: Int, from: Int, to: Int, size: Size) {
  require 0 <= from <= to,
    every address in start + from..start + to { tree.link(0, address) == hole }
  decreases to
  claim from * size <= to * size
  claim tree.bytes(start, to, size)
    == tree.bytes(start, from, size) + repeated_byte(0, to * size - from * size)

  if from < to { holes_are_zeros(tree, start, from, to - 1, size) }
}

proof fn bytes_join(tree: Image, start: Int, first: Int, second: Int, size: Size) {
  require first >= 0, second >= 0
  decreases second
  claim tree.bytes(start, first + second, size)
    == tree.bytes(start, first, size) + tree.bytes(start + first, second, size)

  if second > 0 { bytes_join(tree, start, first, second - 1, size) }
}

proof fn multiples_add_up(one: Int, other: Int, size: Int) {
  require size > 0, one % size == 0, other % size == 0
  claim (one + other) % size == 0 and (one + other) / size == one / size + other / size
  claim -one % size == 0
}

pub proof fn Forest.children_follow_image(self, position: Int, level: Level, index: Int) {
  spec tree = @tree_at(position)

  require 0 <= position <= @earlier.size, 0 < level <= @height, 0 <= index < image.width(level)

  claim 32 * index + 32 <= image.width(level - 1)
  claim every slot in 0..fanout {
    @children_of(tree.link(level, index))[slot] == tree.link(level - 1, 32 * index + slot)
  }

  prove tree == @line()[position]
}

pub proof fn Forest.trees_share(self, position: Int, other: Int) {
  require 0 <= position <= @earlier.size, 0 <= other <= @earlier.size
  claim @tree_at(position).shares_with(@tree_at(other), @height)

  @sharing().has_images()
}

pub proof fn Forest.tree_is_well_formed(self, position: Int) {
  spec tree = @tree_at(position)

  require 0 <= position <= @earlier.size

  claim tree.is_well_formed(@height, @geometry.block_size)
  claim every address in 0..@geometry.block_count { ancestor(0, address, @height) == 0 }

  @trees_share(position, 0)
  prove every address in 0..most_places {
    tree.link(0, address) == hole or tree.block(address) != repeated_byte(0, @geometry.block_size)
  } by {
    mapped_block_is_owned(@blocks, @line(), @unplaced, position, address)
  }
}

spec fn is_low_enough(height: Level, geometry: Geometry) -> Bool {
  opaque

  height <= 1 or geometry.block_count > span(height - 1)
}

// The height of a volume's trees, which is the same at both ends.
pub spec fn height_for(geometry: Geometry) -> Int {
  opaque

  claim 1 <= result <= 12

  1 + [1, 2, 3, 4, 5, 6, 7, 8, 9, 10, 11].count(height => geometry.block_count > 1 << (5 * height))
}

// Whether an image is a whole tree of this volume, and has the snapshot's digest.
pub spec fn is_tree_of(tree: Image, snapshot: Snapshot, name: Str, geometry: Geometry) -> Bool {
  height = height_for(geometry)
  is_named(tree, height, snapshot, name, geometry)
    and tree.is_well_formed(height, geometry.block_size)
    and every address in 0..geometry.block_count { ancestor(0, address, height) == 0 }
}

pub proof fn Forest.named_tree_is_tree_of(self, position: Int, snapshot: Snapshot, name: Str) {
  require 0 <= position <= @earlier.size,
    is_named(@tree_at(position), @height, snapshot, name, @geometry)
  claim is_tree_of(@tree_at(position), snapshot, name, @geometry)

  height_is_fixed(@geometry, @height)
  @tree_is_well_formed(position)
}

proof fn height_is_fixed(geometry: Geometry, height: Level) {
  require height > 0, geometry.block_count <= span(height), is_low_enough(height, geometry)
  claim height == height_for(geometry)
}
