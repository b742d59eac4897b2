// Why a block has an owner for just as long as some tree has it, and so keeps its bytes.
part of tree

spec fn is_owned(blocks: Pool, line: [Image], unplaced: [PhysicalAddress]) -> Bool {
  opaque

  line.first() == image.blank()
    and (every tree in line { has_bytes(tree, blocks) })
    and (every position in 0..line.size - 1 { is_hashed(line[position], blocks) })
    and every block: PhysicalAddress {
      block == hole
        or blocks.owners_of(block) == series(line, line.size, block) + unplaced.count_of(block)
    }
}

spec fn has_bytes(tree: Image, blocks: Pool) -> Bool {
  opaque

  every address in 0..most_places {
    tree.link(0, address) == hole or blocks.bytes_of(tree.link(0, address)) == tree.block(address)
  }
}

spec fn is_hashed(tree: Image, blocks: Pool) -> Bool {
  opaque

  every address in 0..most_places {
    tree.link(0, address) == hole or blocks.is_hashed(tree.link(0, address))
  }
}

// How many unbroken series of the first count trees have a block at one address.
spec fn series(line: [Image], count: Int, block: Link) -> Int {
  claim result >= 0

  if not (2 <= count <= line.size) { return 0 }
  series(line, count - 1, block) + arrivals(line[count - 2], line[count - 1], block, most_places)
}

// At how many addresses before end one tree has a block and the tree before it doesn't.
spec fn arrivals(before: Image, after: Image, block: Link, end: Int) -> Int {
  opaque

  decreases end
  claim result >= 0

  if end <= 0 { return 0 }
  arrivals(before, after, block, end - 1) + Int(arrives(before, after, block, end - 1))
}

spec fn arrives(before: Image, after: Image, block: Link, address: Int) -> Bool {
  after.link(0, address) == block and before.link(0, address) != block
}

// How many fewer series there are without the tree, at the addresses before a place.
spec fn Neighbors.lost(self, block: Link, level: Int, index: Int) -> Int {
  end = image.origin_of(level, index)
  arrivals(@previous, @tree, block, end)
    + arrivals(@tree, @next, block, end)
    - arrivals(@previous, @next, block, end)
}

// ## Counting

proof fn one_more_address(before: Image, after: Image, block: Link, address: Int) {
  require address >= 0
  claim arrivals(before, after, block, address + 1)
    == arrivals(before, after, block, address) + Int(arrives(before, after, block, address))
  claim arrivals(before, after, block, 0) == 0
}

proof fn arrivals_in(before: Image, after: Image, block: Link, from: Int, to: Int) {
  require 0 <= from <= to
  decreases to
  claim arrivals(before, after, block, 0) == 0
  claim arrivals(before, after, block, to) >= arrivals(before, after, block, from)
  claim (arrivals(before, after, block, to) > arrivals(before, after, block, from))
    == any address in from..to { arrives(before, after, block, address) }

  if from < to { arrivals_in(before, after, block, from, to - 1) }
}

proof fn same_blocks_arrive(base: Image, was: Image, now: Image, block: Link, from: Int, to: Int) {
  require 0 <= from <= to,
    every address in from..to { now.link(0, address) == was.link(0, address) }
  decreases to
  claim arrivals(base, now, block, 0) == 0 and arrivals(base, was, block, 0) == 0
  claim arrivals(base, now, block, to) - arrivals(base, was, block, to)
    == arrivals(base, now, block, from) - arrivals(base, was, block, from)

  if from < to { same_blocks_arrive(base, was, now, block, from, to - 1) }
}

proof fn same_trees_same_series(one: [Image], other: [Image], count: Int, block: Link) {
  require count <= one.size,
    count <= other.size,
    every position in 0..count { one[position] == other[position] }
  claim series(one, count, block) == series(other, count, block)

  if count >= 2 { same_trees_same_series(one, other, count - 1, block) }
}

proof fn series_without(line: [Image], position: Int, count: Int, block: Link) {
  require 0 < position, position + 2 <= count <= line.size
  claim series(line.without(position), count - 1, block)
    == series(line, count, block) - neighbors_at(line, position).lost(block, 0, most_places)

  if count > position + 2 {
    series_without(line, position, count - 1, block)
  } else {
    same_trees_same_series(line.without(position), line, position, block)
  }
}

spec fn has_block(tree: Image, block: Link) -> Bool {
  any address in 0..most_places { tree.link(0, address) == block }
}

proof fn series_is_use(line: [Image], count: Int, block: Link) {
  require 0 < count <= line.size, line[0] == image.blank(), block != hole
  claim (series(line, count, block) > 0)
    == any position in 0..count { has_block(line[position], block) }

  if count >= 2 { series_is_use(line, count - 1, block) }
}

proof fn mapped_block_is_owned(
  blocks: Pool,
  line: [Image],
  unplaced: [PhysicalAddress],
  position: Int,
  address: Int,
) {
  spec block = line[position].link(0, address)

  require is_owned(blocks, line, unplaced), 0 <= position < line.size

  claim block == hole
    or (blocks.owners_of(block) > 0 and blocks.bytes_of(block) == line[position].block(address))

  if block != hole { series_is_use(line, line.size, block) }
}

// ## Changing the pool

spec fn blocks_of(mappings: [Mapping]) -> List<PhysicalAddress> {
  mappings.flat_map(mapping => if mapping.block == hole { [] } else { [mapping.block] })
}

proof fn owned_blocks_are_kept(
  before: Pool,
  after: Pool,
  line: [Image],
  unplaced: [PhysicalAddress],
  now_unplaced: [PhysicalAddress],
) {
  require is_owned(before, line, unplaced), after.keeps_blocks(before)
  require every block: PhysicalAddress {
    block == hole
      or after.owners_of(block) - now_unplaced.count_of(block)
        == before.owners_of(block) - unplaced.count_of(block)
  }

  claim is_owned(after, line, now_unplaced)

  prove every position in 0..line.size { has_bytes(line[position], after) } by {
    prove every address in 0..most_places {
      line[position].link(0, address) == hole
        or after.bytes_of(line[position].link(0, address)) == line[position].block(address)
    } by {
      mapped_block_is_owned(before, line, unplaced, position, address)
    }
  }
}

proof fn counts_leave_bytes(before: Pool, after: Pool, line: [Image], unplaced: [PhysicalAddress]) {
  require is_owned(before, line, unplaced), after.has_same_blocks(before)
  claim every tree in line { has_bytes(tree, after) }
  claim every position in 0..line.size - 1 { is_hashed(line[position], after) }

  unfold is_owned(before, line, unplaced)
}

// ## Changing the working tree

proof fn editing_keeps_owners(
  before: Pool,
  after: Pool,
  earlier: [Image],
  was: Image,
  now: Image,
  unplaced: [PhysicalAddress],
  now_unplaced: [PhysicalAddress],
) {
  spec base = earlier[earlier.size - 1]

  require earlier.size > 0,
    is_owned(before, earlier + [was], unplaced),
    after.has_same_blocks(before)
  require every address in 0..most_places {
    now.link(0, address) == hole
      or (now.link(0, address) == was.link(0, address) and now.block(address) == was.block(address))
      or now.block(address) == after.bytes_of(now.link(0, address))
  }

  require every block: PhysicalAddress {
    block == hole
      or after.owners_of(block)
          - now_unplaced.count_of(block)
          - arrivals(base, now, block, most_places)
        == before.owners_of(block)
          - unplaced.count_of(block)
          - arrivals(base, was, block, most_places)
  }

  claim is_owned(after, earlier + [now], now_unplaced)

  counts_leave_bytes(before, after, earlier + [was], unplaced)
}

proof fn copying_keeps_owners(
  blocks: Pool,
  earlier: [Image],
  was: Image,
  unplaced: [PhysicalAddress],
  place: Place,
  link: Link,
) {
  spec now = was.with_link(place, link)

  require earlier.size > 0, is_owned(blocks, earlier + [was], unplaced), place.level > 0

  claim is_owned(blocks, earlier + [now], unplaced)

  editing_keeps_owners(blocks, blocks, earlier, was, now, unplaced, unplaced)
}

proof fn placing_keeps_owners(
  before: Pool,
  after: Pool,
  earlier: [Image],
  was: Image,
  unplaced: [PhysicalAddress],
  address: Address,
  placed: Link,
) {
  spec base = earlier[earlier.size - 1]
  spec now = was.with_link(Place { level: 0, index: address }, placed)
    .with_bytes(address, after.bytes_of(placed))

  require earlier.size > 0,
    is_owned(before, earlier + [was], unplaced),
    after.has_same_blocks(before),
    address < most_places
  require placed == hole or unplaced.first() == placed
  require every block: PhysicalAddress {
    block == hole
      or after.owners_of(block)
        == before.owners_of(block)
          - Int(arrives(base, was, block, address))
          - Int(block == placed and placed == base.link(0, address))
  }

  claim is_owned(after, earlier + [now], if placed == hole { unplaced } else { unplaced[1..] })

  now_unplaced = if placed == hole { unplaced } else { unplaced[1..] }
  prove every block: PhysicalAddress {
    block == hole
      or after.owners_of(block)
          - now_unplaced.count_of(block)
          - arrivals(base, now, block, most_places)
        == before.owners_of(block)
          - unplaced.count_of(block)
          - arrivals(base, was, block, most_places)
  } by {
    same_blocks_arrive(base, was, now, block, address + 1, most_places)
  }

  editing_keeps_owners(before, after, earlier, was, now, unplaced, now_unplaced)
}

// ## Discarding

// Whether the blocks have lost the owners that a tree had in a run of places at one level.
spec fn Neighbors.has_released(
  self,
  before: Pool,
  after: Pool,
  level: Int,
  start: Int,
  end: Int,
) -> Bool {
  after.has_same_blocks(before) and every block: PhysicalAddress {
    block == hole
      or after.owners_of(block) + @lost(block, level, end)
        == before.owners_of(block) + @lost(block, level, start)
  }
}

proof fn Neighbors.one_place_loses(self, address: Int) {
  require address >= 0
  claim every block: PhysicalAddress {
    @lost(block, 0, address + 1) - @lost(block, 0, address)
      == if @is_shared(0, address) {
        0
      } else {
        Int(@tree.link(0, address) == block)
          + Int(@next.link(0, address) == block and @previous.link(0, address) == block)
      }
  }
}

proof fn Neighbors.shared_places_lose_nothing(
  self,
  branches: [Branch],
  height: Int,
  level: Int,
  from: Int,
  to: Int,
) {
  require @are_images_of(branches, height),
    0 <= level <= height,
    0 <= from <= to <= image.width(level)
  require every index in from..to { @is_shared(level, index) }
  claim every block: PhysicalAddress { @lost(block, level, to) == @lost(block, level, from) }

  image.origins_are_in_order(level, from, to)
  (start, end) = (image.origin_of(level, from), image.origin_of(level, to))
  prove every address in start..end { @is_shared(0, address) } by {
    image.place_covers(address, level, from)
    image.place_covers(address, level, to)
    index = ancestor(0, address, level)
    other = if @tree.link(level, index) == @next.link(level, index) { @next } else { @previous }
    shared_link_shares_all(@tree, other, branches, height, 0, address, level)
  }
}

proof fn nothing_arrives_in_holes(before: Image, after: Image, block: Link, from: Int, to: Int) {
  require 0 <= from <= to,
    block != hole,
    every address in from..to { after.link(0, address) == hole }
  claim arrivals(before, after, block, to) == arrivals(before, after, block, from)
    and arrivals(before, after, block, 0) == 0
}

proof fn cutting_keeps_owners(
  before: Pool,
  after: Pool,
  earlier: [Image],
  was: Image,
  unplaced: [PhysicalAddress],
  place: Place,
) {
  spec around = neighbors_at(earlier + [was], earlier.size)

  require earlier.size > 0, is_owned(before, earlier + [was], unplaced), place.is_valid()
  require around.has_released(before, after, place.level, place.index, place.index + 1)

  claim is_owned(after, earlier + [was.cut_at(place)], unplaced)

  (base, now) = (earlier[earlier.size - 1], was.cut_at(place))
  (start, end) =
    (image.origin_of(place.level, place.index), image.origin_of(place.level, place.index + 1))
  image.origins_are_in_order(place.level, place.index, place.index + 1)
  prove every address in 0..most_places {
    now.link(0, address) == if start <= address < end { hole } else { was.link(0, address) }
  } by {
    image.place_covers(address, place.level, place.index)
    image.place_covers(address, place.level, place.index + 1)
  }

  prove every block: PhysicalAddress {
    block == hole
      or after.owners_of(block) - arrivals(base, now, block, most_places)
        == before.owners_of(block) - arrivals(base, was, block, most_places)
  } by {
    same_blocks_arrive(base, was, now, block, 0, start)
    same_blocks_arrive(base, was, now, block, end, most_places)
    nothing_arrives_in_holes(base, now, block, start, end)
    nothing_arrives_in_holes(was, image.blank(), block, start, end)
  }

  editing_keeps_owners(before, after, earlier, was, now, unplaced, unplaced)
}

proof fn discarding_keeps_owners(
  sharing: Sharing,
  before: Pool,
  after: Pool,
  unplaced: [PhysicalAddress],
  position: Int,
) {
  spec line = sharing.line
  spec around = neighbors_at(line, position)

  require sharing.is_sound(), 0 < position < line.size, is_owned(before, line, unplaced)
  require around.has_released(before, after, sharing.height, 0, 1)

  claim is_owned(after, line_without(line, position), unplaced)

  height = sharing.height

  around.shared_places_lose_nothing(sharing.branches, height, height, 1, image.width(height))
  image.origins_are_in_order(height, 0, 1)
  counts_leave_bytes(before, after, line, unplaced)
  unfold is_owned(before, line, unplaced)
  rest = line_without(line, position)
  prove every block: PhysicalAddress {
    block == hole
      or after.owners_of(block) == series(rest, rest.size, block) + unplaced.count_of(block)
  } by {
    one_more_address(around.previous, around.tree, block, 0)
    one_more_address(around.tree, around.next, block, 0)
    one_more_address(around.previous, around.next, block, 0)
    prove after.owners_of(block) == before.owners_of(block) - around.lost(block, 0, most_places)
    if position + 1 < line.size {
      series_without(line, position, line.size, block)
    } else {
      arrivals_in(around.previous, around.previous, block, 0, most_places)
      nothing_arrives_in_holes(around.tree, around.next, block, 0, most_places)
      nothing_arrives_in_holes(around.previous, around.next, block, 0, most_places)
    }
  }
}

proof fn keeping_keeps_owners(blocks: Pool, line: [Image], unplaced: [PhysicalAddress]) {
  require line.size > 0, is_owned(blocks, line, unplaced), is_hashed(line[line.size - 1], blocks)
  claim is_owned(blocks, line + [line[line.size - 1]], unplaced)

  last = line[line.size - 1]
  prove every block: PhysicalAddress {
    series(line + [last], line.size + 1, block) == series(line, line.size, block)
  }
}

proof fn nothing_is_owned_at_first(blocks: Pool) {
  require every block: PhysicalAddress { blocks.owners_of(block) == 0 }
  claim is_hashed(image.blank(), blocks) and is_owned(blocks, [image.blank(), image.blank()], [])
}

// Between edits, a block has an owner exactly if some tree has it. So nothing leaks.
pub proof fn Forest.owns_just_what_it_uses(self, block: PhysicalAddress) {
  require @unplaced == [], block != hole
  claim (@blocks.owners_of(block) > 0) == any tree in @line() { has_block(tree, block) }

  series_is_use(@line(), @line().size, block)
}

// ## The steps of discard_branch

spec data Going { around: Neighbors, branches: List<Branch>, height: Int }

spec fn Sharing.going(self, position: Int) -> Going {
  require 0 < position < @line.size

  Going { around: neighbors_at(@line, position), branches: @branches, height: @height }
}

// Whether these are the three trees' links at a place.
spec fn Going.is_at(self, level: Int, index: Int, previous: Link, link: Link, next: Link) -> Bool {
  @around.are_images_of(@branches, @height)
    and level <= @height
    and 0 <= index < image.width(level)
    and previous == @around.previous.link(level, index)
    and link == @around.tree.link(level, index)
    and next == @around.next.link(level, index)
}

// Whether the bits are those of the unshared slots that aren't done yet.
spec fn Neighbors.are_left(self, slots: u32, level: Int, first: Int, done: Int) -> Bool {
  every slot in 0..fanout {
    has_bit32(slots, slot) == (slot >= done and not @is_shared(level, first + slot))
  }
}

proof fn Going.opens(self, level: Level, index: Int, previous: Link, link: Link, next: Link) {
  spec first = 32 * index

  require level > 0, @is_at(level, index, previous, link, next)

  claim max(link, max(previous, next)) < @branches.size and first + fanout <= image.width(level - 1)
  claim every slot in 0..fanout {
    @is_at(
      level - 1,
      first + slot,
      @branches[previous][slot],
      @branches[link][slot],
      @branches[next][slot],
    )
  }

  claim @around.freed(level - 1, first, first) == []
  claim if @around.is_shared(level, index) {
    @around.freed(level, index, index + 1) == [] and every block: PhysicalAddress {
      @around.lost(block, level, index + 1) == @around.lost(block, level, index)
    }
  } else {
    @around.freed(level, index, index + 1)
      == @around.freed(level - 1, first, first + fanout) + if link == hole { [] } else { [link] }
  }

  children_are_linked(@around.tree, @branches, @height, level, index)
  if @around.is_shared(level, index) {
    @around.shared_places_lose_nothing(@branches, @height, level, index, index + 1)
  }
}

// The slots from done up to the next bit are shared, so there's nothing to do for them.
proof fn Going.skips(self, slots: u32, level: Int, first: Int, done: Int, slot: Int) {
  spec at = first + slot

  require @around.are_images_of(@branches, @height),
    0 <= level <= @height,
    0 <= first,
    first + fanout <= image.width(level)
  require 0 <= done <= slot <= fanout,
    @around.are_left(slots, level, first, done),
    every lower in 0..slot { not has_bit32(slots, lower) }

  claim @around.freed(level, first, at) == @around.freed(level, first, first + done)
  claim @around.freed(level, first, at + 1)
    == @around.freed(level, first, at) + @around.freed(level, at, at + 1)
  claim level > 0 or @around.freed(level, at, at + 1) == []
  claim every block: PhysicalAddress {
    @around.lost(block, level, at) == @around.lost(block, level, first + done)
  }

  @around.shared_places_free_nothing(level, first, first + done, at)
  @around.shared_places_lose_nothing(@branches, @height, level, first + done, at)
}
