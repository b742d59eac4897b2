// Finding a tree's blocks, and reading their bytes.
part of tree

// How many bytes of a large read one core takes at a time.
const share_size = 64 << 10

pub fn Forest.block_at(self, root: Link, address: Address) -> PhysicalAddress {
  require address < @geometry.block_count
  claim result == @descent(root, @height, address)

  @branches[@leaf_at(root, address)][slot_of(address, 1)]
}

// Returns the branch at level 1 that an address is in.
fn Forest.leaf_at(self, root: Link, address: Address) -> Link {
  claim @descent(result, 1, address) == @descent(root, @height, address)

  var link = root
  for level in reverse 1..@height { link = @branches[link][slot_of(address, level + 1)] }

  link
}

// Fills a buffer with the blocks that begin at start.
pub fn Forest.read(self, root: Link, start: Int, edit buffer: [u8], position: ProofOnly<Int>)
    fails RangeError {
  spec tree = @tree_at(position)

  proved require 0 <= position <= @earlier.size and root == @root_of(tree)
  claim succeeds == (@geometry.blocks_covered(start, buffer.size) succeeds)
  claim if succeeds {
    buffer == tree.bytes(start, buffer.size / @geometry.block_size, @geometry.block_size)
  }

  size = @geometry.block_size
  _ = @geometry.blocks_covered(start, buffer.size)
  share = share_size.round_up(size)
  if buffer.size < 8 * share { return @copy_out(root, start, edit buffer, position) }
  spec total = buffer.size
  buffer.parallel_chunks(share, (at, edit part) => {
    invariant min(at, total) % size == 0
    invariant buffer[..min(at, total)] == tree.bytes(start, min(at, total) / size, size)

    proof multiples_add_up(at, part.size, size)
    proof bytes_join(tree, start, at / size, part.size / size, size)
    @copy_out(root, start + at / size, edit part, position)
  })
}

fn Forest.copy_out(self, root: Link, start: Address, edit out: [u8], position: ProofOnly<Int>) {
  spec tree = @tree_at(position)

  proved require 0 <= position <= @earlier.size and root == @root_of(tree)
  proved require out.size % @geometry.block_size == 0
  claim out == tree.bytes(start, out.size / @geometry.block_size, @geometry.block_size)

  size = @geometry.block_size
  mappings = @mappings(root, start, out.size / size)
  spec count = out.size / size
  proof @listing_has_all(position, start, count)
  var filled = 0
  for index, mapping in mappings {
    invariant filled == end_of(mappings, index) * size and 0 <= filled <= out.size
    invariant out[..filled] == tree.bytes(start, end_of(mappings, index), size)

    at = mapping.offset * size
    proof {
      holes_are_zeros(tree, start, end_of(mappings, index), mapping.offset, size)
      mapped_block_is_owned(@blocks, @line(), @unplaced, position, start + mapping.offset)
    }

    if filled < at { memory.clear(edit out[filled..at]) }
    prove out[..at] == tree.bytes(start, mapping.offset, size)
    out[at..at + size].copy_from(@blocks.bytes(mapping.block))
    filled = at + size
  }

  proof holes_are_zeros(tree, start, end_of(mappings, mappings.size), count, size)
  memory.clear(edit out[filled..])
}

// Lists the blocks of a range in order, and spends no time on its holes.
pub fn Forest.mappings(self, root: Link, start: Address, count: BlockCount) -> List<Mapping> {
  require @geometry.contains(start, count)
  claim result == @listing(root, start, count)

  var found = List<Mapping>()
  if count > 0 {
    @collect(root, @height, 0, start, start + count, edit found, proof_only(root))
  }

  found
}

fn Forest.collect(
  self,
  link: Link,
  level: Level,
  origin: Int,
  start: Int,
  end: Int,
  edit found: List<Mapping>,
  root: ProofOnly<Link>,
) {
  require level > 0
  decreases level
  proved require 0 <= start < end <= most_places
    and 0 <= origin < end
    and start < origin + span(level)
  proved require @is_subtree(root, link, level, origin)
    and found == @listing(root, start, max(origin - start, 0))
  claim found == @listing(root, start, min(origin + span(level), end) - start)

  (first, last) = slots_within(origin, level, start, end)
  proof slots_cover_range(origin, level, start, end)
  for slot in first..last + 1 {
    invariant found
      == @listing(root, start, (origin + slot * span(level - 1)).clamp(start, end) - start)

    child = @branches[link][slot]
    child_origin = origin + slot * span(level - 1)
    proof @child_is_subtree(root, link, level, origin, slot)
    prove child_origin < end
      and start < child_origin + span(level - 1)
      and origin + (slot + 1) * span(level - 1) == child_origin + span(level - 1)

    if child == hole {
      proof @hole_lists_nothing(
        root,
        level - 1,
        child_origin,
        start,
        max(child_origin, start),
        min(child_origin + span(level - 1), end),
      )
    } else if level == 1 {
      prove @descent(root, @height, child_origin) == child
      found.push(Mapping { offset: child_origin - start, block: child })
    } else {
      @collect(child, level - 1, child_origin, start, end, edit found, root)
    }
  }
}
