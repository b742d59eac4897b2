// Changing the working tree, which first copies any branch that it shares with its base.
part of tree

// Stores one block in a tree. Other trees are unaffected.
pub fn Forest.write(edit self, edit tree: WorkingTree, address: Address, bytes: [u8]) {
  require address < @geometry.block_count, bytes.size == @geometry.block_size
  proved require @is_between_edits(tree)
  claim @is_between_edits(tree)

  if not memory.is_zero(bytes) { return @write_part(edit tree, address, 0, bytes) }
  if @block_at(tree.root, address) != hole { @punch(edit tree, address, 1) }
}

// Takes one block's bytes in order, a part at a time. The tree only changes with the last part.
pub fn Forest.write_part(
  edit self,
  edit tree: WorkingTree,
  address: Address,
  offset: Size,
  bytes: [u8],
) {
  require address < @geometry.block_count, offset + bytes.size <= @geometry.block_size
  proved require @is_between_edits(tree)
  claim @is_between_edits(tree)

  if offset == 0 { @blocks.prefetch(@block_at(tree.root, address)) }
  spec before = @blocks
  @blocks.fill_spare(offset, bytes)
  proof owned_blocks_are_kept(before, @blocks, @line(), [], [])
  if offset + bytes.size < @geometry.block_size { return }

  if @blocks.spare_bytes() == @blocks.bytes(@block_at(tree.root, address)) { return }
  spec filled = @blocks
  block = @blocks.add_spare()
  @unplaced = proof_only(if block == hole { [] } else { [block] })
  proof owned_blocks_are_kept(filled, @blocks, @line(), [], @unplaced)
  if block == hole { return @punch(edit tree, address, 1) }
  leaf = @open_leaf(edit tree, address)
  @place_in(leaf, address, block)
}

// Turns a range into holes.
pub fn Forest.punch(edit self, edit tree: WorkingTree, start: Address, count: BlockCount) {
  require @geometry.contains(start, count)
  proved require @is_working(tree)
  claim @is_working(tree) and @unplaced == old @unplaced

  if count > 0 {
    tree.root = @without_range(tree, hole, 0, @height, 0, start, start + count, proof_only(0))
  }
}

// Points a tree at blocks that are already stored, without touching their bytes.
pub fn Forest.map(edit self, edit tree: WorkingTree, start: Address, mappings: [Mapping]) {
  proved require @is_between_edits(tree)
  claim @is_between_edits(tree)

  @retain_all(mappings)
  @place_all(edit tree, start, mappings)
}

// Remaps a range, holes and all. The part of the source that isn't overwritten becomes a hole.
pub fn Forest.move(
  edit self,
  edit tree: WorkingTree,
  from: Address,
  to: Address,
  count: BlockCount,
) {
  require @geometry.contains(from, count), @geometry.contains(to, count)
  proved require @is_between_edits(tree)
  claim @is_between_edits(tree)

  moving = @mappings(tree.root, from, count)
  @retain_all(moving)
  @punch(edit tree, from, count)
  @punch(edit tree, to, count)
  @place_all(edit tree, to, moving)
}

// Gives each block one more owner, which place_all takes over.
fn Forest.retain_all(edit self, mappings: [Mapping]) {
  proved require @unplaced == []
  claim @unplaced == blocks_of(mappings)

  for mapping in mappings {
    invariant @blocks.has_same_blocks(old @blocks)

    @blocks.retain(mapping.block)
  }

  @unplaced = proof_only(blocks_of(mappings))
  proof owned_blocks_are_kept(old @blocks, @blocks, @line(), [], @unplaced)
}

fn Forest.place_all(edit self, edit tree: WorkingTree, start: Address, mappings: [Mapping]) {
  proved require @is_working(tree) and @unplaced == blocks_of(mappings)
  claim @is_between_edits(tree)

  var leaf = WorkingTree {}, leaf_number = -1
  for index, mapping in mappings {
    invariant @unplaced == blocks_of(mappings[index..])
    invariant leaf_number == -1
      or (@is_at(leaf, Place { level: 1, index: leaf_number }) and @is_open(1, leaf_number))

    address = start + mapping.offset
    if address / fanout != leaf_number {
      (leaf, leaf_number) = (@open_leaf(edit tree, address), address / fanout)
    }

    @place_in(leaf, address, mapping.block)
  }
}

// Makes the branches above an address the tree's own, and returns the lowest, as a subtree.
fn Forest.open_leaf(edit self, edit tree: WorkingTree, address: Address) -> WorkingTree {
  require address < @geometry.block_count
  proved require @is_working(tree)
  claim @is_working(tree)
  claim @is_at(result, Place { level: 1, index: address / 32 }) and @is_open(1, address / 32)

  proof slots_lead_to(address, @height)
  tree.root = @own_branch(tree, hole, 0, proof_only(Place { level: @height, index: 0 }))
  var parent = copy tree
  for level in reverse 1..@height {
    invariant @is_working(tree) and @is_open(level, ancestor(0, address, level))
    invariant @is_at(parent, Place { level, index: ancestor(0, address, level) })

    slot = slot_of(address, level + 1)
    spec place = Place { level, index: ancestor(0, address, level) }
    proof slots_lead_to(address, level + 1)
    child = @subtree(parent, slot, proof_only(place))
    parent = WorkingTree { ..child, root: @own_branch(child, parent.root, slot, proof_only(place)) }
  }

  parent
}

// Returns the children in one slot, which are at this place.
fn Forest.subtree(self, tree: WorkingTree, slot: Int, place: ProofOnly<Place>) -> WorkingTree {
  spec above = Place { level: place.level + 1, index: place.index / 32 }

  proved require 0 <= place.level < @height
    and place.index >= 0
    and slot == place.index % 32
    and @is_at(tree, above)
  claim @is_at(result, place)

  proof {
    @sharing().has_neighbors(@earlier.size)
    children_are_linked(@working, @branches, @height, above.level, above.index)
  }

  WorkingTree { base: @branches[tree.base][slot], root: @branches[tree.root][slot] }
}

// Returns a branch that's equal to a subtree's root and isn't shared, and so may be edited. If
// that's a copy, it takes the original's slot in the parent.
fn Forest.own_branch(
  edit self,
  tree: WorkingTree,
  parent: Link,
  slot: Int,
  place: ProofOnly<Place>,
) -> Link {
  proved require place.level > 0 and @is_at(tree, place) and @hangs_from(parent, slot, place)
  claim keeps_marks(old @is_stale, @is_stale)
  claim @working.at(place) == result and @is_open(place.level, place.index)
  claim @working == old @working or @working == (old @working).with_link(place, result)

  if tree.root != tree.base and tree.root != hole {
    spec unmarked = @sealing()
    @is_stale[tree.root] = true
    proof marking_keeps_digests(unmarked, @sealing(), @sharing(), place, tree.root)
    return tree.root
  }

  link = @copy_branch(tree.root, place)
  spec before = @sharing()
  spec sealing = @sealing()
  prove link != tree.base by { unfold has_no_branch(@base(), link) }
  @is_stale[link] = true
  if parent != hole { @branches[parent][slot] = link }
  proof copying_keeps_owners(@blocks, @earlier, @working, @unplaced, place, link)
  @working = proof_only(@working.with_link(place, link))
  proof linking_is_sound(before, @sharing(), place, link)
  proof marking_keeps_digests(sealing, @sealing(), @sharing(), place, link)
  link
}

fn Forest.copy_branch(edit self, original: Link, place: ProofOnly<Place>) -> Link {
  claim keeps_marks(old @is_stale, @is_stale)
  claim result != hole and is_unused(@earlier + [@working], result)
  claim every link in @free { link != result }
  claim @places.get(result) == place and @branches.get(result) == @branches.get(original)

  // A free branch is used again before the forest grows.
  claim @branches.size == old @branches.size or old @free == []

  spec before = @sharing()
  spec sealing = @sealing()
  if @free.pop() is some(link) {
    @branches[link] = @branches[original]
    @places = proof_only(@places.with_item_at(link, place))
    proof copying_is_sound(before, @sharing(), link)
    return link
  }

  link = u32.of(@branches.size) else panic("a forest holds fewer than 2^32 branches")
  @branches.push(@branches[original])
  @digests.push(pool.hole_digest)
  @is_stale.push(true)
  @places = proof_only(@places + [place])
  proof copying_is_sound(before, @sharing(), link)
  proof growing_keeps_digests(sealing, @sealing(), @sharing(), link)
  link
}

// Puts a block in a leaf that open_leaf returned, and takes over the caller's ownership of it.
inline fn Forest.place_in(edit self, leaf: WorkingTree, address: Address, block: PhysicalAddress) {
  proved require @is_at(leaf, Place { level: 1, index: address / 32 }) and @is_open(1, address / 32)
  proved require block == hole or @unplaced.first() == block
  claim @unplaced == if block == hole { old @unplaced } else { (old @unplaced)[1..] }
  claim is_same_above(old @working, @working, 0)

  slot = slot_of(address, 1)
  current = @subtree(leaf, slot, proof_only(Place { level: 0, index: address }))
  @place(current, leaf.root, slot, block, proof_only(address))
}

// Replaces the block in one slot of a leaf.
fn Forest.place(
  edit self,
  current: WorkingTree,
  leaf: Link,
  slot: Int,
  block: PhysicalAddress,
  address: ProofOnly<Int>,
) {
  spec place = Place { level: 0, index: address }

  proved require @is_at(current, place) and @hangs_from(leaf, slot, place)
  proved require block == hole or @unplaced.first() == block
  claim @unplaced == if block == hole { old @unplaced } else { (old @unplaced)[1..] }
  claim @working
    == (old @working).with_link(place, block).with_bytes(address, @blocks.bytes_of(block))

  spec before = @sharing()
  spec sealing = @sealing()
  if current.root != current.base { @blocks.release(current.root) }

  // A block that's back where the base has it is covered by the base's ownership.
  if block == current.base { @blocks.release(block) }
  @branches[leaf][slot] = block
  proof placing_keeps_owners(old @blocks, @blocks, @earlier, @working, @unplaced, address, block)
  @working =
    proof_only(@working.with_link(place, block).with_bytes(address, @blocks.bytes_of(block)))
  @unplaced = proof_only(if block == hole { @unplaced } else { @unplaced[1..] })
  proof linking_is_sound(before, @sharing(), place, block)
  proof placing_keeps_digests(sealing, @sharing(), address, block, @blocks.bytes_of(block))
}

// Punches a subtree that begins at origin, and returns its new root, which its parent has too.
fn Forest.without_range(
  edit self,
  tree: WorkingTree,
  parent: Link,
  parent_slot: Int,
  level: Level,
  origin: Int,
  start: Int,
  end: Int,
  index: ProofOnly<Int>,
) -> Link {
  spec place = Place { level, index }

  decreases level
  proved require @is_at(tree, place) and @hangs_from(parent, parent_slot, place)
  claim @unplaced == old @unplaced and keeps_marks(old @is_stale, @is_stale)
  claim @working.at(place) == result and is_same_above(old @working, @working, level)

  if tree.root == hole { return hole }
  if level == 0 {
    @place(tree, parent, parent_slot, hole, index)
    return hole
  }

  if start <= origin and origin + span(level) <= end {
    @cut(tree, parent, parent_slot, level, index)
    return hole
  }

  owned = WorkingTree { ..tree, root: @own_branch(tree, parent, parent_slot, proof_only(place)) }
  (first, last) = slots_within(origin, level, start, end)
  proof image.widths(level)
  for slot in first..last + 1 {
    invariant @is_at(owned, place)
      and @is_open(level, index)
      and @hangs_from(parent, parent_slot, place)
    invariant @unplaced == old @unplaced and keeps_marks(old @is_stale, @is_stale)
    invariant is_same_above(old @working, @working, level)

    child = @subtree(owned, slot, proof_only(Place { level: level - 1, index: 32 * index + slot }))
    child_origin = origin + slot * span(level - 1)
    _ = @without_range(
      child,
      owned.root,
      slot,
      level - 1,
      child_origin,
      start,
      end,
      proof_only(32 * index + slot),
    )
  }

  if @branches[owned.root] != empty_branch { return owned.root }
  @cut(owned, parent, parent_slot, level, index)
  hole
}

// Takes a whole subtree out of the working tree, and frees whatever its base doesn't share.
fn Forest.cut(
  edit self,
  tree: WorkingTree,
  parent: Link,
  slot: Int,
  level: Level,
  index: ProofOnly<Int>,
) {
  spec place = Place { level, index }

  proved require level > 0 and @is_at(tree, place) and @hangs_from(parent, slot, place)
  claim @working == (old @working).cut_at(place)

  spec before = @sharing()
  spec sealing = @sealing()
  proof before.has_neighbors(@earlier.size)
  discard_branch(
    @branches,
    edit @blocks,
    edit @free,
    tree.root,
    tree.base,
    hole,
    level,
    proof_only(before.going(@earlier.size)),
    index,
  )
  if parent != hole { @branches[parent][slot] = hole }
  proof cutting_keeps_owners(old @blocks, @blocks, @earlier, @working, @unplaced, place)
  @working = proof_only(@working.cut_at(place))
  proof cutting_is_sound(before, @sharing(), place)
  proof cutting_keeps_digests(sealing, @sharing(), place)
}
