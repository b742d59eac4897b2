// Mapping trees, which say where each block of a volume is stored.
//
// All of a volume's trees live in one Forest, and share the branches that they have in common. A
// change copies the shared branches on its path, and edits the others in place. Every tree has the
// same height, and no branch is empty, so the same mapping always has the same shape.
//
// The trees are versions in a single line, and a branch never changes its position. So if a tree
// shares a branch with any other, it shares it with a neighbor, and branches need no counts. Blocks
// do move, and have one owner for each unbroken series of versions that has them at one address.
// Copying a branch therefore doesn't touch what's below it.
//
// A ProofOnly field or parameter is left out of the build. `stet doc src/tree.stet --code` prints
// this file without its proofs.
part proofs/owning, proofs/reading, proofs/sealing, proofs/sharing

import ./geometry { Address, BlockCount, Geometry, RangeError }
import ./hashing { Digest, hash_group, is_digest_of, is_standard, lanes }
import ./image { Image, Place, ancestor, most_places }
import ./memory
import ./pool { PhysicalAddress, Pool }
import ./snapshot { Snapshot }

const slot_bits = 5
pub const fanout = 1 << slot_bits

// Blocks are at level 0, and each branch is one level above its children.
pub type Level = Int where 0 <= it <= 12

// A block's physical address at level 0, and a branch's index at any other level.
pub type Link = u32

// At every level, this links to nothing but zeros. Branch 0 has only holes for children.
pub const hole: Link = pool.zero_block

pub type Branch = [Link; fanout]

const empty_branch: Branch = [hole; fanout]

// How many bytes of a large read one core takes at a time.
const share_size = 64 << 10

// What a child adds to the bytes that its branch's digest is taken of.
const entry_size = 1 + 32

// The last tree in the line, which is the only one that can be edited. The one before it is base.
pub data WorkingTree { base: Link = hole, root: Link = hole }

// A block of a range, and its distance from the range's start.
pub data Mapping { offset: Address, block: PhysicalAddress }

pub type Forest {
  pub readonly geometry: Geometry,
  pub readonly height: Level,
  pub readonly blocks: Pool,
  branches: List<Branch> = [empty_branch],

  // A branch's digest covers all the bytes below it, and none of their physical addresses. It's
  // stale from an edit until the tree is next sealed, so that many edits share the cost of one
  // hash.
  digests: List<Digest> = [pool.hole_digest],
  is_stale: List<Bool> = [false],
  free: List<Link> = [],

  // For proofs: the trees that were kept, after a blank one, and then the one that's being edited.
  pub readonly earlier: ProofOnly<List<Image>> = proof_only([image.blank()]),
  pub readonly working: ProofOnly<Image> = proof_only(image.blank()),

  // Where each branch is, or last was.
  places: ProofOnly<List<Place>> = proof_only([Place { level: 0, index: 0 }]),

  // The blocks that an edit owns and has yet to place, in the order that it will place them.
  pub readonly unplaced: ProofOnly<List<PhysicalAddress>> = proof_only([]),
}
  claim @height > 0 and @geometry.block_count <= span(@height) and is_low_enough(@height, @geometry)
  claim @earlier.first() == image.blank()

  // Each tree is what its image says, and shares a branch only with an unbroken run of neighbors.
  // No tree has a branch that's free.
  claim @sharing().is_sound()

  // A block has one owner for each unbroken series of trees that has it at one address, and has the
  // bytes that their images say.
  claim @blocks.block_size == @geometry.block_size and is_owned(@blocks, @line(), @unplaced)

  // A digest that isn't stale is that of the bytes below it, and no kept tree has a stale one.
  claim @digests.size == @branches.size
    and @is_stale.size == @branches.size
    and @sealing().is_sound()

// Code can't compare a proof-only field, so this leaves them out.
pub Forest is Equal {
  fn equals(self, other: Forest) -> Bool {
    @geometry == other.geometry
      and @blocks == other.blocks
      and @branches == other.branches
      and @digests == other.digests
      and @is_stale == other.is_stale
      and @free == other.free
  }
}

// How many addresses a link at this level covers.
pub fn span(level: Level) -> Int { 1 << (slot_bits * level) }

fn slot_of(address: Address, level: Level) -> Int {
  require level > 0
  claim 0 <= result < fanout

  (address >> (slot_bits * (level - 1))) & (fanout - 1)
}

// Returns the first and the last slot that hold a part of start..end, in the branch that begins at
// origin.
fn slots_within(origin: Int, level: Level, start: Int, end: Int) -> (Int, Int) {
  require level > 0
  claim result.0 >= 0 and result.1 < fanout

  shift = slot_bits * (level - 1)
  (max(start - origin, 0) >> shift, min((end - 1 - origin) >> shift, fanout - 1))
}

pub fn Forest.new(geometry: Geometry) -> Forest {
  claim result.geometry == geometry
    and result.unplaced == []
    and result.is_sealed()
    and result.earlier == [image.blank()]
    and result.working == image.blank()

  var height: Level = 1
  while span(height) < geometry.block_count { height += 1 }

  forest = Forest { geometry, height, blocks: Pool.new(geometry.block_size) }
  proof nothing_is_owned_at_first(forest.blocks)
  forest
}

pub fn Forest.branches_in_use(self) -> Int { @branches.size - 1 - @free.size }

pub fn Forest.children(self, branch: Link) -> read Branch {
  claim result == @children_of(branch)

  @branches[branch]
}

pub fn Forest.block_at(self, root: Link, address: Address) -> PhysicalAddress {
  require address < @geometry.block_count
  claim result == @descent(root, @height, address)

  @branches[@leaf_at(root, address)][slot_of(address, 1)]
}

// Returns the branch at level 1 that an address is in.
fn Forest.leaf_at(self, root: Link, address: Address) -> Link {
  claim @descent(result, 1, address) == @descent(root, @height, address)

  var link = root
  for level in reverse 1..@height { link = @branches[link][slot_of(address, level + 1)] }

  link
}

// Fills a buffer with the blocks that begin at start.
pub fn Forest.read(self, root: Link, start: Int, edit buffer: [u8], position: ProofOnly<Int>)
    fails RangeError {
  spec tree = @tree_at(position)

  proved require 0 <= position <= @earlier.size and root == @root_of(tree)
  claim succeeds == (@geometry.blocks_covered(start, buffer.size) succeeds)
  claim if succeeds {
    buffer == tree.bytes(start, buffer.size / @geometry.block_size, @geometry.block_size)
  }

  size = @geometry.block_size
  _ = @geometry.blocks_covered(start, buffer.size)
  share = share_size.round_up(size)
  if buffer.size < 8 * share { return @copy_out(root, start, edit buffer, position) }
  spec total = buffer.size
  buffer.parallel_chunks(share, (at, edit part) => {
    invariant min(at, total) % size == 0
    invariant buffer[..min(at, total)] == tree.bytes(start, min(at, total) / size, size)

    proof multiples_add_up(at, part.size, size)
    proof bytes_join(tree, start, at / size, part.size / size, size)
    @copy_out(root, start + at / size, edit part, position)
  })
}

fn Forest.copy_out(self, root: Link, start: Address, edit out: [u8], position: ProofOnly<Int>) {
  spec tree = @tree_at(position)

  proved require 0 <= position <= @earlier.size and root == @root_of(tree)
  proved require out.size % @geometry.block_size == 0
  claim out == tree.bytes(start, out.size / @geometry.block_size, @geometry.block_size)

  size = @geometry.block_size
  mappings = @mappings(root, start, out.size / size)
  spec count = out.size / size
  proof @listing_has_all(position, start, count)
  var filled = 0
  for index, mapping in mappings {
    invariant filled == end_of(mappings, index) * size and 0 <= filled <= out.size
    invariant out[..filled] == tree.bytes(start, end_of(mappings, index), size)

    at = mapping.offset * size
    proof {
      holes_are_zeros(tree, start, end_of(mappings, index), mapping.offset, size)
      mapped_block_is_owned(@blocks, @line(), @unplaced, position, start + mapping.offset)
    }

    if filled < at { memory.clear(edit out[filled..at]) }
    prove out[..at] == tree.bytes(start, mapping.offset, size)
    out[at..at + size].copy_from(@blocks.bytes(mapping.block))
    filled = at + size
  }

  proof holes_are_zeros(tree, start, end_of(mappings, mappings.size), count, size)
  memory.clear(edit out[filled..])
}

// Stores one block in a tree. Other trees are unaffected.
pub fn Forest.write(edit self, edit tree: WorkingTree, address: Address, bytes: [u8]) {
  require address < @geometry.block_count, bytes.size == @geometry.block_size
  proved require @is_between_edits(tree)
  claim @is_between_edits(tree)

  if not memory.is_zero(bytes) { return @write_part(edit tree, address, 0, bytes) }
  if @block_at(tree.root, address) != hole { @punch(edit tree, address, 1) }
}

// Takes one block's bytes in order, a part at a time. The tree only changes with the last part.
pub fn Forest.write_part(
  edit self,
  edit tree: WorkingTree,
  address: Address,
  offset: Size,
  bytes: [u8],
) {
  require address < @geometry.block_count, offset + bytes.size <= @geometry.block_size
  proved require @is_between_edits(tree)
  claim @is_between_edits(tree)

  if offset == 0 { @blocks.prefetch(@block_at(tree.root, address)) }
  spec before = @blocks
  @blocks.fill_spare(offset, bytes)
  proof owned_blocks_are_kept(before, @blocks, @line(), [], [])
  if offset + bytes.size < @geometry.block_size { return }

  if @blocks.spare_bytes() == @blocks.bytes(@block_at(tree.root, address)) { return }
  spec filled = @blocks
  block = @blocks.add_spare()
  @unplaced = proof_only(if block == hole { [] } else { [block] })
  proof owned_blocks_are_kept(filled, @blocks, @line(), [], @unplaced)
  if block == hole { return @punch(edit tree, address, 1) }
  leaf = @open_leaf(edit tree, address)
  @place_in(leaf, address, block)
}

// Turns a range into holes.
pub fn Forest.punch(edit self, edit tree: WorkingTree, start: Address, count: BlockCount) {
  require @geometry.contains(start, count)
  proved require @is_working(tree)
  claim @is_working(tree) and @unplaced == old @unplaced

  if count > 0 {
    tree.root = @without_range(tree, hole, 0, @height, 0, start, start + count, proof_only(0))
  }
}

// Lists the blocks of a range in order, and spends no time on its holes.
pub fn Forest.mappings(self, root: Link, start: Address, count: BlockCount) -> List<Mapping> {
  require @geometry.contains(start, count)
  claim result == @listing(root, start, count)

  var found = List<Mapping>()
  if count > 0 {
    @collect(root, @height, 0, start, start + count, edit found, proof_only(root))
  }

  found
}

// Points a tree at blocks that are already stored, without touching their bytes.
pub fn Forest.map(edit self, edit tree: WorkingTree, start: Address, mappings: [Mapping]) {
  proved require @is_between_edits(tree)
  claim @is_between_edits(tree)

  @retain_all(mappings)
  @place_all(edit tree, start, mappings)
}

// Remaps a range, holes and all. The part of the source that isn't overwritten becomes a hole.
pub fn Forest.move(
  edit self,
  edit tree: WorkingTree,
  from: Address,
  to: Address,
  count: BlockCount,
) {
  require @geometry.contains(from, count), @geometry.contains(to, count)
  proved require @is_between_edits(tree)
  claim @is_between_edits(tree)

  moving = @mappings(tree.root, from, count)
  @retain_all(moving)
  @punch(edit tree, from, count)
  @punch(edit tree, to, count)
  @place_all(edit tree, to, moving)
}

// Gives each block one more owner, which place_all takes over.
fn Forest.retain_all(edit self, mappings: [Mapping]) {
  proved require @unplaced == []
  claim @unplaced == blocks_of(mappings)

  for mapping in mappings {
    invariant @blocks.has_same_blocks(old @blocks)

    @blocks.retain(mapping.block)
  }

  @unplaced = proof_only(blocks_of(mappings))
  proof owned_blocks_are_kept(old @blocks, @blocks, @line(), [], @unplaced)
}

// Hashes the branches that were edited since the last call, and returns the whole tree's digest.
pub fn Forest.seal(edit self, root: Link) -> Digest {
  proved require root == @root_of(@working)
  claim @is_sealed() and result == @stored_digest(root, @height)
  claim if is_standard() { result == @working.digest(@height, 0) }

  @blocks.hash_new_blocks()
  proof owned_blocks_are_kept(old @blocks, @blocks, @line(), @unplaced, @unplaced)
  prove is_hashed(@working, @blocks) by {
    prove every address in 0..most_places {
      @working.link(0, address) == hole or @blocks.is_hashed(@working.link(0, address))
    } by {
      mapped_block_is_owned(@blocks, @line(), @unplaced, @earlier.size, address)
    }
  }

  if @is_stale[root] {
    prove is_due(@sealing(), @places, root, @height) by {
      prove is_placed(@line()[@earlier.size], @places)
    }

    @seal_level([root], @height)
  }

  @digest(root, @height)
}

pub fn Forest.digest(self, link: Link, level: Level) -> Digest {
  claim result == @stored_digest(link, level)

  if level == 0 { return @blocks.digest(link) }
  if @is_stale[link] { panic("only a sealed tree has digests") }
  @digests[link]
}

// Says that a link's digest and children will be read soon.
pub inline fn Forest.prefetch(self, link: Link, level: Level) {
  if level == 0 { return @blocks.digests.prefetch(link) }
  @digests.prefetch(link)
  @branches.prefetch(link)
}

// Takes a tree out of the line, and frees whatever no other tree uses. It has to be given the trees
// on either side of it, or a hole where there is none.
pub fn Forest.discard(edit self, root: Link, previous: Link, next: Link, position: ProofOnly<Int>) {
  proved require 0 < position <= @earlier.size
  proved require root == @root_of(@tree_at(position))
  proved require previous == @root_of(@tree_at(position - 1))
  proved require next == @root_of(@tree_at(position + 1))

  // Every other tree stays as it is. If the working tree goes, it starts again from its base.
  claim if position < old @earlier.size {
    @earlier == (old @earlier).without(position) and @working == old @working
  } else {
    @earlier == old @earlier and @working == (old @earlier)[position - 1]
  }

  spec sealing = @sealing()
  spec before = @sharing()
  discard_branch(
    @branches,
    edit @blocks,
    edit @free,
    root,
    previous,
    next,
    @height,
    proof_only(before.going(position)),
    proof_only(0),
  )
  @working = proof_only(if position < @earlier.size { @working } else { @earlier[position - 1] })
  @earlier =
    proof_only(if position < @earlier.size { @earlier.without(position) } else { @earlier })
  proof discarding_keeps_owners(before, old @blocks, @blocks, @unplaced, position)
  proof discarding_keeps_digests(sealing, @sealing(), position)
  proof discarding_is_sound(before, @sharing(), position)
}

// Tells proofs that the working tree is being kept, and is the base of any later edit.
pub inline fn Forest.keep(edit self) {
  proved require @is_sealed()
  claim @earlier == old @earlier + [@working]

  spec before = @sharing()
  proof keeping_keeps_digests(@sealing(), @branches)
  @earlier = proof_only(@earlier + [@working])
  proof keeping_keeps_owners(@blocks, before.line, @unplaced)
  proof keeping_is_sound(before, @sharing())
}

// Makes the branches above an address the tree's own, and returns the lowest, as a subtree.
fn Forest.open_leaf(edit self, edit tree: WorkingTree, address: Address) -> WorkingTree {
  require address < @geometry.block_count
  proved require @is_working(tree)
  claim @is_working(tree)
  claim @is_at(result, Place { level: 1, index: address / 32 }) and @is_open(1, address / 32)

  proof slots_lead_to(address, @height)
  tree.root = @own_branch(tree, hole, 0, proof_only(Place { level: @height, index: 0 }))
  var parent = copy tree
  for level in reverse 1..@height {
    invariant @is_working(tree) and @is_open(level, ancestor(0, address, level))
    invariant @is_at(parent, Place { level, index: ancestor(0, address, level) })

    slot = slot_of(address, level + 1)
    spec place = Place { level, index: ancestor(0, address, level) }
    proof slots_lead_to(address, level + 1)
    child = @subtree(parent, slot, proof_only(place))
    parent = WorkingTree { ..child, root: @own_branch(child, parent.root, slot, proof_only(place)) }
  }

  parent
}

// Returns the children in one slot, which are at this place.
fn Forest.subtree(self, tree: WorkingTree, slot: Int, place: ProofOnly<Place>) -> WorkingTree {
  spec above = Place { level: place.level + 1, index: place.index / 32 }

  proved require 0 <= place.level < @height
    and place.index >= 0
    and slot == place.index % 32
    and @is_at(tree, above)
  claim @is_at(result, place)

  proof {
    @sharing().has_neighbors(@earlier.size)
    children_are_linked(@working, @branches, @height, above.level, above.index)
  }

  WorkingTree { base: @branches[tree.base][slot], root: @branches[tree.root][slot] }
}

// Returns a branch that's equal to a subtree's root and isn't shared, and so may be edited. If
// that's a copy, it takes the original's slot in the parent.
fn Forest.own_branch(
  edit self,
  tree: WorkingTree,
  parent: Link,
  slot: Int,
  place: ProofOnly<Place>,
) -> Link {
  proved require place.level > 0 and @is_at(tree, place) and @hangs_from(parent, slot, place)
  claim keeps_marks(old @is_stale, @is_stale)
  claim @working.at(place) == result and @is_open(place.level, place.index)
  claim @working == old @working or @working == (old @working).with_link(place, result)

  if tree.root != tree.base and tree.root != hole {
    spec unmarked = @sealing()
    @is_stale[tree.root] = true
    proof marking_keeps_digests(unmarked, @sealing(), @sharing(), place, tree.root)
    return tree.root
  }

  link = @copy_branch(tree.root, place)
  spec before = @sharing()
  spec sealing = @sealing()
  prove link != tree.base by { unfold has_no_branch(@base(), link) }
  @is_stale[link] = true
  if parent != hole { @branches[parent][slot] = link }
  proof copying_keeps_owners(@blocks, @earlier, @working, @unplaced, place, link)
  @working = proof_only(@working.with_link(place, link))
  proof linking_is_sound(before, @sharing(), place, link)
  proof marking_keeps_digests(sealing, @sealing(), @sharing(), place, link)
  link
}

fn Forest.copy_branch(edit self, original: Link, place: ProofOnly<Place>) -> Link {
  claim keeps_marks(old @is_stale, @is_stale)
  claim result != hole and is_unused(@earlier + [@working], result)
  claim every link in @free { link != result }
  claim @places.get(result) == place and @branches.get(result) == @branches.get(original)

  // A free branch is used again before the forest grows.
  claim @branches.size == old @branches.size or old @free == []

  spec before = @sharing()
  spec sealing = @sealing()
  if @free.pop() is some(link) {
    @branches[link] = @branches[original]
    @places = proof_only(@places.with_item_at(link, place))
    proof copying_is_sound(before, @sharing(), link)
    return link
  }

  link = u32.of(@branches.size) else panic("a forest holds fewer than 2^32 branches")
  @branches.push(@branches[original])
  @digests.push(pool.hole_digest)
  @is_stale.push(true)
  @places = proof_only(@places + [place])
  proof copying_is_sound(before, @sharing(), link)
  proof growing_keeps_digests(sealing, @sealing(), @sharing(), link)
  link
}

// Puts a block in a leaf that open_leaf returned, and takes over the caller's ownership of it.
inline fn Forest.place_in(edit self, leaf: WorkingTree, address: Address, block: PhysicalAddress) {
  proved require @is_at(leaf, Place { level: 1, index: address / 32 }) and @is_open(1, address / 32)
  proved require block == hole or @unplaced.first() == block
  claim @unplaced == if block == hole { old @unplaced } else { (old @unplaced)[1..] }
  claim is_same_above(old @working, @working, 0)

  slot = slot_of(address, 1)
  current = @subtree(leaf, slot, proof_only(Place { level: 0, index: address }))
  @place(current, leaf.root, slot, block, proof_only(address))
}

// Replaces the block in one slot of a leaf.
fn Forest.place(
  edit self,
  current: WorkingTree,
  leaf: Link,
  slot: Int,
  block: PhysicalAddress,
  address: ProofOnly<Int>,
) {
  spec place = Place { level: 0, index: address }

  proved require @is_at(current, place) and @hangs_from(leaf, slot, place)
  proved require block == hole or @unplaced.first() == block
  claim @unplaced == if block == hole { old @unplaced } else { (old @unplaced)[1..] }
  claim @working
    == (old @working).with_link(place, block).with_bytes(address, @blocks.bytes_of(block))

  spec before = @sharing()
  spec sealing = @sealing()
  if current.root != current.base { @blocks.release(current.root) }

  // A block that's back where the base has it is covered by the base's ownership.
  if block == current.base { @blocks.release(block) }
  @branches[leaf][slot] = block
  proof placing_keeps_owners(old @blocks, @blocks, @earlier, @working, @unplaced, address, block)
  @working =
    proof_only(@working.with_link(place, block).with_bytes(address, @blocks.bytes_of(block)))
  @unplaced = proof_only(if block == hole { @unplaced } else { @unplaced[1..] })
  proof linking_is_sound(before, @sharing(), place, block)
  proof placing_keeps_digests(sealing, @sharing(), address, block, @blocks.bytes_of(block))
}

fn Forest.place_all(edit self, edit tree: WorkingTree, start: Address, mappings: [Mapping]) {
  proved require @is_working(tree) and @unplaced == blocks_of(mappings)
  claim @is_between_edits(tree)

  var leaf = WorkingTree {}, leaf_number = -1
  for index, mapping in mappings {
    invariant @unplaced == blocks_of(mappings[index..])
    invariant leaf_number == -1
      or (@is_at(leaf, Place { level: 1, index: leaf_number }) and @is_open(1, leaf_number))

    address = start + mapping.offset
    if address / fanout != leaf_number {
      (leaf, leaf_number) = (@open_leaf(edit tree, address), address / fanout)
    }

    @place_in(leaf, address, mapping.block)
  }
}

// Punches a subtree that begins at origin, and returns its new root, which its parent has too.
fn Forest.without_range(
  edit self,
  tree: WorkingTree,
  parent: Link,
  parent_slot: Int,
  level: Level,
  origin: Int,
  start: Int,
  end: Int,
  index: ProofOnly<Int>,
) -> Link {
  spec place = Place { level, index }

  decreases level
  proved require @is_at(tree, place) and @hangs_from(parent, parent_slot, place)
  claim @unplaced == old @unplaced and keeps_marks(old @is_stale, @is_stale)
  claim @working.at(place) == result and is_same_above(old @working, @working, level)

  if tree.root == hole { return hole }
  if level == 0 {
    @place(tree, parent, parent_slot, hole, index)
    return hole
  }

  if start <= origin and origin + span(level) <= end {
    @cut(tree, parent, parent_slot, level, index)
    return hole
  }

  owned = WorkingTree { ..tree, root: @own_branch(tree, parent, parent_slot, proof_only(place)) }
  (first, last) = slots_within(origin, level, start, end)
  proof image.widths(level)
  for slot in first..last + 1 {
    invariant @is_at(owned, place)
      and @is_open(level, index)
      and @hangs_from(parent, parent_slot, place)
    invariant @unplaced == old @unplaced and keeps_marks(old @is_stale, @is_stale)
    invariant is_same_above(old @working, @working, level)

    child = @subtree(owned, slot, proof_only(Place { level: level - 1, index: 32 * index + slot }))
    child_origin = origin + slot * span(level - 1)
    _ = @without_range(
      child,
      owned.root,
      slot,
      level - 1,
      child_origin,
      start,
      end,
      proof_only(32 * index + slot),
    )
  }

  if @branches[owned.root] != empty_branch { return owned.root }
  @cut(owned, parent, parent_slot, level, index)
  hole
}

// Takes a whole subtree out of the working tree, and frees whatever its base doesn't share.
fn Forest.cut(
  edit self,
  tree: WorkingTree,
  parent: Link,
  slot: Int,
  level: Level,
  index: ProofOnly<Int>,
) {
  spec place = Place { level, index }

  proved require level > 0 and @is_at(tree, place) and @hangs_from(parent, slot, place)
  claim @working == (old @working).cut_at(place)

  spec before = @sharing()
  spec sealing = @sealing()
  proof before.has_neighbors(@earlier.size)
  discard_branch(
    @branches,
    edit @blocks,
    edit @free,
    tree.root,
    tree.base,
    hole,
    level,
    proof_only(before.going(@earlier.size)),
    index,
  )
  if parent != hole { @branches[parent][slot] = hole }
  proof cutting_keeps_owners(old @blocks, @blocks, @earlier, @working, @unplaced, place)
  @working = proof_only(@working.cut_at(place))
  proof cutting_is_sound(before, @sharing(), place)
  proof cutting_keeps_digests(sealing, @sharing(), place)
}

fn Forest.collect(
  self,
  link: Link,
  level: Level,
  origin: Int,
  start: Int,
  end: Int,
  edit found: List<Mapping>,
  root: ProofOnly<Link>,
) {
  require level > 0
  decreases level
  proved require 0 <= start < end <= most_places
    and 0 <= origin < end
    and start < origin + span(level)
  proved require @is_subtree(root, link, level, origin)
    and found == @listing(root, start, max(origin - start, 0))
  claim found == @listing(root, start, min(origin + span(level), end) - start)

  (first, last) = slots_within(origin, level, start, end)
  proof slots_cover_range(origin, level, start, end)
  for slot in first..last + 1 {
    invariant found
      == @listing(root, start, (origin + slot * span(level - 1)).clamp(start, end) - start)

    child = @branches[link][slot]
    child_origin = origin + slot * span(level - 1)
    proof @child_is_subtree(root, link, level, origin, slot)
    prove child_origin < end
      and start < child_origin + span(level - 1)
      and origin + (slot + 1) * span(level - 1) == child_origin + span(level - 1)

    if child == hole {
      proof @hole_lists_nothing(
        root,
        level - 1,
        child_origin,
        start,
        max(child_origin, start),
        min(child_origin + span(level - 1), end),
      )
    } else if level == 1 {
      prove @descent(root, @height, child_origin) == child
      found.push(Mapping { offset: child_origin - start, block: child })
    } else {
      @collect(child, level - 1, child_origin, start, end, edit found, root)
    }
  }
}

// Hashes some stale branches of one level, after the stale ones below them.
fn Forest.seal_level(edit self, links: [Link], level: Level) {
  require level > 0
  decreases level
  proved require level <= @height and is_hashed(@working, @blocks)
  proved require every link in links { is_due(@sealing(), @places, link, level) }
  claim every link in links { not is_marked(@is_stale, link) }
  claim keeps_marks(@is_stale, old @is_stale)
  claim every link: Link {
    is_marked(@is_stale, link) == is_marked(old @is_stale, link)
      or @places.get(link) is some(place) and place.level <= level
  }

  if level > 1 {
    @seal_level(@stale_children(links, proof_only(level)), level - 1)
  }

  digests = @fresh_digests(links, level)

  spec before = @sealing()
  proof @sharing().has_images()
  prove is_placed(@line()[@earlier.size], @places)
  for index, link in links {
    invariant @digests.size == @branches.size and @is_stale.size == @branches.size
    invariant seals_some(before, @sealing(), @places, level)
    invariant every done in 0..index { not is_marked(@is_stale, links[done]) }

    @digests[link] = digests[index]
    @is_stale[link] = false
  }

  proof sealing_keeps_digests(before, @sealing(), @places, level)
}

inline fn Forest.stale_children(self, links: [Link], level: ProofOnly<Level>) -> List<Link> {
  proved require 1 < level <= @height
    and every link in links { is_due(@sealing(), @places, link, level) }
  claim every child in result { is_due(@sealing(), @places, child, level - 1) }
  claim every link in links { @has_listed(result, link, fanout) }

  var below = List<Link>()
  for index, link in links {
    @branches.prefetch(links.get(index + 8) else hole)
    proof @stale_child_is_due(link, level)
    for slot, child in @branches[link] {
      invariant every other in below { is_due(@sealing(), @places, other, level - 1) }
      invariant every done in 0..index { @has_listed(below, links[done], fanout) }
      invariant @has_listed(below, link, slot)

      if @is_stale[child] { below.push(child) }
    }
  }

  below
}

// Hashes branches whose children all have their digests.
inline fn Forest.fresh_digests(self, links: [Link], level: Level) -> List<Digest> {
  proved require 1 <= level <= @height and is_hashed(@working, @blocks)
  proved require every link in links {
    is_due(@sealing(), @places, link, level) and (level == 1 or @has_listed([], link, fanout))
  }

  claim result.size == links.size
  claim every index, link in links { is_done(@sealing(), @places, link, result[index]) }

  var digests = List.filled(links.size, pool.hole_digest)
  spec stored = if level == 1 { @blocks.digests } else { @digests }
  digests.parallel_chunks(lanes, (start, edit group) => {
    invariant every done in 0..min(start, links.size) {
      is_digest_of(digests[done], @stored_message(links[done], stored))
    }

    child_digests = if level == 1 { @blocks.digests[..] } else { @digests[..] }
    @hash_branches(links[start..start + group.size], child_digests, edit group)
  })

  prove every index, link in links { is_done(@sealing(), @places, link, digests[index]) } by {
    @hash_is_fresh(link, level, digests[index])
  }

  digests
}

// A branch's digest is that of each child's slot and digest in turn, leaving out the holes.
fn Forest.hash_branches(self, links: [Link], child_digests: [Digest], edit digests: [Digest]) {
  claim digests.size == links.size
  claim every index, link in links {
    is_digest_of(digests[index], @stored_message(link, child_digests))
  }

  for link in links { @branches.prefetch(link) }
  for link in links {
    for child in @branches[link] { child_digests.prefetch(child) }
  }

  var bytes = List.filled(links.size * fanout * entry_size, u8(0)), bounds = [0; lanes + 1]
  for index, link in links {
    invariant index <= lanes and 0 <= bounds[index] <= index * fanout * entry_size
    invariant every done in 0..index { 0 <= bounds[done] <= bounds[done + 1] <= bounds[index] }
    invariant every done in 0..index {
      bytes[bounds[done]..bounds[done + 1]] == @stored_message(links[done], child_digests)
    }

    var end = bounds[index]
    for slot, child in @branches[link] {
      invariant bytes[bounds[index]..end] == stored_entries(@branches[link], child_digests, slot)

      if child == hole { continue }
      bytes[end] = u8(slot)
      bytes[end + 1..end + entry_size].copy_from(child_digests[child])
      end += entry_size
    }

    bounds[index + 1] = end
  }

  hash_group(
    List.filled_by(links.size, index => bytes[bounds[index]..bounds[index + 1]]),
    edit digests,
  )
}

// Frees what's at and below a link, apart from what the links on either side of it have too.
fn discard_branch(
  branches: [Branch],
  edit blocks: Pool,
  edit free: List<Link>,
  link: Link,
  previous: Link,
  next: Link,
  level: Level,
  going: ProofOnly<Going>,
  index: ProofOnly<Int>,
) {
  spec around = going.around

  require level > 0
  decreases level
  proved require going.branches == branches and going.is_at(level, index, previous, link, next)
  claim free == old free + around.freed(level, index, index + 1)
  claim around.has_released(old blocks, blocks, level, index, index + 1)

  proof going.opens(level, index, previous, link, next)
  if link == previous or link == next { return }

  // A hole frees nothing, but it may be all that kept two series of versions apart.
  (children, before, after) = (branches[link], branches[previous], branches[next])
  var own_slots = differing_slots(children, before) & differing_slots(children, after)
  spec first = 32 * index
  spec var done = 0
  while own_slots != 0 {
    invariant 0 <= done <= fanout and around.are_left(own_slots, level - 1, first, done)
    invariant free == old free + around.freed(level - 1, first, first + done)
    invariant around.has_released(old blocks, blocks, level - 1, first, first + done)

    spec slots = own_slots
    slot = take_lowest(edit own_slots)
    proof going.skips(slots, level - 1, first, done, slot)
    spec done = slot + 1
    if level > 1 {
      discard_branch(
        branches,
        edit blocks,
        edit free,
        children[slot],
        before[slot],
        after[slot],
        level - 1,
        going,
        proof_only(first + slot),
      )
    } else {
      proof around.one_place_loses(first + slot)
      blocks.release(children[slot])
      if before[slot] == after[slot] { blocks.release(after[slot]) }
    }
  }

  proof going.skips(own_slots, level - 1, first, done, fanout)
  if link != hole { free.push(link) }
}

// Returns a bit for each slot, which is set if the two branches have different children there.
pub fn differing_slots(one: Branch, other: Branch) -> u32 {
  claim every slot in 0..fanout { has_bit32(result, slot) == (one[slot] != other[slot]) }

  var slots: u32 = 0
  for slot in 0..fanout {
    slots |= if one[slot] != other[slot] { u32(1) << slot } else { 0 }
  }

  slots
}

// Clears the lowest bit that's set, and returns its slot.
pub inline fn take_lowest(edit slots: u32) -> Int {
  proved require slots != 0
  claim has_bit32(old slots, result)
  claim every slot in 0..32 { slot >= result or not has_bit32(old slots, slot) }
  claim every slot in 0..32 {
    has_bit32(slots, slot) == (slot > result and has_bit32(old slots, slot))
  }

  slot = slots.trailing_zeros()
  slots &= slots - 1
  slot
}

// ## The words of the claims

// The tree at a position in the line. There's a blank one after the last.
pub spec fn Forest.tree_at(self, position: Int) -> Image {
  if position == @earlier.size { @working } else { @earlier.get(position) else image.blank() }
}

pub spec fn Forest.root_of(self, tree: Image) -> Link { tree.link(@height, 0) }

// Whether these are the roots of the tree that's being edited and of the one before it.
pub spec fn Forest.is_working(self, tree: WorkingTree) -> Bool {
  @is_at(tree, Place { level: @height, index: 0 })
}

// Whether this tree is ready for an edit, since the last one has placed every block that it owned.
pub spec fn Forest.is_between_edits(self, tree: WorkingTree) -> Bool {
  @is_working(tree) and @unplaced == []
}

pub spec fn Forest.is_sealed(self) -> Bool {
  not is_marked(@is_stale, @root_of(@working)) and is_hashed(@working, @blocks)
}

pub spec fn Forest.children_of(self, branch: Link) -> Branch {
  @branches.get(branch) else empty_branch
}

pub spec fn Forest.stored_digest(self, link: Link, level: Int) -> Digest {
  (if level == 0 { @blocks.digests.get(link) } else { @digests.get(link) }) else pool.hole_digest
}

// Whether a snapshot's digest is the one that hashing all of a tree's bytes afresh would give.
pub spec fn is_named(
  tree: Image,
  height: Int,
  snapshot: Snapshot,
  name: Str,
  geometry: Geometry,
) -> Bool {
  opaque

  not is_standard() or snapshot.is_of(name, geometry, tree.digest(height, 0))
}
