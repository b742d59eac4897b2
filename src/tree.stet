// Mapping trees, which say where each block of a volume is stored.
//
// All of a volume's trees live in one Forest, and share the branches that they have in common. A
// change copies the shared branches on its path, and edits the others in place. Every tree has the
// same height, and no branch is empty, so the same mapping always has the same shape.
//
// The trees are versions in a single line, and a branch never changes its position. So if a tree
// shares a branch with any other, it shares it with a neighbor, and branches need no counts. Blocks
// do move, and have one owner for each unbroken series of versions that has them at one address.
// Copying a branch therefore doesn't touch what's below it.
import ./geometry { Address, BlockCount, Geometry }
import ./hashing { Digest, hash_group, lanes }
import ./memory
import ./pool { PhysicalAddress, Pool }

const slot_bits = 5
pub const fanout = 1 << slot_bits

// Blocks are at level 0, and each branch is one level above its children.
pub type Level = Int where 0 <= it <= 12

// A block's physical address at level 0, and a branch's index at any other level.
pub type Link = u32

// At every level, this links to nothing but zeros. Branch 0 has only holes for children.
pub const hole: Link = pool.zero_block

pub type Branch = [Link; fanout]

const empty_branch: Branch = [hole; fanout]

// How many bytes of a large read one core takes at a time.
const share_size = 64 << 10

// What a child adds to the bytes that its branch's digest is taken of.
const entry_size = 1 + 32

// The last tree in the line, which is the only one that can be edited. The one before it is base.
pub data WorkingTree { base: Link = hole, root: Link = hole }

// A block of a range, and its distance from the range's start.
pub data Mapping { offset: Address, block: PhysicalAddress }

pub type Forest {
  pub readonly geometry: Geometry,
  pub readonly height: Level,
  pub readonly blocks: Pool,
  branches: List<Branch> = [empty_branch],

  // A branch's digest covers all the bytes below it, and none of their physical addresses. It's
  // stale from an edit until the tree is next sealed, so that many edits share the cost of one
  // hash.
  digests: List<Digest> = [pool.hole_digest],
  is_stale: List<Bool> = [false],
  free: List<Link> = [],
}

// How many addresses a link at this level covers.
pub fn span(level: Level) -> Int { 1 << (slot_bits * level) }

fn slot_of(address: Address, level: Level) -> Int {
  require level > 0

  (address >> (slot_bits * (level - 1))) & (fanout - 1)
}

// Returns the first and the last slot that hold a part of start..end, in the branch that begins at
// origin.
fn slots_within(origin: Int, level: Level, start: Int, end: Int) -> (Int, Int) {
  require level > 0

  shift = slot_bits * (level - 1)
  (max(start - origin, 0) >> shift, min((end - 1 - origin) >> shift, fanout - 1))
}

pub fn Forest.new(geometry: Geometry) -> Forest {
  var height: Level = 1
  while span(height) < geometry.block_count { height += 1 }
  Forest { geometry, height, blocks: Pool.new(geometry.block_size) }
}

pub fn Forest.branches_in_use(self) -> Int { @branches.size - 1 - @free.size }

pub fn Forest.children(self, branch: Link) -> read Branch { @branches[branch] }

pub fn Forest.block_at(self, root: Link, address: Address) -> PhysicalAddress {
  require address < @geometry.block_count

  @branches[@leaf_at(root, address)][slot_of(address, 1)]
}

// Returns the branch at level 1 that an address is in.
fn Forest.leaf_at(self, root: Link, address: Address) -> Link {
  var link = root
  for level in reverse 2..=@height { link = @branches[link][slot_of(address, level)] }
  link
}

// Fills a buffer with the blocks that begin at start.
pub fn Forest.read(self, root: Link, start: Int, edit buffer: [u8]) {
  size = @geometry.block_size
  _ = @geometry.blocks_covered(start, buffer.size)
  share = share_size.round_up(size)
  if buffer.size < 8 * share { return @copy_out(root, start, edit buffer) }
  buffer.parallel_chunks(share, (at, edit part) => @copy_out(root, start + at / size, edit part))
}

fn Forest.copy_out(self, root: Link, start: Address, edit out: [u8]) {
  size = @geometry.block_size
  var filled = 0
  for mapping in @mappings(root, start, out.size / size) {
    at = mapping.offset * size
    if filled < at { memory.clear(edit out[filled..at]) }
    out[at..at + size].copy_from(@blocks.bytes(mapping.block))
    filled = at + size
  }

  memory.clear(edit out[filled..])
}

// Stores one block in a tree. Other trees are unaffected.
pub fn Forest.write(edit self, edit tree: WorkingTree, address: Address, bytes: [u8]) {
  require address < @geometry.block_count, bytes.size == @geometry.block_size

  if not memory.is_zero(bytes) { return @write_part(edit tree, address, 0, bytes) }
  if @block_at(tree.root, address) != hole { @punch(edit tree, address, 1) }
}

// Takes one block's bytes in order, a part at a time. The tree only changes with the last part.
pub fn Forest.write_part(
  edit self,
  edit tree: WorkingTree,
  address: Address,
  offset: Size,
  bytes: [u8],
) {
  require address < @geometry.block_count, offset + bytes.size <= @geometry.block_size

  if offset == 0 { @blocks.prefetch(@block_at(tree.root, address)) }
  @blocks.fill_spare(offset, bytes)
  if offset + bytes.size < @geometry.block_size { return }

  if @blocks.spare_bytes() == @blocks.bytes(@block_at(tree.root, address)) { return }
  block = @blocks.add_spare()
  if block == hole { return @punch(edit tree, address, 1) }
  @place(@open_leaf(edit tree, address), address, block)
}

// Turns a range into holes.
pub fn Forest.punch(edit self, edit tree: WorkingTree, start: Address, count: BlockCount) {
  require @geometry.contains(start, count)

  if count > 0 {
    tree.root = @without_range(tree, @height, 0, start, start + count)
  }
}

// Lists the blocks of a range in order, and spends no time on its holes.
pub fn Forest.mappings(self, root: Link, start: Address, count: BlockCount) -> List<Mapping> {
  require @geometry.contains(start, count)

  var found = List<Mapping>()
  if count > 0 { @collect(root, @height, 0, start, start + count, edit found) }
  found
}

// Points a tree at blocks that are already stored, without touching their bytes.
pub fn Forest.map(edit self, edit tree: WorkingTree, start: Address, mappings: [Mapping]) {
  for mapping in mappings { @blocks.retain(mapping.block) }
  @place_all(edit tree, start, mappings)
}

// Remaps a range, holes and all. The part of the source that isn't overwritten becomes a hole.
pub fn Forest.move(
  edit self,
  edit tree: WorkingTree,
  from: Address,
  to: Address,
  count: BlockCount,
) {
  require @geometry.contains(from, count), @geometry.contains(to, count)

  moving = @mappings(tree.root, from, count)
  for mapping in moving { @blocks.retain(mapping.block) }
  @punch(edit tree, from, count)
  @punch(edit tree, to, count)
  @place_all(edit tree, to, moving)
}

// Hashes the branches that were edited since the last call, and returns the whole tree's digest.
pub fn Forest.seal(edit self, root: Link) -> Digest {
  @blocks.hash_new_blocks()
  if @is_stale[root] { @seal_level([root], @height) }
  @digest(root, @height)
}

pub fn Forest.digest(self, link: Link, level: Level) -> Digest {
  if level == 0 { return @blocks.digest(link) }
  if @is_stale[link] { panic("only a sealed tree has digests") }
  @digests[link]
}

// Says that a link's digest and children will be read soon.
pub inline fn Forest.prefetch(self, link: Link, level: Level) {
  if level == 0 { return @blocks.digests.prefetch(link) }
  @digests.prefetch(link)
  @branches.prefetch(link)
}

// Takes a tree out of the line, and frees whatever no other tree uses. It has to be given the trees
// on either side of it, or a hole where there is none.
pub fn Forest.discard(edit self, root: Link, previous: Link, next: Link) {
  @discard_branch(root, previous, next, @height)
}

// Makes the branches above an address the tree's own, and returns the lowest, as a subtree.
fn Forest.open_leaf(edit self, edit tree: WorkingTree, address: Address) -> WorkingTree {
  tree.root = @own_branch(tree)
  var parent = copy tree
  for level in reverse 2..=@height {
    slot = slot_of(address, level)
    child = @subtree(parent, slot)
    root = @own_branch(child)
    @branches[parent.root][slot] = root
    parent = WorkingTree { ..child, root }
  }

  parent
}

fn Forest.subtree(self, tree: WorkingTree, slot: Int) -> WorkingTree {
  WorkingTree { base: @branches[tree.base][slot], root: @branches[tree.root][slot] }
}

// Returns a branch that's equal to a subtree's root and isn't shared, and so may be edited.
fn Forest.own_branch(edit self, tree: WorkingTree) -> Link {
  is_shared = tree.root == tree.base or tree.root == hole
  link = if is_shared { @copy_branch(tree.root) } else { tree.root }
  @is_stale[link] = true
  link
}

fn Forest.copy_branch(edit self, original: Link) -> Link {
  if @free.pop() is some(link) {
    @branches[link] = @branches[original]
    return link
  }

  link = u32.of(@branches.size) else panic("a forest holds fewer than 2^32 branches")
  @branches.push(@branches[original])
  @digests.push(pool.hole_digest)
  @is_stale.push(true)
  link
}

// Puts a block in a leaf that open_leaf returned, and takes over the caller's ownership of it.
fn Forest.place(edit self, leaf: WorkingTree, address: Address, block: PhysicalAddress) {
  slot = slot_of(address, 1)
  current = @subtree(leaf, slot)
  if current.root != current.base { @blocks.release(current.root) }

  // A block that's back where the base has it is covered by the base's ownership.
  if block == current.base { @blocks.release(block) }
  @branches[leaf.root][slot] = block
}

fn Forest.place_all(edit self, edit tree: WorkingTree, start: Address, mappings: [Mapping]) {
  var leaf = WorkingTree {}, leaf_number = -1
  for mapping in mappings {
    address = start + mapping.offset
    if address / fanout != leaf_number {
      (leaf, leaf_number) = (@open_leaf(edit tree, address), address / fanout)
    }

    @place(leaf, address, mapping.block)
  }
}

// Returns the replacement for the root of a subtree that begins at origin.
fn Forest.without_range(
  edit self,
  tree: WorkingTree,
  level: Level,
  origin: Int,
  start: Int,
  end: Int,
) -> Link {
  decreases level

  if tree.root == hole { return hole }
  if level == 0 {
    if tree.root != tree.base { @blocks.release(tree.root) }
    return hole
  }

  if start <= origin and origin + span(level) <= end {
    @discard_branch(tree.root, tree.base, hole, level)
    return hole
  }

  branch = @own_branch(tree)
  (first, last) = slots_within(origin, level, start, end)
  for slot in first..=last {
    child = @subtree(WorkingTree { ..tree, root: branch }, slot)
    rest = @without_range(child, level - 1, origin + slot * span(level - 1), start, end)
    @branches[branch][slot] = rest
  }

  if @branches[branch] != empty_branch { return branch }
  @free.push(branch)
  hole
}

fn Forest.collect(
  self,
  link: Link,
  level: Level,
  origin: Int,
  start: Int,
  end: Int,
  edit found: List<Mapping>,
) {
  require level > 0
  decreases level

  (first, last) = slots_within(origin, level, start, end)
  for slot in first..=last {
    child = @branches[link][slot]
    if child == hole { continue }
    child_origin = origin + slot * span(level - 1)
    if level == 1 {
      found.push(Mapping { offset: child_origin - start, block: child })
    } else {
      @collect(child, level - 1, child_origin, start, end, edit found)
    }
  }
}

// Hashes some stale branches of one level, after the stale ones below them.
fn Forest.seal_level(edit self, links: [Link], level: Level) {
  require level > 0
  decreases level

  if level > 1 {
    var below = List<Link>()
    for index, link in links {
      @branches.prefetch(links.get(index + 8) else hole)
      for child in @branches[link] {
        if @is_stale[child] { below.push(child) }
      }
    }

    @seal_level(below, level - 1)
  }

  var digests = List.filled(links.size, pool.hole_digest)
  digests.parallel_chunks(lanes, (start, edit group) => {
    child_digests = if level == 1 { @blocks.digests[..] } else { @digests[..] }
    @hash_branches(links[start..start + group.size], child_digests, edit group)
  })

  for index, link in links {
    @digests[link] = digests[index]
    @is_stale[link] = false
  }
}

// A branch's digest is that of each child's slot and digest in turn, leaving out the holes.
fn Forest.hash_branches(self, links: [Link], child_digests: [Digest], edit digests: [Digest]) {
  for link in links { @branches.prefetch(link) }
  for link in links {
    for child in @branches[link] { child_digests.prefetch(child) }
  }

  var bytes = List.filled(links.size * fanout * entry_size, u8(0)), bounds = [0; lanes + 1]
  for index, link in links {
    var end = bounds[index]
    for slot, child in @branches[link] {
      if child == hole { continue }
      bytes[end] = u8(slot)
      bytes[end + 1..end + entry_size].copy_from(child_digests[child])
      end += entry_size
    }

    bounds[index + 1] = end
  }

  hash_group(
    List.filled_by(links.size, index => bytes[bounds[index]..bounds[index + 1]]),
    edit digests,
  )
}

fn Forest.discard_branch(edit self, link: Link, previous: Link, next: Link, level: Level) {
  require level > 0
  decreases level

  if link == previous or link == next { return }

  // A hole frees nothing, but it may be all that kept two series of versions apart.
  if link == hole and (previous == hole or next == hole) { return }

  (children, before, after) = (@branches[link], @branches[previous], @branches[next])
  var own_slots = differing_slots(children, before) & differing_slots(children, after)
  while own_slots != 0 {
    slot = own_slots.trailing_zeros()
    own_slots &= own_slots - 1
    if level > 1 {
      @discard_branch(children[slot], before[slot], after[slot], level - 1)
    } else {
      @blocks.release(children[slot])
      if before[slot] == after[slot] { @blocks.release(after[slot]) }
    }
  }

  if link != hole { @free.push(link) }
}

// Returns a bit for each slot, which is set if the two branches have different children there.
pub fn differing_slots(one: Branch, other: Branch) -> u32 {
  var slots: u32 = 0
  for slot in 0..fanout {
    slots |= if one[slot] != other[slot] { u32(1) << slot } else { 0 }
  }

  slots
}
