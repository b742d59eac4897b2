// Mapping trees, which say where each block of a volume is stored.
//
// All of a volume's trees live in one Forest, and share the branches that they have in common. A
// change copies the shared branches on its path, and edits the others in place. Every tree has the
// same height, and no branch is empty, so the same mapping always has the same shape.
import sha256
import ./geometry { Address, BlockCount, Geometry }
import ./hashing { Digest }
import ./pool { PhysicalAddress, Pool }

const slot_bits = 5
pub const fanout = 1 << slot_bits

// Blocks are at level 0, and each branch is one level above its children.
pub type Level = Int where 0 <= it <= 12

// A block's physical address at level 0, and a branch's index at any other level.
pub type Link = u32

// At every level, this links to nothing but zeros. Branch 0 has only holes for children.
pub const hole: Link = pool.zero_block

// The digest covers all the bytes below the branch, and none of their physical addresses. It's none
// from an edit until the tree is next sealed, so that many edits share the cost of one hash.
type Branch { children: [Link; fanout], digest: Digest?, owners: Int }

// A block of a range, and its distance from the range's start.
pub data Mapping { offset: Address, block: PhysicalAddress }

pub type Forest {
  pub readonly geometry: Geometry,
  pub readonly height: Level,
  pub readonly blocks: Pool,
  branches: List<Branch> = [
    Branch { children: [hole; fanout], digest: pool.hole_digest, owners: 0 },
  ],
  free: List<Link> = [],
}

// How many addresses a link at this level covers.
pub fn span(level: Level) -> Int { 1 << (slot_bits * level) }

fn slot_of(address: Address, level: Level) -> Int {
  require level > 0

  (address >> (slot_bits * (level - 1))) & (fanout - 1)
}

// Returns the first and the last slot that hold a part of start..end, in the branch that begins at
// origin.
fn slots_within(origin: Int, level: Level, start: Int, end: Int) -> (Int, Int) {
  require level > 0

  child_span = span(level - 1)
  (max(start - origin, 0) / child_span, min((end - 1 - origin) / child_span, fanout - 1))
}

pub fn Forest.new(geometry: Geometry) -> Forest {
  var height: Level = 1
  while span(height) < geometry.block_count { height += 1 }
  Forest { geometry, height, blocks: Pool.new(geometry.block_size) }
}

pub fn Forest.branches_in_use(self) -> Int { @branches.size - 1 - @free.size }

pub fn Forest.children(self, branch: Link) -> [Link; fanout] { @branches[branch].children }

pub fn Forest.block_at(self, root: Link, address: Address) -> PhysicalAddress {
  require address < @geometry.block_count

  var link = root
  for level in reverse 1..=@height { link = @branches[link].children[slot_of(address, level)] }
  link
}

// Fills a buffer with the blocks that begin at start.
pub fn Forest.read(self, root: Link, start: Int, edit buffer: [u8]) {
  size = @geometry.block_size
  for index in 0..@geometry.blocks_covered(start, buffer.size) {
    block = @block_at(root, start + index)
    buffer[index * size..(index + 1) * size].copy_from(@blocks.bytes(block))
  }
}

// Stores one block in a tree. Other trees are unaffected.
pub fn Forest.write(edit self, edit root: Link, address: Address, bytes: [u8]) {
  require address < @geometry.block_count, bytes.size == @geometry.block_size

  if bytes == @blocks.bytes(@block_at(root, address)) { return }
  block = @blocks.add(bytes)
  root = @with_block(root, @height, address, block)
}

// Turns a range into holes.
pub fn Forest.punch(edit self, edit root: Link, start: Address, count: BlockCount) {
  require @geometry.contains(start, count)

  if count > 0 {
    root = @without_range(root, @height, 0, start, start + count)
  }
}

// Lists the blocks of a range in order, and spends no time on its holes.
pub fn Forest.mappings(self, root: Link, start: Address, count: BlockCount) -> List<Mapping> {
  require @geometry.contains(start, count)

  var found = List<Mapping>()
  if count > 0 { @collect(root, @height, 0, start, start + count, edit found) }
  found
}

// Points a tree at blocks that are already stored, without touching their bytes. Another tree or
// another address has to keep each of them alive until this returns.
pub fn Forest.map(edit self, edit root: Link, start: Address, mappings: [Mapping]) {
  for mapping in mappings {
    @blocks.retain(mapping.block)
    root = @with_block(root, @height, start + mapping.offset, mapping.block)
  }
}

// Remaps a range, holes and all. The part of the source that isn't overwritten becomes a hole.
pub fn Forest.move(edit self, edit root: Link, from: Address, to: Address, count: BlockCount) {
  require @geometry.contains(from, count), @geometry.contains(to, count)

  moving = @mappings(root, from, count)
  for mapping in moving { @blocks.retain(mapping.block) }
  @punch(edit root, from, count)
  @punch(edit root, to, count)
  @map(edit root, to, moving)
  for mapping in moving { @blocks.release(mapping.block) }
}

// Hashes the branches that were edited since the last call, and returns the whole tree's digest.
pub fn Forest.seal(edit self, root: Link) -> Digest {
  @blocks.hash_new_blocks()
  @seal_branch(root, @height)
  @digest(root, @height)
}

pub fn Forest.digest(self, link: Link, level: Level) -> Digest {
  if level == 0 { return @blocks.digest(link) }
  @branches[link].digest else panic("only a sealed tree has digests")
}

// Returns a tree that shares everything with this one. Each has to be released by itself.
pub fn Forest.share(edit self, root: Link) -> Link {
  @retain(root, @height)
  root
}

// Gives up a tree, and frees whatever no other tree uses.
pub fn Forest.discard(edit self, root: Link) { @release(root, @height) }

// Takes over the caller's ownership of link and block, and returns the link's replacement.
fn Forest.with_block(edit self, link: Link, level: Level, address: Address, block: Link) -> Link {
  decreases level

  if level == 0 {
    @blocks.release(link)
    return block
  }

  branch = @unshare(link, level)
  slot = slot_of(address, level)
  child = @with_block(@branches[branch].children[slot], level - 1, address, block)
  @branches[branch].children[slot] = child
  if child == hole { @prune(branch, level) } else { branch }
}

// Takes over the caller's ownership of link, which begins at origin, and returns its replacement.
fn Forest.without_range(
  edit self,
  link: Link,
  level: Level,
  origin: Int,
  start: Int,
  end: Int,
) -> Link {
  decreases level

  if link == hole { return hole }
  if start <= origin and origin + span(level) <= end {
    @release(link, level)
    return hole
  }

  branch = @unshare(link, level)
  (first, last) = slots_within(origin, level, start, end)
  for slot in first..=last {
    child = @branches[branch].children[slot]
    rest = @without_range(child, level - 1, origin + slot * span(level - 1), start, end)
    @branches[branch].children[slot] = rest
  }

  @prune(branch, level)
}

fn Forest.collect(
  self,
  link: Link,
  level: Level,
  origin: Int,
  start: Int,
  end: Int,
  edit found: List<Mapping>,
) {
  decreases level

  if link == hole { return }
  if level == 0 {
    return found.push(Mapping { offset: origin - start, block: link })
  }

  (first, last) = slots_within(origin, level, start, end)
  for slot in first..=last {
    child = @branches[link].children[slot]
    @collect(child, level - 1, origin + slot * span(level - 1), start, end, edit found)
  }
}

fn Forest.seal_branch(edit self, link: Link, level: Level) {
  decreases level

  if level == 0 or @branches[link].digest is not none { return }

  var hash = sha256.Sha256.new()
  children = @branches[link].children
  for slot, child in children {
    if child == hole { continue }
    @seal_branch(child, level - 1)
    hash.add([u8(slot)])
    hash.add(@digest(child, level - 1))
  }

  @branches[link].digest = hash.digest()
}

// Trades the caller's share of a branch for an equal branch that it alone owns, and so may edit.
fn Forest.unshare(edit self, link: Link, level: Level) -> Link {
  require level > 0

  if @branches[link].owners == 1 {
    @branches[link].digest = none
    return link
  }

  children = @branches[link].children
  for child in children { @retain(child, level - 1) }
  @release(link, level)
  @add_branch(Branch { children, digest: none, owners: 1 })
}

fn Forest.add_branch(edit self, take branch: Branch) -> Link {
  if @free.pop() is some(link) {
    @branches[link] = branch
    return link
  }

  link = u32.of(@branches.size) else panic("a forest holds fewer than 2^32 branches")
  @branches.push(branch)
  link
}

// Turns a branch into a hole if it has no children left.
fn Forest.prune(edit self, branch: Link, level: Level) -> Link {
  if @branches[branch].children.any(child => child != hole) { return branch }
  @release(branch, level)
  hole
}

fn Forest.retain(edit self, link: Link, level: Level) {
  if link == hole { return }
  if level == 0 { @blocks.retain(link) } else { @branches[link].owners += 1 }
}

fn Forest.release(edit self, link: Link, level: Level) {
  decreases level

  if link == hole { return }
  if level == 0 { return @blocks.release(link) }
  if @branches[link].owners == 0 {
    panic("a branch was released more often than it was retained")
  }

  @branches[link].owners -= 1
  if @branches[link].owners > 0 { return }
  children = @branches[link].children
  for child in children { @release(child, level - 1) }
  @free.push(link)
}
