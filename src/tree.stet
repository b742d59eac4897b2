// Mapping trees, which say where each block of a volume is stored.
//
// All of a volume's trees live in one Forest, and share the branches that they have in common. A
// change copies the shared branches on its path, and edits the others in place. Every tree has the
// same height, and no branch is empty, so the same mapping always has the same shape.
//
// The trees are versions in a single line, and a branch never changes its position. So if a tree
// shares a branch with any other, it shares it with a neighbor, and branches need no counts. Blocks
// do move, and have one owner for each unbroken series of versions that has them at one address.
// Copying a branch therefore doesn't touch what's below it.
//
// This file has the forest and its rules, tree/ has what's done to it, and proofs/ has the lemmas.
// A ProofOnly field or parameter is left out of the build. `stet doc FILE --code` prints a file
// without its proofs.
part tree/discarding, tree/editing, tree/reading, tree/sealing
part proofs/owning, proofs/reading, proofs/sealing, proofs/sharing

import ./geometry { Address, BlockCount, Geometry, RangeError }
import ./hashing { Digest, hash_group, is_digest_of, is_standard, lanes }
import ./image { Image, Place, ancestor, most_places }
import ./memory
import ./pool { PhysicalAddress, Pool }
import ./snapshot { Snapshot }

const slot_bits = 5
pub const fanout = 1 << slot_bits

// Blocks are at level 0, and each branch is one level above its children.
pub type Level = Int where 0 <= it <= 12

// A block's physical address at level 0, and a branch's index at any other level.
pub type Link = u32

// At every level, this links to nothing but zeros. Branch 0 has only holes for children.
pub const hole: Link = pool.zero_block

pub type Branch = [Link; fanout]

const empty_branch: Branch = [hole; fanout]

// The last tree in the line, which is the only one that can be edited. The one before it is base.
pub data WorkingTree { base: Link = hole, root: Link = hole }

// A block of a range, and its distance from the range's start.
pub data Mapping { offset: Address, block: PhysicalAddress }

pub type Forest {
  pub readonly geometry: Geometry,
  pub readonly height: Level,
  pub readonly blocks: Pool,
  branches: List<Branch> = [empty_branch],

  // A branch's digest covers all the bytes below it, and none of their physical addresses. It's
  // stale from an edit until the tree is next sealed, so that many edits share the cost of one
  // hash.
  digests: List<Digest> = [pool.hole_digest],
  is_stale: List<Bool> = [false],
  free: List<Link> = [],

  // For proofs: the trees that were kept, after a blank one, and then the one that's being edited.
  pub readonly earlier: ProofOnly<List<Image>> = proof_only([image.blank()]),
  pub readonly working: ProofOnly<Image> = proof_only(image.blank()),

  // Where each branch is, or last was.
  places: ProofOnly<List<Place>> = proof_only([Place { level: 0, index: 0 }]),

  // The blocks that an edit owns and has yet to place, in the order that it will place them.
  pub readonly unplaced: ProofOnly<List<PhysicalAddress>> = proof_only([]),
}
  claim @height > 0 and @geometry.block_count <= span(@height) and is_low_enough(@height, @geometry)
  claim @earlier.first() == image.blank()

  // Each tree is what its image says, and shares a branch only with an unbroken run of neighbors.
  // No tree has a branch that's free.
  claim @sharing().is_sound()

  // A block has one owner for each unbroken series of trees that has it at one address, and has the
  // bytes that their images say.
  claim @blocks.block_size == @geometry.block_size and is_owned(@blocks, @line(), @unplaced)

  // A digest that isn't stale is that of the bytes below it, and no kept tree has a stale one.
  claim @digests.size == @branches.size
    and @is_stale.size == @branches.size
    and @sealing().is_sound()

// Code can't compare a proof-only field, so this leaves them out.
pub Forest is Equal {
  fn equals(self, other: Forest) -> Bool {
    @geometry == other.geometry
      and @blocks == other.blocks
      and @branches == other.branches
      and @digests == other.digests
      and @is_stale == other.is_stale
      and @free == other.free
  }
}

// How many addresses a link at this level covers.
pub fn span(level: Level) -> Int { 1 << (slot_bits * level) }

fn slot_of(address: Address, level: Level) -> Int {
  require level > 0
  claim 0 <= result < fanout

  (address >> (slot_bits * (level - 1))) & (fanout - 1)
}

// Returns the first and the last slot that hold a part of start..end, in the branch that begins at
// origin.
fn slots_within(origin: Int, level: Level, start: Int, end: Int) -> (Int, Int) {
  require level > 0
  claim result.0 >= 0 and result.1 < fanout

  shift = slot_bits * (level - 1)
  (max(start - origin, 0) >> shift, min((end - 1 - origin) >> shift, fanout - 1))
}

pub fn Forest.new(geometry: Geometry) -> Forest {
  claim result.geometry == geometry
    and result.unplaced == []
    and result.is_sealed()
    and result.earlier == [image.blank()]
    and result.working == image.blank()

  var height: Level = 1
  while span(height) < geometry.block_count { height += 1 }

  forest = Forest { geometry, height, blocks: Pool.new(geometry.block_size) }
  proof nothing_is_owned_at_first(forest.blocks)
  forest
}

pub fn Forest.branches_in_use(self) -> Int { @branches.size - 1 - @free.size }

pub fn Forest.children(self, branch: Link) -> read Branch {
  claim result == @children_of(branch)

  @branches[branch]
}

// Says that a link's digest and children will be read soon.
pub inline fn Forest.prefetch(self, link: Link, level: Level) {
  if level == 0 { return @blocks.digests.prefetch(link) }
  @digests.prefetch(link)
  @branches.prefetch(link)
}

// Returns a bit for each slot, which is set if the two branches have different children there.
pub fn differing_slots(one: Branch, other: Branch) -> u32 {
  claim every slot in 0..fanout { has_bit32(result, slot) == (one[slot] != other[slot]) }

  var slots: u32 = 0
  for slot in 0..fanout {
    slots |= if one[slot] != other[slot] { u32(1) << slot } else { 0 }
  }

  slots
}

// Clears the lowest bit that's set, and returns its slot.
pub inline fn take_lowest(edit slots: u32) -> Int {
  proved require slots != 0
  claim has_bit32(old slots, result)
  claim every slot in 0..32 { slot >= result or not has_bit32(old slots, slot) }
  claim every slot in 0..32 {
    has_bit32(slots, slot) == (slot > result and has_bit32(old slots, slot))
  }

  slot = slots.trailing_zeros()
  slots &= slots - 1
  slot
}

// ## The words of the claims

// The tree at a position in the line. There's a blank one after the last.
pub spec fn Forest.tree_at(self, position: Int) -> Image {
  if position == @earlier.size { @working } else { @earlier.get(position) else image.blank() }
}

pub spec fn Forest.root_of(self, tree: Image) -> Link { tree.link(@height, 0) }

// Whether these are the roots of the tree that's being edited and of the one before it.
pub spec fn Forest.is_working(self, tree: WorkingTree) -> Bool {
  @is_at(tree, Place { level: @height, index: 0 })
}

// Whether this tree is ready for an edit, since the last one has placed every block that it owned.
pub spec fn Forest.is_between_edits(self, tree: WorkingTree) -> Bool {
  @is_working(tree) and @unplaced == []
}

pub spec fn Forest.is_sealed(self) -> Bool {
  not is_marked(@is_stale, @root_of(@working)) and is_hashed(@working, @blocks)
}

pub spec fn Forest.children_of(self, branch: Link) -> Branch {
  @branches.get(branch) else empty_branch
}

pub spec fn Forest.stored_digest(self, link: Link, level: Int) -> Digest {
  (if level == 0 { @blocks.digests.get(link) } else { @digests.get(link) }) else pool.hole_digest
}

// Whether a snapshot's digest is the one that hashing all of a tree's bytes afresh would give.
pub spec fn is_named(
  tree: Image,
  height: Int,
  snapshot: Snapshot,
  name: Str,
  geometry: Geometry,
) -> Bool {
  opaque

  not is_standard() or snapshot.is_of(name, geometry, tree.digest(height, 0))
}
