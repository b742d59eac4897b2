// The sending side's volume: one tree that takes writes, and the snapshots that were taken of it.
import ./changes { Change }
import ./comparison
import ./diff { Positions, Walk }
import ./geometry { Address, Geometry, RangeError }
import ./hashing { is_standard }
import ./image { Image }
import ./snapshot { Snapshot }
import ./tree { Forest, Link, WorkingTree, hole }

pub type Volume {
  pub readonly name: Text,
  forest: Forest,
  live: WorkingTree = WorkingTree {},
  kept: Map<Size, Kept> = Map(),  // By generation.
  newest: Size? = none,           // The last of those, whose root is the live tree's base.
  last_generation: Size = 0,
  generations: ProofOnly<List<Size>> = proof_only([]),  // Those that are kept, in order.

  // How the newest snapshot differs from the one before it. That's what nearly every transfer
  // sends, and what each new sender of an interrupted one would otherwise have to work out again.
  newest_step: Step? = none,
}
  claim @forest.is_between_edits(@live) and @forest.earlier.size == @generations.size + 1
  claim @generations.size <= @last_generation
  claim is_increasing(@generations)
    and every generation in @generations { 0 < generation <= @last_generation }

  // Each snapshot knows its own tree, and the trees on either side of it.
  claim @newest == @generations.last()
  claim is_chained(@kept, @generations)
  claim every index, generation in @generations {
    @kept.get(generation) is some(kept)
      and kept.version.snapshot.generation == generation
      and kept.version.root == @forest.root_of(@forest.earlier[index + 1])
  }

  // Each snapshot's digest is that of the bytes that its tree has now.
  claim every index, generation in @generations {
    @kept.get(generation) is some(kept)
      and tree.is_named(
        @forest.tree_at(index + 1),
        @forest.height,
        kept.version.snapshot,
        @name,
        @forest.geometry,
      )
  }

  // The comparison that's kept is the one that a fresh walk would give.
  claim if @newest_step is some(step) and @has(step.base) and @has(step.target) {
    step.comparison.is_of(@walk(step.base, step.target))
  }

  // A snapshot is only lost by being dropped.
  claim every pub method except [drop_snapshot] {
    every snapshot: Snapshot { @has(snapshot) or not (old self).has(snapshot) }
  }

  // A snapshot never changes for as long as it's kept.
  claim every pub method {
    every snapshot: Snapshot {
      if (old self).kept_root(snapshot) is not none and @kept_root(snapshot) is not none {
        @image_of(snapshot) == (old self).image_of(snapshot)
      }
    }
  }

type Version { snapshot: Snapshot, root: Link }

// A snapshot, and the generations of the ones that are kept on either side of it.
type Kept { version: Version, previous: Size?, next: Size? = none }

// How two snapshots differ. probes is the hash table's share of the work, which only tests read.
type Step { base: Snapshot, target: Snapshot, comparison: Comparison, probes: Int }

// The changes are in order of address. branches_opened measures the work that finding them took.
pub data Comparison { changes: List<Change>, branches_opened: Int }

// The snapshot was dropped, or was never this volume's.
pub data UnknownSnapshot { generation: Size }

UnknownSnapshot is Shown {
  fn text(self) -> Text { "the volume has no such snapshot (generation {@generation})" }
}

// Returns a volume that reads as zeros. Its receiver needs the same name and geometry.
pub fn Volume.new(name: Str, geometry: Geometry) -> Volume {
  Volume { name, forest: Forest.new(geometry) }
}

pub fn Volume.geometry(self) -> Geometry { @forest.geometry }

// How many blocks the volume and its snapshots occupy together.
pub fn Volume.blocks_in_use(self) -> Int { @forest.blocks.blocks_in_use() }

// Writes whole blocks, beginning at block number start.
pub fn Volume.write(edit self, start: Int, bytes: [u8]) fails RangeError {
  claim if fails { identical(self, old self) }

  size = @forest.geometry.block_size
  for index in 0..@forest.geometry.blocks_covered(start, bytes.size) {
    @forest.write(edit @live, start + index, bytes[index * size..(index + 1) * size])
  }
}

// Turns count blocks into a hole, which reads as zeros and takes no space.
pub fn Volume.punch(edit self, start: Int, count: Int) fails RangeError {
  claim if fails { identical(self, old self) }

  if not @forest.geometry.contains(start, count) { fail :outside_volume }
  @forest.punch(edit @live, start, count)
}

// Moves count blocks without copying them, and leaves a hole. The two ranges may overlap.
pub fn Volume.move(edit self, from: Int, to: Int, count: Int) fails RangeError {
  claim if fails { identical(self, old self) }

  if not @forest.geometry.contains(from, count) { fail :outside_volume }
  if not @forest.geometry.contains(to, count) { fail :outside_volume }
  @forest.move(edit @live, from, to, count)
}

// Fills a buffer of whole blocks with the volume's current bytes.
pub fn Volume.read(self, start: Int, edit buffer: [u8]) fails RangeError {
  spec size = @geometry().block_size

  claim if succeeds {
    buffer == @forest.working.bytes(start, buffer.size / size, size)
  }

  @forest.read(@live.root, start, edit buffer, proof_only(@generations.size + 1))
}

// Fills a buffer of whole blocks with the bytes that the volume had at a snapshot.
pub fn Volume.read_snapshot(self, snapshot: Snapshot, start: Int, edit buffer: [u8])
    fails RangeError | UnknownSnapshot {
  spec size = @geometry().block_size

  claim succeeds == (@has(snapshot) and @geometry().blocks_covered(start, buffer.size) succeeds)
  claim if succeeds {
    buffer == @image_of(snapshot).bytes(start, buffer.size / size, size)
  }

  @forest.read(@root_of(snapshot), start, edit buffer, proof_only(@position_of(snapshot)))
}

// Keeps the volume's current bytes until the snapshot is dropped. This copies no blocks.
pub fn Volume.take_snapshot(edit self) -> Snapshot {
  claim result.generation == old @last_generation + 1 and @last_generation == result.generation

  // It has the volume's present bytes, which it leaves as they are.
  claim @has(result) and @image_of(result) == old @forest.working
  claim @forest.working == old @forest.working

  tree_digest = @forest.seal(@live.root)
  @last_generation += 1
  taken = Snapshot.of(@name, @forest.geometry, @last_generation, tree_digest)
  prove tree.is_named(@forest.working, @forest.height, taken, @name, @forest.geometry)
  version = Version { snapshot: taken, root: @live.root }
  @newest_step = none

  @kept[taken.generation] = Kept { version, previous: @newest }
  if @newest is some(generation) { @kept[generation].next = taken.generation }
  @newest = taken.generation
  @live.base = @live.root
  @forest.keep()
  @generations = proof_only(@generations + [taken.generation])

  @newest_step = @step_to(version)
  taken
}

// Frees the blocks that only this snapshot uses. Keep one that has been a sender's target until the
// receiver exposes a later generation, since it may be or become the base of the next transfer.
pub fn Volume.drop_snapshot(edit self, snapshot: Snapshot) fails UnknownSnapshot {
  claim succeeds == (old self).has(snapshot) and @kept_root(snapshot) is none

  // The live volume and the other snapshots stay.
  claim @forest.working == old @forest.working
  claim every other: Snapshot {
    if other != snapshot { @kept_root(other) == (old self).kept_root(other) }
  }

  root = @root_of(snapshot)
  Kept { previous, next, .. } = @kept.get(snapshot.generation) else return
  spec index = @generations.find(snapshot.generation) else 0
  prove @generations[index] == snapshot.generation
  prove previous == @generations.get(index - 1) and next == @generations.get(index + 1)
  previous_root = if previous is some(generation) { @kept[generation].version.root } else { hole }
  next_root = if next is some(generation) { @kept[generation].version.root } else { @live.root }
  if next is none { (@newest, @live.base) = (previous, previous_root) }
  @forest.discard(root, previous_root, next_root, proof_only(index + 1))
  unchain(edit @kept, snapshot.generation, @generations, proof_only(index))
  @generations = proof_only(@generations.without(index))
  prove every at, generation in @generations {
    was = if at < index { at } else { at + 1 }
    generation == (old @generations)[was]
      and @kept.get(generation)?.version == (old @kept).get(generation)?.version
      and @forest.tree_at(at + 1) == (old @forest).tree_at(was + 1)
  }

  prove every generation: Size {
    generation == snapshot.generation
      or @forest.tree_at(position_in(@generations, generation))
        == (old @forest).tree_at(position_in(old @generations, generation))
  } by {
    others_close_up(old @generations, index, generation)
  }
}

// Removes the snapshot at this index in the generations, and joins its two neighbors.
fn unchain(
  edit kept: Map<Size, Kept>,
  generation: Size,
  generations: ProofOnly<List<Size>>,
  index: ProofOnly<Int>,
) {
  proved require generations.get(index) == generation
    and is_increasing(generations)
    and is_chained(kept, generations)
  claim is_chained(kept, generations.without(index)) and not kept.has(generation)
  claim every other: Size {
    other == generation or kept.get(other)?.version == (old kept).get(other)?.version
  }

  Kept { previous, next, .. } = kept.swap_remove(generation) else return
  if previous is some(earlier) { kept[earlier].next = next }
  if next is some(later) { kept[later].previous = previous }
  prove every at, other in generations {
    at == index
      or kept.get(other) is some(entry)
        and entry.previous == generations.get(if at == index + 1 { at - 2 } else { at - 1 })
        and entry.next == generations.get(if at == index - 1 { at + 2 } else { at + 1 })
  }
}

// The snapshots that were taken and not dropped, oldest first.
pub fn Volume.snapshots(self) -> List<Snapshot> {
  @kept.map((_, kept) => kept.version.snapshot).sorted_by(snapshot => snapshot.generation)
}

// The volume as it began. It takes no space, so it's always there, even after it's dropped.
pub fn Volume.blank_snapshot(self) -> Snapshot { Snapshot.blank(@name, @forest.geometry) }

// Finds the writes, holes and moves that turn one snapshot into another.
pub fn Volume.compare(self, base: Snapshot, target: Snapshot) -> Comparison fails UnknownSnapshot {
  claim succeeds == (@has(base) and @has(target))
  claim if succeeds { result.is_of(@walk(base, target)) }

  // The changes cover just what differs, a reference's source has the right bytes, and a block that
  // moved is never sent as data.
  claim if succeeds and is_standard() and not comparison.may_collide(@walk(base, target)) {
    comparison.are_right(result.changes, @walk(base, target), @geometry())
  }

  proof comparison.plain_changes_are_right(@forest, Positions {
    before: @position_of(base),
    after: @position_of(target),
  })

  before = Version { snapshot: base, root: @root_of(base) }
  after = Version { snapshot: target, root: @root_of(target) }
  if @newest_step is some(step) and step.base == base and step.target == target {
    return step.comparison
  }

  @compare_versions(before, after).comparison
}

fn Volume.compare_versions(self, base: Version, target: Version) -> Step {
  spec positions = Positions {
    before: @position_of(base.snapshot),
    after: @position_of(target.snapshot),
  }

  proved require base.root == @forest.root_of(@image_of(base.snapshot))
  proved require target.root == @forest.root_of(@image_of(target.snapshot))
  claim result.base == base.snapshot and result.target == target.snapshot
  claim result.comparison.is_of(@walk(base.snapshot, target.snapshot))

  found = diff.diff(@forest, base.root, target.root, proof_only(positions))
  proof comparison.stored_edits_are_fresh(@forest, positions, found.differences)

  // Choosing the blocks on either side changes the seed, so nobody can choose them to suit it.
  seed = base.snapshot.digest.load_le64(0) +% target.snapshot.digest.load_le64(8)
  matching = changes.from_differences(@forest.blocks, found.differences, seed)
  Step {
    base: base.snapshot,
    target: target.snapshot,
    comparison: Comparison { changes: matching.changes, branches_opened: found.branches_opened },
    probes: matching.probes,
  }
}

internal fn Volume.block_bytes(self, root: Link, address: Address) -> [u8] {
  @forest.blocks.bytes(@forest.block_at(root, address))
}

// Returns the tree of a snapshot that was taken and hasn't been dropped.
internal fn Volume.kept_root(self, snapshot: Snapshot) -> Link? {
  kept = try @kept.get(snapshot.generation)
  if kept.version.snapshot == snapshot { kept.version.root } else { none }
}

fn Volume.root_of(self, snapshot: Snapshot) -> Link fails UnknownSnapshot {
  claim succeeds == @has(snapshot)
  claim if succeeds { result == @forest.root_of(@image_of(snapshot)) }

  if @kept_root(snapshot) is some(root) { return root }
  if snapshot != @blank_snapshot() { fail UnknownSnapshot { generation: snapshot.generation } }
  hole
}

// Returns none if the last snapshot was dropped, since comparing with an earlier one could take far
// more work than the edits that were made since.
fn Volume.step_to(self, target: Version) -> Step? {
  proved require target.root == @forest.root_of(@image_of(target.snapshot))
  claim if result is some(step) { step.comparison.is_of(@walk(step.base, step.target)) }

  base = if target.snapshot.generation == 1 {
    Version { snapshot: @blank_snapshot(), root: hole }
  } else {
    (try @kept.get(target.snapshot.generation - 1)).version
  }

  @compare_versions(base, target)
}

// The image of a snapshot that's kept, or of the blank one.
internal spec fn Volume.image_of(self, snapshot: Snapshot) -> Image {
  @forest.tree_at(@position_of(snapshot))
}

internal spec fn Volume.has(self, snapshot: Snapshot) -> Bool {
  @kept_root(snapshot) is not none
    or (snapshot.generation == 0 and snapshot.is_of(@name, @geometry(), repeated_byte(0, 32)))
}

internal spec fn Volume.walk(self, base: Snapshot, target: Snapshot) -> Walk {
  Walk { before: @image_of(base), after: @image_of(target), height: @forest.height }
}

// This allows only one comparison for any two images.
spec fn Comparison.is_of(self, walk: Walk) -> Bool {
  not is_standard()
    or (@changes == comparison.plain_changes(walk) and @branches_opened == walk.opened_above(0))
}

// Where a snapshot's tree is in the forest's line.
spec fn Volume.position_of(self, snapshot: Snapshot) -> Int {
  position_in(@generations, snapshot.generation)
}

spec fn position_in(generations: [Size], generation: Size) -> Int {
  claim 0 <= result <= generations.size

  (generations.find(generation) else -1) + 1
}

proof fn others_close_up(generations: [Size], index: Int, generation: Size) {
  spec position = position_in(generations, generation)

  require 0 <= index < generations.size,
    generations[index] != generation,
    is_increasing(generations)

  claim position != index + 1
  claim position_in(generations.without(index), generation)
    == if position <= index { position } else { position - 1 }
}

spec fn is_increasing(generations: [Size]) -> Bool {
  every j in 0..generations.size {
    every i in 0..j { generations[i] < generations[j] }
  }
}

spec fn is_chained(kept: Map<Size, Kept>, generations: [Size]) -> Bool {
  (every generation, _ in kept { generations.has(generation) })
    and every index, generation in generations {
      kept.get(generation) is some(entry)
        and entry.previous == generations.get(index - 1)
        and entry.next == generations.get(index + 1)
    }
}

internal proof fn Volume.image_is_named(self, snapshot: Snapshot) {
  require @has(snapshot)
  claim tree.is_tree_of(@image_of(snapshot), snapshot, @name, @geometry())

  @forest.named_tree_is_tree_of(@position_of(snapshot), snapshot, @name)
}
