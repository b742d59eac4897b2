// The walk in terms of two images, and why the code follows it.
part of diff

pub spec data Walk { before: Image, after: Image, height: Int }

pub spec fn walk_of(forest: Forest, positions: Positions) -> Walk {
  Walk {
    before: forest.tree_at(positions.before),
    after: forest.tree_at(positions.after),
    height: forest.height,
  }
}

pub spec fn are_kept(forest: Forest, positions: Positions) -> Bool {
  0 <= positions.before < forest.earlier.size and 0 <= positions.after < forest.earlier.size
}

// The addresses that the walk reports.
pub spec fn Walk.found(self) -> List<Int> { @differing(0, @visits(0), @visits(0).size) }

pub spec fn Walk.opened_above(self, level: Int) -> Int {
  decreases @height - level

  if level >= @height { return 0 }
  @opened_above(level + 1) + @differing(level + 1, @visits(level + 1), @visits(level + 1).size).size
}

// The indexes of the places that the walk looks at on one level.
spec fn Walk.visits(self, level: Int) -> List<Int> {
  decreases @height - level

  if level >= @height { return [0] }
  @children(level + 1, @visits(level + 1), @visits(level + 1).size)
}

// The unshared children of those of the first count places that differ.
spec fn Walk.children(self, level: Int, places: [Int], count: Int) -> List<Int> {
  if not (0 < count <= places.size) { return [] }
  index = places[count - 1]
  @children(level, places, count - 1)
    + if @differs_at(level, index) { @unshared(level - 1, 32 * index, fanout) } else { [] }
}

spec fn Walk.unshared(self, level: Int, start: Int, count: Int) -> List<Int> {
  opaque

  if count <= 0 { return [] }
  index = start + count - 1
  @unshared(level, start, count - 1)
    + if @before.link(level, index) != @after.link(level, index) { [index] } else { [] }
}

spec fn Walk.differing(self, level: Int, places: [Int], count: Int) -> List<Int> {
  if not (0 < count <= places.size) { return [] }
  @differing(level, places, count - 1)
    + if @differs_at(level, places[count - 1]) { [places[count - 1]] } else { [] }
}

pub spec fn Walk.differs_at(self, level: Int, index: Int) -> Bool {
  opaque

  (one, other) = (@before.link(level, index), @after.link(level, index))
  one != other
    and (one == hole
      or other == hole
      or @before.digest(level, index) != @after.digest(level, index))
}

// Whether these are the pairs of links at those places.
pub spec fn Walk.has_pairs(self, pairs: [Difference], level: Int, places: [Int]) -> Bool {
  pairs.size == places.size and every at in 0..pairs.size { @is_pair(pairs[at], level, places[at]) }
}

pub spec fn Walk.is_pair(self, pair: Difference, level: Int, index: Int) -> Bool {
  0 <= index < image.width(level)
    and pair.address == image.origin_of(level, index)
    and pair.before == @before.link(level, index)
    and pair.after == @after.link(level, index)
}

// ## The code

spec fn seems_to_differ(forest: Forest, pair: Difference, level: Level) -> Bool {
  pair.before != pair.after
    and (pair.before == hole
      or pair.after == hole
      or forest.stored_digest(pair.before, level) != forest.stored_digest(pair.after, level))
}

proof fn digests_tell(
  forest: Forest,
  positions: Positions,
  pair: Difference,
  level: Level,
  index: Int,
) {
  spec walk = walk_of(forest, positions)

  require are_kept(forest, positions), not is_standard() or walk.is_pair(pair, level, index)

  claim if is_standard() {
    seems_to_differ(forest, pair, level) == walk.differs_at(level, index)
  }

  unfold walk.differs_at(level, index)
  if is_standard() and pair.before != hole and pair.after != hole {
    forest.kept_digest_is_fresh(positions.before, level, index)
    forest.kept_digest_is_fresh(positions.after, level, index)
  }
}

spec fn unshared_pairs(
  forest: Forest,
  pair: Difference,
  level: Level,
  count: Int,
) -> List<Difference> {
  if level == 0 or not (0 < count <= fanout) { return [] }
  (before, after) =
    (forest.children_of(pair.before)[count - 1], forest.children_of(pair.after)[count - 1])
  address = min(pair.address + (count - 1) * span(level - 1), image.most_places)
  unshared_pairs(forest, pair, level, count - 1)
    + if before != after { [Difference { address, before, after }] } else { [] }
}

proof fn shared_slots_add_nothing(
  forest: Forest,
  pair: Difference,
  level: Level,
  from: Int,
  to: Int,
) {
  require 0 <= from <= to <= fanout
  require every slot in from..to {
    forest.children_of(pair.before)[slot] == forest.children_of(pair.after)[slot]
  }

  claim unshared_pairs(forest, pair, level, to) == unshared_pairs(forest, pair, level, from)

  if from < to { shared_slots_add_nothing(forest, pair, level, from, to - 1) }
}

proof fn unshared_pairs_match(
  forest: Forest,
  positions: Positions,
  pair: Difference,
  level: Level,
  index: Int,
  count: Int,
) {
  spec walk = walk_of(forest, positions)

  require are_kept(forest, positions),
    0 < level <= forest.height,
    0 <= count <= fanout,
    walk.is_pair(pair, level, index)

  claim walk.has_pairs(
    unshared_pairs(forest, pair, level, count),
    level - 1,
    walk.unshared(level - 1, 32 * index, count),
  )

  unfold walk.unshared(level - 1, 32 * index, count)
  if count == 0 { return }
  unshared_pairs_match(forest, positions, pair, level, index, count - 1)
  forest.children_follow_image(positions.before, level, index)
  forest.children_follow_image(positions.after, level, index)
  child = 32 * index + count - 1
  image.origin_is_product(level - 1, 32 * index)
  image.origin_is_product(level - 1, child)
  image.origins_are_in_order(level - 1, child, child)
  prove image.origin_of(level - 1, child) == pair.address + (count - 1) * span(level - 1) by {
    cases level
  }

  prove forest.children_of(pair.before)[count - 1] == walk.before.link(level - 1, child)
  prove forest.children_of(pair.after)[count - 1] == walk.after.link(level - 1, child)
}

proof fn descent_lists_children(
  forest: Forest,
  positions: Positions,
  pair: Difference,
  level: Level,
  places: [Int],
  at: Int,
  was: [Difference],
  now: [Difference],
) {
  spec walk = walk_of(forest, positions)

  require are_kept(forest, positions),
    0 < level <= forest.height,
    now == was + unshared_pairs(forest, pair, level, fanout)
  require if is_standard() {
    0 <= at < places.size
      and walk.is_pair(pair, level, places[at])
      and walk.differs_at(level, places[at])
      and walk.has_pairs(was, level - 1, walk.children(level, places, at))
  }

  claim if is_standard() {
    walk.has_pairs(now, level - 1, walk.children(level, places, at + 1))
  }

  if is_standard() {
    unshared_pairs_match(forest, positions, pair, level, places[at], fanout)
  }
}
