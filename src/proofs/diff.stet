// The walk in terms of two images, and why the code follows it.
part of diff

pub spec data Walk { before: Image, after: Image, height: Int }

pub spec fn walk_of(forest: Forest, positions: Positions) -> Walk {
  Walk {
    before: forest.tree_at(positions.before),
    after: forest.tree_at(positions.after),
    height: forest.height,
  }
}

pub spec fn are_kept(forest: Forest, positions: Positions) -> Bool {
  0 <= positions.before < forest.earlier.size and 0 <= positions.after < forest.earlier.size
}

// The addresses that the walk reports.
pub spec fn Walk.found(self) -> List<Int> { @differing(0, @visits(0), @visits(0).size) }

pub spec fn Walk.opened_above(self, level: Int) -> Int {
  decreases @height - level

  if level >= @height { return 0 }
  @opened_above(level + 1) + @differing(level + 1, @visits(level + 1), @visits(level + 1).size).size
}

// The indexes of the places that the walk looks at on one level.
spec fn Walk.visits(self, level: Int) -> List<Int> {
  decreases @height - level

  if level >= @height { return [0] }
  @children(level + 1, @visits(level + 1), @visits(level + 1).size)
}

// The unshared children of those of the first count places that differ.
spec fn Walk.children(self, level: Int, places: [Int], count: Int) -> List<Int> {
  if not (0 < count <= places.size) { return [] }
  index = places[count - 1]
  @children(level, places, count - 1)
    + if @differs_at(level, index) { @unshared(level - 1, 32 * index, fanout) } else { [] }
}

spec fn Walk.unshared(self, level: Int, start: Int, count: Int) -> List<Int> {
  opaque

  if count <= 0 { return [] }
  index = start + count - 1
  @unshared(level, start, count - 1)
    + if @before.link(level, index) != @after.link(level, index) { [index] } else { [] }
}

spec fn Walk.differing(self, level: Int, places: [Int], count: Int) -> List<Int> {
  if not (0 < count <= places.size) { return [] }
  @differing(level, places, count - 1)
    + if @differs_at(level, places[count - 1]) { [places[count - 1]] } else { [] }
}

pub spec fn Walk.differs_at(self, level: Int, index: Int) -> Bool {
  opaque

  (one, other) = (@before.link(level, index), @after.link(level, index))
  one != other
    and (one == hole
      or other == hole
      or @before.digest(level, index) != @after.digest(level, index))
}

// Whether these are the pairs of links at those places.
pub spec fn Walk.has_pairs(self, pairs: [Difference], level: Int, places: [Int]) -> Bool {
  pairs.size == places.size and every at in 0..pairs.size { @is_pair(pairs[at], level, places[at]) }
}

pub spec fn Walk.is_pair(self, pair: Difference, level: Int, index: Int) -> Bool {
  0 <= index < image.width(level)
    and pair.address == image.origin_of(level, index)
    and pair.before == @before.link(level, index)
    and pair.after == @after.link(level, index)
}

// ## The code

spec fn seems_to_differ(forest: Forest, pair: Difference, level: Level) -> Bool {
  pair.before != pair.after
    and (pair.before == hole
      or pair.after == hole
      or forest.stored_digest(pair.before, level) != forest.stored_digest(pair.after, level))
}

proof fn digests_tell(
  forest: Forest,
  positions: Positions,
  pair: Difference,
  level: Level,
  index: Int,
) {
  spec walk = walk_of(forest, positions)

  require are_kept(forest, positions), not is_standard() or walk.is_pair(pair, level, index)

  claim if is_standard() {
    seems_to_differ(forest, pair, level) == walk.differs_at(level, index)
  }

  if is_standard() and pair.before != hole and pair.after != hole {
    forest.kept_digest_is_fresh(positions.before, level, index)
    forest.kept_digest_is_fresh(positions.after, level, index)
  }
}

spec fn unshared_pairs(
  forest: Forest,
  pair: Difference,
  level: Level,
  count: Int,
) -> List<Difference> {
  if level == 0 or not (0 < count <= fanout) { return [] }
  (before, after) =
    (forest.children_of(pair.before)[count - 1], forest.children_of(pair.after)[count - 1])
  address = min(pair.address + (count - 1) * span(level - 1), image.most_places)
  unshared_pairs(forest, pair, level, count - 1)
    + if before != after { [Difference { address, before, after }] } else { [] }
}

proof fn shared_slots_add_nothing(
  forest: Forest,
  pair: Difference,
  level: Level,
  from: Int,
  to: Int,
) {
  require 0 <= from <= to <= fanout
  require every slot in from..to {
    forest.children_of(pair.before)[slot] == forest.children_of(pair.after)[slot]
  }

  claim unshared_pairs(forest, pair, level, to) == unshared_pairs(forest, pair, level, from)

  if from < to { shared_slots_add_nothing(forest, pair, level, from, to - 1) }
}

proof fn unshared_pairs_match(
  forest: Forest,
  positions: Positions,
  pair: Difference,
  level: Level,
  index: Int,
  count: Int,
) {
  spec walk = walk_of(forest, positions)

  require are_kept(forest, positions),
    0 < level <= forest.height,
    0 <= count <= fanout,
    walk.is_pair(pair, level, index)

  claim walk.has_pairs(
    unshared_pairs(forest, pair, level, count),
    level - 1,
    walk.unshared(level - 1, 32 * index, count),
  )

  if count == 0 { return }
  unshared_pairs_match(forest, positions, pair, level, index, count - 1)
  forest.children_follow_image(positions.before, level, index)
  forest.children_follow_image(positions.after, level, index)
  child = 32 * index + count - 1
  image.origin_is_product(level - 1, 32 * index)
  image.origins_are_in_order(level - 1, child, child)
}

proof fn descent_lists_children(
  forest: Forest,
  positions: Positions,
  pair: Difference,
  level: Level,
  places: [Int],
  at: Int,
  was: [Difference],
  now: [Difference],
) {
  spec walk = walk_of(forest, positions)

  require are_kept(forest, positions),
    0 < level <= forest.height,
    now == was + unshared_pairs(forest, pair, level, fanout)
  require if is_standard() {
    0 <= at < places.size
      and walk.is_pair(pair, level, places[at])
      and walk.differs_at(level, places[at])
      and walk.has_pairs(was, level - 1, walk.children(level, places, at))
  }

  claim if is_standard() {
    walk.has_pairs(now, level - 1, walk.children(level, places, at + 1))
  }

  if is_standard() {
    unshared_pairs_match(forest, positions, pair, level, places[at], fanout)
  }
}

// ## What the walk finds

pub spec fn is_increasing(places: [Int]) -> Bool {
  every j in 0..places.size {
    every i in 0..j { places[i] < places[j] }
  }
}

proof fn Walk.unshared_has_all(self, level: Int, start: Int, count: Int) {
  spec found = @unshared(level, start, count)

  require count >= 0

  claim is_increasing(found) and every index in found { start <= index < start + count }
  claim every index in start..start + count {
    @before.link(level, index) == @after.link(level, index) or found.has(index)
  }

  if count > 0 { @unshared_has_all(level, start, count - 1) }
}

proof fn Walk.children_are_in_order(self, level: Int, places: [Int], count: Int) {
  spec found = @children(level, places, count)

  require is_increasing(places), 0 <= count <= places.size

  claim is_increasing(found)
    and every index in found { count > 0 and index < 32 * places[count - 1] + 32 }

  if count == 0 { return }
  @children_are_in_order(level, places, count - 1)
  @unshared_has_all(level - 1, 32 * places[count - 1], fanout)
}

proof fn Walk.children_have_all(self, level: Int, places: [Int], count: Int, child: Int) {
  require 0 <= count <= places.size, child >= 0, any at in 0..count { places[at] == child / 32 }
  require @differs_at(level, child / 32),
    @before.link(level - 1, child) != @after.link(level - 1, child)
  claim @children(level, places, count).has(child)

  if places[count - 1] == child / 32 {} else { @children_have_all(level, places, count - 1, child) }
}

proof fn Walk.differing_has_all(self, level: Int, places: [Int], count: Int) {
  spec found = @differing(level, places, count)

  require is_increasing(places), 0 <= count <= places.size

  claim is_increasing(found) and every index in found {
    @differs_at(level, index) and count > 0 and index <= places[count - 1]
  }

  claim every at in 0..count { not @differs_at(level, places[at]) or found.has(places[at]) }

  if count > 0 { @differing_has_all(level, places, count - 1) }
}

proof fn Walk.visits_are_in_order(self, level: Int) {
  decreases @height - level
  claim is_increasing(@visits(level))

  if level < @height {
    @visits_are_in_order(level + 1)
    @children_are_in_order(level + 1, @visits(level + 1), @visits(level + 1).size)
  }
}

// Whether these are two trees of one forest, with no collision between them.
pub spec fn Walk.is_fair(self, size: Size) -> Bool {
  opaque

  0 < @height <= 12
    and @before.is_well_formed(@height, size)
    and @after.is_well_formed(@height, size)
    and @before.shares_with(@after, @height)
    and not collisions.has_collision(@before, @after)
}

proof fn Walk.difference_shows(self, size: Size, address: Int, level: Int) {
  spec index = image.ancestor(0, address, level)

  require @is_fair(size), 0 <= level <= @height, 0 <= address < image.most_places
  require @before.bytes_at(address, size) != @after.bytes_at(address, size)
  decreases level

  claim @differs_at(level, index) and @before.link(level, index) != @after.link(level, index)

  if level > 0 {
    @difference_shows(size, address, level - 1)
    image.ancestors_parent(0, address, level)
  }

  collisions.difference_reaches_digests(@before, @after, @height, size, address, level)
}

proof fn Walk.difference_is_visited(self, size: Size, address: Int, level: Int) {
  require @is_fair(size),
    0 <= level <= @height,
    0 <= address < image.most_places,
    image.ancestor(0, address, @height) == 0
  require @before.bytes_at(address, size) != @after.bytes_at(address, size)
  decreases @height - level
  claim @visits(level).has(image.ancestor(0, address, level))

  if level < @height {
    @difference_is_visited(size, address, level + 1)
    @difference_shows(size, address, level + 1)
    image.ancestors_parent(0, address, level + 1)
    @children_have_all(
      level + 1,
      @visits(level + 1),
      @visits(level + 1).size,
      image.ancestor(0, address, level),
    )
  }
}

// The walk finds every address whose bytes differ.
pub proof fn Walk.finds_difference(self, size: Size, address: Int) {
  require @is_fair(size), 0 <= address < image.most_places, image.ancestor(0, address, @height) == 0
  require @before.bytes_at(address, size) != @after.bytes_at(address, size)
  claim @found().has(address)

  @difference_is_visited(size, address, 0)
  @visits_are_in_order(0)
  @differing_has_all(0, @visits(0), @visits(0).size)
}

// It finds no others, and lists them in order.
pub proof fn Walk.finds_only_differences(self, size: Size) {
  require @is_fair(size)
  claim is_increasing(@found())
  claim every address in @found() {
    0 <= address < image.most_places
      and @before.bytes_at(address, size) != @after.bytes_at(address, size)
  }

  @visits_are_in_order(0)
  @differing_has_all(0, @visits(0), @visits(0).size)
}
