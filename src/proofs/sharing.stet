// Why no edit to one tree, and no discarding of one, ever changes or frees another's branches.
part of tree

// A forest's branches, and the images of all its trees in order.
spec data Sharing {
  height: Int,
  branches: List<Branch>,
  free: List<Link>,
  places: List<Place>,
  line: List<Image>,
}

spec fn Forest.sharing(self) -> Sharing {
  Sharing {
    height: @height,
    branches: @branches,
    free: @free,
    places: @places,
    line: @earlier + [@working],
  }
}

spec fn Sharing.is_sound(self) -> Bool {
  opaque

  1 <= @height <= 12
    and @places.size == @branches.size
    and @branches.first() == empty_branch
    and @line.first() == image.blank()
    and (every tree in @line {
      is_image_of(tree, @branches, @height) and is_placed(tree, @places)
    })
    and is_shared_by_neighbors(@line)
    and is_distinct(@free)
    and every link in @free { 0 < link < @branches.size and is_unused(@line, link) }
}

// Whether an image has just what following the branches down from its root would find.
spec fn is_image_of(tree: Image, branches: [Branch], height: Int) -> Bool {
  opaque

  (every level in height..=12 {
    every index in 0..most_places {
      (level == height and index == 0) or tree.link(level, index) == hole
    }
  })
    and every level in 0..height {
      every index in 0..most_places { is_linked(tree, branches, level, index) }
    }
}

spec fn is_linked(tree: Image, branches: [Branch], level: Int, index: Int) -> Bool {
  index >= 0
    and branches.get(tree.link(level + 1, index / 32)) is some(parent)
    and tree.link(level, index) == parent[index % 32]
}

// A branch is only ever at one place, whichever trees have it.
spec fn is_placed(tree: Image, places: [Place]) -> Bool {
  opaque

  every level in 1..=12 {
    every index in 0..most_places {
      tree.link(level, index) == hole
        or places.get(tree.link(level, index)) is some(place)
          and place.level == level
          and place.index == index
    }
  }
}

// If two trees share a branch, so does every tree between them.
spec fn is_shared_by_neighbors(line: [Image]) -> Bool {
  opaque

  every last in 0..line.size {
    every middle in 0..last {
      every first in 0..middle { is_between(line[first], line[middle], line[last]) }
    }
  }
}

spec fn is_between(first: Image, middle: Image, last: Image) -> Bool {
  opaque

  every level in 1..=12 {
    every index in 0..most_places {
      link = first.link(level, index)
      link == hole or link != last.link(level, index) or link == middle.link(level, index)
    }
  }
}

spec fn has_no_branch(tree: Image, link: Link) -> Bool {
  opaque

  every level in 1..=12 {
    every index in 0..most_places { tree.link(level, index) != link }
  }
}

spec fn is_unused(line: [Image], link: Link) -> Bool {
  every tree in line { has_no_branch(tree, link) }
}

spec fn is_distinct(links: [Link]) -> Bool {
  every j in 0..links.size {
    every i in 0..j { links[i] != links[j] }
  }
}

// ## Reading

proof fn children_are_linked(tree: Image, branches: [Branch], height: Int, level: Int, index: Int) {
  require is_image_of(tree, branches, height),
    1 <= level <= height <= 12,
    0 <= index < image.width(level)
  claim tree.link(level, index) < branches.size and 32 * index + 32 <= image.width(level - 1)
  claim every child in 32 * index..32 * index + 32 {
    tree.link(level - 1, child) == branches[tree.link(level, index)][child - 32 * index]
  }

  prove is_linked(tree, branches, level - 1, 32 * index)
}

proof fn Sharing.has_images(self) {
  require @is_sound()
  claim @line.size > 0
    and @line[0] == image.blank()
    and @places.size == @branches.size
    and @branches.first() == empty_branch
  claim every tree in @line {
    is_image_of(tree, @branches, @height) and is_placed(tree, @places)
  }
}

proof fn slots_lead_to(address: Address, level: Level) {
  require level > 0
  claim slot_of(address, level)
    == ancestor(0, address, level - 1) - 32 * ancestor(0, address, level)
  claim 0 <= slot_of(address, level) < 32
  claim if address < span(level) { ancestor(0, address, level) == 0 }
}

// A branch that a tree doesn't share with a neighbor is in no other tree.
proof fn Sharing.own_branch_is_alone(self, position: Int, level: Int, index: Int) {
  spec link = @line[position].link(level, index)

  require @is_sound(), 0 < position < @line.size, level >= 1
  require link != hole, link != @line[position - 1].link(level, index)
  require position + 1 == @line.size or link != @line[position + 1].link(level, index)

  claim every other in 0..@line.size { other == position or has_no_branch(@line[other], link) }
  claim @places.get(link) is some(place) and place.level == level and place.index == index
  claim every other in @free { other != link }

  unfold @is_sound()
}

// ## Editing

spec fn Forest.line(self) -> List<Image> { @earlier + [@working] }

spec fn Forest.base(self) -> Image { @earlier.last() else image.blank() }

spec fn Forest.is_at(self, tree: WorkingTree, place: Place) -> Bool {
  place.is_valid() and tree.root == @working.at(place) and tree.base == @base().at(place)
}

// Whether the working tree has a branch at this place that may be edited.
spec fn Forest.is_open(self, level: Int, index: Int) -> Bool {
  link = @working.link(level, index)
  link != hole and link != @base().link(level, index) and is_marked(@is_stale, link)
}

// Whether the link at a place is kept in this slot of an open branch. The root's parent is a hole.
spec fn Forest.hangs_from(self, parent: Link, slot: Int, place: Place) -> Bool {
  if place.level >= @height {
    return place.level == @height and place.index == 0 and parent == hole
  }

  parent == @working.link(place.level + 1, place.index / 32)
    and slot == place.index % 32
    and @is_open(place.level + 1, place.index / 32)
}

// An image stays right when a branch that it doesn't have is changed.
proof fn other_branch_is_harmless(
  tree: Image,
  before: [Branch],
  after: [Branch],
  height: Int,
  link: Link,
) {
  require is_image_of(tree, before, height), has_no_branch(tree, link), height <= 12
  require after.size >= before.size
  require every other in 0..before.size { other == link or after[other] == before[other] }
  claim is_image_of(tree, after, height)
}

proof fn copying_is_sound(before: Sharing, after: Sharing, link: Link) {
  require before.is_sound(), after.height == before.height, after.line == before.line
  require if before.free.last() is some(last) {
    link == last
      and after.free == before.free[..before.free.size - 1]
      and after.branches.size == before.branches.size
  } else {
    link == before.branches.size and after.free == before.free and after.branches.size == link + 1
  }

  require after.places.size == after.branches.size
  require every other in 0..before.branches.size {
    other == link
      or (after.branches[other] == before.branches[other]
        and after.places.get(other) == before.places.get(other))
  }

  claim after.is_sound() and link != hole and is_unused(after.line, link)
  claim every other in after.free { other != link }
}

// Whether after is before with a new last tree, whose link at a place was written into its parent.
spec fn is_edit(before: Sharing, after: Sharing, place: Place) -> Bool {
  last = before.line.size - 1
  if last < 1 or after.line.size != before.line.size or not place.is_valid() { return false }
  parent = before.line[last].link(place.level + 1, place.index / 32)
  after.height == before.height
    and after.places == before.places
    and (every position in 0..last { after.line[position] == before.line[position] })
    and if place.level == before.height {
      place.index == 0 and after.branches == before.branches
    } else {
      place.level < before.height
        and parent != hole
        and parent != before.line[last - 1].link(place.level + 1, place.index / 32)
        and is_written(
          before.branches,
          after.branches,
          parent,
          place.index % 32,
          after.line[last].at(place),
        )
    }
}

spec fn is_written(before: [Branch], after: [Branch], parent: Link, slot: Int, link: Link) -> Bool {
  after.size == before.size
    and parent < before.size
    and (every other in 0..before.size { other == parent or after[other] == before[other] })
    and every other in 0..32 {
      after[parent][other] == if other == slot { link } else { before[parent][other] }
    }
}

proof fn editing_is_sound(before: Sharing, after: Sharing, place: Place, fresh: Link) {
  spec last = before.line.size - 1
  spec was = before.line[last]
  spec now = after.line[last]

  require before.is_sound(), is_edit(before, after, place), after.free == before.free
  require every level in place.level..=12 {
    every index in 0..most_places {
      (level == place.level and index == place.index)
        or now.link(level, index) == was.link(level, index)
    }
  }

  require every level in 0..place.level {
    every index in 0..most_places { is_linked(now, before.branches, level, index) }
  }

  require only_adds(was, now, place, fresh)
  require fresh == hole
    or (is_unused(before.line, fresh)
      and before.places.get(fresh) == place
      and every other in before.free { other != fresh })

  claim after.is_sound()

  unfold before.is_sound()

  edit_keeps_images(before, after, place)
}

// Whether the only branch that an image has gained is fresh, at one place.
spec fn only_adds(was: Image, now: Image, place: Place, fresh: Link) -> Bool {
  every level in 1..=12 {
    every index in 0..most_places {
      link = now.link(level, index)
      link == hole
        or link == was.link(level, index)
        or (link == fresh and level == place.level and index == place.index)
    }
  }
}

proof fn edit_keeps_images(before: Sharing, after: Sharing, place: Place) {
  spec last = before.line.size - 1
  spec was = before.line[last]
  spec now = after.line[last]

  require before.is_sound(), is_edit(before, after, place), is_placed(now, before.places)
  require every level in place.level..=12 {
    every index in 0..most_places {
      (level == place.level and index == place.index)
        or now.link(level, index) == was.link(level, index)
    }
  }

  require every level in 0..place.level {
    every index in 0..most_places { is_linked(now, before.branches, level, index) }
  }

  claim every tree in after.line { is_image_of(tree, after.branches, after.height) }

  before.has_images()
  prove 1 <= before.height <= 12
  parent = was.link(place.level + 1, place.index / 32)
  if place.level < before.height {
    before.own_branch_is_alone(last, place.level + 1, place.index / 32)
    prove every position in 0..last {
      is_image_of(before.line[position], after.branches, after.height)
    } by {
      other_branch_is_harmless(
        before.line[position],
        before.branches,
        after.branches,
        after.height,
        parent,
      )
    }
  }

  prove is_image_of(was, before.branches, before.height)
}

// Putting a block at a place, or a fresh copy of the branch that's there.
proof fn linking_is_sound(before: Sharing, after: Sharing, place: Place, link: Link) {
  spec last = before.line.size - 1
  spec was = before.line[last]
  spec now = after.line[last]

  require before.is_sound(), is_edit(before, after, place), after.free == before.free
  require now.links == was.with_link(place, link).links
  require if place.level > 0 {
    link != hole
      and is_unused(before.line, link)
      and before.places.get(link) == place
      and before.branches.get(link) == before.branches.get(was.at(place))
      and every other in before.free { other != link }
  }

  claim after.is_sound()

  editing_is_sound(before, after, place, if place.level > 0 { link } else { hole })
}

// ## Discarding

// A tree that's going, in whole or in part, and the ones on either side of it.
spec data Neighbors { previous: Image, tree: Image, next: Image }

spec fn Neighbors.is_shared(self, level: Int, index: Int) -> Bool {
  @tree.link(level, index) == @previous.link(level, index)
    or @tree.link(level, index) == @next.link(level, index)
}

spec fn Neighbors.are_images_of(self, branches: [Branch], height: Int) -> Bool {
  height <= 12
    and is_image_of(@previous, branches, height)
    and is_image_of(@tree, branches, height)
    and is_image_of(@next, branches, height)
}

// The branches that are freed at and below a run of places at one level.
spec fn Neighbors.freed(self, level: Int, start: Int, end: Int) -> List<Link> {
  opaque

  decreases (level, end - start)

  if level <= 0 or end <= start { return [] }
  if @is_shared(level, end - 1) { return @freed(level, start, end - 1) }
  link = @tree.link(level, end - 1)
  @freed(level, start, end - 1)
    + @freed(level - 1, 32 * (end - 1), 32 * end)
    + if link == hole { [] } else { [link] }
}

proof fn Neighbors.shared_places_free_nothing(self, level: Int, start: Int, from: Int, to: Int) {
  require start <= from <= to, every index in from..to { @is_shared(level, index) }
  decreases to - from
  claim @freed(level, start, to) == @freed(level, start, from)

  if from < to { @shared_places_free_nothing(level, start, from, to - 1) }
}

// Whether a branch is the tree's own, and is at or below a run of places at one level.
spec fn Neighbors.is_own(
  self,
  places: [Place],
  link: Link,
  level: Int,
  start: Int,
  end: Int,
) -> Bool {
  link != hole
    and places.get(link) is some(place)
    and 1 <= place.level <= level
    and @tree.at(place) == link
    and not @is_shared(place.level, place.index)
    and start <= ancestor(place.level, place.index, level) < end
}

proof fn Neighbors.freed_are_own(self, places: [Place], level: Int, start: Int, end: Int) {
  require is_placed(@tree, places), start >= 0
  decreases (level, end - start)
  claim is_distinct(@freed(level, start, end))
  claim every link in @freed(level, start, end) { @is_own(places, link, level, start, end) }

  if level <= 0 or end <= start { return }
  @freed_are_own(places, level, start, end - 1)
  if @is_shared(level, end - 1) { return }

  @freed_are_own(places, level - 1, 32 * (end - 1), 32 * end)
  (earlier, below) = (@freed(level, start, end - 1), @freed(level - 1, 32 * (end - 1), 32 * end))
  prove every link in below {
    @is_own(places, link, level, end - 1, end) and places[link].level < level
  } by {
    image.ancestors_parent(places[link].level, places[link].index, level)
  }
}

// The tree at a position in the line, and its neighbors. There's a blank one after the last.
spec fn neighbors_at(line: [Image], position: Int) -> Neighbors {
  require 0 < position < line.size

  Neighbors {
    previous: line[position - 1],
    tree: line[position],
    next: line.get(position + 1) else image.blank(),
  }
}

proof fn Sharing.has_neighbors(self, position: Int) {
  require @is_sound(), 0 < position < @line.size
  claim neighbors_at(@line, position).are_images_of(@branches, @height)
}

// What discarding frees is in no other tree, and isn't free already.
proof fn Sharing.freed_are_alone(self, position: Int, place: Place) {
  spec freed = neighbors_at(@line, position).freed(place.level, place.index, place.index + 1)

  require @is_sound(), 0 < position < @line.size, place.index >= 0

  claim is_distinct(@free + freed)
  claim every link in freed {
    0 < link < @branches.size
      and has_no_branch(@line[position].cut_at(place), link)
      and every other in 0..@line.size { other == position or has_no_branch(@line[other], link) }
  }

  around = neighbors_at(@line, position)
  around.freed_are_own(@places, place.level, place.index, place.index + 1)
  prove every link in freed {
    (every other in @free { other != link })
      and every other in 0..@line.size { other == position or has_no_branch(@line[other], link) }
  } by {
    @own_branch_is_alone(position, @places[link].level, @places[link].index)
  }
}

proof fn freeing_is_sound(before: Sharing, freed: [Link]) {
  require before.is_sound(), is_distinct(before.free + freed)
  require every link in freed {
    0 < link < before.branches.size and is_unused(before.line, link)
  }

  claim Sharing { ..before, free: before.free + freed }.is_sound()
}

proof fn cutting_is_sound(before: Sharing, after: Sharing, place: Place) {
  spec last = before.line.size - 1
  spec was = before.line[last]
  spec freed = neighbors_at(before.line, last).freed(place.level, place.index, place.index + 1)

  require before.is_sound(), is_edit(before, after, place), after.line[last] == was.cut_at(place)
  require after.free == before.free + freed

  claim after.is_sound()

  prove every level in 0..place.level {
    every index in 0..most_places { is_linked(was.cut_at(place), before.branches, level, index) }
  } by {
    unfold is_image_of(was, before.branches, before.height)
    prove is_linked(was, before.branches, level, index)
    prove image.is_under(level, index, place) == image.is_under(level + 1, index / 32, place)
  }

  unfreed = Sharing { ..after, free: before.free }
  editing_is_sound(before, unfreed, place, hole)
  before.freed_are_alone(last, place)
  freeing_is_sound(unfreed, freed)
}

// The line after one of its trees has gone. If that's the last, a copy of its base takes over.
spec fn line_without(line: [Image], position: Int) -> List<Image> {
  require 0 < position < line.size

  if position + 1 == line.size {
    line.with_item_at(position, line[position - 1])
  } else {
    line.without(position)
  }
}

proof fn discarding_is_sound(before: Sharing, after: Sharing, position: Int) {
  spec freed = neighbors_at(before.line, position).freed(before.height, 0, 1)

  require before.is_sound(), 0 < position < before.line.size
  require after
    == Sharing { ..before, free: before.free + freed, line: line_without(before.line, position) }

  claim after.is_sound()

  before.freed_are_alone(position, Place { level: before.height, index: 0 })
}

proof fn keeping_is_sound(before: Sharing, after: Sharing) {
  spec last = before.line.size - 1

  require before.is_sound(),
    last >= 0,
    after == Sharing { ..before, line: before.line + [before.line[last]] }

  claim after.is_sound()
}

spec fn is_same_above(one: Image, other: Image, bottom: Int) -> Bool {
  every level in bottom + 1..=12 {
    every index in 0..most_places { one.link(level, index) == other.link(level, index) }
  }
}

// Two trees that have the same link at a place have the same links everywhere below it.
proof fn shared_link_shares_all(
  one: Image,
  other: Image,
  branches: [Branch],
  height: Int,
  level: Int,
  index: Int,
  top: Int,
) {
  require is_image_of(one, branches, height),
    is_image_of(other, branches, height),
    0 <= level <= top <= height,
    index >= 0
  require one.link(top, ancestor(level, index, top)) == other.link(top, ancestor(level, index, top))
  decreases top - level
  claim one.link(level, index) == other.link(level, index)

  if level < top and index < most_places {
    shared_link_shares_all(one, other, branches, height, level + 1, index / 32, top)
  }
}
