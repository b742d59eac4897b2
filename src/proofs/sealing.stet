// Why a digest that isn't marked as stale is that of the bytes that are below it now.
part of tree

spec data Sealing {
  height: Int,
  digests: List<Digest>,
  is_stale: List<Bool>,
  earlier: List<Image>,
  working: Image,
}

spec fn Forest.sealing(self) -> Sealing {
  Sealing {
    height: @height,
    digests: @digests,
    is_stale: @is_stale,
    earlier: @earlier,
    working: @working,
  }
}

spec fn Sealing.is_sound(self) -> Bool {
  opaque

  @digests.first() == pool.hole_digest
    and not is_marked(@is_stale, hole)
    and (every tree in @earlier {
      is_unmarked(tree, @is_stale) and is_current(tree, @digests, @is_stale)
    })
    and is_current(@working, @digests, @is_stale)
    and is_marked_upward(@working, @is_stale, @height)
}

spec fn is_marked(is_stale: [Bool], link: Link) -> Bool { is_stale.get(link) else false }

spec fn is_unmarked(tree: Image, is_stale: [Bool]) -> Bool {
  opaque

  every level in 1..=12 {
    every index in 0..most_places { not is_marked(is_stale, tree.link(level, index)) }
  }
}

spec fn is_current(tree: Image, digests: [Digest], is_stale: [Bool]) -> Bool {
  opaque

  every level in 1..=12 {
    every index in 0..most_places {
      link = tree.link(level, index)
      link == hole or is_marked(is_stale, link) or has_digest(tree, digests, level, index)
    }
  }
}

spec fn has_digest(tree: Image, digests: [Digest], level: Int, index: Int) -> Bool {
  digests.get(tree.link(level, index)) is some(digest)
    and is_digest_of(digest, tree.message(level, index))
}

// A stale branch's parent is stale too, so sealing finds it from the root.
spec fn is_marked_upward(tree: Image, is_stale: [Bool], height: Int) -> Bool {
  opaque

  every level in 1..height {
    every index in 0..most_places {
      not is_marked(is_stale, tree.link(level, index))
        or is_marked(is_stale, tree.link(level + 1, index / 32))
    }
  }
}

// ## Editing

spec fn keeps_marks(before: [Bool], after: [Bool]) -> Bool {
  every link: Link { is_marked(after, link) or not is_marked(before, link) }
}

spec fn is_untouched(before: Sealing, after: Sealing, level: Int, index: Int) -> Bool {
  link = after.working.link(level, index)
  link == before.working.link(level, index)
    and if level == 0 {
      after.working.block(index) == before.working.block(index)
    } else {
      is_marked(after.is_stale, link) == is_marked(before.is_stale, link)
    }
}

// Whether each branch that changed is marked, and so is the parent of anything that did.
spec fn marks_its_changes(before: Sealing, after: Sealing) -> Bool {
  every level in 0..=12 {
    every index in 0..most_places {
      is_untouched(before, after, level, index) or is_noted(after, level, index)
    }
  }
}

spec fn is_noted(after: Sealing, level: Int, index: Int) -> Bool {
  (link, parent) = (after.working.link(level, index), after.working.link(level + 1, index / 32))
  (level == 0 or link == hole or is_marked(after.is_stale, link))
    and (level >= after.height
      or is_marked(after.is_stale, parent)
      or (link == hole and parent == hole))
}

// Nothing has changed below a branch that isn't marked.
proof fn unmarked_is_unchanged(
  before: Sealing,
  after: Sealing,
  level: Int,
  index: Int,
  count: Int,
) {
  spec link = after.working.link(level, index)

  require marks_its_changes(before, after),
    is_marked_upward(after.working, after.is_stale, after.height)
  require 1 <= level <= after.height <= 12,
    index >= 0,
    0 <= count <= 32,
    link != hole,
    not is_marked(after.is_stale, link)
  decreases (level, count)

  claim after.working.entries(level - 1, 32 * index, count)
    == before.working.entries(level - 1, 32 * index, count)

  if count == 0 { return }
  unmarked_is_unchanged(before, after, level, index, count - 1)
  child = 32 * index + count - 1
  if child >= most_places { return }
  if level > 1 and after.working.link(level - 1, child) != hole {
    unmarked_is_unchanged(before, after, level - 1, child, 32)
  }
}

proof fn editing_keeps_digests(before: Sealing, after: Sealing, sharing: Sharing, fresh: Link) {
  require before.is_sound(), after.height == before.height, after.earlier == before.earlier
  require sharing.is_sound(), sharing.height == after.height, sharing.line.last() == after.working
  require before.digests.is_prefix_of(after.digests), marks_its_changes(before, after)
  require every link: Link {
    (link == fresh and link != hole)
      or is_marked(after.is_stale, link) == is_marked(before.is_stale, link)
  }

  require fresh == hole or is_unused(before.earlier, fresh)
  claim after.is_sound()

  (was, now, height) = (before.working, after.working, after.height)

  prove every level in 1..=12 {
    every index in 0..most_places {
      now.link(level, index) == hole
        or is_marked(after.is_stale, now.link(level, index))
        or has_digest(now, after.digests, level, index)
    }
  } by {
    prove has_digest(was, before.digests, level, index)

    unmarked_is_unchanged(before, after, level, index, 32)
  }
}

// Whether a place is the root's, or its parent is marked.
spec fn Sealing.is_under_mark(self, place: Place) -> Bool {
  place.is_valid()
    and (place.level >= @height
      or is_marked(@is_stale, @working.link(place.level + 1, place.index / 32)))
}

proof fn marking_keeps_digests(
  before: Sealing,
  after: Sealing,
  sharing: Sharing,
  place: Place,
  link: Link,
) {
  require before.is_sound(),
    before.is_under_mark(place),
    place.level > 0,
    link != hole,
    link < before.is_stale.size
  require after == Sealing {
    ..before,
    is_stale: before.is_stale.with_item_at(link, true),
    working: after.working,
  }

  require after.working.at(place) == link,
    after.working == before.working or after.working == before.working.with_link(place, link)
  require sharing.is_sound(),
    sharing.height == after.height,
    sharing.line == after.earlier + [after.working]
  require after.earlier.last() is some(base) and base.at(place) != link
  claim after.is_sound()

  sharing.own_branch_is_alone(after.earlier.size, place.level, place.index)
  prove is_placed(after.working, sharing.places)

  prove every position, tree in before.earlier {
    tree == sharing.line[position] and has_no_branch(tree, link)
  }

  editing_keeps_digests(before, after, sharing, link)
}

proof fn growing_keeps_digests(before: Sealing, after: Sealing, sharing: Sharing, link: Link) {
  require before.is_sound(), link == before.is_stale.size, link != hole
  require after == Sealing {
    ..before,
    is_stale: before.is_stale + [true],
    digests: before.digests + [pool.hole_digest],
  }

  require sharing.is_sound(),
    sharing.height == after.height,
    sharing.line == after.earlier + [after.working],
    is_unused(sharing.line, link)
  claim after.is_sound()
}

proof fn placing_keeps_digests(
  before: Sealing,
  sharing: Sharing,
  address: Address,
  block: Link,
  bytes: [u8],
) {
  spec place = Place { level: 0, index: address }
  spec after = Sealing {
    ..before,
    working: before.working.with_link(place, block).with_bytes(address, bytes),
  }

  require before.is_sound(), before.is_under_mark(place)
  require sharing.is_sound(), sharing.height == after.height, sharing.line.last() == after.working

  claim after.is_sound()

  editing_keeps_digests(before, after, sharing, hole)
}

proof fn cutting_keeps_digests(before: Sealing, sharing: Sharing, place: Place) {
  spec after = Sealing { ..before, working: before.working.cut_at(place) }

  require before.is_sound(), before.is_under_mark(place)
  require sharing.is_sound(), sharing.height == after.height, sharing.line.last() == after.working

  claim after.is_sound()

  editing_keeps_digests(before, after, sharing, hole)
}

// ## Sealing

// Whether a list has the stale children in a branch's first count slots.
spec fn Forest.has_listed(self, list: [Link], link: Link, count: Int) -> Bool {
  @branches.get(link) is some(children) and every slot in 0..min(count, fanout) {
    not is_marked(@is_stale, children[slot]) or list.has(children[slot])
  }
}

spec fn Forest.stored_message(self, link: Link, child_digests: [Digest]) -> List<u8> {
  stored_entries(@branches.get(link) else empty_branch, child_digests, fanout)
}

// What's hashed for the first count slots of a branch, going by its children's stored digests.
spec fn stored_entries(children: Branch, digests: [Digest], count: Int) -> List<u8> {
  claim result.size <= entry_size * max(count, 0)

  if not (0 < count <= fanout) { return [] }
  if children[count - 1] == hole { return stored_entries(children, digests, count - 1) }
  stored_entries(children, digests, count - 1)
    + [u8(count - 1)]
    + (digests.get(children[count - 1]) else pool.hole_digest)
}

proof fn stored_entries_are_fresh(
  tree: Image,
  children: Branch,
  digests: [Digest],
  level: Int,
  start: Int,
  count: Int,
) {
  require is_standard(), level >= 0, 0 <= count <= fanout
  require every slot in 0..fanout {
    children[slot] == tree.link(level, start + slot)
      and (children[slot] == hole or has_digest(tree, digests, level, start + slot))
  }

  claim stored_entries(children, digests, count) == tree.entries(level, start, count)

  if count > 0 {
    stored_entries_are_fresh(tree, children, digests, level, start, count - 1)
  }
}

// Whether a link is a stale branch of the working tree, at this level.
spec fn is_due(sealing: Sealing, places: [Place], link: Link, level: Int) -> Bool {
  is_marked(sealing.is_stale, link)
    and places.get(link) is some(place)
    and place.level == level
    and place.is_valid()
    and sealing.working.at(place) == link
}

// Whether its children aren't stale, and this is its digest.
spec fn is_done(sealing: Sealing, places: [Place], link: Link, digest: Digest) -> Bool {
  places.get(link) is some(place)
    and is_digest_of(digest, sealing.working.message(place.level, place.index))
    and (place.level == 1 or every child in 32 * place.index..32 * place.index + 32 {
      not is_marked(sealing.is_stale, sealing.working.link(place.level - 1, child))
    })
}

proof fn Forest.stale_child_is_due(self, link: Link, level: Level) {
  require 1 < level <= @height, is_due(@sealing(), @places, link, level)
  claim link < @branches.size
  claim every child in @branches[link] {
    not is_marked(@is_stale, child) or is_due(@sealing(), @places, child, level - 1)
  }

  index = @places[link].index
  children_are_linked(@working, @branches, @height, level, index)
}

proof fn Forest.hash_is_fresh(self, link: Link, level: Level, digest: Digest) {
  spec child_digests = if level == 1 { @blocks.digests } else { @digests }

  require 1 <= level <= @height, is_due(@sealing(), @places, link, level), link < @branches.size
  require is_hashed(@working, @blocks),
    level == 1 or every child in @branches[link] { not is_marked(@is_stale, child) }
  require is_digest_of(digest, stored_entries(@branches[link], child_digests, fanout))

  claim is_done(@sealing(), @places, link, digest)

  (index, children) = (@places[link].index, @branches[link])
  children_are_linked(@working, @branches, @height, level, index)

  if is_standard() {
    stored_entries_are_fresh(@working, children, child_digests, level - 1, 32 * index, fanout)
  }
}

// Whether all that's changed is that some branches of one level were given their digests.
spec fn seals_some(before: Sealing, after: Sealing, places: [Place], level: Int) -> Bool {
  after == Sealing { ..before, digests: after.digests, is_stale: after.is_stale }
    and after.digests.size == before.digests.size
    and every link: Link {
      (is_marked(after.is_stale, link) == is_marked(before.is_stale, link)
          and after.digests.get(link) == before.digests.get(link))
        or (is_due(before, places, link, level)
          and not is_marked(after.is_stale, link)
          and after.digests.get(link) is some(digest)
          and is_done(before, places, link, digest))
    }
}

proof fn sealing_keeps_digests(before: Sealing, after: Sealing, places: [Place], level: Int) {
  require before.is_sound(),
    seals_some(before, after, places, level),
    is_placed(before.working, places),
    before.height <= 12
  claim after.is_sound()

  prove every kept in after.earlier {
    is_unmarked(kept, after.is_stale) and is_current(kept, after.digests, after.is_stale)
  }
}

// ## Keeping and discarding

proof fn marks_reach_the_root(tree: Image, is_stale: [Bool], height: Int, level: Int, index: Int) {
  require is_marked_upward(tree, is_stale, height), 1 <= level <= height, 0 <= index < most_places
  require is_marked(is_stale, tree.link(level, index))
  decreases height - level
  claim is_marked(is_stale, tree.link(height, ancestor(level, index, height)))

  if level < height {
    marks_reach_the_root(tree, is_stale, height, level + 1, index / 32)
  }
}

proof fn keeping_keeps_digests(before: Sealing, branches: [Branch]) {
  spec after = Sealing { ..before, earlier: before.earlier + [before.working] }

  require before.is_sound(),
    is_image_of(before.working, branches, before.height),
    1 <= before.height <= 12
  require not is_marked(before.is_stale, before.working.link(before.height, 0))

  claim after.is_sound()

  tree = before.working
  prove every level in 1..=12 {
    every index in 0..most_places { not is_marked(before.is_stale, tree.link(level, index)) }
  } by {
    marks_reach_the_root(tree, before.is_stale, before.height, level, index)
  }
}

proof fn discarding_keeps_digests(before: Sealing, after: Sealing, position: Int) {
  require before.is_sound(), 0 < position <= before.earlier.size, before.height <= 12
  require after
    == if position < before.earlier.size {
      Sealing { ..before, earlier: before.earlier.without(position) }
    } else {
      Sealing { ..before, working: before.earlier[position - 1] }
    }

  claim after.is_sound()
}

// Every digest in a kept tree is the one that hashing its bytes afresh would give.
pub proof fn Forest.kept_digest_is_fresh(self, position: Int, level: Level, index: Int) {
  spec tree = @tree_at(position)

  require 0 <= position < @earlier.size, is_standard(), tree.link(level, index) != hole

  claim @stored_digest(tree.link(level, index), level) == tree.digest(level, index)

  if level == 0 {
    prove is_hashed(tree, @blocks)
  } else {
    prove is_unmarked(tree, @is_stale) and is_current(tree, @digests, @is_stale)
  }
}
