// Taking a tree out of the line, and freeing what only that tree has.
part of tree

// Takes a tree out of the line, and frees whatever no other tree uses. It has to be given the trees
// on either side of it, or a hole where there is none.
pub fn Forest.discard(edit self, root: Link, previous: Link, next: Link, position: ProofOnly<Int>) {
  proved require 0 < position <= @earlier.size
  proved require root == @root_of(@tree_at(position))
  proved require previous == @root_of(@tree_at(position - 1))
  proved require next == @root_of(@tree_at(position + 1))

  // Every other tree stays as it is. If the working tree goes, it starts again from its base.
  claim if position < old @earlier.size {
    @earlier == (old @earlier).without(position) and @working == old @working
  } else {
    @earlier == old @earlier and @working == (old @earlier)[position - 1]
  }

  spec sealing = @sealing()
  spec before = @sharing()
  discard_branch(
    @branches,
    edit @blocks,
    edit @free,
    root,
    previous,
    next,
    @height,
    proof_only(before.going(position)),
    proof_only(0),
  )
  @working = proof_only(if position < @earlier.size { @working } else { @earlier[position - 1] })
  @earlier =
    proof_only(if position < @earlier.size { @earlier.without(position) } else { @earlier })
  proof discarding_keeps_owners(before, old @blocks, @blocks, @unplaced, position)
  proof discarding_keeps_digests(sealing, @sealing(), position)
  proof discarding_is_sound(before, @sharing(), position)
}

// Frees what's at and below a link, apart from what the links on either side of it have too.
fn discard_branch(
  branches: [Branch],
  edit blocks: Pool,
  edit free: List<Link>,
  link: Link,
  previous: Link,
  next: Link,
  level: Level,
  going: ProofOnly<Going>,
  index: ProofOnly<Int>,
) {
  spec around = going.around

  require level > 0
  decreases level
  proved require going.branches == branches and going.is_at(level, index, previous, link, next)
  claim free == old free + around.freed(level, index, index + 1)
  claim around.has_released(old blocks, blocks, level, index, index + 1)

  proof going.opens(level, index, previous, link, next)
  if link == previous or link == next { return }

  // A hole frees nothing, but it may be all that kept two series of versions apart.
  (children, before, after) = (branches[link], branches[previous], branches[next])
  var own_slots = differing_slots(children, before) & differing_slots(children, after)
  spec first = 32 * index
  spec var done = 0
  while own_slots != 0 {
    invariant 0 <= done <= fanout and around.are_left(own_slots, level - 1, first, done)
    invariant free == old free + around.freed(level - 1, first, first + done)
    invariant around.has_released(old blocks, blocks, level - 1, first, first + done)

    spec slots = own_slots
    slot = take_lowest(edit own_slots)
    proof going.skips(slots, level - 1, first, done, slot)
    spec done = slot + 1
    if level > 1 {
      discard_branch(
        branches,
        edit blocks,
        edit free,
        children[slot],
        before[slot],
        after[slot],
        level - 1,
        going,
        proof_only(first + slot),
      )
    } else {
      proof around.one_place_loses(first + slot)
      blocks.release(children[slot])
      if before[slot] == after[slot] { blocks.release(after[slot]) }
    }
  }

  proof going.skips(own_slots, level - 1, first, done, fanout)
  if link != hole { free.push(link) }
}
