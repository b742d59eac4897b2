// Bringing the working tree's digests up to date, so that it can be named and kept.
part of tree

// What a child adds to the bytes that its branch's digest is taken of.
const entry_size = 1 + 32

// Hashes the branches that were edited since the last call, and returns the whole tree's digest.
pub fn Forest.seal(edit self, root: Link) -> Digest {
  proved require root == @root_of(@working)
  claim @is_sealed() and result == @stored_digest(root, @height)
  claim if is_standard() { result == @working.digest(@height, 0) }

  @blocks.hash_new_blocks()
  proof owned_blocks_are_kept(old @blocks, @blocks, @line(), @unplaced, @unplaced)
  prove is_hashed(@working, @blocks) by {
    prove every address in 0..most_places {
      @working.link(0, address) == hole or @blocks.is_hashed(@working.link(0, address))
    } by {
      mapped_block_is_owned(@blocks, @line(), @unplaced, @earlier.size, address)
    }
  }

  if @is_stale[root] {
    prove is_due(@sealing(), @places, root, @height) by {
      prove is_placed(@line()[@earlier.size], @places)
    }

    @seal_level([root], @height)
  }

  @digest(root, @height)
}

pub fn Forest.digest(self, link: Link, level: Level) -> Digest {
  claim result == @stored_digest(link, level)

  if level == 0 { return @blocks.digest(link) }
  if @is_stale[link] { panic("only a sealed tree has digests") }
  @digests[link]
}

// Tells proofs that the working tree is being kept, and is the base of any later edit.
pub inline fn Forest.keep(edit self) {
  proved require @is_sealed()
  claim @earlier == old @earlier + [@working]

  spec before = @sharing()
  proof keeping_keeps_digests(@sealing(), @branches)
  @earlier = proof_only(@earlier + [@working])
  proof keeping_keeps_owners(@blocks, before.line, @unplaced)
  proof keeping_is_sound(before, @sharing())
}

// Hashes some stale branches of one level, after the stale ones below them.
fn Forest.seal_level(edit self, links: [Link], level: Level) {
  require level > 0
  decreases level
  proved require level <= @height and is_hashed(@working, @blocks)
  proved require every link in links { is_due(@sealing(), @places, link, level) }
  claim every link in links { not is_marked(@is_stale, link) }
  claim keeps_marks(@is_stale, old @is_stale)
  claim every link: Link {
    is_marked(@is_stale, link) == is_marked(old @is_stale, link)
      or @places.get(link) is some(place) and place.level <= level
  }

  if level > 1 {
    @seal_level(@stale_children(links, proof_only(level)), level - 1)
  }

  digests = @fresh_digests(links, level)

  spec before = @sealing()
  proof @sharing().has_images()
  prove is_placed(@line()[@earlier.size], @places)
  for index, link in links {
    invariant @digests.size == @branches.size and @is_stale.size == @branches.size
    invariant seals_some(before, @sealing(), @places, level)
    invariant every done in 0..index { not is_marked(@is_stale, links[done]) }

    @digests[link] = digests[index]
    @is_stale[link] = false
  }

  proof sealing_keeps_digests(before, @sealing(), @places, level)
}

inline fn Forest.stale_children(self, links: [Link], level: ProofOnly<Level>) -> List<Link> {
  proved require 1 < level <= @height
    and every link in links { is_due(@sealing(), @places, link, level) }
  claim every child in result { is_due(@sealing(), @places, child, level - 1) }
  claim every link in links { @has_listed(result, link, fanout) }

  var below = List<Link>()
  for index, link in links {
    @branches.prefetch(links.get(index + 8) else hole)
    proof @stale_child_is_due(link, level)
    for slot, child in @branches[link] {
      invariant every other in below { is_due(@sealing(), @places, other, level - 1) }
      invariant every done in 0..index { @has_listed(below, links[done], fanout) }
      invariant @has_listed(below, link, slot)

      if @is_stale[child] { below.push(child) }
    }
  }

  below
}

// Hashes branches whose children all have their digests.
inline fn Forest.fresh_digests(self, links: [Link], level: Level) -> List<Digest> {
  proved require 1 <= level <= @height and is_hashed(@working, @blocks)
  proved require every link in links {
    is_due(@sealing(), @places, link, level) and (level == 1 or @has_listed([], link, fanout))
  }

  claim result.size == links.size
  claim every index, link in links { is_done(@sealing(), @places, link, result[index]) }

  var digests = List.filled(links.size, pool.hole_digest)
  spec stored = if level == 1 { @blocks.digests } else { @digests }
  digests.parallel_chunks(lanes, (start, edit group) => {
    invariant every done in 0..min(start, links.size) {
      is_digest_of(digests[done], @stored_message(links[done], stored))
    }

    child_digests = if level == 1 { @blocks.digests[..] } else { @digests[..] }
    @hash_branches(links[start..start + group.size], child_digests, edit group)
  })

  prove every index, link in links { is_done(@sealing(), @places, link, digests[index]) } by {
    @hash_is_fresh(link, level, digests[index])
  }

  digests
}

// A branch's digest is that of each child's slot and digest in turn, leaving out the holes.
fn Forest.hash_branches(self, links: [Link], child_digests: [Digest], edit digests: [Digest]) {
  claim digests.size == links.size
  claim every index, link in links {
    is_digest_of(digests[index], @stored_message(link, child_digests))
  }

  for link in links { @branches.prefetch(link) }
  for link in links {
    for child in @branches[link] { child_digests.prefetch(child) }
  }

  var bytes = List.filled(links.size * fanout * entry_size, u8(0)), bounds = [0; lanes + 1]
  for index, link in links {
    invariant index <= lanes and 0 <= bounds[index] <= index * fanout * entry_size
    invariant every done in 0..index { 0 <= bounds[done] <= bounds[done + 1] <= bounds[index] }
    invariant every done in 0..index {
      bytes[bounds[done]..bounds[done + 1]] == @stored_message(links[done], child_digests)
    }

    var end = bounds[index]
    for slot, child in @branches[link] {
      invariant bytes[bounds[index]..end] == stored_entries(@branches[link], child_digests, slot)

      if child == hole { continue }
      bytes[end] = u8(slot)
      bytes[end + 1..end + entry_size].copy_from(child_digests[child])
      end += entry_size
    }

    bounds[index + 1] = end
  }

  hash_group(
    List.filled_by(links.size, index => bytes[bounds[index]..bounds[index + 1]]),
    edit digests,
  )
}
