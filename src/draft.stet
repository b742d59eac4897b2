// The version that a receiver is building beside the one it exposes.
//
// It begins by sharing all of the base's tree, and is edited as the stream arrives. The base
// stays as it is throughout, so references can be resolved in any order, even in a cycle.
import ./changes { Change }
import ./geometry { Address, BlockCount }
import ./records
import ./tree { Forest, Link, WorkingTree }

pub type Draft {
  pub readonly tree: WorkingTree,
  pub readonly bytes_received: Size = 0,
  unparsed: List<u8> = [],  // The beginning of a head whose rest is still to come.
  previous_end: Address = 0,
  blocks_due: BlockCount = 0,  // How many of the blocks before previous_end are still to come.
  block_filled: Size = 0,      // How many bytes of the first of those have come.
}

// No sender would write these bytes for this base.
pub data InvalidStream {}

// The caller has to keep the base alive for as long as the draft.
pub fn Draft.new(base: Link) -> Draft { Draft { tree: WorkingTree { base, root: base } } }

// Applies the stream's next bytes. After a failure, the draft is only good for discarding.
pub fn Draft.feed(edit self, edit forest: Forest, bytes: [u8]) fails InvalidStream {
  proved require forest.is_between_edits(@tree)
  claim forest.is_between_edits(@tree)
  claim if succeeds { @bytes_received == old @bytes_received + bytes.size }

  var used = 0
  while used < bytes.size {
    used += if @blocks_due > 0 {
      @feed_block(edit forest, bytes[used..])
    } else {
      @feed_head(edit forest, bytes[used..])
    }
  }

  @bytes_received += bytes.size
}

pub fn Draft.is_between_records(self) -> Bool { @blocks_due == 0 and @unparsed.is_empty() }

// Takes as much of input as belongs to the next block, and returns how much that was.
fn Draft.feed_block(edit self, edit forest: Forest, input: [u8]) -> Size {
  proved require forest.is_between_edits(@tree)
  claim forest.is_between_edits(@tree)

  part = input.first_items(forest.geometry.block_size - @block_filled)
  forest.write_part(edit @tree, @previous_end - @blocks_due, @block_filled, part)
  @block_filled += part.size
  if @block_filled == forest.geometry.block_size {
    @block_filled = 0
    @blocks_due -= 1
  }

  part.size
}

// The same for the next head, which is applied once all of it has arrived.
fn Draft.feed_head(edit self, edit forest: Forest, input: [u8]) -> Size fails InvalidStream {
  proved require forest.is_between_edits(@tree)
  claim forest.is_between_edits(@tree)

  earlier = @unparsed.size
  @unparsed.extend(input.first_items(records.longest_head))
  (change, size) = records.decode_head(@unparsed, @previous_end, forest.geometry) catch error {
    match error {
      :incomplete => return @unparsed.size - earlier
      :invalid => fail InvalidStream {}
    }
  }

  @unparsed.clear()
  @previous_end = change.end()
  match change.action {
    :write => @blocks_due = change.count
    :hole => forest.punch(edit @tree, change.start, change.count)
    :move(source) => @follow_reference(edit forest, @tree.base, source, change)
    :repeat(source) => @follow_reference(edit forest, @tree.root, source, change)
  }

  size - earlier
}

// Maps a change's addresses to the blocks that a tree has at source.
fn Draft.follow_reference(
  edit self,
  edit forest: Forest,
  root: Link,
  source: Address,
  change: Change,
) fails InvalidStream {
  proved require forest.is_between_edits(@tree)
  claim forest.is_between_edits(@tree)

  mappings = forest.mappings(root, source, change.count)

  // A hole is never sent as a reference.
  if mappings.size != change.count { fail InvalidStream {} }
  forest.map(edit @tree, change.start, mappings)
}
