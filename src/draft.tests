import ./geometry { Geometry }
import ./tree { WorkingTree }

fn forest_with_base() -> (Forest, Link) {
  var forest = Forest.new(Geometry { block_size: 2, block_count: 6 }), tree = WorkingTree {}
  for address, block in ["aa", "bb", "cc"] { forest.write(edit tree, address, block) }
  (forest, tree.root)
}

fn text_of(forest: Forest, root: Link) -> Text {
  var buffer = [u8(0); 12]
  forest.read(root, 0, edit buffer, position: proof_only(0))
  buffer.replace([0], ".").utf8_lossy()
}

test "a stream builds the same draft wherever it's cut, and leaves the base alone" {
  swap_blocks = concat([['m', 0, 1, 1], ['m', 0, 1, 0]])
  stream = concat([swap_blocks, ['h', 0, 1], ['w', 0, 2], "xxyy", ['r', 0, 1, 3]])
  (original, base) = forest_with_base()
  var forest = original, draft = Draft.new(base)
  for chunk in stream.chunks(each(1..=stream.size)) {
    draft.feed(edit forest, chunk)
    expect text_of(forest, base) == "aabbcc......"
  }

  expect text_of(forest, draft.tree.root) == "bbaa..xxyyxx"
  expect draft.is_between_records() and draft.bytes_received == stream.size

  // Only the two new blocks take space.
  expect forest.block_at(draft.tree.root, 0) == forest.block_at(base, 1)
  expect forest.blocks.blocks_in_use() == 3 + 2
}

test "a draft knows when it's in the middle of a record" {
  (original, base) = forest_with_base()
  var forest = original, draft = Draft.new(base)
  draft.feed(edit forest, concat([['w', 0, 2], "xxyy"])[..each(1..7)])
  expect not draft.is_between_records()
}

test "a reference to a hole is invalid, and so is an unknown record" {
  (original, base) = forest_with_base()
  var forest = original, draft = Draft.new(base)
  head = each(concat([['m', 0, 2, 2]]), concat([['r', 5, 1, 4]]), concat([['?', 0, 1]]))
  expect draft.feed(edit forest, head) fails InvalidStream {}
}

test "a block that arrives as zeros, or as what was there, takes no space" {
  (original, base) = forest_with_base()
  var forest = original, draft = Draft.new(base)
  for chunk in concat([['w', 0, 4], "aa\0\0xx\0\0"]).chunks(each(1, 2, 11)) {
    draft.feed(edit forest, chunk)
  }

  expect text_of(forest, draft.tree.root) == "aa..xx......" and forest.blocks.blocks_in_use() == 4
}
