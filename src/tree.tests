fn new_forest(block_count: Int) -> Forest { Forest.new(Geometry { block_size: 1, block_count }) }

fn Forest.byte_at(self, root: Link, address: Address) -> u8 {
  @blocks.bytes(@block_at(root, address))[0]
}

// Returns the tree as it is now, which later edits leave alone.
fn WorkingTree.keep(edit self) -> Link {
  @base = @root
  @root
}

test "a tree is just tall enough for its volume" {
  heights = [0, 1, 32, 33, 1024, 1025, 1 << 60].map(count => Int(new_forest(count).height))
  expect heights == [1, 1, 1, 2, 2, 3, 12]
}

test "a write to a shared tree copies only the branches on its path" {
  var forest = new_forest(2048), tree = WorkingTree {}
  for address in 0..2048 { forest.write(edit tree, address, "a") }
  expect forest.branches_in_use() == 1 + 2 + 64

  earlier = tree.keep()
  forest.write(edit tree, 1500, "b")
  forest.write(edit tree, 1501, "c")
  expect forest.branches_in_use() == 67 + 3 and forest.blocks.blocks_in_use() == 2048 + 2
  expect forest.byte_at(earlier, 1500) == 'a' and forest.byte_at(tree.root, 1500) == 'b'

  forest.discard(earlier, previous: hole, next: tree.root, position: proof_only(0))
  expect forest.branches_in_use() == 67 and forest.blocks.blocks_in_use() == 2048
  forest.discard(tree.root, previous: hole, next: hole, position: proof_only(0))
  expect forest.branches_in_use() == 0 and forest.blocks.blocks_in_use() == 0
}

test "writing what's already there copies nothing" {
  var forest = new_forest(2048), tree = WorkingTree {}
  forest.write(edit tree, 7, "a")
  earlier = tree.keep()
  forest.write(edit tree, 7, "a")
  forest.write(edit tree, 2000, [0])
  expect tree.root == earlier
}

test "zeros leave no empty branch behind, even at the end of the largest volume" {
  var forest = new_forest(1 << 60), tree = WorkingTree {}
  last = (1 << 60) - 1
  forest.write(edit tree, last, "z")
  var buffer = [u8(9); 2]
  forest.read(tree.root, last - 1, edit buffer, position: proof_only(0))
  expect buffer == [0, 'z'] and forest.branches_in_use() == 12

  forest.write(edit tree, last, [0])
  expect tree.root == hole and forest.branches_in_use() == 0 and forest.blocks.blocks_in_use() == 0
}

test "a punch frees whole branches, and keeps the blocks on either side" {
  var forest = new_forest(2048), tree = WorkingTree {}
  for address in 0..2048 { forest.write(edit tree, address, "a") }
  forest.punch(edit tree, 1, 2046)
  expect forest.mappings(tree.root, 0, 2048).map(mapping => Int(mapping.offset)) == [0, 2047]
  expect forest.branches_in_use() == 5 and forest.blocks.blocks_in_use() == 2
}

test "a move may overlap its source in either direction" {
  (to, expected) = each((28, "a.cd.."), (30, "..a.cd"), (29, ".a.cd."))
  var forest = new_forest(64), tree = WorkingTree {}
  for offset, byte in "a\0cd".bytes { forest.write(edit tree, 29 + offset, [byte]) }
  first_block = forest.block_at(tree.root, 29)

  forest.move(edit tree, 29, to, 4)
  var buffer = [u8(9); 6]
  forest.read(tree.root, 28, edit buffer, position: proof_only(0))
  expect buffer.replace([0], ".") == expected.bytes
  expect forest.block_at(tree.root, to) == first_block and forest.blocks.blocks_in_use() == 3
}

test "moving half of the largest volume costs only its mapped blocks" {
  var forest = new_forest(1 << 60), tree = WorkingTree {}
  half = 1 << 59
  forest.write(edit tree, 5, "a")
  forest.write(edit tree, half + 6, "b")
  forest.move(edit tree, 0, half, half)
  expect forest.mappings(tree.root, 0, 2 * half).map(mapping => Int(mapping.offset)) == [half + 5]
  expect forest.byte_at(tree.root, half + 5) == 'a' and forest.blocks.blocks_in_use() == 1
}

test "a digest depends on the bytes and their addresses, and not on where they're stored" {
  var one = new_forest(2048), first = WorkingTree {}
  one.write(edit first, 3, "a")
  one.write(edit first, 1999, "b")
  digest = one.seal(first.root)

  var other = new_forest(2048), second = WorkingTree {}
  other.write(edit second, 1999, "b")
  other.write(edit second, 4, "a")
  expect other.seal(second.root) != digest
  other.move(edit second, 4, 3, 1)
  expect other.seal(second.root) == digest
    and other.block_at(second.root, 3) != one.block_at(first.root, 3)
  other.write(edit second, 3, "A")
  expect other.seal(second.root) != digest
}

test "a block that moves away and back is freed once, whichever version goes first" {
  var forest = new_forest(2048), tree = WorkingTree {}, line = List<Link>()
  away = each(6, 2000)
  forest.write(edit tree, 5, "a")
  for (from, to) in [(5, away), (away, 5), (5, away), (away, 5)] {
    line.push(tree.keep())
    forest.move(edit tree, from, to, 1)
  }

  line.push(tree.root)
  for pick in [each(0..5), each(0..4), each(0..3), each(0..2), 0] {
    expect forest.blocks.blocks_in_use() == 1
    expect line.all(root => forest.byte_at(root, 5) + forest.byte_at(root, away) == 'a')
    root = line.remove(pick)
    forest.discard(
      root,
      previous: line.get(pick - 1) else hole,
      next: line.get(pick) else hole,
      position: proof_only(0),
    )
  }

  expect forest.branches_in_use() == 0 and forest.blocks.blocks_in_use() == 0
}
