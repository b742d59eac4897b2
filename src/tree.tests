fn new_forest(block_count: Int) -> Forest { Forest.new(Geometry { block_size: 1, block_count }) }

fn Forest.byte_at(self, root: Link, address: Address) -> u8 {
  @blocks.bytes(@block_at(root, address))[0]
}

test "a tree is just tall enough for its volume" {
  heights = [0, 1, 32, 33, 1024, 1025, 1 << 60].map(count => Int(new_forest(count).height))
  expect heights == [1, 1, 1, 2, 2, 3, 12]
}

test "a write to a shared tree copies only the branches on its path" {
  var forest = new_forest(2048), root = hole
  for address in 0..2048 { forest.write(edit root, address, "a") }
  expect forest.branches_in_use() == 1 + 2 + 64

  earlier = forest.share(root)
  forest.write(edit root, 1500, "b")
  forest.write(edit root, 1501, "c")
  expect forest.branches_in_use() == 67 + 3 and forest.blocks.blocks_in_use() == 2048 + 2
  expect forest.byte_at(earlier, 1500) == 'a' and forest.byte_at(root, 1500) == 'b'

  forest.discard(earlier)
  expect forest.branches_in_use() == 67 and forest.blocks.blocks_in_use() == 2048
  forest.discard(root)
  expect forest.branches_in_use() == 0 and forest.blocks.blocks_in_use() == 0
}

test "writing what's already there copies nothing" {
  var forest = new_forest(2048), root = hole
  forest.write(edit root, 7, "a")
  earlier = forest.share(root)
  forest.write(edit root, 7, "a")
  forest.write(edit root, 2000, [0])
  expect root == earlier
}

test "zeros leave no empty branch behind, even at the end of the largest volume" {
  var forest = new_forest(1 << 60), root = hole
  last = (1 << 60) - 1
  forest.write(edit root, last, "z")
  var buffer = [u8(9); 2]
  forest.read(root, last - 1, edit buffer)
  expect buffer == [0, 'z'] and forest.branches_in_use() == 12

  forest.write(edit root, last, [0])
  expect root == hole and forest.branches_in_use() == 0 and forest.blocks.blocks_in_use() == 0
}

test "a punch frees whole branches, and keeps the blocks on either side" {
  var forest = new_forest(2048), root = hole
  for address in 0..2048 { forest.write(edit root, address, "a") }
  forest.punch(edit root, 1, 2046)
  expect forest.mappings(root, 0, 2048).map(mapping => Int(mapping.offset)) == [0, 2047]
  expect forest.branches_in_use() == 5 and forest.blocks.blocks_in_use() == 2
}

test "a move may overlap its source in either direction" {
  (to, expected) = each((28, "a.cd.."), (30, "..a.cd"), (29, ".a.cd."))
  var forest = new_forest(64), root = hole
  for offset, byte in "a\0cd".bytes { forest.write(edit root, 29 + offset, [byte]) }
  first_block = forest.block_at(root, 29)

  forest.move(edit root, 29, to, 4)
  var buffer = [u8(9); 6]
  forest.read(root, 28, edit buffer)
  expect buffer.replace([0], ".") == expected.bytes
  expect forest.block_at(root, to) == first_block and forest.blocks.blocks_in_use() == 3
}

test "moving half of the largest volume costs only its mapped blocks" {
  var forest = new_forest(1 << 60), root = hole
  half = 1 << 59
  forest.write(edit root, 5, "a")
  forest.write(edit root, half + 6, "b")
  forest.move(edit root, 0, half, half)
  expect forest.mappings(root, 0, 2 * half).map(mapping => Int(mapping.offset)) == [half + 5]
  expect forest.byte_at(root, half + 5) == 'a' and forest.blocks.blocks_in_use() == 1
}

test "a digest depends on the bytes and their addresses, and not on where they're stored" {
  var one = new_forest(2048), first = hole
  one.write(edit first, 3, "a")
  one.write(edit first, 1999, "b")
  digest = one.seal(first)

  var other = new_forest(2048), second = hole
  other.write(edit second, 1999, "b")
  other.write(edit second, 4, "a")
  expect other.seal(second) != digest
  other.move(edit second, 4, 3, 1)
  expect other.seal(second) == digest and other.block_at(second, 3) != one.block_at(first, 3)
  other.write(edit second, 3, "A")
  expect other.seal(second) != digest
}
