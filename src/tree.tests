fn new_forest(block_count: Int) -> Forest { Forest.new(Geometry { block_size: 1, block_count }) }

fn Forest.byte_at(self, root: Link, address: Address) -> u8 {
  @blocks.bytes(@block_at(root, address))[0]
}

test "a tree is just tall enough for its volume" {
  heights = [0, 1, 32, 33, 1024, 1025, 1 << 60].map(count => Int(new_forest(count).height))
  expect heights == [1, 1, 1, 2, 2, 3, 12]
}

test "a write to a shared tree copies only the branches on its path" {
  var forest = new_forest(2048), root = hole
  for address in 0..2048 { forest.write(edit root, address, "a") }
  expect forest.branches_in_use() == 1 + 2 + 64

  earlier = forest.share(root)
  forest.write(edit root, 1500, "b")
  forest.write(edit root, 1501, "c")
  expect forest.branches_in_use() == 67 + 3 and forest.blocks.blocks_in_use() == 2048 + 2
  expect forest.byte_at(earlier, 1500) == 'a' and forest.byte_at(root, 1500) == 'b'

  forest.discard(earlier)
  expect forest.branches_in_use() == 67 and forest.blocks.blocks_in_use() == 2048
  forest.discard(root)
  expect forest.branches_in_use() == 0 and forest.blocks.blocks_in_use() == 0
}

test "writing what's already there copies nothing" {
  var forest = new_forest(2048), root = hole
  forest.write(edit root, 7, "a")
  earlier = forest.share(root)
  forest.write(edit root, 7, "a")
  forest.write(edit root, 2000, [0])
  expect root == earlier
}

test "zeros leave no empty branch behind, even at the end of the largest volume" {
  var forest = new_forest(1 << 60), root = hole
  last = (1 << 60) - 1
  forest.write(edit root, last, "z")
  var buffer = [u8(9); 2]
  forest.read(root, last - 1, edit buffer)
  expect buffer == [0, 'z'] and forest.branches_in_use() == 12

  forest.write(edit root, last, [0])
  expect root == hole and forest.branches_in_use() == 0 and forest.blocks.blocks_in_use() == 0
}
