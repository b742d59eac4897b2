const small = Geometry { block_size: 4, block_count: 10 }

test "a range may end at the volume's end, but not past it" {
  expect small.contains(0, 10) and small.contains(9, 1) and small.contains(10, 0)
  expect not small.contains(9, 2) and not small.contains(-1, 1) and not small.contains(3, -1)
  expect not small.contains(Int.max_value(), Int.max_value())
}

test "a buffer has to be whole blocks, inside the volume" {
  expect small.blocks_covered(8, 8) == 2
  expect small.blocks_covered(8, 7) fails :partial_block
  expect small.blocks_covered(9, 8) fails :outside_volume
}
