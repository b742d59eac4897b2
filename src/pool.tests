import sha256

fn Pool.add(edit self, bytes: [u8]) -> PhysicalAddress {
  @fill_spare(0, bytes)
  @add_spare()
}

test "a block keeps its place until its last owner lets go" {
  var pool = Pool.new(4)
  first = pool.add("fiji")
  pool.retain(first)
  pool.release(first)
  second = pool.add("niue")
  expect second != first and pool.bytes(first) == "fiji".bytes and pool.blocks_in_use() == 2

  pool.release(first)
  expect pool.add("guam") == first
  expect pool.bytes(first) == "guam".bytes and pool.bytes(second) == "niue".bytes
  pool.hash_new_blocks()
  expect pool.digest(first) == sha256.sha256("guam") and pool.blocks_in_use() == 2
}

test "zeros take no space" {
  var pool = Pool.new(4)
  block = pool.add([0, 0, 0, 0])
  pool.retain(block)
  pool.release(block)
  expect block == zero_block and pool.blocks_in_use() == 0
  expect pool.bytes(block) == [0, 0, 0, 0]
}

test "a block that's being put together isn't in use yet, and isn't disturbed by a release" {
  var pool = Pool.new(4)
  first = pool.add("fiji")
  pool.fill_spare(0, "ni")
  expect pool.blocks_in_use() == 1

  pool.release(first)
  pool.fill_spare(2, "ue")
  second = pool.add_spare()
  expect pool.bytes(second) == "niue".bytes and pool.blocks_in_use() == 1
}
