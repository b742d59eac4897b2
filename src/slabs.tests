test "blocks keep their bytes as slabs are added" {
  var slabs = Slabs { block_size: 3, slab_bits: each(0, 1, 3) }
  for index in 0..20 {
    slabs.grow()
    expect slabs.block(u32(index)) == [0, 0, 0]
    slabs.write(u32(index), 0, [u8(index); 3])
  }

  for index in 0..20 { expect slabs.block(u32(index)) == [u8(index); 3] }
}

test "a slab is at most 16 MiB, unless one block is larger" {
  bits = [1, 4096, 4097, 16 << 20, 1 << 30].map(size => Int(Slabs.new(size).slab_bits))
  expect bits == [24, 12, 11, 0, 0]
}
