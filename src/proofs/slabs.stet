// Why no two blocks overlap.
part of slabs

// Whether the slabs hold these blocks in order, and zeros after them.
spec fn holds(slabs: [List<u8>], blocks: [List<u8>], size: Int, bits: Int) -> Bool {
  opaque

  require size >= 1, bits >= 0

  per_slab = 1 << bits
  slabs.size == max(blocks.size - 1, 0) / per_slab + 1
    and slabs[0].size == min(blocks.size, per_slab) * size
    and (every slab in 1..slabs.size { slabs[slab].size == per_slab * size })
    and every index in 0..max(blocks.size, if slabs.size > 1 { slabs.size * per_slab } else { 0 }) {
      stored(slabs, size, bits, index) == (blocks.get(index) else repeated_byte(0, size))
    }
}

spec fn stored(slabs: [List<u8>], size: Int, bits: Int, index: Int) -> List<u8> {
  opaque

  require size >= 1, bits >= 0

  slab = slabs.get(index / (1 << bits)) else return []
  start = index % (1 << bits) * size
  if 0 <= start and start + size <= slab.size { slab[start..start + size] } else { [] }
}

proof fn block_is_in_place(
  slabs: [List<u8>],
  blocks: [List<u8>],
  size: Int,
  bits: Int,
  index: u32,
) {
  require size >= 1, 0 <= bits <= 24, holds(slabs, blocks, size, bits)
  claim Int(index) >> bits == Int(index) / (1 << bits)
  claim Int(index) & ((1 << bits) - 1) == Int(index) % (1 << bits)
  claim if index < blocks.size {
    start = Int(index) % (1 << bits) * size
    slabs.get(Int(index) / (1 << bits)) is some(slab)
      and 0 <= start
      and start + size <= slab.size
      and slab[start..start + size] == blocks[index]
  }
}

proof fn growth_keeps_blocks(
  before: [List<u8>],
  after: [List<u8>],
  blocks: [List<u8>],
  size: Int,
  bits: Int,
) {
  spec slab = blocks.size / (1 << bits)
  spec zeros = repeated_byte(0, size)

  require size >= 1, 0 <= bits <= 24, holds(before, blocks, size, bits)
  require if slab == 0 {
    before.size > 0 and after == before.with_item_at(0, before[0] + zeros)
  } else if slab >= before.size {
    after == before + [repeated_byte(0, (1 << bits) * size)]
  } else {
    after == before
  }

  claim holds(after, blocks + [zeros], size, bits)

  per_slab = 1 << bits
  prove after.size == slab + 1 and blocks.size < after.size * per_slab
}
