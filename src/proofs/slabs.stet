// Why no two blocks overlap.
part of slabs

// Whether the slabs hold these blocks in order, and zeros after them.
spec fn holds(slabs: [List<u8>], blocks: [List<u8>], size: Int, bits: Int) -> Bool {
  opaque

  require size >= 1, bits >= 0

  per_slab = 1 << bits
  slabs.size == max(blocks.size - 1, 0) / per_slab + 1
    and slabs[0].size == min(blocks.size, per_slab) * size
    and (every slab in 1..slabs.size { slabs[slab].size == per_slab * size })
    and every index in 0..max(blocks.size, if slabs.size > 1 { slabs.size * per_slab } else { 0 }) {
      stored(slabs, size, bits, index) == (blocks.get(index) else repeated_byte(0, size))
    }
}

spec fn stored(slabs: [List<u8>], size: Int, bits: Int, index: Int) -> List<u8> {
  opaque

  require size >= 1, bits >= 0

  slab = slabs.get(index / (1 << bits)) else return []
  start = index % (1 << bits) * size
  if 0 <= start and start + size <= slab.size { slab[start..start + size] } else { [] }
}

proof fn block_is_in_place(
  slabs: [List<u8>],
  blocks: [List<u8>],
  size: Int,
  bits: Int,
  index: u32,
) {
  require size >= 1, 0 <= bits <= 24, holds(slabs, blocks, size, bits)
  claim Int(index) >> bits == Int(index) / (1 << bits)
  claim Int(index) & ((1 << bits) - 1) == Int(index) % (1 << bits)
  claim if index < blocks.size {
    start = Int(index) % (1 << bits) * size
    slabs.get(Int(index) / (1 << bits)) is some(slab)
      and 0 <= start
      and start + size <= slab.size
      and slab[start..start + size] == blocks[index]
  }

  unfold holds(slabs, blocks, size, bits)
  unfold stored(slabs, size, bits, index)
  if index < blocks.size {
    prove Int(index) / (1 << bits) < slabs.size by { cases bits }
    prove Int(index) % (1 << bits) < min(blocks.size, 1 << bits) by { cases bits }
    places_are_apart(Int(index) % (1 << bits), min(blocks.size, 1 << bits), size)
    places_are_apart(Int(index) % (1 << bits), 1 << bits, size)
  }
}

proof fn places_are_apart(one: Int, other: Int, size: Int) {
  require size >= 1
  claim if one < other { one * size + size <= other * size }
  claim if other < one { other * size + size <= one * size }
}

proof fn write_stays_in_block(
  before: [List<u8>],
  after: [List<u8>],
  blocks: [List<u8>],
  size: Int,
  bits: Int,
  index: u32,
  offset: Size,
  bytes: [u8],
) {
  spec slab = Int(index) / (1 << bits)
  spec start = Int(index) % (1 << bits) * size + offset
  spec written = blocks[index][..offset] + bytes + blocks[index][offset + bytes.size..]

  require size >= 1, 0 <= bits <= 24, holds(before, blocks, size, bits)
  require index < blocks.size, offset + bytes.size <= size, blocks[index].size == size
  require slab < before.size, 0 <= start, start + bytes.size <= before[slab].size
  require after
    == before.with_item_at(slab, before[slab][..start] + bytes + before[slab][start + bytes.size..])

  claim holds(after, blocks.with_item_at(index, written), size, bits)

  block_is_in_place(before, blocks, size, bits, index)
  prove stored(after, size, bits, index) == written by { unfold stored(after, size, bits, index) }
  prove every other in 0..blocks.size + before.size * (1 << bits) {
    if other != index {
      stored(after, size, bits, other) == stored(before, size, bits, other)
    }
  } by {
    unfold stored(after, size, bits, other)
    unfold stored(before, size, bits, other)
    prove other / (1 << bits) != slab or other % (1 << bits) != Int(index) % (1 << bits) by {
      cases bits
    }

    places_are_apart(other % (1 << bits), Int(index) % (1 << bits), size)
  }

  unfold holds(before, blocks, size, bits)
  unfold holds(after, blocks.with_item_at(index, written), size, bits)
}

proof fn growth_keeps_blocks(
  before: [List<u8>],
  after: [List<u8>],
  blocks: [List<u8>],
  size: Int,
  bits: Int,
) {
  spec slab = blocks.size / (1 << bits)
  spec zeros = repeated_byte(0, size)

  require size >= 1, 0 <= bits <= 24, holds(before, blocks, size, bits)
  require if slab == 0 {
    before.size > 0 and after == before.with_item_at(0, before[0] + zeros)
  } else if slab >= before.size {
    after == before + [repeated_byte(0, (1 << bits) * size)]
  } else {
    after == before
  }

  claim holds(after, blocks + [zeros], size, bits)

  per_slab = 1 << bits
  unfold holds(before, blocks, size, bits)
  prove after.size == slab + 1 and blocks.size < after.size * per_slab by { cases bits }
  prove (slab == 0) == (blocks.size < per_slab) by { cases bits }
  prove after[0].size == min(blocks.size + 1, per_slab) * size
  prove every index in 0..max(
    blocks.size + 1,
    if after.size > 1 { after.size * per_slab } else { 0 },
  ) {
    stored(after, size, bits, index) == (blocks.get(index) else zeros)
  } by {
    unfold stored(after, size, bits, index)
    unfold stored(before, size, bits, index)
    places_are_apart(index % per_slab, per_slab, size)
    if slab == 0 {
      prove index / per_slab == 0 and index % per_slab == index by { cases bits }
      places_are_apart(index, blocks.size, size)
    } else {
      prove index / per_slab < after.size by { cases bits }
      prove (index / per_slab < before.size) == (index < before.size * per_slab) by { cases bits }
      prove (slab >= before.size) == (blocks.size == before.size * per_slab) by { cases bits }
    }
  }

  unfold holds(after, blocks + [zeros], size, bits)
}
