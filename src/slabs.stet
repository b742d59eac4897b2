// The bytes of a pool's blocks, in slabs that are added as it grows.
part proofs/slabs

import ./geometry { BlockSize }
import ./memory

const largest_slab = 16 << 20
const page_size = 4096
const huge_page_size = 2 << 20

// A slab holds 2^slab_bits blocks. The first grows a block at a time, so that a small pool is
// small.
pub type Slabs {
  pub readonly block_size: BlockSize,
  slab_bits: Int where 0 <= it <= 24,
  slabs: List<List<u8>> = [[]],
  count: Size = 0,
  pub readonly blocks: ProofOnly<List<List<u8>>> = proof_only([]),
}
  // Each block has a place of its own.
  claim @blocks.size == @count and holds(@slabs, @blocks, @block_size, @slab_bits)

// Code can't compare a proof-only field, so this leaves it out.
pub Slabs is Equal {
  fn equals(self, other: Slabs) -> Bool {
    (@block_size, @slab_bits, @count) == (other.block_size, other.slab_bits, other.count)
      and @slabs == other.slabs
  }
}

pub fn Slabs.new(block_size: BlockSize) -> Slabs {
  claim result.blocks == [] and result.block_size == block_size

  Slabs { block_size, slab_bits: u64(max(largest_slab / block_size, 1)).bit_width() - 1 }
}

pub inline fn Slabs.block(self, index: u32) -> [u8] {
  claim if index < @blocks.size { result == @blocks[index] and result.size == @block_size }

  start = @start_of(index)
  @slabs[Int(index) >> @slab_bits][start..start + @block_size]
}

// Overwrites a part of one block.
pub inline fn Slabs.write(edit self, index: u32, offset: Size, bytes: [u8]) {
  spec was = (old @blocks).get(index) else []

  proved require index < @blocks.size, offset + bytes.size <= @block_size
  claim was.size == @block_size and @block_size == old @block_size
  claim @blocks
    == (old @blocks).with_item_at(index, was[..offset] + bytes + was[offset + bytes.size..])

  proof block_is_in_place(@slabs, @blocks, @block_size, @slab_bits, index)
  start = @start_of(index) + offset
  @slabs[Int(index) >> @slab_bits][start..start + bytes.size].copy_from(bytes)
  @blocks =
    proof_only(@blocks.with_item_at(index, was[..offset] + bytes + was[offset + bytes.size..]))
}

// Says that a part of a block will be needed soon. The block needn't have been added yet.
pub inline fn Slabs.prefetch(self, index: u32, offset: Size, size: Size) {
  slab = @slabs.get(Int(index) >> @slab_bits) else return
  start = @start_of(index) + offset
  if slab.slice(start, start + size) is some(bytes) { memory.prefetch(bytes) }
}

fn Slabs.start_of(self, index: u32) -> Int { (Int(index) & ((1 << @slab_bits) - 1)) * @block_size }

// Adds a block of zeros at the end.
pub fn Slabs.grow(edit self) {
  claim @block_size == old @block_size
  claim @blocks == old @blocks + [repeated_byte(0, @block_size)]

  slab = @count >> @slab_bits
  if slab == 0 {
    @slabs[0].grow_by(@block_size, 0)
  } else if slab >= @slabs.size {
    @slabs.push(new_slab(@block_size << @slab_bits))
  }

  proof growth_keeps_blocks(old @slabs, @slabs, @blocks, @block_size, @slab_bits)
  @count += 1
  @blocks = proof_only(@blocks + [repeated_byte(0, @block_size)])
}

// The system provides memory when it's first written, which is slow enough to share among cores.
fn new_slab(size: Size) -> List<u8> {
  claim result == repeated_byte(0, size)

  var bytes = List.filled(size, u8(0))
  bytes.parallel_chunks(huge_page_size, (_, edit pages) => {
    for at in 0..pages.size by page_size { pages[at] = 0 }
  })

  bytes
}
