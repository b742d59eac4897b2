// The bytes of a pool's blocks, in slabs that are added as it grows.
import ./geometry { BlockSize }
import ./memory

const largest_slab = 16 << 20
const page_size = 4096
const huge_page_size = 2 << 20

// A slab holds 2^slab_bits blocks. The first grows a block at a time, so that a small pool is
// small.
pub type Slabs {
  block_size: BlockSize,
  slab_bits: Int where 0 <= it <= 24,
  slabs: List<List<u8>> = [[]],
  count: Size = 0,
}

pub fn Slabs.new(block_size: BlockSize) -> Slabs {
  Slabs { block_size, slab_bits: u64(max(largest_slab / block_size, 1)).bit_width() - 1 }
}

pub inline fn Slabs.block(self, index: u32) -> edit [u8] {
  start = @start_of(index)
  @slabs[Int(index) >> @slab_bits][start..start + @block_size]
}

// Says that a part of a block will be needed soon. The block needn't have been added yet.
pub inline fn Slabs.prefetch(self, index: u32, offset: Size, size: Size) {
  slab = @slabs.get(Int(index) >> @slab_bits) else return
  start = @start_of(index) + offset
  if slab.slice(start, start + size) is some(bytes) { memory.prefetch(bytes) }
}

fn Slabs.start_of(self, index: u32) -> Int { (Int(index) & ((1 << @slab_bits) - 1)) * @block_size }

// Adds a block of zeros at the end.
pub fn Slabs.grow(edit self) {
  slab = @count >> @slab_bits
  @count += 1
  if slab == 0 { return @slabs[0].grow_by(@block_size, 0) }
  if slab < @slabs.size { return }

  // The system provides memory when it's first written, which is slow enough to share among cores.
  var bytes = List.filled(@block_size << @slab_bits, u8(0))
  bytes.parallel_chunks(huge_page_size, (_, edit pages) => {
    for at in 0..pages.size by page_size { pages[at] = 0 }
  })

  @slabs.push(bytes)
}
