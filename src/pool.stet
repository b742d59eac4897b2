// Physical storage: blocks of one size, each with a digest and a count of its owners.
//
// A block is never changed while it has an owner, so any number of snapshots can share it.
import ./geometry { BlockSize }
import ./hashing { Digest, hash_group, lanes }
import ./memory
import ./slabs { Slabs }

// Where a block is stored. It only has a meaning in the pool that it came from.
pub type PhysicalAddress = u32

// The first block is all zeros, and stands for every hole. It has no owners and is never freed.
pub const zero_block: PhysicalAddress = 0
pub const hole_digest: Digest = [0; 32]

// New blocks are hashed in batches, which are large because waking the other cores can be slow.
const batch_bytes = 64 << 20
const most_batch_blocks = 1 << 14

const long_copy = 2048

pub type Pool {
  block_size: BlockSize,
  contents: Slabs,
  pub readonly digests: List<Digest>,
  owners: List<Int>,
  free: List<PhysicalAddress> = [],
  // Where the next block is put together, if it's been chosen.
  spare: PhysicalAddress = zero_block,
  unhashed: List<PhysicalAddress> = [],  // It may list a block twice, or one that's been freed.
}

pub fn Pool.new(block_size: BlockSize) -> Pool {
  var contents = Slabs.new(block_size)
  contents.grow()
  Pool { block_size, contents, digests: [hole_digest], owners: [0] }
}

pub fn Pool.blocks_in_use(self) -> Int { @owners.size - 1 - @free.size - Int(@spare != zero_block) }

pub inline fn Pool.bytes(self, block: PhysicalAddress) -> [u8] { @contents.block(block) }

// A new block has no digest until `hash_new_blocks` is next called.
pub fn Pool.digest(self, block: PhysicalAddress) -> read Digest { @digests[block] }

// Says that a block is about to be compared with another, and released.
pub fn Pool.prefetch(self, block: PhysicalAddress) {
  @bytes(block).prefetch(0)
  @owners.prefetch(block)
}

// Copies a part of the next block straight to where it will be stored.
pub fn Pool.fill_spare(edit self, offset: Size, bytes: [u8]) {
  require offset + bytes.size <= @block_size

  if @spare == zero_block { @spare = @free.pop() else @grow() }

  // The block after this one is unlikely to be cached, so the same part of it is asked for now. A
  // long copy fetches its own lines, and only needs the first.
  following = @free.last() else @spare.saturating_add(1)
  @contents.prefetch(following, offset, if bytes.size < long_copy { bytes.size } else { 1 })
  @owners.prefetch(following)

  @contents.block(@spare)[offset..offset + bytes.size].copy_from(bytes)
}

pub fn Pool.spare_bytes(self) -> [u8] { @bytes(@spare) }

// Stores the block that fill_spare has put together, and makes the caller its owner. Zeros always
// become a hole, so that volumes with the same bytes have the same digests.
pub fn Pool.add_spare(edit self) -> PhysicalAddress {
  if memory.is_zero(@spare_bytes()) { return zero_block }
  block = replace(edit @spare, zero_block)
  @owners[block] = 1
  @unhashed.push(block)
  if @unhashed.size % lanes == 0
      and (@unhashed.size * @block_size >= batch_bytes or @unhashed.size == most_batch_blocks) {
    @hash_new_blocks()
  }

  block
}

fn Pool.grow(edit self) -> PhysicalAddress {
  block = u32.of(@owners.size) else panic("a pool holds fewer than 2^32 blocks")
  @contents.grow()
  @digests.push(hole_digest)
  @owners.push(0)
  block
}

pub fn Pool.hash_new_blocks(edit self) {
  var digests = List.filled(@unhashed.size, hole_digest)
  digests.parallel_chunks(lanes, (start, edit group) => {
    hash_group(@unhashed[start..start + group.size].map(block => @bytes(block)), edit group)
  })

  for index, block in @unhashed { @digests[block] = digests[index] }
  @unhashed.clear()
}

pub fn Pool.retain(edit self, block: PhysicalAddress) {
  if block != zero_block { @owners[block] += 1 }
}

pub fn Pool.release(edit self, block: PhysicalAddress) {
  if block == zero_block { return }
  if @owners[block] == 0 {
    panic("a block was released more often than it was retained")
  }

  @owners[block] -= 1
  if @owners[block] == 0 { @free.push(block) }
}
