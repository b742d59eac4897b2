// Physical storage: blocks of one size, each with a digest and a count of its owners.
//
// A block is never changed while it has an owner, so any number of snapshots can share it.
import sha256
import ./geometry { BlockSize }

pub type Digest = [u8; 32]

// Where a block is stored. It only has a meaning in the pool that it came from.
pub type PhysicalAddress = u32

// The first block is all zeros, and stands for every hole. It has no owners and is never freed.
pub const zero_block: PhysicalAddress = 0
pub const hole_digest: Digest = [0; 32]

pub type Pool {
  block_size: BlockSize,
  contents: List<u8>,
  digests: List<Digest>,
  owners: List<Int>,
  free: List<PhysicalAddress> = [],
}

pub fn Pool.new(block_size: BlockSize) -> Pool {
  Pool { block_size, contents: List.filled(block_size, u8(0)), digests: [hole_digest], owners: [0] }
}

pub fn Pool.blocks_in_use(self) -> Int { @owners.size - 1 - @free.size }

pub fn Pool.bytes(self, block: PhysicalAddress) -> [u8] {
  start = Int(block) * @block_size
  @contents[start..start + @block_size]
}

pub fn Pool.digest(self, block: PhysicalAddress) -> read Digest { @digests[block] }

// Stores a block, and makes the caller its owner. Zeros always become a hole, so that volumes
// with the same bytes have the same digests.
pub fn Pool.add(edit self, bytes: [u8]) -> PhysicalAddress {
  require bytes.size == @block_size

  if bytes == @bytes(zero_block) { return zero_block }
  digest = sha256.sha256(bytes)
  if @free.pop() is some(block) {
    start = Int(block) * @block_size
    @contents[start..start + @block_size].copy_from(bytes)
    @digests[block] = digest
    @owners[block] = 1
    return block
  }

  block = u32.of(@owners.size) else panic("a pool holds fewer than 2^32 blocks")
  @contents.extend(bytes)
  @digests.push(digest)
  @owners.push(1)
  block
}

pub fn Pool.retain(edit self, block: PhysicalAddress) {
  if block != zero_block { @owners[block] += 1 }
}

pub fn Pool.release(edit self, block: PhysicalAddress) {
  if block == zero_block { return }
  if @owners[block] == 0 {
    panic("a block was released more often than it was retained")
  }

  @owners[block] -= 1
  if @owners[block] == 0 { @free.push(block) }
}
