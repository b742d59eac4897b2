// Physical storage: blocks of one size, each with a digest and a count of its owners.
//
// A block is never changed while it has an owner, so any number of snapshots can share it.
import ./geometry { BlockSize }
import ./hashing { Digest, hash_group, is_digest_of, lanes }
import ./memory
import ./slabs { Slabs }

// Where a block is stored. It only has a meaning in the pool that it came from.
pub type PhysicalAddress = u32

// The first block is all zeros, and stands for every hole. It has no owners and is never freed.
pub const zero_block: PhysicalAddress = 0
pub const hole_digest: Digest = [0; 32]

// New blocks are hashed in batches, which are large because waking the other cores can be slow.
const batch_bytes = 64 << 20
const most_batch_blocks = 1 << 14

const long_copy = 2048

pub type Pool {
  pub readonly block_size: BlockSize,
  contents: Slabs,
  pub readonly digests: List<Digest>,
  owners: List<Int>,
  free: List<PhysicalAddress> = [],
  // Where the next block is put together, if it's been chosen.
  spare: PhysicalAddress = zero_block,
  unhashed: List<PhysicalAddress> = [],  // It may list a block twice, or one that's been freed.
}
  claim @contents.block_size == @block_size
  claim @contents.blocks.size == @owners.size and @digests.size == @owners.size
  claim 0 < @owners.size <= 1 << 32 and @digests[0] == hole_digest

  // A block has an owner exactly if it isn't the first, the spare or a free one.
  claim is_accounted_for(@owners, @free, @spare)
  claim @owners.count(count => count == 0) == 1 + @free.size + Int(@spare != zero_block)

  // Only the first block stands for zeros.
  claim has_zeros_first(@contents.blocks, @owners, @block_size)

  // A block's digest is that of the bytes that it has now, unless it's waiting to be hashed.
  claim is_hashed_or_waiting(@contents.blocks, @owners, @digests, @unhashed)

pub fn Pool.new(block_size: BlockSize) -> Pool {
  claim result.block_size == block_size and not result.has_spare()
  claim every block: PhysicalAddress { result.owners_of(block) == 0 }

  var contents = Slabs.new(block_size)
  contents.grow()
  Pool { block_size, contents, digests: [hole_digest], owners: [0] }
}

pub fn Pool.blocks_in_use(self) -> Int {
  claim result == @owners.size - @owners.count(count => count == 0)

  @owners.size - 1 - @free.size - Int(@spare != zero_block)
}

pub inline fn Pool.bytes(self, block: PhysicalAddress) -> [u8] {
  claim if block == zero_block or @owners_of(block) > 0 { result == @bytes_of(block) }

  @contents.block(block)
}

// A new block has no digest until `hash_new_blocks` is next called.
pub fn Pool.digest(self, block: PhysicalAddress) -> read Digest { @digests[block] }

// Says that a block is about to be compared with another, and released.
pub fn Pool.prefetch(self, block: PhysicalAddress) {
  @bytes(block).prefetch(0)
  @owners.prefetch(block)
}

// Copies a part of the next block straight to where it will be stored.
pub fn Pool.fill_spare(edit self, offset: Size, bytes: [u8]) {
  require offset + bytes.size <= @block_size
  claim @has_spare() and @keeps_blocks(old self)
  claim every block: PhysicalAddress { @owners_of(block) == (old self).owners_of(block) }
  claim @spare_so_far(offset + bytes.size)
    == if (old self).has_spare() or offset == 0 {
      (old self).spare_so_far(offset) + bytes
    } else {
      @spare_so_far(offset) + bytes
    }

  if @spare == zero_block { @choose_spare() }

  // The block after this one is unlikely to be cached, so the same part of it is asked for now. A
  // long copy fetches its own lines, and only needs the first.
  following = @free.last() else @spare.saturating_add(1)
  @contents.prefetch(following, offset, if bytes.size < long_copy { bytes.size } else { 1 })
  @owners.prefetch(following)

  @contents.write(@spare, offset, bytes)
}

pub fn Pool.spare_bytes(self) -> [u8] { @bytes(@spare) }

// Stores the block that fill_spare has put together, and makes the caller its owner. Zeros always
// become a hole, so that volumes with the same bytes have the same digests.
pub fn Pool.add_spare(edit self) -> PhysicalAddress {
  claim @keeps_blocks(old self) and (old self).owners_of(result) == 0
  claim @bytes_of(result) == (old self).spare_so_far(@block_size)
  claim every block: PhysicalAddress {
    @owners_of(block) == (old self).owners_of(block) + Int(block == result and block != zero_block)
  }

  if memory.is_zero(@spare_bytes()) { return zero_block }
  block = replace(edit @spare, zero_block)
  @owners[block] = 1
  @unhashed.push(block)
  if @unhashed.size % lanes == 0
      and (@unhashed.size * @block_size >= batch_bytes or @unhashed.size == most_batch_blocks) {
    @hash_new_blocks()
  }

  block
}

fn Pool.choose_spare(edit self) {
  proved require @spare == zero_block
  claim @has_spare() and @keeps_blocks(old self)

  // The pool only grows when every block in it has an owner.
  claim if @owners.size > old @owners.size {
    every block in 1..old @owners.size { @owners[block] > 0 }
  }

  claim every block: PhysicalAddress { @owners_of(block) == (old self).owners_of(block) }

  if @free.pop() is some(block) {
    @spare = block
    return
  }

  @spare = u32.of(@owners.size) else panic("a pool holds fewer than 2^32 blocks")
  @contents.grow()
  @digests.push(hole_digest)
  @owners.push(0)
}

pub fn Pool.hash_new_blocks(edit self) {
  claim @keeps_blocks(old self) and identical(@contents, old @contents) and @owners == old @owners
  claim every block: PhysicalAddress {
    if @owners_of(block) > 0 { @is_hashed(block) }
  }

  var digests = List.filled(@unhashed.size, hole_digest)
  digests.parallel_chunks(lanes, (start, edit group) => {
    invariant every i in 0..min(start, digests.size) {
      is_digest_of(digests[i], @bytes_of(@unhashed[i]))
    }

    hash_group(
      @unhashed[start..start + group.size].map(block => @contents.block(block)),
      edit group,
    )
  })

  for index, block in @unhashed {
    invariant every i in 0..index {
      is_digest_of(@digests[@unhashed[i]], @contents.blocks[@unhashed[i]])
    }

    @digests[block] = digests[index]
  }

  @unhashed.clear()
}

pub fn Pool.retain(edit self, block: PhysicalAddress) {
  claim block == zero_block or (old self).owners_of(block) > 0
  claim @has_same_blocks(old self)
  claim every other: PhysicalAddress {
    @owners_of(other) == (old self).owners_of(other) + Int(other == block and block != zero_block)
  }

  if block == zero_block { return }
  if @owners[block] == 0 { panic("a block was retained after it had been freed") }
  @owners[block] += 1
}

pub fn Pool.release(edit self, block: PhysicalAddress) {
  claim @has_same_blocks(old self)
  claim every other: PhysicalAddress {
    @owners_of(other) == (old self).owners_of(other) - Int(other == block and block != zero_block)
  }

  if block == zero_block { return }
  if @owners[block] == 0 {
    panic("a block was released more often than it was retained")
  }

  @owners[block] -= 1
  if @owners[block] == 0 { @free.push(block) }
}

// ## The words of the claims

pub spec fn Pool.owners_of(self, block: PhysicalAddress) -> Int {
  claim result >= 0 and (block != zero_block or result == 0)

  @owners.get(block) else 0
}

pub spec fn Pool.bytes_of(self, block: PhysicalAddress) -> List<u8> {
  claim if block == zero_block { result == repeated_byte(0, @block_size) }
  claim if @owners_of(block) > 0 {
    result.size == @block_size and result != repeated_byte(0, @block_size)
  }

  @contents.blocks.get(block) else []
}

pub spec fn Pool.is_hashed(self, block: PhysicalAddress) -> Bool {
  @digests.get(block) is some(digest) and is_digest_of(digest, @bytes_of(block))
}

pub spec fn Pool.has_spare(self) -> Bool { @spare != zero_block }

pub spec fn Pool.spare_so_far(self, size: Int) -> List<u8> {
  @bytes_of(@spare).first_items(max(size, 0))
}

// Whether each block that had an owner still has its bytes, and its digest if it had one.
pub spec fn Pool.keeps_blocks(self, earlier: Pool) -> Bool {
  @block_size == earlier.block_size and every block: PhysicalAddress {
    if earlier.owners_of(block) > 0 {
      @bytes_of(block) == earlier.bytes_of(block)
        and (@is_hashed(block) or not earlier.is_hashed(block))
    }
  }
}

// Whether nothing but the counts of owners can have changed.
pub spec fn Pool.has_same_blocks(self, earlier: Pool) -> Bool {
  @block_size == earlier.block_size
    and identical(@contents, earlier.contents)
    and @digests == earlier.digests
    and @spare == earlier.spare
}

spec fn is_accounted_for(owners: [Int], free: [PhysicalAddress], spare: PhysicalAddress) -> Bool {
  spare < owners.size
    and (every block in free { 0 < block < owners.size and block != spare })
    and (every j in 0..free.size {
      every i in 0..j { free[i] != free[j] }
    })
    and every block, count in owners {
      count >= 0
        and (count == 0)
          == (block == zero_block or block == spare or any other in free { other == block })
    }
}

spec fn has_zeros_first(blocks: [List<u8>], owners: [Int], size: Size) -> Bool {
  blocks.size == owners.size and every block, bytes in blocks {
    bytes.size == size
      and if block == zero_block {
        bytes == repeated_byte(0, size)
      } else {
        owners[block] == 0 or bytes != repeated_byte(0, size)
      }
  }
}

spec fn is_hashed_or_waiting(
  blocks: [List<u8>],
  owners: [Int],
  digests: [Digest],
  unhashed: [PhysicalAddress],
) -> Bool {
  blocks.size == owners.size
    and digests.size == owners.size
    and (every block in unhashed { 0 < block < owners.size })
    and every block, count in owners {
      count == 0
        or is_digest_of(digests[block], blocks[block])
        or any other in unhashed { other == block }
    }
}
