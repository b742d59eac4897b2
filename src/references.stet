// A hash table that finds, for a block's digest, the difference that a reference to it can point
// at.
//
// It holds positions in the list of differences rather than digests, so a slot is only eight bytes.
import ./changes { Action }
import ./diff { Difference }
import ./hashing { Digest }
import ./pool { PhysicalAddress, Pool, zero_block }

// A difference has two sides: the block that left its address, and the one that arrived there.
pub type Side = before | after

// A slot is 0 if it's empty. Otherwise its low bits are an entry's number, and the rest are a part
// of the digest, which rules out nearly all other entries without a look at them. Two trees differ
// in fewer than 2^33 blocks, so every number fits.
const number_mask: u64 = (1 << 36) - 1

pub type References { slots: List<u64>, multiplier: u64 }

// Whoever chooses the blocks could make them crowd together in the table, unless the seed depends
// on all of them. It makes no difference to what's found.
pub fn References.new(differences: [Difference], seed: u64) -> References {
  blocks = differences.sum(each => Int(each.before != zero_block) + Int(each.after != zero_block))
  References { slots: List.filled(2 * blocks + 1, u64(0)), multiplier: seed | 1 }
}

// Returns the reference to the block on one side of a difference. If there's none yet, this one
// becomes it.
pub inline fn References.find_or_add(
  edit self,
  blocks: Pool,
  differences: [Difference],
  index: Size,
  side: Side,
) -> Action? {
  @prefetch(blocks, differences, index, side)
  digest = blocks.digest(block_on(side, differences[index]))
  tag = digest.load_le64(8) & ~number_mask
  var at = @first_slot(digest)
  while @slots[at] != 0 {
    if @slots[at] & ~number_mask == tag {
      number = Int(@slots[at] & number_mask) - 1
      (other, other_side) = (differences[number / 2], Side.all[number % 2])
      if blocks.digest(block_on(other_side, other)) == digest {
        return if other_side is :before { :move(other.address) } else { :repeat(other.address) }
      }
    }

    at = if at + 1 == @slots.size { 0 } else { at + 1 }
  }

  @slots[at] = tag | u64(2 * index + Int(side) + 1)
  none
}

// Callers go through the differences in order. A later one's digest is fetched first, and its slot
// once the digest has had time to arrive.
inline fn References.prefetch(
  self,
  blocks: Pool,
  differences: [Difference],
  index: Size,
  side: Side,
) {
  if differences.get(index + 32) is some(later) { blocks.digests.prefetch(block_on(side, later)) }
  if differences.get(index + 16) is some(sooner) {
    @slots.prefetch(@first_slot(blocks.digest(block_on(side, sooner))))
  }
}

fn References.first_slot(self, digest: Digest) -> Int {
  Int((digest.load_le64(0) *% @multiplier).mul_high(u64(@slots.size)))
}

fn block_on(side: Side, difference: Difference) -> PhysicalAddress {
  if side is :before { difference.before } else { difference.after }
}
