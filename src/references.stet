// A hash table that finds, for a block's digest, the difference that a reference to it can point
// at.
//
// It holds positions in the list of differences rather than digests, so a slot is only eight bytes.
import ./changes { Action }
import ./diff { Difference }
import ./hashing { Digest }
import ./pool { PhysicalAddress, Pool, zero_block }

// A difference has two sides: the block that left its address, and the one that arrived there.
pub type Side = before | after

// A slot is 0 if it's empty. Otherwise its low bits are an entry's number, and the rest are a part
// of the digest, which rules out nearly all other entries without a look at them. Two trees differ
// in fewer than 2^33 blocks, so every number fits.
const number_mask: u64 = (1 << 36) - 1

const most_differences = 1 << 34

pub type References {
  slots: List<u64>,
  multiplier: u64,

  // How many slots its searches have looked at, which measures their work.
  pub readonly probes: Int = 0,

  // The slot that each digest was put in.
  places: ProofOnly<SpecMap<Digest, Int>> = proof_only(SpecMap()),
}

// Whoever chooses the blocks could make them crowd together in the table, unless the seed depends
// on all of them. It makes no difference to what's found.
pub fn References.new(differences: [Difference], seed: u64) -> References {
  require differences.size <= most_differences
  claim every blocks: Pool { result.is_for(blocks, differences) }
  claim every digest: Digest { result.reference(differences, digest) is none }

  count = differences.sum(each => Int(each.before != zero_block) + Int(each.after != zero_block))
  References { slots: List.filled(2 * count + 1, u64(0)), multiplier: seed | 1 }
}

// Returns the reference to the block on one side of a difference. If there's none yet, this one
// becomes it.
pub inline fn References.find_or_add(
  edit self,
  blocks: Pool,
  differences: [Difference],
  index: Size,
  side: Side,
) -> Action? {
  spec wanted = digest_on(blocks, differences, 2 * index + Int(side))

  proved require index < differences.size and @is_for(blocks, differences)
  claim @is_for(blocks, differences)
  claim result == (old self).reference(differences, wanted)
  claim every other: Digest {
    @reference(differences, other)
      == if other == wanted and result is none {
        some(
          if side is :before {
            Action.move(differences[index].address)
          } else {
            Action.repeat(differences[index].address)
          }
        )
      } else {
        (old self).reference(differences, other)
      }
  }

  @prefetch(blocks, differences, index, side)
  digest = blocks.digest(block_on(side, differences[index]))
  prove digest == wanted
  tag = tag_of(digest)
  var at = @first_slot(digest)
  spec first = at
  @probes += 1
  while @slots[at] != 0 {
    invariant every slot in 0..@slots.size {
      if is_passed(first, at, slot) { @slots[slot] != 0 and @places.get(digest) != slot }
    }

    if @slots[at] & ~number_mask == tag {
      number = Int(@slots[at] & number_mask) - 1
      (other, other_side) = (differences[number / 2], Side.all[number % 2])
      if blocks.digest(block_on(other_side, other)) == digest {
        prove @places.get(digest) == at
        return reference_to(other, other_side)
      }
    }

    at = if at + 1 == @slots.size { 0 } else { at + 1 }
    @probes += 1
  }

  prove not @places.has(digest)
  entry = tag | u64(2 * index + Int(side) + 1)
  prove entry != 0 and number_in(entry) == 2 * index + Int(side) and entry & ~number_mask == tag
  @slots[at] = entry
  @places = proof_only(@places.with_entry(digest, at))
  none
}

// Callers go through the differences in order. A later one's digest is fetched first, and its slot
// once the digest has had time to arrive.
inline fn References.prefetch(
  self,
  blocks: Pool,
  differences: [Difference],
  index: Size,
  side: Side,
) {
  if differences.get(index + 32) is some(later) { blocks.digests.prefetch(block_on(side, later)) }
  if differences.get(index + 16) is some(sooner) {
    @slots.prefetch(@first_slot(blocks.digest(block_on(side, sooner))))
  }
}

fn References.first_slot(self, digest: Digest) -> Int { home(digest, @multiplier, @slots.size) }

fn home(digest: Digest, multiplier: u64, size: Size) -> Int {
  Int((digest.load_le64(0) *% multiplier).mul_high(u64(size)))
}

fn tag_of(digest: Digest) -> u64 { digest.load_le64(8) & ~number_mask }

fn reference_to(difference: Difference, side: Side) -> Action {
  if side is :before { :move(difference.address) } else { :repeat(difference.address) }
}

fn block_on(side: Side, difference: Difference) -> PhysicalAddress {
  if side is :before { difference.before } else { difference.after }
}

// What the table has for a digest.
pub spec fn References.reference(self, differences: [Difference], digest: Digest) -> Action? {
  number = number_in(try @slots.get(try @places.get(digest)))
  address = (try differences.get(number / 2)).address
  if number % 2 == 0 { :move(address) } else { :repeat(address) }
}

// Each entry has its own digest, and a search for that digest meets no empty slot before it.
pub spec fn References.is_for(self, blocks: Pool, differences: [Difference]) -> Bool {
  differences.size <= most_differences
    and (every at, entry in @slots {
      entry == 0 or @places.get(digest_on(blocks, differences, number_in(entry))) == at
    })
    and every digest, at in @places {
      0 <= at < @slots.size
        and @slots[at] != 0
        and @slots[at] & ~number_mask == tag_of(digest)
        and 0 <= number_in(@slots[at]) < 2 * differences.size
        and digest_on(blocks, differences, number_in(@slots[at])) == digest
        and every slot in 0..@slots.size {
          if is_passed(home(digest, @multiplier, @slots.size), at, slot) { @slots[slot] != 0 }
        }
    }
}

spec fn number_in(entry: u64) -> Int { Int(entry & number_mask) - 1 }

// The sides of all the differences are numbered in order.
pub spec fn digest_on(blocks: Pool, differences: [Difference], number: Int) -> Digest {
  difference = differences.get(number / 2) else return pool.hole_digest
  blocks.digests.get(if number % 2 == 0 { difference.before } else { difference.after })
    else pool.hole_digest
}

// Whether a search from first to last, which wraps around at the end, goes past a slot.
spec fn is_passed(first: Int, last: Int, slot: Int) -> Bool {
  if first <= last { first <= slot < last } else { slot >= first or slot < last }
}
