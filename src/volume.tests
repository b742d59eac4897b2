import random
import sha256

test "taking a snapshot only compares it with the generation just before" {
  var volume = Volume.new("land", Geometry { block_size: 1, block_count: 100 })
  volume.write(0, "fiji")
  first = volume.take_snapshot()
  expect volume.newest_step?.base == volume.blank_snapshot()
  second = volume.take_snapshot()
  expect volume.newest_step?.base == first

  volume.drop_snapshot(second)
  volume.write(9, "niue")
  third = volume.take_snapshot()
  expect volume.newest_step is none
  expect volume.compare(first, third).changes == [Change { start: 9, count: 4, action: :write }]
}

const wide = Geometry { block_size: 8, block_count: 1 << 20 }
const fixed_seed: u64 = 0x9e3779b97f4a7c15

// Different blocks, whose searches all begin in the first 1/256 of a table that has this seed.
fn chosen_blocks(seed: u64, count: Int) -> List<u8> {
  var blocks = List<u8>(), number: u64 = 0
  while blocks.size < 8 * count {
    number += 1
    block = number.le_bytes()
    if (sha256.sha256(block).load_le64(0) *% (seed | 1)) >> 56 == 0 { blocks.extend(block) }
  }

  blocks
}

fn random_blocks(count: Int) -> List<u8> {
  var rng = random.new(1)
  rng.bytes(8 * count)
}

// The hash table's work in comparing a blank volume with one that has these blocks at start, and
// then in comparing that with a blank one. So in each, one side's digest is known beforehand.
fn probes_for(blocks: [u8], start: Int = 0) -> [Int; 2] {
  var volume = Volume.new("land", wide)
  volume.write(start, blocks)
  arriving = volume.probes_for_snapshot()
  volume.punch(0, wide.block_count)
  [arriving, volume.probes_for_snapshot()]
}

fn Volume.probes_for_snapshot(edit self) -> Int {
  _ = @take_snapshot()
  @newest_step?.probes else panic("no snapshot was dropped")
}

fn probes_with_seed(blocks: [u8], seed: u64) -> Int {
  var volume = Volume.new("land", wide)
  volume.write(0, blocks)
  root = volume.root_of(volume.take_snapshot())
  found = diff.diff(volume.forest, hole, root, proof_only(Positions { before: 0, after: 1 }))
  changes.from_differences(volume.forest.blocks, found.differences, seed).probes
}

// This shows that the next test's blocks are well chosen, and that probes counts what they cost.
test "with a seed that's known, chosen blocks take work that grows with their number squared" {
  blocks = chosen_blocks(fixed_seed, 256)
  for count in [64, 128, 256] {
    expect probes_with_seed(blocks[..8 * count], fixed_seed) > count * count * 2 / 5
  }
}

test "chosen blocks take about as much work as random ones" {
  // A constant, none at all, and what the seed's two parts are for a blank volume.
  blank = Snapshot.blank("land", wide).digest
  guess = each(fixed_seed, 1, blank.load_le64(0), blank.load_le64(8))
  (chosen, usual) = (probes_for(chosen_blocks(guess, 256)), probes_for(random_blocks(256)))
  for side in 0..2 {
    expect 256 <= usual[side] <= 2 * 256 and chosen[side] <= 2 * usual[side]
  }
}

// This needs no guess at the seed. If one snapshot alone settled where blocks go in the table, the
// same blocks would always take the same work, and a crowd of them could be chosen in advance.
test "the same blocks meet differently in the table when either snapshot differs" {
  blocks = random_blocks(256)
  probes = List.filled_by(8, start => probes_for(blocks, start))
  for side in 0..2 { expect Set.of(probes.map(pair => pair[side])).size > 4 }
}
