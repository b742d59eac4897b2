import random

fn expect_standard_digests(messages: [List<u8>]) {
  var digests = List.filled(messages.size, [u8(0); 32])
  hash_group(messages.map(message => message[..]), edit digests)
  expect digests == messages.map(message => sha256.sha256(message))
}

test "a group of any size gets the standard digests, wherever its padding falls" {
  var rng = random.new(1)
  size = each(0, 1, 55, 56, 63, 64, 65, 119, 120, 128, 4096)
  expect_standard_digests(List.filled_by(each(0..=lanes), _ => rng.bytes(size)))
}

test "so do messages of different lengths" (shortest: u8, spread: u8, seed: u32) {
  var rng = random.new(seed)
  expect_standard_digests(
    List.filled_by(lanes, _ => rng.bytes(Int(shortest) + rng.between(0, spread)))
  )
}

// The proofs about digests suppose is_standard, and only a comparison with std can test that.
test "so do long messages, whose length takes three bytes of the padding" {
  var rng = random.new(2)
  expect_standard_digests(List.filled_by(lanes, lane => rng.bytes(8192 + 67 * lane)))
}

test "so does a message of every length up to three chunks" {
  var rng = random.new(3)
  shortest = lanes * each(0..12)
  expect_standard_digests(List.filled_by(lanes, lane => rng.bytes(shortest + lane)))
}
