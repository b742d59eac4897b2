// SHA-256 (FIPS 180-4) of many messages at once, with one message in each lane of a vector.
//
// One message's rounds each wait for the last, so even the processor's SHA instructions are slow on
// it. With AVX-512, sixteen side by side go three times as fast.
part proofs/hashing

import sha256
import cpu/simd512

pub type Digest = [u8; 32]

pub const lanes = 16
const chunk_size = 64

// The lanes cost the same however many are in use, which is about as much as this many messages
// cost one at a time.
const fewest_lanes = 6

// One word of each lane.
type Row = [u32; lanes]
type State = [Row; 8]

const initial_state: [u32; 8] = [
  0x6a09e667, 0xbb67ae85, 0x3c6ef372, 0xa54ff53a, 0x510e527f, 0x9b05688c, 0x1f83d9ab, 0x5be0cd19,
]

const round_constants: [u32; 64] = [
  0x428a2f98, 0x71374491, 0xb5c0fbcf, 0xe9b5dba5, 0x3956c25b, 0x59f111f1, 0x923f82a4, 0xab1c5ed5,
  0xd807aa98, 0x12835b01, 0x243185be, 0x550c7dc3, 0x72be5d74, 0x80deb1fe, 0x9bdc06a7, 0xc19bf174,
  0xe49b69c1, 0xefbe4786, 0x0fc19dc6, 0x240ca1cc, 0x2de92c6f, 0x4a7484aa, 0x5cb0a9dc, 0x76f988da,
  0x983e5152, 0xa831c66d, 0xb00327c8, 0xbf597fc7, 0xc6e00bf3, 0xd5a79147, 0x06ca6351, 0x14292967,
  0x27b70a85, 0x2e1b2138, 0x4d2c6dfc, 0x53380d13, 0x650a7354, 0x766a0abb, 0x81c2c92e, 0x92722c85,
  0xa2bfe8a1, 0xa81a664b, 0xc24b8b70, 0xc76c51a3, 0xd192e819, 0xd6990624, 0xf40e3585, 0x106aa070,
  0x19a4c116, 0x1e376c08, 0x2748774c, 0x34b0bcb5, 0x391c0cb3, 0x4ed8aa4a, 0x5b9cca4f, 0x682e6ff3,
  0x748f82ee, 0x78a5636f, 0x84c87814, 0x8cc70208, 0x90befffa, 0xa4506ceb, 0xbef9a3f7, 0xc67178f2,
]

// Every proof about a digest goes through this, and so rests on is_standard.
pub spec fn is_digest_of(digest: Digest, message: [u8]) -> Bool {
  not is_standard() or digest == sha256.sha256_of(message)
}

// Sets each digest to that of its message. This is fastest if the messages are equally long.
pub fn hash_group(messages: [[u8]], edit digests: [Digest]) {
  require messages.size <= lanes, digests.size == messages.size
  tested claim every i in 0..messages.size { digests[i] == sha256.sha256(messages[i]) }
  claim every i in 0..messages.size { is_digest_of(digests[i], messages[i]) }

  longest = messages.map(message => padded_chunks(message.size)).max() else 0
  if messages.sum(message => padded_chunks(message.size)) <= fewest_lanes * longest {
    for i, message in messages { digests[i] = sha256.sha256(message) }

    return
  }

  hash_in_lanes(messages, longest, edit digests)
}

// The longest message has this many chunks.
inline fn hash_in_lanes(messages: [[u8]], longest: Size, edit digests: [Digest]) {
  proved require 0 < messages.size <= lanes, digests.size == messages.size
  proved require every message in messages { padded_chunks(message.size) <= longest }
  claim every i in 0..messages.size { digests[i] == plain_sha256(messages[i]) }

  // A spare lane repeats the first message.
  var inputs = [messages[0]; lanes], shared_chunks = longest
  for lane, message in messages {
    inputs[lane] = message
    shared_chunks = min(shared_chunks, message.size / chunk_size)
  }

  var state = [[u32(0); lanes]; 8]
  for word in 0..8 { state[word].fill(initial_state[word]) }

  compress(edit state, inputs, shared_chunks)
  prove every lane in 0..messages.size {
    lane_of(state, lane) == state_after(messages[lane], shared_chunks)
  } by {
    whole_chunks_need_no_padding(messages[lane], shared_chunks)
  }

  // From here on, the messages run into their padding, and end at different chunks.
  var padded = [u8(0); lanes * chunk_size]
  for chunk in shared_chunks..longest {
    invariant every lane in 0..messages.size {
      lane_of(state, lane) == state_after(messages[lane], chunk)
    }

    invariant every lane in 0..messages.size {
      if padded_chunks(messages[lane].size) <= chunk {
        digests[lane] == plain_sha256(messages[lane])
      }
    }

    compress_padded(edit state, messages, chunk, edit padded)
    for lane, message in messages {
      if chunk + 1 != padded_chunks(message.size) { continue }
      store_digest(state, lane, edit digests[lane])
    }
  }
}

// Adds one chunk of each padded message to its lane's state.
inline fn compress_padded(
  edit state: State,
  messages: [[u8]],
  chunk: Size,
  edit padded: [u8; lanes * chunk_size],
) {
  proved require 0 < messages.size <= lanes
  claim every lane in 0..messages.size {
    lane_of(state, lane)
      == compressed(lane_of(old state, lane), padded_chunk(messages[lane], chunk))
  }

  for lane, message in messages {
    invariant every done in 0..lane {
      padded[done * chunk_size..(done + 1) * chunk_size] == padded_chunk(messages[done], chunk)
    }

    copy_padded(message, chunk, edit padded.chunk(lane, chunk_size))
  }

  var chunks = [messages[0]; lanes]
  for lane in 0..lanes { chunks[lane] = padded.chunk(lane, chunk_size) }

  compress(edit state, chunks, 1)
}

inline fn store_digest(state: State, lane: Size, edit digest: Digest) {
  proved require lane < lanes
  claim digest == digest_bytes(lane_of(state, lane))

  for word in 0..8 { digest.store_be32(4 * word, state[word][lane]) }
}

// A message is padded with 0x80 and zeros, and ends with its length in eight bytes.
fn padded_chunks(size: Size) -> Size { (size + 8) / chunk_size + 1 }

fn copy_padded(message: [u8], chunk: Size, edit out: [u8]) {
  require out.size == chunk_size
  claim out == padded_chunk(message, chunk)

  start = chunk * chunk_size
  if start + chunk_size <= message.size { return out.copy_from(message[start..start + chunk_size]) }

  out.fill(0)
  if start <= message.size {
    out[..message.size - start].copy_from(message[start..])
    out[message.size - start] = 0x80
  }

  if chunk + 1 == padded_chunks(message.size) {
    out.store_be64(chunk_size - 8, u64(8 * message.size))
  }
}

// Adds the first count chunks of each input to its lane's state.
simd fn compress(edit state: State, inputs: [[u8]; lanes], count: Size) {
  claim every lane in 0..lanes {
    lane_of(state, lane) == absorbed(lane_of(old state, lane), inputs[lane], count)
  }

  simd512.enable()
  for chunk in 0..count {
    start = chunk * chunk_size
    var words = [[u32(0); lanes]; 16]
    for lane in 0..lanes {
      invariant every done in 0..lane {
        every word in 0..16 {
          words[done][word] == schedule(chunk_of(inputs[done], chunk), word)
        }
      }

      bytes = inputs[lane][start..start + chunk_size]
      inputs[lane].prefetch(start + 3 * chunk_size)
      for word in 0..16 { words[lane][word] = bytes.load_be32(4 * word) }
    }

    words = transposed(words)
    spec chunks = range_list(0, lanes).map(lane => chunk_of(inputs[lane], chunk))
    add_rounds(edit state, edit words, proof_only(chunks))
  }
}

// Runs all the rounds of one chunk, whose words are in rows, and adds their result to the state.
inline fn add_rounds(edit state: State, edit words: [Row; 16], chunks: ProofOnly<List<List<u8>>>) {
  proved require chunks.size == lanes
  proved require every lane in 0..lanes {
    every word in 0..16 { words[word][lane] == schedule(chunks[lane], word) }
  }

  claim every lane in 0..lanes {
    lane_of(state, lane) == compressed(lane_of(old state, lane), chunks[lane])
  }

  var working = copy state
  for round in 0..64 {
    invariant every lane in 0..lanes { has_schedule(words, lane, chunks[lane], max(round, 16)) }
    invariant every lane in 0..lanes {
      rotated_lane(working, lane, round) == after_rounds(lane_of(state, lane), chunks[lane], round)
    }

    if round >= 16 {
      spec earlier = words
      extend_schedule(edit words, round)
      prove every lane in 0..lanes { has_schedule(words, lane, chunks[lane], round + 1) } by {
        schedule_is_extended(earlier, words, lane, chunks[lane], round)
      }
    }

    prove every lane in 0..lanes { words[round % 16][lane] == schedule(chunks[lane], round) }
    run_round(edit working, words[round % 16], round)
  }

  for word in 0..8 {
    invariant every row in 0..8 {
      every lane in 0..lanes {
        state[row][lane]
          == if row < word {
            (old state)[row][lane] +% working[row][lane]
          } else {
            (old state)[row][lane]
          }
      }
    }

    for lane in 0..lanes { state[word][lane] = state[word][lane] +% working[word][lane] }
  }
}

// Four perfect shuffles transpose the rows, so that each holds the same word of every lane.
inline fn transposed(rows: [Row; 16]) -> [Row; 16] {
  claim every row in 0..16 {
    every k in 0..lanes { result[row][k] == rows[k][row] }
  }

  shuffled(shuffled(shuffled(shuffled(rows))))
}

inline fn shuffled(rows: [Row; 16]) -> [Row; 16] {
  claim every row in 0..16 {
    every k in 0..lanes {
      result[row][k] == rows[8 * (k % 2) + row / 2][8 * (row % 2) + k / 2]
    }
  }

  var result = [[u32(0); lanes]; 16]
  for row in 0..16 {
    half = 8 * (row % 2)
    for k in 0..lanes {
      result[row][k] = if k % 2 == 0 {
        rows[row / 2][half + k / 2]
      } else {
        rows[8 + row / 2][half + k / 2]
      }
    }
  }

  result
}

// Only the schedule's last sixteen words are kept, so each new one replaces the oldest.
inline fn extend_schedule(edit words: [Row; 16], round: Size) {
  claim every lane in 0..lanes { is_extended(old words, words, lane, round) }

  for lane in 0..lanes {
    invariant every done in 0..lane { is_extended(old words, words, done, round) }
    invariant every row in 0..16 {
      every later in lane..lanes { words[row][later] == (old words)[row][later] }
    }

    (x, y) = (words[(round + 1) % 16][lane], words[(round + 14) % 16][lane])
    sigma0 = x.rotate_right(7) ^ x.rotate_right(18) ^ (x >> 3)
    sigma1 = y.rotate_right(17) ^ y.rotate_right(19) ^ (y >> 10)
    words[round % 16][lane] =
      words[round % 16][lane] +% sigma0 +% words[(round + 9) % 16][lane] +% sigma1
  }
}

// The eight variables stay where they are, and it's their names that shift by one in each round.
inline fn run_round(edit working: State, words: Row, round: Size) {
  require round < 64
  claim every lane in 0..lanes {
    rotated_lane(working, lane, round + 1)
      == after_round(rotated_lane(old working, lane, round), round_constants[round], words[lane])
  }

  first = 64 - round
  for lane in 0..lanes {
    invariant every done in 0..lane {
      rotated_lane(working, done, round + 1)
        == after_round(rotated_lane(old working, done, round), round_constants[round], words[done])
    }

    invariant every row in 0..8 {
      every later in lane..lanes { working[row][later] == (old working)[row][later] }
    }

    a = working[first % 8][lane]
    b = working[(first + 1) % 8][lane]
    c = working[(first + 2) % 8][lane]
    d = working[(first + 3) % 8][lane]
    e = working[(first + 4) % 8][lane]
    f = working[(first + 5) % 8][lane]
    g = working[(first + 6) % 8][lane]
    h = working[(first + 7) % 8][lane]
    sum0 = a.rotate_right(2) ^ a.rotate_right(13) ^ a.rotate_right(22)
    sum1 = e.rotate_right(6) ^ e.rotate_right(11) ^ e.rotate_right(25)
    choice = g ^ (e & (f ^ g))
    majority = (a & b) | (c & (a | b))
    mixed = h +% (round_constants[round] +% words[lane]) +% choice +% sum1
    spec before = working
    spec next = after_round(Words { a, b, c, d, e, f, g, h }, round_constants[round], words[lane])
    prove next == Words {
      a: mixed +% (majority +% sum0),
      b: a,
      c: b,
      d: c,
      e: d +% mixed,
      f: e,
      g: f,
      h: g,
    } by {
      prove choice == (e & f) ^ (~e & g) and majority == (a & b) ^ (a & c) ^ (b & c) by bits
    }

    working[(first + 3) % 8][lane] = d +% mixed
    working[(first + 7) % 8][lane] = mixed +% (majority +% sum0)
    prove rotated_lane(old working, lane, round) == Words { a, b, c, d, e, f, g, h }
    prove rotated_lane(working, lane, round + 1) == next

    prove every done in 0..lane {
      rotated_lane(working, done, round + 1) == rotated_lane(before, done, round + 1)
    }
  }
}
