// SHA-256 of one message, as FIPS 180-4 has it, and what each lane holds in those terms.
part of hashing

// Whether plain_sha256 is the function that std's SHA-256 is. That's only tested.
pub spec fn is_standard() -> Bool {
  opaque

  every message: List<u8> { plain_sha256(message) == sha256.sha256_of(message) }
}

spec data Words { a: u32, b: u32, c: u32, d: u32, e: u32, f: u32, g: u32, h: u32 }

spec fn plain_sha256(message: [u8]) -> List<u8> {
  digest_bytes(state_after(message, (message.size + 8) / 64 + 1))
}

spec fn digest_bytes(words: Words) -> List<u8> {
  opaque

  Words { a, b, c, d, e, f, g, h } = words
  a.be_bytes()
    + b.be_bytes()
    + c.be_bytes()
    + d.be_bytes()
    + e.be_bytes()
    + f.be_bytes()
    + g.be_bytes()
    + h.be_bytes()
}

spec fn state_after(message: [u8], count: Int) -> Words {
  if count <= 0 { return first_words() }
  compressed(state_after(message, count - 1), padded_chunk(message, count - 1))
}

spec fn first_words() -> Words {
  [a, b, c, d, e, f, g, h] = initial_state
  Words { a, b, c, d, e, f, g, h }
}

spec fn padded_chunk(message: [u8], chunk: Int) -> List<u8> {
  opaque

  range_list(0, 64).map(at => padded_byte(message, 64 * chunk + at))
}

spec fn padded_byte(message: [u8], at: Int) -> u8 {
  end = 64 * ((message.size + 8) / 64 + 1)
  if at == message.size { return 0x80 }
  if end - 8 <= at < end { return u64.wrap(8 * message.size).be_bytes()[at - (end - 8)] }
  message.get(at) else 0
}

spec fn compressed(state: Words, chunk: [u8]) -> Words {
  opaque

  last = after_rounds(state, chunk, 64)
  Words {
    a: state.a +% last.a,
    b: state.b +% last.b,
    c: state.c +% last.c,
    d: state.d +% last.d,
    e: state.e +% last.e,
    f: state.f +% last.f,
    g: state.g +% last.g,
    h: state.h +% last.h,
  }
}

spec fn after_rounds(state: Words, chunk: [u8], count: Int) -> Words {
  if not (0 < count <= 64) { return state }
  after_round(
    after_rounds(state, chunk, count - 1),
    round_constants[count - 1],
    schedule(chunk, count - 1),
  )
}

spec fn after_round(state: Words, constant: u32, word: u32) -> Words {
  opaque

  Words { a, b, c, d, e, f, g, h } = state
  sum0 = a.rotate_right(2) ^ a.rotate_right(13) ^ a.rotate_right(22)
  sum1 = e.rotate_right(6) ^ e.rotate_right(11) ^ e.rotate_right(25)
  t1 = h +% sum1 +% ((e & f) ^ (~e & g)) +% constant +% word
  t2 = sum0 +% ((a & b) ^ (a & c) ^ (b & c))
  Words { a: t1 +% t2, b: a, c: b, d: c, e: d +% t1, f: e, g: f, h: g }
}

spec fn schedule(chunk: [u8], round: Int) -> u32 {
  opaque

  if round < 16 {
    return if 0 <= round and chunk.size == 64 { chunk.load_be32(4 * round) } else { 0 }
  }

  next_word(
    schedule(chunk, round - 16),
    schedule(chunk, round - 15),
    schedule(chunk, round - 7),
    schedule(chunk, round - 2),
  )
}

spec fn next_word(oldest: u32, x: u32, middle: u32, y: u32) -> u32 {
  sigma0 = x.rotate_right(7) ^ x.rotate_right(18) ^ (x >> 3)
  sigma1 = y.rotate_right(17) ^ y.rotate_right(19) ^ (y >> 10)
  oldest +% sigma0 +% middle +% sigma1
}

// The state after the first count chunks of some bytes, with no padding.
spec fn absorbed(state: Words, bytes: [u8], count: Int) -> Words {
  if count <= 0 { return state }
  compressed(absorbed(state, bytes, count - 1), chunk_of(bytes, count - 1))
}

spec fn chunk_of(bytes: [u8], chunk: Int) -> List<u8> {
  if 0 <= chunk and 64 * chunk + 64 <= bytes.size { bytes[64 * chunk..64 * chunk + 64] } else { [] }
}

spec fn lane_of(state: State, lane: Int) -> Words {
  require 0 <= lane < lanes

  Words {
    a: state[0][lane],
    b: state[1][lane],
    c: state[2][lane],
    d: state[3][lane],
    e: state[4][lane],
    f: state[5][lane],
    g: state[6][lane],
    h: state[7][lane],
  }
}

// A lane's variables as a round names them.
spec fn rotated_lane(state: State, lane: Int, round: Int) -> Words {
  require 0 <= lane < lanes, 0 <= round <= 64

  first = 64 - round
  Words {
    a: state[first % 8][lane],
    b: state[(first + 1) % 8][lane],
    c: state[(first + 2) % 8][lane],
    d: state[(first + 3) % 8][lane],
    e: state[(first + 4) % 8][lane],
    f: state[(first + 5) % 8][lane],
    g: state[(first + 6) % 8][lane],
    h: state[(first + 7) % 8][lane],
  }
}

// Whether a lane has the sixteen words of the schedule that come before end.
spec fn has_schedule(words: [Row; 16], lane: Int, chunk: [u8], end: Int) -> Bool {
  require 0 <= lane < lanes, end >= 16

  every round in end - 16..end { words[round % 16][lane] == schedule(chunk, round) }
}

spec fn is_extended(before: [Row; 16], after: [Row; 16], lane: Int, round: Int) -> Bool {
  require 0 <= lane < lanes, round >= 0

  after[round % 16][lane] == next_word(
    before[round % 16][lane],
    before[(round + 1) % 16][lane],
    before[(round + 9) % 16][lane],
    before[(round + 14) % 16][lane],
  ) and every row in 0..16 { row == round % 16 or after[row][lane] == before[row][lane] }
}

proof fn schedule_is_extended(
  before: [Row; 16],
  after: [Row; 16],
  lane: Int,
  chunk: [u8],
  round: Int,
) {
  require 0 <= lane < lanes, round >= 16
  require has_schedule(before, lane, chunk, round), is_extended(before, after, lane, round)
  claim has_schedule(after, lane, chunk, round + 1)
}

proof fn whole_chunks_need_no_padding(message: [u8], count: Int) {
  require 0 <= count, 64 * count <= message.size
  claim absorbed(first_words(), message, count) == state_after(message, count)

  if count > 0 { whole_chunks_need_no_padding(message, count - 1) }
}
