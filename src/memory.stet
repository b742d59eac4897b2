// Loops over plain bytes, a whole cache line at a time.
import cpu/simd512

// How many bytes are looked at between tests for one that isn't zero.
const stride = 1024

pub simd fn is_zero(bytes: [u8]) -> Bool {
  claim result == bytes.all(byte => byte == 0)

  simd512.enable()
  if bytes.size >= 8 and bytes.load_le64(0) != 0 { return false }

  var at = 0
  while at + stride <= bytes.size {
    part = bytes[at..at + stride]
    var seen = [u32(0); 16], bits: u32 = 0
    for line in 0..stride / 64 {
      invariant every lane in 0..16 { (seen[lane] == 0) == is_zero_lane(part, lane, line) }

      for lane in 0..16 { seen[lane] |= part.load_le32(64 * line + 4 * lane) }
    }

    for lane in 0..16 {
      invariant (bits == 0) == every other in 0..lane { seen[other] == 0 }

      bits |= seen[lane]
    }

    proof lanes_cover_all(part)
    if bits != 0 { return false }
    at += stride
  }

  bytes[at..].all(byte => byte == 0)
}

// Whether one word of each of the first few lines is zero.
spec fn is_zero_lane(part: [u8], lane: Int, lines: Int) -> Bool {
  require part.size == stride, 0 <= lane < 16, lines <= stride / 64

  lines <= 0
    or (is_zero_lane(part, lane, lines - 1) and part.load_le32(64 * (lines - 1) + 4 * lane) == 0)
}

proof fn lanes_cover_all(part: [u8]) {
  require part.size == stride
  claim (every lane in 0..16 { is_zero_lane(part, lane, stride / 64) })
    == every byte in part { byte == 0 }

  prove every lane in 0..16 {
    is_zero_lane(part, lane, 16) or any byte in part { byte != 0 }
  }

  prove every i in 0..stride { part[i] == 0 or not is_zero_lane(part, i % 64 / 4, 16) }
}

// A buffer that's used to read a sparse volume is mostly zeros already. Looking is quicker than
// writing, and lets each core keep its copy of the bytes.
pub fn clear(edit bytes: [u8]) {
  claim every byte in bytes { byte == 0 }

  if not is_zero(bytes) { bytes.fill(0) }
}

// Asks for bytes to be brought into the cache, or for the first of them if there are many.
pub inline fn prefetch(bytes: [u8]) {
  for at in 0..min(bytes.size, 4096) by 64 { bytes.prefetch(at) }
}
