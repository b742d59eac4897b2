// Loops over plain bytes, a whole cache line at a time.
import cpu/simd512

// How many bytes are looked at between tests for one that isn't zero.
const stride = 1024

pub simd fn is_zero(bytes: [u8]) -> Bool {
  tested claim result == bytes.all(byte => byte == 0)

  simd512.enable()
  if bytes.size >= 8 and bytes.load_le64(0) != 0 { return false }

  var at = 0
  while at + stride <= bytes.size {
    part = bytes[at..at + stride]
    var seen = [u32(0); 16], bits: u32 = 0
    for line in 0..stride / 64 {
      for lane in 0..16 { seen[lane] |= part.load_le32(64 * line + 4 * lane) }
    }

    for lane in 0..16 { bits |= seen[lane] }
    if bits != 0 { return false }
    at += stride
  }

  bytes[at..].all(byte => byte == 0)
}

// A buffer that's used to read a sparse volume is mostly zeros already. Looking is quicker than
// writing, and lets each core keep its copy of the bytes.
pub fn clear(edit bytes: [u8]) {
  if not is_zero(bytes) { bytes.fill(0) }
}

// Asks for bytes to be brought into the cache, or for the first of them if there are many.
pub inline fn prefetch(bytes: [u8]) {
  for at in 0..min(bytes.size, 4096) by 64 { bytes.prefetch(at) }
}
