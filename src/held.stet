// The bytes of a stream that came early, and wait for the ones before them.
import sorted { SortedMap }
import ./ranges { ByteRange, RangeSet }

pub type Held {
  // Each byte is in one piece, which stays as it came. Joining them would copy bytes again and
  // again, so the offsets are also kept as a set, which is joined.
  pieces: SortedMap<Int, Piece> = SortedMap.new(),
  pub readonly offsets: RangeSet = RangeSet.new(),
}

pub data Piece { range: ByteRange, bytes: List<u8> }

pub fn Held.new() -> Held { Held {} }

// Keeps those of the bytes that aren't held yet, and returns whether there were any.
pub fn Held.add(edit self, offset: Size, bytes: [u8]) -> Bool {
  var from = offset, has_new = false
  while @offsets.first_gap(from, offset + bytes.size) is some(range) {
    piece = Piece { range, bytes: bytes[range.start - offset..range.end - offset] }
    _ = @pieces.put(range.start, piece)
    @offsets.add(range)
    (from, has_new) = (range.end, true)
  }

  has_new
}

// Removes the first piece, unless it begins after offset.
pub fn Held.take_reached(edit self, offset: Size) -> Piece? {
  if (try @pieces.first()).key > offset { return none }
  Piece { range, bytes } = take (try @pieces.pop_first()).value
  @offsets.remove(range)
  Piece { range, bytes }
}
