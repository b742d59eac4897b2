// Sets of a stream's bytes, by their offsets.
import sorted { SortedMap }

// The bytes from start up to end, which is left out.
pub data ByteRange { start: Size, end: Size } where start < end

// Ranges that touch are joined, so the cost of a call follows the logarithm of the number of gaps.
pub type RangeSet { by_end: SortedMap<Int, ByteRange> = SortedMap.new() }

pub fn RangeSet.new() -> RangeSet { RangeSet {} }

// The ranges, in order.
pub fn RangeSet.list(self) -> List<ByteRange> { @by_end.values() }

pub fn RangeSet.add(edit self, range: ByteRange) {
  var joined = range
  while first_ending_after(@by_end, joined.start - 1) is some(other) and other.start <= joined.end {
    _ = @by_end.remove(other.end)
    joined = ByteRange { start: min(joined.start, other.start), end: max(joined.end, other.end) }
  }

  _ = @by_end.put(joined.end, joined)
}

pub fn RangeSet.remove(edit self, range: ByteRange) {
  while first_ending_after(@by_end, range.start) is some(other) and other.start < range.end {
    if range.end < other.end {
      _ = @by_end.put(other.end, ByteRange { start: range.end, end: other.end })
    } else {
      _ = @by_end.remove(other.end)
    }

    if other.start < range.start {
      _ = @by_end.put(range.start, ByteRange { start: other.start, end: range.start })
    }
  }
}

// Returns the first run of bytes from start up to end that aren't in the set.
pub fn RangeSet.first_gap(self, start: Size, end: Size) -> ByteRange? {
  var from = start, next = first_ending_after(@by_end, start)
  if next is some(range) and range.start <= start {
    from = range.end
    next = first_ending_after(@by_end, from)
  }

  if from >= end { return none }
  ByteRange { start: from, end: min(next?.start else end, end) }
}

fn first_ending_after(by_end: SortedMap<Int, ByteRange>, offset: Int) -> ByteRange? {
  var later = by_end.iter().greater_than(offset)
  later.next()?.value
}
