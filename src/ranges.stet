// Sets of a stream's bytes, by their offsets.
import sorted { SortedMap }

// The bytes from start up to end, which is left out.
pub data ByteRange { start: Size, end: Size } where start < end

internal spec fn ByteRange.has(self, offset: Int) -> Bool { @start <= offset < @end }

internal spec fn ByteRange.is_apart_from(self, other: ByteRange) -> Bool {
  @end <= other.start or other.end <= @start
}

// Ranges that touch are joined, so the cost of a call follows the logarithm of the number of gaps.
pub type RangeSet { by_end: ByEnd = SortedMap.new() }
  claim is_joined(@by_end)

type ByEnd = SortedMap<Int, ByteRange>

pub fn RangeSet.new() -> RangeSet {
  claim every offset: Int { not result.has(offset) }

  RangeSet {}
}

pub spec fn RangeSet.has(self, offset: Int) -> Bool { covers(@by_end, offset) }

// The ranges, in order.
pub fn RangeSet.list(self) -> List<ByteRange> {
  claim every offset: Int {
    @has(offset) == any range in result { range.has(offset) }
  }

  @by_end.values()
}

// Where the last range ends, or none if the set is empty.
pub fn RangeSet.end(self) -> Size? {
  claim if result is some(end) {
    @has(end - 1) and every offset: Int { offset < end or not @has(offset) }
  } else {
    every offset: Int { not @has(offset) }
  }

  @by_end.last()?.value.end
}

pub fn RangeSet.add(edit self, range: ByteRange) {
  claim every offset: Int {
    @has(offset) == ((old self).has(offset) or range.has(offset))
  }

  var joined = range
  while first_ending_after(@by_end, joined.start - 1) is some(other) and other.start <= joined.end {
    invariant every offset: Int {
      (covers(@by_end, offset) or joined.has(offset))
        == ((old self).has(offset) or range.has(offset))
    }

    _ = @by_end.remove(other.end)
    joined = ByteRange { start: min(joined.start, other.start), end: max(joined.end, other.end) }
  }

  _ = @by_end.put(joined.end, joined)
}

pub fn RangeSet.remove(edit self, range: ByteRange) {
  claim every offset: Int {
    @has(offset) == ((old self).has(offset) and not range.has(offset))
  }

  while first_ending_after(@by_end, range.start) is some(other) and other.start < range.end {
    invariant every offset: Int {
      if covers(@by_end, offset) {
        (old self).has(offset)
      } else {
        range.has(offset) or not (old self).has(offset)
      }
    }

    if range.end < other.end {
      _ = @by_end.put(other.end, ByteRange { start: range.end, end: other.end })
    } else {
      _ = @by_end.remove(other.end)
    }

    if other.start < range.start {
      _ = @by_end.put(range.start, ByteRange { start: other.start, end: range.start })
    }
  }
}

// Returns the first run of bytes from start up to end that aren't in the set.
pub fn RangeSet.first_gap(self, start: Size, end: Size) -> ByteRange? {
  claim every offset in start..(result?.start else end) { @has(offset) }
  claim if result is some(gap) {
    start <= gap.start
      and gap.end <= end
      and (every offset in gap.start..gap.end { not @has(offset) })
      and (gap.end == end or @has(gap.end))
  }

  var from = start, next = first_ending_after(@by_end, start)
  if next is some(range) and range.start <= start {
    from = range.end
    next = first_ending_after(@by_end, from)
  }

  if from >= end { return none }
  ByteRange { start: from, end: min(next?.start else end, end) }
}

// The parts of this range that are in the set, in order.
pub fn RangeSet.within(self, range: ByteRange) -> List<ByteRange> {
  claim every part in result {
    every offset in part.start..part.end { @has(offset) and range.has(offset) }
  }

  var parts = List<ByteRange>(), from = range.start
  while from < range.end
      and first_ending_after(@by_end, from) is some(next)
      and next.start < range.end {
    parts.push(ByteRange { start: max(from, next.start), end: min(next.end, range.end) })
    from = next.end
  }

  parts
}

fn first_ending_after(by_end: ByEnd, offset: Int) -> ByteRange? {
  proved require is_joined(by_end)
  claim if result is some(range) {
    range.end > offset
      and sorted.has_entry(by_end.entries(), sorted.Entry { key: Int(range.end), value: range })
  }

  claim every entry in by_end.entries() {
    entry.key <= offset or (result is some(range) and range.end <= entry.key)
  }

  var later = by_end.iter().greater_than(offset)
  later.next()?.value
}

spec fn is_joined(by_end: ByEnd) -> Bool {
  by_end.is_valid()
    and (every entry in by_end.entries() { entry.key == entry.value.end })
    and every one in by_end.entries() {
      every other in by_end.entries() { one.key >= other.key or one.key < other.value.start }
    }
}

spec fn covers(by_end: ByEnd, offset: Int) -> Bool {
  any entry in by_end.entries() { entry.value.has(offset) }
}
