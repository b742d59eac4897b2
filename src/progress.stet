// How much of a stream a standby has, and what a sender can tell from that.
import ./ranges { ByteRange }
import ./snapshot { Snapshot }

pub data Progress {
  target: Snapshot,
  bytes_received: Size,        // Up to the first byte that's missing.
  held: List<ByteRange> = [],  // In order, with a gap before each.
  is_cut_short: Bool = false,  // Whether more is held, past the last range.
} where held.is_empty() or has_gaps(bytes_received, held), not is_cut_short or not held.is_empty()

internal fn has_gaps(bytes_received: Size, held: [ByteRange]) -> Bool {
  every index in 0..held.size {
    held[index].start > if index == 0 { bytes_received } else { held[index - 1].end }
  }
}

// Returns the first run of bytes from start up to end that have neither arrived nor are held.
internal fn Progress.first_gap(self, start: Size, end: Size) -> ByteRange? {
  claim every offset in start..(result?.start else end) { @shows(offset) }
  claim if result is some(gap) {
    start <= gap.start
      and gap.end <= end
      and (every offset in gap.start..gap.end { not @shows(offset) })
      and (gap.end == end or @shows(gap.end))
  }

  proof @ranges_are_in_order()
  var from = max(start, @bytes_received), next = @held.partition_point(range => range.end <= from)
  if @held.get(next) is some(range) and range.start <= from {
    from = range.end
    next += 1
  }

  if from >= end { return none }
  ByteRange { start: from, end: min(@held.get(next)?.start else end, end) }
}

// Whether any of these bytes is known to be missing.
internal fn Progress.lacks_any(self, range: ByteRange) -> Bool {
  claim result == any offset in range.start..range.end { @lacks(offset) }

  @first_gap(range.start, range.end) is some(gap) and not @leaves_unknown(gap.start)
}

// Past the last range of a report that was cut short, there's no telling what has arrived.
internal fn Progress.leaves_unknown(self, offset: Size) -> Bool {
  @is_cut_short and offset >= @end()
}

// Whether this lacks a byte that the other shows.
internal fn Progress.is_behind(self, other: Progress) -> Bool {
  claim result == any offset: Size { other.shows(offset) and @lacks(offset) }

  @bytes_received < other.bytes_received or other.held.any(range => @lacks_any(range))
}

// Whether this byte of the stream has arrived or is held.
internal spec fn Progress.shows(self, offset: Int) -> Bool {
  offset < @bytes_received or any range in @held { range.start <= offset < range.end }
}

// A report that's cut short lacks nothing past its last range.
internal spec fn Progress.lacks(self, offset: Int) -> Bool {
  not @shows(offset) and not (@is_cut_short and offset >= @end())
}

// Where the last byte that has arrived or is held ends.
internal fn Progress.end(self) -> Size { @held.last()?.end else @bytes_received }

internal proof fn Progress.ranges_are_in_order(self) {
  claim every later in 0..@held.size {
    @bytes_received < @held[later].start
      and every index in 0..later { @held[index].end < @held[later].start }
  }
}
