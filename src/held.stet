// The bytes of a stream that came early, and wait for the ones before them.
import sorted { Entry, SortedMap }
import ./ranges { ByteRange, RangeSet }

pub type Held {
  // Each byte is in one piece, which stays as it came. Joining them would copy bytes again and
  // again, so the offsets are also kept as a set, which is joined.
  pieces: Pieces = SortedMap.new(),
  pub readonly offsets: RangeSet = RangeSet.new(),
}
  claim are_apart(@pieces)
  claim every offset: Int { @offsets.has(offset) == covers(@pieces, offset) }

pub data Piece { range: ByteRange, bytes: List<u8> } where bytes.size == range.end - range.start
type Pieces = SortedMap<Int, Piece>

pub fn Held.new() -> Held {
  claim every offset: Int { not result.offsets.has(offset) }

  Held {}
}

// Keeps those of the bytes that aren't held yet, and returns whether there were any.
pub fn Held.add(edit self, start: Size, bytes: [u8]) -> Bool {
  spec end = start + bytes.size

  claim result == any offset in start..end { not (old self).offsets.has(offset) }
  claim result or identical(self, old self)
  claim every offset: Int {
    @offsets.has(offset) == ((old self).offsets.has(offset) or start <= offset < end)
  }

  claim every offset: Int {
    every byte: u8 {
      if (old self).holds(offset, byte) { @holds(offset, byte) }
    }
  }

  claim every offset in start..end {
    (old self).offsets.has(offset) or @holds(offset, bytes[offset - start])
  }

  var from = start, has_new = false
  while @offsets.first_gap(from, start + bytes.size) is some(range) {
    invariant has_new or identical(self, old self)
    invariant every offset: Int {
      @offsets.has(offset) == ((old self).offsets.has(offset) or start <= offset < from)
    }

    invariant every offset in start..from {
      (old self).offsets.has(offset) or @holds(offset, bytes[offset - start])
    }

    @insert(Piece { range, bytes: bytes[range.start - start..range.end - start] })
    (from, has_new) = (range.end, true)
  }

  has_new
}

fn Held.insert(edit self, take piece: Piece) {
  proved require every offset in piece.range.start..piece.range.end { not @offsets.has(offset) }
  claim every offset: Int {
    @offsets.has(offset) == ((old self).offsets.has(offset) or (old piece).range.has(offset))
  }

  claim every offset: Int {
    every byte: u8 {
      if (old self).holds(offset, byte) or (old piece).holds(offset, byte) { @holds(offset, byte) }
    }
  }

  range = piece.range
  prove every entry in @pieces.entries() { entry.value.range.is_apart_from(range) } by {
    common = max(entry.key, range.start)
    prove if entry.value.range.has(common) { @offsets.has(common) }
  }

  @offsets.add(range)
  _ = @pieces.put(range.start, piece)
}

// Removes the first piece, unless it begins after reached.
pub fn Held.take_reached(edit self, reached: Size) -> Piece? {
  claim if result is some(piece) {
    piece.range.start <= reached
      and (every offset: Int { offset >= piece.range.end or not @offsets.has(offset) })
      and (every offset: Int {
        (old self).offsets.has(offset) == (@offsets.has(offset) or piece.range.has(offset))
      })
      and every offset: Int {
        every byte: u8 {
          if (old self).holds(offset, byte) { @holds(offset, byte) or piece.holds(offset, byte) }
        }
      }
  } else {
    identical(self, old self) and every offset: Int { offset > reached or not @offsets.has(offset) }
  }

  if (try @pieces.first()).key > reached { return none }
  Piece { range, bytes } = take (try @pieces.pop_first()).value
  @offsets.remove(range)
  Piece { range, bytes }
}

// ## For proofs

pub spec fn Held.holds(self, offset: Int, byte: u8) -> Bool {
  any entry in @pieces.entries() { entry.value.holds(offset, byte) }
}

// How many bytes are stored.
pub spec fn Held.size(self) -> Int { @pieces.entries().sum(entry => entry.value.bytes.size) }

pub spec fn Piece.holds(self, offset: Int, byte: u8) -> Bool {
  @range.has(offset) and @bytes[offset - @range.start] == byte
}

spec fn covers(pieces: Pieces, offset: Int) -> Bool {
  any entry in pieces.entries() { entry.value.range.has(offset) }
}

spec fn are_apart(pieces: Pieces) -> Bool {
  pieces.is_valid()
    and (every entry in pieces.entries() { entry.key == entry.value.range.start })
    and every one in pieces.entries() {
      every other in pieces.entries() { one.key >= other.key or one.value.range.end <= other.key }
    }
}

// No byte is stored twice, so no more are stored than there are offsets for.
pub proof fn Held.fits(self, start: Int, room: Int) {
  spec end = start + room

  require start <= end,
    every offset: Int {
      if @offsets.has(offset) { start <= offset < end }
    }

  claim @size() <= end - start

  @pieces.is_ascending_when_valid()
  prove every entry in @pieces.entries() {
    @offsets.has(entry.value.range.start) and @offsets.has(entry.value.range.end - 1)
  }

  entries = @pieces.entries()
  prove every later in 0..entries.size {
    every index in 0..later { entries[index].key < entries[later].key }
  } by {
    unfold sorted.is_ascending(entries)
  }

  pieces_fit(entries, start, end)
}

proof fn pieces_fit(entries: [Entry<Int, Piece>], start: Int, end: Int) {
  require start <= end
  require every entry in entries {
    start <= entry.value.range.start and entry.value.range.end <= end
  }

  require every later in 0..entries.size {
    every index in 0..later {
      entries[index].value.range.end <= entries[later].value.range.start
    }
  }

  claim entries.sum(entry => entry.value.bytes.size) <= end - start

  if entries.last() is some(last) {
    pieces_fit(entries[..entries.size - 1], start, last.value.range.start)
  }
}
