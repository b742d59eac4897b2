// The shape of a volume, and the units that it's addressed in.

pub const max_block_count = 1 << 60

pub type BlockSize = Int where 1 <= it <= 1 << 30
pub type BlockCount = Int where 0 <= it <= max_block_count

// A block's position in the volume. It says nothing about where the block is stored.
pub type Address = Int where 0 <= it <= max_block_count

pub data Geometry { block_size: BlockSize, block_count: BlockCount }

pub type RangeError = outside_volume | partial_block

RangeError is Shown {
  fn text(self) -> Text {
    match self {
      :outside_volume => "the blocks aren't all inside the volume"
      :partial_block => "the bytes aren't a whole number of blocks"
    }
  }
}

// Whether the count blocks that begin at start are all inside the volume.
pub fn Geometry.contains(self, start: Int, count: Int) -> Bool {
  claim result == (0 <= start and 0 <= count and start + count <= @block_count)

  0 <= start and 0 <= count and start <= @block_count - count
}

// Returns how many blocks a buffer of this size covers, if it's read or written at start.
pub fn Geometry.blocks_covered(self, start: Int, size: Size) -> BlockCount fails RangeError {
  claim succeeds == (size % @block_size == 0 and @contains(start, size / @block_size))
  claim if succeeds { result * @block_size == size }

  if size % @block_size != 0 { fail :partial_block }
  count = size / @block_size
  if not @contains(start, count) { fail :outside_volume }
  count
}
