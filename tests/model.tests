// A plain version of a volume, which is just a list of blocks, and edits to try on both.
import remap { Geometry, Volume }

// Three levels of branches, of which the last in each level is only partly used.
pub const shape = Geometry { block_size: 3, block_count: 1100 }

// Edits gather where branches meet and at the volume's ends, so that they often overlap.
const landmarks = [0, 28, 60, 1020, 1092]

pub data Place { landmark: Int, distance: Int } where 0 <= landmark < 5, 0 <= distance < 8
pub type Length = Int where 0 <= it <= 40

// A write's blocks count up from a value by a stride, so equal blocks and zeros are common.
pub type Stride = Int where 0 <= it <= 1
pub type Edit = write(Place, Length, u8, Stride) | punch(Place, Place) | move(Place, Place, Length)
pub type Edits = List<Edit> where it.size <= 12

fn Place.address(self) -> Int { landmarks[@landmark] + @distance }

// Each block is one value, and 0 is a hole.
pub data Model { blocks: List<u8> = List.filled(shape.block_count, u8(0)) }

pub fn bytes_of(blocks: [u8]) -> List<u8> { blocks.flat_map(value => [value, 0, value]) }

pub fn Model.bytes(self) -> List<u8> { bytes_of(@blocks) }

pub fn apply(edits: [Edit], edit volume: Volume, edit model: Model) {
  for step in edits {
    match step {
      :write(place, length, value, stride) => {
        start = place.address()
        count = min(length, shape.block_count - start)
        blocks = List.filled_by(count, index => u8.wrap(Int(value) + index * stride))
        volume.write(start, bytes_of(blocks))
        model.blocks[start..start + count].copy_from(blocks)
      }
      :punch(one, other) => {
        start = min(one.address(), other.address())
        end = max(one.address(), other.address()) + 1
        volume.punch(start, end - start)
        model.blocks[start..end].fill(0)
      }
      :move(source, destination, length) => {
        (from, to) = (source.address(), destination.address())
        count = min(length, shape.block_count - max(from, to))
        volume.move(from, to, count)
        moving = copy model.blocks[from..from + count]
        model.blocks[from..from + count].fill(0)
        model.blocks[to..to + count].copy_from(moving)
      }
    }
  }
}

// A buffer for the whole volume. It isn't zeros, so that a read has to fill in the holes.
pub fn new_buffer() -> List<u8> { List.filled(shape.block_size * shape.block_count, u8(0xee)) }
