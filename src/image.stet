// How proofs see one version of a tree: as a table of the link that it has at each place.
//
// An image is a plain value, so unlike a tree it can't be changed through something that it shares.
import sha256
import ./tree { Link, hole }

// The place at one level that covers the addresses from index * span(level) on.
pub data Place { level: Int, index: Int }

pub const most_places = 1 << 60

pub spec data Image { links: List<List<Link>>, blocks: List<List<u8>> = [] }

pub spec fn Image.link(self, level: Int, index: Int) -> Link {
  opaque

  claim is_in_table(level, index) or result == hole

  if not is_in_table(level, index) { return hole }
  (@links.get(level) else []).get(index) else hole
}

pub spec fn Image.at(self, place: Place) -> Link { @link(place.level, place.index) }

// The bytes at an address that isn't a hole.
pub spec fn Image.block(self, address: Int) -> List<u8> { @blocks.get(address) else [] }

pub spec fn Image.with_bytes(self, address: Int, bytes: [u8]) -> Image {
  opaque

  claim result.links == @links
  claim every other in 0..most_places {
    result.block(other) == if other == address { bytes } else { @block(other) }
  }

  blocks =
    range_list(0, most_places).map(other => if other == address { bytes } else { @block(other) })
  Image { ..self, blocks }
}

pub spec fn is_in_table(level: Int, index: Int) -> Bool {
  0 <= level <= 12 and 0 <= index < most_places
}

pub spec fn blank() -> Image {
  opaque

  Image { links: [] }
}

pub spec fn Image.with_link(self, place: Place, link: Link) -> Image {
  opaque

  claim result.blocks == @blocks

  links = range_list(0, 13).map(level => range_list(0, most_places).map(index => {
    if level == place.level and index == place.index { link } else { @link(level, index) }
  }))

  Image { ..self, links }
}

// The image with holes at a place and everywhere below it.
pub spec fn Image.cut_at(self, place: Place) -> Image {
  opaque

  claim result.blocks == @blocks

  links = range_list(0, 13).map(level => range_list(0, most_places).map(index => {
    if is_under(level, index, place) { hole } else { @link(level, index) }
  }))

  Image { ..self, links }
}

// What reading count blocks of this size gives.
pub spec fn Image.bytes(self, start: Int, count: Int, size: Size) -> List<u8> {
  decreases count

  if count <= 0 {
    []
  } else {
    @bytes(start, count - 1, size) + @bytes_at(start + count - 1, size)
  }
}

pub spec fn Image.bytes_at(self, address: Int, size: Size) -> List<u8> {
  if @link(0, address) == hole { repeated_byte(0, size) } else { @block(address) }
}

// The digest of what's at a place, worked out afresh from the blocks' bytes.
pub spec fn Image.digest(self, level: Int, index: Int) -> List<u8> {
  if @link(level, index) == hole {
    repeated_byte(0, 32)
  } else {
    sha256.sha256_of(@message(level, index))
  }
}

// What that's the digest of.
pub spec fn Image.message(self, level: Int, index: Int) -> List<u8> {
  if level <= 0 { @block(index) } else { @entries(level - 1, 32 * index, 32) }
}

// The slot and the digest of each of count places that isn't a hole.
pub spec fn Image.entries(self, level: Int, start: Int, count: Int) -> List<u8> {
  opaque

  decreases (level, count)

  if level < 0 or not (0 < count <= 32) { return [] }
  index = start + count - 1
  if @link(level, index) == hole { return @entries(level, start, count - 1) }
  message = if level == 0 { @block(index) } else { @entries(level - 1, 32 * index, 32) }
  @entries(level, start, count - 1) + [u8(count - 1)] + sha256.sha256_of(message)
}

// Nothing is below a hole, and only a hole stands for zeros.
pub spec fn Image.is_well_formed(self, height: Int, block_size: Size) -> Bool {
  (every level in 0..height {
    every index in 0..most_places {
      @link(level + 1, index / 32) != hole or @link(level, index) == hole
    }
  })
    and every address in 0..most_places {
      @link(0, address) == hole or @block(address) != repeated_byte(0, block_size)
    }
}

// Two images of one forest have the same links and bytes below any link that they share.
pub spec fn Image.shares_with(self, other: Image, height: Int) -> Bool {
  (every level in 0..height {
    every index in 0..most_places {
      @link(level + 1, index / 32) != other.link(level + 1, index / 32)
        or @link(level, index) == other.link(level, index)
    }
  })
    and every address in 0..most_places {
      @link(0, address) == hole
        or @link(0, address) != other.link(0, address)
        or @block(address) == other.block(address)
    }
}

pub spec fn is_under(level: Int, index: Int, place: Place) -> Bool {
  level <= place.level and ancestor(level, index, place.level) == place.index
}

// The index of the place at level top that's above another.
pub spec fn ancestor(level: Int, index: Int, top: Int) -> Int {
  decreases top - level
  claim if index >= 0 { 0 <= result <= index }

  if level >= top { index } else { ancestor(level + 1, index / 32, top) }
}

// The first address that a place covers.
pub spec fn origin_of(level: Int, index: Int) -> Int {
  decreases level

  if level <= 0 { index } else { origin_of(level - 1, 32 * index) }
}

// How many places the tallest tree has at a level.
pub spec fn width(level: Int) -> Int {
  opaque

  claim 1 <= result <= most_places

  if 0 <= level <= 12 { 1 << (60 - 5 * level) } else { 1 }
}

pub spec fn Place.is_valid(self) -> Bool { 0 <= @level <= 12 and 0 <= @index < width(@level) }

pub proof fn blank_links(level: Int, index: Int) {
  about blank().link(level, index)
  claim blank().link(level, index) == hole
}

pub proof fn links_after_write(image: Image, place: Place, link: Link, level: Int, index: Int) {
  about image.with_link(place, link).link(level, index)
  claim image.with_link(place, link).link(level, index)
    == if level == place.level and index == place.index and is_in_table(level, index) {
      link
    } else {
      image.link(level, index)
    }
}

pub proof fn links_after_cut(image: Image, place: Place, level: Int, index: Int) {
  about image.cut_at(place).link(level, index)
  claim image.cut_at(place).link(level, index)
    == if is_under(level, index, place) { hole } else { image.link(level, index) }
}

pub proof fn ancestors_parent(level: Int, index: Int, top: Int) {
  require level < top
  decreases top - level
  claim ancestor(level, index, top) == ancestor(level, index, top - 1) / 32

  if level + 1 < top { ancestors_parent(level + 1, index / 32, top) }
}

pub proof fn widths(level: Int) {
  require 0 < level <= 12
  claim width(level - 1) == 32 * width(level)
}

pub proof fn links_after_bytes(image: Image, address: Int, bytes: [u8], level: Int, index: Int) {
  about image.with_bytes(address, bytes).link(level, index)
  claim image.with_bytes(address, bytes).link(level, index) == image.link(level, index)
}

pub proof fn place_covers(address: Int, level: Int, index: Int) {
  require address >= 0, level >= 0
  decreases level
  claim (address >= origin_of(level, index)) == (ancestor(0, address, level) >= index)

  if level > 0 {
    place_covers(address, level - 1, 32 * index)
    ancestors_parent(0, address, level)
  }
}

pub proof fn origins_are_in_order(level: Int, from: Int, to: Int) {
  require 0 <= level <= 12, 0 <= from <= to <= width(level)
  decreases level
  claim 0 <= origin_of(level, from) <= origin_of(level, to) <= most_places
  claim origin_of(level, 0) == 0 and origin_of(level, width(level)) == most_places

  if level == 0 {} else { origins_are_in_order(level - 1, 32 * from, 32 * to) }
}

pub proof fn Image.one_more_entry(self, level: Int, start: Int, count: Int) {
  spec index = start + count - 1

  require level >= 0, 0 < count <= 32

  claim @entries(level, start, 0) == []
  claim @entries(level, start, count)
    == if @link(level, index) == hole {
      @entries(level, start, count - 1)
    } else {
      @entries(level, start, count - 1) + [u8(count - 1)] + @digest(level, index)
    }
}

pub proof fn origin_is_product(level: Int, index: Int) {
  require 0 <= level <= 12
  decreases level
  claim origin_of(level, index) == index * (1 << (5 * level))

  if level > 0 { origin_is_product(level - 1, 32 * index) }
}
