// A stream is one record for each change, in order of address. A record's head is a byte for its
// action and then varints: the gap since the previous change, the count, and a reference's source.
// A write's head is followed by its blocks.
import cursor { Cursor }
import leb128
import ./changes { Action, Change }
import ./geometry { Address, Geometry }

const write_code = 'w'
const hole_code = 'h'
const move_code = 'm'
const repeat_code = 'r'

pub const longest_head = 1 + 3 * leb128.max_size

pub type HeadError = incomplete | invalid

pub fn put_head(edit out: List<u8>, change: Change, previous_end: Address) {
  require previous_end <= change.start
  claim out == old out + head_bytes(change, previous_end)
  claim out.size <= old out.size + longest_head

  out.push(code_of(change.action))
  leb128.put(edit out, u64(change.start - previous_end))
  leb128.put(edit out, u64(change.count))
  if change.action is :move(source) | :repeat(source) { leb128.put(edit out, u64(source)) }
}

fn code_of(action: Action) -> u8 {
  match action {
    :write => write_code
    :hole => hole_code
    :move(_) => move_code
    :repeat(_) => repeat_code
  }
}

// Reads the head at the start of bytes, and returns its change and its size.
pub fn decode_head(bytes: [u8], previous_end: Address, geometry: Geometry) -> (Change, Size)
    fails HeadError {
  claim never panics

  // No stream can make the receiver reach outside the volume, or go back over a finished range.
  claim if succeeds {
    1 <= result.1 <= bytes.size and is_allowed(result.0, previous_end, geometry)
  }

  // Any such head reads back as it was written, whatever follows it.
  claim every change: Change {
    if is_allowed(change, previous_end, geometry)
        and bytes.starts_with(head_bytes(change, previous_end)) {
      succeeds and result.0 == change and result.1 == head_bytes(change, previous_end).size
    }
  }

  // One that's cut short by the end of a packet is waited for, and not refused or misread.
  claim every change: Change {
    if is_allowed(change, previous_end, geometry)
        and is_cut_short(bytes, head_bytes(change, previous_end)) {
      fails :incomplete
    }
  }

  var input = cursor.new(bytes)
  code = input.u8() catch _ { fail :incomplete }
  start = previous_end + read_number(edit input, geometry.block_count - previous_end)
  count = read_number(edit input, geometry.block_count - start)
  if count == 0 { fail :invalid }

  action: Action = match code {
    records.write_code => :write
    records.hole_code => :hole
    records.move_code => :move(read_number(edit input, geometry.block_count - count))
    records.repeat_code => :repeat(read_number(edit input, start - count))
    else => fail :invalid
  }

  (Change { start, count, action }, bytes.size - input.remaining())
}

fn read_number(edit input: Cursor, limit: Int) -> Int fails HeadError {
  claim if succeeds { 0 <= result <= limit }
  claim input.remaining() <= (old input).remaining()
  claim every number in 0..=limit {
    if (old input.rest).starts_with(leb128.encoding(number)) {
      succeeds and result == number and old input.rest == leb128.encoding(number) + input.rest
    }
  }

  claim every number in 0..=limit {
    if is_cut_short(old input.rest, leb128.encoding(number)) { fails :incomplete }
  }

  number = input.varint() catch error {
    fail if error.kind is :truncated { HeadError.incomplete } else { HeadError.invalid }
  }

  if Int.of(number) is some(fitting) and fitting <= limit { fitting } else { fail :invalid }
}

// Whether a change lies inside the volume, after the last one, and has a source that it may have.
spec fn is_allowed(change: Change, previous_end: Address, geometry: Geometry) -> Bool {
  previous_end <= change.start
    and 0 < change.count
    and change.start + change.count <= geometry.block_count
    and match change.action {
      :write | :hole => true
      :move(source) => source + change.count <= geometry.block_count
      :repeat(source) => source + change.count <= change.start
    }
}

spec fn head_bytes(change: Change, previous_end: Address) -> List<u8> {
  require previous_end <= change.start

  range = leb128.encoding(change.start - previous_end) + leb128.encoding(change.count)
  match change.action {
    :write => [write_code] + range
    :hole => [hole_code] + range
    :move(source) => [move_code] + range + leb128.encoding(source)
    :repeat(source) => [repeat_code] + range + leb128.encoding(source)
  }
}

spec fn is_cut_short(bytes: [u8], whole: [u8]) -> Bool {
  bytes.size < whole.size and bytes == whole[..bytes.size]
}
