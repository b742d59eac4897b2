// The bytes that turn one snapshot into another, readable from any offset.
//
// They depend only on the two snapshots' contents, so a stream that's worked out again is the same
// byte for byte. Only the records' heads are kept here, and blocks are read as they're needed.
import ./geometry { Address }
import ./packets { Offer }
import ./records
import ./snapshot { Snapshot }
import ./volume { UnknownSnapshot, Volume }

pub type Stream { pub readonly offer: Offer, heads: List<u8>, index: List<Record> }

// A record begins at offset in the stream, and its head is at head_start..head_end in heads.
type Record { offset: Size, head_start: Size, head_end: Size, start: Address }

pub fn Stream.new(volume: Volume, base: Snapshot, target: Snapshot) -> Stream
    fails UnknownSnapshot {
  var heads = List<u8>(), index = List<Record>(), size = 0, previous_end = 0
  for change in volume.compare(base, target).changes {
    head = records.encode_head(change, previous_end)
    head_start = heads.size
    heads.extend(head)
    index.push(Record { offset: size, head_start, head_end: heads.size, start: change.start })

    size += head.size
    if change.action is :write { size += change.count * volume.geometry().block_size }
    previous_end = change.end()
  }

  Stream { offer: Offer { base, target, size }, heads, index }
}

// Appends the stream's bytes from start up to end.
pub fn Stream.read(self, volume: Volume, start: Size, end: Size, edit out: List<u8>)
    fails UnknownSnapshot {
  require start <= end <= @offer.size

  var offset = start
  while offset < end {
    piece = @piece_at(volume, offset).first_items(end - offset)
    out.extend(piece)
    offset += piece.size
  }
}

// Returns the bytes from offset to the end of the head or the block that it's in.
fn Stream.piece_at(self, volume: Volume, offset: Size) -> [u8] fails UnknownSnapshot {
  record = @index[@index.partition_point(each => each.offset <= offset) - 1]
  head = @heads[record.head_start..record.head_end]
  in_record = offset - record.offset
  if in_record < head.size { return head[in_record..] }

  in_blocks = in_record - head.size
  block_size = volume.geometry().block_size
  block = volume.block_bytes(@offer.target, record.start + in_blocks / block_size)
  block[in_blocks % block_size..]
}
