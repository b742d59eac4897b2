// The bytes that turn one snapshot into another, readable from any offset.
//
// They depend only on the two snapshots' contents, so a stream that's worked out again is the same
// byte for byte. Only the records' heads are kept here, and blocks are read as they're needed.
import ./geometry { Address }
import ./memory
import ./packets { Offer }
import ./records
import ./snapshot { Snapshot }
import ./tree { Link }
import ./volume { UnknownSnapshot, Volume }

// How far ahead of a read the stream's blocks are prefetched, in bytes.
const lookahead = 8192

pub type Stream {
  pub readonly offer: Offer,
  heads: List<u8>,
  index: List<Record>,

  // The records that were last read and prefetched, which are where to look first for the next.
  reading: Size = 0,
  prefetching: Size = 0,
}

// A record begins at offset in the stream, and its head is at head_start..head_end in heads.
type Record { offset: Size, head_start: Size, head_end: Size, start: Address }

pub fn Stream.new(volume: Volume, base: Snapshot, target: Snapshot) -> Stream
    fails UnknownSnapshot {
  claim if succeeds { result.offer.base == base and result.offer.target == target }

  var heads = List<u8>(), index = List<Record>(), size = 0, previous_end = 0
  for change in volume.compare(base, target).changes {
    head_start = heads.size
    records.put_head(edit heads, change, previous_end)
    index.push(Record { offset: size, head_start, head_end: heads.size, start: change.start })

    size += heads.size - head_start
    if change.action is :write { size += change.count * volume.geometry().block_size }
    previous_end = change.end()
  }

  Stream { offer: Offer { base, target, size }, heads, index }
}

// Appends the stream's bytes from start up to end.
pub fn Stream.read(edit self, volume: Volume, start: Size, end: Size, edit out: List<u8>)
    fails UnknownSnapshot {
  require start <= end <= @offer.size
  claim @offer == old @offer
  claim if succeeds {
    out.size == old out.size + end - start and out[..old out.size] == old out
  }

  root = volume.kept_root(@offer.target)
  var offset = start
  while offset < end {
    invariant offset <= end and out.size == old out.size + offset - start

    @reading = @record_at(offset, guess: @reading)
    piece = @piece_at(volume, root, @index[@reading], offset).first_items(end - offset)
    out.extend(piece)
    offset += piece.size
  }

  if root is none { return }
  offset = max(start + lookahead, end)
  prefetch_end = min(end + lookahead, @offer.size)
  while offset < prefetch_end {
    @prefetching = @record_at(offset, guess: @prefetching)
    piece = @piece_at(volume, root, @index[@prefetching], offset).first_items(prefetch_end - offset)
    memory.prefetch(piece)
    offset += piece.size
  }
}

// Returns the position in the index of the record that has this offset.
inline fn Stream.record_at(self, offset: Size, guess: Size) -> Size {
  for candidate in guess..min(guess + 2, @index.size) {
    end = @index.get(candidate + 1)?.offset else @offer.size
    if @index[candidate].offset <= offset < end { return candidate }
  }

  @index.partition_point(each => each.offset <= offset) - 1
}

// Returns the bytes from offset to the end of the head or the block that it's in. The target's root
// is none if it has been dropped.
inline fn Stream.piece_at(self, volume: Volume, root: Link?, record: Record, offset: Size) -> [u8]
    fails UnknownSnapshot {
  head = @heads[record.head_start..record.head_end]
  in_record = offset - record.offset
  if in_record < head.size { return head[in_record..] }

  tree = root else fail UnknownSnapshot { generation: @offer.target.generation }
  in_blocks = in_record - head.size
  block_size = volume.geometry().block_size
  volume.block_bytes(tree, record.start + in_blocks / block_size)[in_blocks % block_size..]
}
