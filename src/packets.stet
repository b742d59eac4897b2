// What crosses the link. Each packet is a byte for its kind, its fields, and a CRC-32C of both.
// Sizes and generations are varints, and a snapshot is its generation and then its digest.
//
// A report has the exposed snapshot and the window. During a transfer it goes on with the target,
// the count of bytes received, each held range as the gap before it and its size, and a byte that's
// 1 if the ranges were cut short.
import crc
import cursor { Cursor }
import leb128
import sha256
import ./ranges { ByteRange }
import ./snapshot { Snapshot }
import ./progress { Progress, has_gaps }

// A later format has to use other codes, so that neither end misreads the other's packets.
const offer_code = 'O'
const chunk_code = 'C'
const report_code = 'G'

// A report from before there were windows, which has no ranges either. It's read, but not written.
const first_report_code = 'R'

const checksum_size = 4

// The most that a chunk's packet can take, apart from its bytes.
pub const longest_frame = 1 + 8 + leb128.max_size + checksum_size

// An offer is never split, and may take this many bytes.
const smallest_limit = 96
pub type PacketSize = Int where it >= smallest_limit

// This leaves room for at least one range in any report.
pub type ReportSize = Int where it >= 160

// How far past the first missing byte a receiver keeps what comes early, in bytes.
pub type Window = Int where it >= 1
pub const default_window = 16 << 20

// Announces a stream of size bytes, which turns base into target.
pub data Offer { base: Snapshot, target: Snapshot, size: Size }

// A part of the stream that has this tag. It may begin and end anywhere, even inside a record.
pub data Chunk { tag: u64, offset: Size, bytes: [u8] }

pub type Packet = offer(Offer) | chunk(Chunk)

// The receiver's answer, which is all that a sender needs in order to start or to resume.
pub data Report { exposed: Snapshot, building: Progress?, window: Window = default_window }

pub fn Offer.encode(self) -> List<u8> {
  claim result == checksummed(offer_bytes(self))
  claim result.size <= smallest_limit

  var packet: List<u8> = [offer_code]
  put_snapshot(edit packet, @base)
  put_snapshot(edit packet, @target)
  leb128.put(edit packet, u64(@size))
  with_checksum(packet)
}

// Keeps a late chunk of one stream from being taken for a part of another.
pub fn Offer.tag(self) -> u64 { sha256.sha256(@encode()).load_le64(0) }

// Returns a chunk's packet up to its bytes. Append those, and finish it with `with_checksum`.
pub fn begin_chunk(tag: u64, offset: Size, capacity: Size = 0) -> List<u8> {
  claim result == chunk_start(tag, offset)
  claim result.size + checksum_size <= longest_frame

  var packet = List<u8>()
  packet.reserve_exact(capacity)
  packet.push(chunk_code)
  packet.put_le64(tag)
  leb128.put(edit packet, u64(offset))
  packet
}

// How many more bytes fit in an unfinished packet.
pub fn room_left(packet: [u8], max_size: PacketSize) -> Int {
  max_size - packet.size - checksum_size
}

pub fn with_checksum(take packet: List<u8>) -> List<u8> {
  claim result == checksummed(packet)

  packet.put_le32(crc.crc32c(0, packet))
  packet
}

// Returns none if the packet is damaged, or isn't a sender's.
pub fn decode(packet: [u8]) -> Packet? {
  claim never panics

  var input = cursor.new(try checked_body(packet))
  read_packet(edit input) catch _ { none }
}

// If the held ranges don't all fit in max_size bytes, the packet has the earliest ones.
pub fn Report.encode(self, max_size: ReportSize = Int.max_value()) -> List<u8> {
  claim result.size <= max_size
  claim any count: Size { result == checksummed(report_bytes(@cut_to(count))) }
  claim if report_bytes(self).size + checksum_size <= max_size {
    result == checksummed(report_bytes(self))
  }

  var packet: List<u8> = [report_code]
  put_snapshot(edit packet, @exposed)
  leb128.put(edit packet, u64(@window))
  if @building is some(progress) {
    put_snapshot(edit packet, progress.target)
    leb128.put(edit packet, u64(progress.bytes_received))
    count = put_ranges(edit packet, progress, limit: max_size - 1 - checksum_size)
    packet.push(u8(progress.is_cut_short or count < progress.held.size))
    prove packet == report_bytes(@cut_to(count))
  }

  with_checksum(packet)
}

// Returns none if the packet is damaged, or isn't a report.
pub fn Report.decode(packet: [u8]) -> Report? {
  claim never panics

  var input = cursor.new(try checked_body(packet))
  read_report(edit input) catch _ { none }
}

fn checked_body(packet: [u8]) -> [u8]? {
  claim every body: List<u8> {
    if packet == checksummed(body) { result == body }
  }

  if packet.size < checksum_size { return none }
  body = packet[..packet.size - checksum_size]
  if packet.load_le32(body.size) == crc.crc32c(0, body) { body } else { none }
}

fn read_packet(edit input: Cursor) -> Packet? {
  claim every offer: Offer {
    if old input.rest == offer_bytes(offer) {
      succeeds and result is some(:offer(found)) and found == offer
    }
  }

  claim every chunk: Chunk {
    if old input.rest == chunk_start(chunk.tag, chunk.offset) + chunk.bytes {
      succeeds and result is some(:chunk(found)) and found == chunk
    }
  }

  match input.u8() {
    packets.offer_code => {
      base = read_snapshot(edit input)
      target = read_snapshot(edit input)
      size = input.varint_size()
      if input.is_at_end() { :offer(Offer { base, target, size }) } else { none }
    }
    packets.chunk_code => {
      tag = input.le64()
      offset = input.varint_size()
      :chunk(Chunk { tag, offset, bytes: input.rest })
    }
    else => none
  }
}

fn read_report(edit input: Cursor) -> Report? {
  claim every report: Report {
    if old input.rest == report_bytes(report) { succeeds and result == report }
  }

  code = input.u8()
  if code == first_report_code { return read_first_report(edit input) }
  if code != report_code { return none }

  exposed = read_snapshot(edit input)
  window = try Window.of(try Int.of(input.varint()))
  if input.is_at_end() { return Report { exposed, building: none, window } }
  Report { exposed, building: try read_progress(edit input), window }
}

fn read_progress(edit input: Cursor) -> Progress? {
  claim every progress: Progress {
    if old input.rest == progress_bytes(progress) { succeeds and result == progress }
  }

  target = read_snapshot(edit input)
  bytes_received = input.varint_size()
  held = try read_ranges(edit input, bytes_received)
  last = input.u8()
  if last > 1 or (last == 1 and held.is_empty()) { return none }

  // allow(slow-guard): It's one more pass over the ranges that were just read.
  Progress { target, bytes_received, held, is_cut_short: last == 1 }
}

fn read_first_report(edit input: Cursor) -> Report? {
  exposed = read_snapshot(edit input)
  if input.is_at_end() { return Report { exposed, building: none } }

  target = read_snapshot(edit input)
  building = Progress { target, bytes_received: input.varint_size() }
  if input.is_at_end() { Report { exposed, building } } else { none }
}

// Appends held ranges for as long as the packet stays within limit, and returns how many.
fn put_ranges(edit packet: List<u8>, progress: Progress, limit: Int) -> Size {
  spec received = progress.bytes_received
  spec held = progress.held

  proved require packet.size <= limit
  claim result <= held.size and packet == old packet + ranges_bytes(received, held[..result])
  claim packet.size <= limit
  claim if old packet.size + ranges_bytes(received, held).size <= limit { result == held.size }
  claim if old packet.size + 2 * leb128.max_size <= limit { result >= min(1, held.size) }

  var previous_end = progress.bytes_received
  for count, range in progress.held {
    invariant previous_end == (held[..count].last()?.end else received)
    invariant packet.size <= limit and packet == old packet + ranges_bytes(received, held[..count])

    // This range's bytes follow the earlier ones', and if they don't fit, then nor does the whole.
    proof ranges_split(received, held[..count + 1], count)
    proof ranges_split(received, held, count + 1)
    size_before = packet.size
    leb128.put(edit packet, u64(range.start - previous_end))
    leb128.put(edit packet, u64(range.end - range.start))
    if packet.size > limit {
      packet.truncate(size_before)
      return count
    }

    previous_end = range.end
  }

  progress.held.size
}

// Reads ranges until only the report's last byte is left.
fn read_ranges(edit input: Cursor, bytes_received: Size) -> List<ByteRange>? {
  claim if succeeds and result is some(held) { has_gaps(bytes_received, held) }
  claim every progress: Progress {
    if progress.bytes_received == bytes_received and old input.rest == ending_bytes(progress, 0) {
      succeeds and result == progress.held and input.rest == [u8(progress.is_cut_short)]
    }
  }

  var held = List<ByteRange>()
  while input.remaining() > 1 {
    invariant has_gaps(bytes_received, held)
    invariant held.size + input.remaining() <= (old input).remaining()
    invariant every progress: Progress {
      if progress.bytes_received == bytes_received and old input.rest == ending_bytes(progress, 0) {
        held.size <= progress.held.size
          and held == progress.held[..held.size]
          and input.rest == ending_bytes(progress, held.size)
      }
    }

    held.push(try read_range(edit input, held.last()?.end else bytes_received))
  }

  held
}

fn read_range(edit input: Cursor, previous_end: Size) -> ByteRange? {
  claim if succeeds { input.remaining() < (old input).remaining() }
  claim if succeeds and result is some(range) { previous_end < range.start }
  claim every range: ByteRange {
    if previous_end < range.start
        and (old input.rest).starts_with(range_bytes(previous_end, range)) {
      succeeds
        and result == range
        and old input.rest == range_bytes(previous_end, range) + input.rest
    }
  }

  start = previous_end + input.varint_size()
  end = start + input.varint_size()
  if previous_end < start < end <= Size.largest() { ByteRange { start, end } } else { none }
}

fn put_snapshot(edit packet: List<u8>, snapshot: Snapshot) {
  claim packet == old packet + snapshot_bytes(snapshot)

  leb128.put(edit packet, u64(snapshot.generation))
  packet.extend(snapshot.digest)
}

fn read_snapshot(edit input: Cursor) -> Snapshot {
  claim every snapshot: Snapshot {
    if (old input.rest).starts_with(snapshot_bytes(snapshot)) {
      succeeds and result == snapshot and old input.rest == snapshot_bytes(snapshot) + input.rest
    }
  }

  generation = input.varint_size()
  var digest = [u8(0); 32]
  digest.copy_from(input.bytes(digest.size))
  Snapshot { generation, digest }
}

// Each kind of packet reads back as it was written.
pub proof fn offer_reads_back(offer: Offer) {
  claim decode(offer.encode()) is some(:offer(found)) and found == offer
}

pub proof fn chunk_reads_back(packet: [u8], chunk: Chunk) {
  require packet == checksummed(chunk_start(chunk.tag, chunk.offset) + chunk.bytes)
  claim decode(packet) is some(:chunk(found)) and found == chunk
}

pub proof fn report_reads_back(report: Report) { claim Report.decode(report.encode()) == report }

// A limit leaves out only the last ranges, and never all of them, and the report then says so.
pub proof fn limited_report_reads_back(report: Report, max_size: ReportSize) {
  claim if report.encode(max_size) returns packet {
    any count: Size { Report.decode(packet) == report.cut_to(count) }
  }
}

// ## The format, for proofs

pub spec fn checksummed(body: [u8]) -> List<u8> {
  sum = crc.crc32c_of(0, body)
  body + [u8.wrap(sum), u8.wrap(sum >> 8), u8.wrap(sum >> 16), u8.wrap(sum >> 24)]
}

spec fn snapshot_bytes(snapshot: Snapshot) -> List<u8> {
  leb128.encoding(snapshot.generation) + snapshot.digest
}

spec fn offer_bytes(offer: Offer) -> List<u8> {
  [offer_code]
    + snapshot_bytes(offer.base)
    + snapshot_bytes(offer.target)
    + leb128.encoding(offer.size)
}

pub spec fn chunk_start(tag: u64, offset: Size) -> List<u8> {
  [chunk_code] + tag.le_bytes() + leb128.encoding(offset)
}

spec fn report_bytes(report: Report) -> List<u8> {
  start = [report_code] + snapshot_bytes(report.exposed) + leb128.encoding(report.window)
  progress = report.building else return start
  start + progress_bytes(progress)
}

spec fn progress_bytes(progress: Progress) -> List<u8> {
  snapshot_bytes(progress.target)
    + leb128.encoding(progress.bytes_received)
    + ending_bytes(progress, 0)
}

// What's left of a report after this many of its ranges.
spec fn ending_bytes(progress: Progress, count: Int) -> List<u8> {
  require 0 <= count <= progress.held.size

  previous_end = progress.held[..count].last()?.end else progress.bytes_received
  ranges_bytes(previous_end, progress.held[count..]) + [u8(progress.is_cut_short)]
}

spec fn ranges_bytes(previous_end: Size, held: [ByteRange]) -> List<u8> {
  claim result.size <= 2 * leb128.max_size * held.size

  first = held.first() else return []
  range_bytes(previous_end, first) + ranges_bytes(first.end, held[1..])
}

spec fn range_bytes(previous_end: Size, range: ByteRange) -> List<u8> {
  claim 2 <= result.size <= 2 * leb128.max_size

  leb128.encoding((range.start - previous_end).abs()) + leb128.encoding(range.end - range.start)
}

proof fn ranges_split(previous_end: Size, held: [ByteRange], count: Int) {
  require 0 <= count <= held.size
  claim ranges_bytes(previous_end, held)
    == ranges_bytes(previous_end, held[..count])
      + ranges_bytes(held[..count].last()?.end else previous_end, held[count..])

  if count > 0 { ranges_split(held[0].end, held[1..], count - 1) }
}

// The report with only its first ranges, if count leaves some but not all.
spec fn Report.cut_to(self, count: Size) -> Report {
  progress = @building else return self
  if not 0 < count < progress.held.size { return self }
  Report {
    ..self,
    building: Progress { ..progress, held: progress.held[..count], is_cut_short: true },
  }
}
