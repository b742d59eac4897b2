// A volume of 500 different blocks, its first snapshot and a new standby. In packets of 1,400
// bytes, that snapshot's stream is an offer and 1,480 chunks.
import crc
import cursor
import leb128
import remap { ByteRange, Geometry, Outcome, Progress, Receiver, Sender, Snapshot, Volume, Window }
import ./senders { drain }

const geometry = Geometry { block_size: 4096, block_count: 1 << 20 }

pub data Site {
  volume: Volume,
  standby: Receiver,
  blocks: Size,
  first: Snapshot,
  packets: List<List<u8>>,    // The offer is number 0, and then come the chunks from 1.
  published: List<Int> = [],  // The generations that the standby has exposed.
  bytes_carried: Int = 0,
}

pub fn Site.new(window: Window = 16 << 20, blocks: Size = 500) -> Site {
  var volume = Volume.new("land", geometry)
  for address in 0..blocks { volume.write(address, block(address)) }
  first = volume.take_snapshot()
  standby = Receiver.new("land", geometry, window)
  var sender = Sender.new(volume, first, standby.report())
  packets = drain(edit sender, volume)
  Site { volume, standby, blocks, first, packets }
}

fn block(number: Int) -> List<u8> {
  var bytes = List.filled(geometry.block_size, u8('x'))
  bytes.store_le64(0, u64(number))
  bytes
}

pub fn Site.snapshot_after_rewriting(edit self, address: Int) -> Snapshot {
  @volume.write(address, block(@blocks + address))
  @volume.take_snapshot()
}

// Hands these packets to the standby.
pub fn Site.carry(edit self, packets: [List<u8>]) -> List<Outcome> {
  var outcomes = List<Outcome>()
  for packet in packets {
    outcome = @standby.receive(packet)
    if outcome is :published { @published.push(@standby.exposed.generation) }
    @bytes_carried += packet.size
    outcomes.push(outcome)
  }

  outcomes
}

// The first stream's packets with these numbers.
pub fn Site.numbered(self, numbers: [Int]) -> List<List<u8>> {
  numbers.map(number => @packets[number])
}

// Hands those to the standby.
pub fn Site.deliver(edit self, numbers: [Int]) -> List<Outcome> { @carry(@numbered(numbers)) }

// Carries a sender's packets until it runs out or reaches the limit, and returns how many. Each has
// to be one that the standby needs.
pub fn Site.send(edit self, edit sender: Sender, limit: Int = Int.max_value()) -> Int {
  outcomes = @carry(drain(edit sender, @volume, limit: limit))
  expect outcomes.all(outcome => outcome is :accepted | :published)
  outcomes.size
}

pub fn Site.new_sender(self, target: Snapshot) -> Sender {
  Sender.new(@volume, target, @standby.report())
}

// How many bytes the standby reports as received, and where each of its ranges starts and ends.
pub fn Site.shown(self) -> (Int, List<(Int, Int)>) {
  progress = @standby.report().building else panic("nothing is being built")
  (progress.bytes_received, progress.held.map(range => (Int(range.start), Int(range.end))))
}

pub fn Site.expect_standby_reads_as(self, snapshot: Snapshot) {
  size = (@blocks + 1) * geometry.block_size
  var sent = List.filled(size, u8(1)), received = List.filled(size, u8(2))
  @volume.read_snapshot(snapshot, 0, edit sent)
  @standby.read(0, edit received)
  expect @standby.exposed == snapshot and received == sent
}

// Returns the offset and the bytes in a chunk's packet.
pub fn read_chunk(packet: [u8]) -> (Int, [u8]) {
  var input = cursor.new(packet[..packet.size - 4])
  expect input.bytes(9)[0] == 'C'
  offset = input.varint_size()
  (offset, input.rest)
}

// Returns a packet of the same stream as this chunk.
pub fn chunk_like(packet: [u8], offset: Int, bytes: [u8]) -> List<u8> {
  var body = copy packet[..9]
  leb128.put(edit body, u64(offset))
  body.extend(bytes)
  concat([body, crc.crc32c(0, body).le_bytes()])
}

// The bytes that a chunk has, from its first up to its end.
pub fn span(packet: [u8]) -> (Int, Int) {
  (offset, bytes) = read_chunk(packet)
  (offset, offset + bytes.size)
}

pub fn numbers(start: Int, end: Int, step: Int = 1) -> List<Int> {
  List.filled_by((end - start).ceil_div(step), index => start + index * step)
}
