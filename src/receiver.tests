import ./volume { Volume }

const shape = Geometry { block_size: 2, block_count: 2 }
const blank = "\0\0\0\0"

// The streams here are written by hand, so that they can be wrong in ways that no sender's are.
fn stream_of(text: Str) -> List<u8> { concat([['w', 0, 2], text]) }

fn snapshot_of(text: Str, generation: Size, name: Str = "land") -> Snapshot {
  var volume = Volume.new(name, shape)
  volume.write(0, text) catch _ { panic("the text fills the volume") }
  Snapshot { ..volume.take_snapshot(), generation }
}

fn offer_of(base: Snapshot, text: Str, generation: Size) -> Offer {
  Offer { base, target: snapshot_of(text, generation), size: stream_of(text).size }
}

fn Offer.chunk(self, offset: Size, bytes: [u8]) -> List<u8> {
  packets.with_checksum(concat([packets.begin_chunk(@tag(), offset), bytes]))
}

fn Receiver.text(self) -> Text {
  var buffer = [u8(0); 4]
  @read(0, edit buffer)
  buffer.utf8_lossy()
}

// Returns a receiver that exposes "fiji" as generation 1, and has half of "niue" as generation 3.
fn midway(window: Window = packets.default_window) -> (Receiver, Offer) {
  var receiver = Receiver.new("land", shape, window)
  first = offer_of(receiver.exposed, "fiji", 1)
  _ = receiver.receive(first.encode())
  _ = receiver.receive(first.chunk(0, stream_of("fiji")))
  offer = offer_of(first.target, "niue", 3)
  _ = receiver.receive(offer.encode())
  _ = receiver.receive(offer.chunk(0, stream_of("ni")))
  (receiver, offer)
}

test "the old snapshot is exposed until the last byte arrives, and is then freed" {
  (start, offer) = midway()
  var receiver = start
  expect receiver.receive(offer.chunk(4, "iu")) == :accepted
  expect receiver.report().building == Progress { target: offer.target, bytes_received: 6 }
  expect receiver.text() == "fiji" and receiver.blocks_in_use() == 3

  expect receiver.receive(offer.chunk(6, "e")) == :published
  expect receiver.report() == Report { exposed: offer.target, building: none }
  expect receiver.text() == "niue" and receiver.blocks_in_use() == 2
  expect receiver.receive(offer.chunk(6, "e")) == :stray
}

test "what a bad link brings changes nothing" {
  (start, offer) = midway(window: 1)
  var receiver = copy start
  expect receiver.receive(offer.encode()) == :duplicate
  expect receiver.receive(offer.chunk(3, "ni")) == :duplicate
  expect receiver.receive(offer.chunk(6, "e")) == :early
  expect receiver.receive(offer_of(offer.base, "guam", 2).chunk(5, "am")) == :stray
  expect receiver.receive(offer.chunk(5, "ue")[1..]) == :damaged
  expect receiver == start
}

test "an early chunk is held, and follows the one that fills the gap" {
  (start, offer) = midway(window: each(2, Int.max_value()))
  var receiver = start
  expect receiver.receive(offer.chunk(6, "e")) == :held and receiver.text() == "fiji"
  expect receiver.receive(offer.chunk(5, "u")) == :published and receiver.text() == "niue"
}

test "an early chunk changes nothing if it has no new byte, or runs past the stream" {
  (start, offer) = midway()
  var receiver = start
  _ = receiver.receive(offer.chunk(6, "e"))
  holding = copy receiver
  expect receiver.receive(offer.chunk(6, each("e", "E", ""))) == :duplicate
  expect receiver.receive(offer.chunk(each(6, 7, Size.largest()), "e!")) == :early
  expect receiver.receive(offer.encode()) == :duplicate
  expect receiver == holding
}

test "a chunk with the first missing byte is taken whole, over any held bytes" {
  (start, offer) = midway()
  var receiver = start
  expect receiver.receive(offer.chunk(6, "E")) == :held
  expect receiver.receive(offer.chunk(5, "ue")) == :published and receiver.text() == "niue"
}

type Ending = published | replaced | abandoned | invalid | wrong_digest

test "held bytes go with their transfer, however it ends" {
  (start, offer) = midway()
  var receiver = start
  expect receiver.receive(offer.chunk(6, "!")) == :held
  match each(Ending.all) {
    :published => expect receiver.receive(offer.chunk(5, "ue")) == :published
    :replaced => {}
    :abandoned => receiver.abandon()
    :invalid => expect receiver.receive(offer.chunk(5, "ue!")) fails :invalid
    :wrong_digest => expect receiver.receive(offer.chunk(5, "u")) fails :wrong_digest
  }

  next = offer_of(receiver.exposed, "guam", 4)
  expect receiver.receive(next.encode()) == :accepted
  expect receiver.receive(offer.chunk(6, "!")) == :stray
  expect receiver.receive(next.chunk(0, stream_of("gua"))) == :accepted
  expect receiver.receive(next.chunk(6, "m")) == :published and receiver.text() == "guam"
}

test "held bytes that can't be read are invalid once they're reached" {
  (start, first) = midway()
  var receiver = start
  offer = offer_of(first.base, "guam", 4)
  expect receiver.receive(offer.encode()) == :accepted
  expect receiver.receive(offer.chunk(1, [9, 9])) == :held
  expect receiver.receive(offer.chunk(0, "w")) fails :invalid
  expect receiver.report().building is none and receiver.blocks_in_use() == 2
}

test "a stream for a different base is refused, and costs the current one nothing" {
  (start, _) = midway()
  var receiver = copy start
  base = each(
    snapshot_of(blank, 0),
    snapshot_of("fiji", 2),
    snapshot_of("fijj", 1),
    snapshot_of("fiji", 1, name: "tax"),
  )
  offer = offer_of(base, "guam", 9)
  expect receiver.receive(offer.encode()) fails :wrong_base
  expect receiver.receive(offer.chunk(0, stream_of("guam"))) == :stray
  expect receiver == start
}

test "only a newer target replaces an unfinished one" {
  (start, offer) = midway()
  var receiver = copy start
  expect receiver.receive(offer_of(offer.base, "guam", each(0, 1)).encode()) fails :not_newer
  expect receiver.receive(offer_of(offer.base, "guam", each(2, 3)).encode()) fails :busy
  expect receiver == start

  newer = offer_of(offer.base, "guam", 4)
  expect receiver.receive(newer.encode()) == :accepted and receiver.blocks_in_use() == 2
  expect receiver.receive(newer.chunk(0, stream_of("guam"))) == :published
  expect receiver.text() == "guam"
}

test "an offer of the same target with another size starts the stream over" {
  (start, offer) = midway()
  var receiver = start
  stream = concat([['w', 0, 1], "ni", ['w', 0, 1], "ue"])
  longer = Offer { ..offer, size: stream.size }
  expect receiver.receive(longer.encode()) == :accepted and receiver.blocks_in_use() == 2
  expect receiver.receive(offer.chunk(5, "ue")) == :stray
  expect receiver.receive(longer.chunk(0, stream)) == :published and receiver.text() == "niue"
}

test "damage that gets past the checksum is never exposed, and the stream can start over" {
  (start, offer) = midway()
  var receiver = start
  expect receiver.receive(offer.chunk(5, "uE")) fails :wrong_digest
  expect receiver.report() == Report { exposed: offer.base, building: none }
  expect receiver.text() == "fiji" and receiver.blocks_in_use() == 2

  expect receiver.receive(offer.encode()) == :accepted
  expect receiver.receive(offer.chunk(0, stream_of("niue"))) == :published
}

test "a stream that runs over, stops inside a record or can't be read is invalid" {
  (start, first) = midway()
  var receiver = start
  (size, stream) = each((6, stream_of("guam")), (5, stream_of("gu")), (3, concat(["???"])))
  offer = Offer { ..offer_of(first.base, "guam", 4), size }
  expect receiver.receive(offer.encode()) == :accepted
  expect receiver.receive(offer.chunk(0, stream)) fails :invalid
  expect receiver.report() == Report { exposed: first.base, building: none }
  expect receiver.text() == "fiji" and receiver.blocks_in_use() == 2
}

test "a snapshot with no changes is published by its offer alone" {
  var receiver = Receiver.new("land", shape)
  offer = Offer { base: receiver.exposed, target: snapshot_of(blank, 1), size: 0 }
  expect receiver.receive(offer.encode()) == :published and receiver.exposed == offer.target
}

type Code = u8 where it is 'w' | 'h' | 'm' | 'r'
type Small = u8 where it <= 2

test "no stream can expose other bytes or leak blocks" (
  heads: List<(Code, Small, Small, List<Small>)>,
) {
  (start, first) = midway()
  var receiver = start
  stream =
    heads.flat_map(((code, gap, count, rest)) => concat([[code, gap, count], rest.map(n => u8(n))]))
  offer = Offer { ..offer_of(first.base, "jifi", 4), size: stream.size }
  for packet in [offer.encode(), offer.chunk(0, stream)] {
    _ = receiver.receive(packet) catch _ {}
  }

  expect receiver.exposed == first.base or receiver.exposed == offer.target
  expect receiver.text() == if receiver.exposed == first.base { "fiji" } else { "jifi" }
  expect receiver.blocks_in_use() == 2 and receiver.forest.branches_in_use() == 1
}
