const first = Snapshot { generation: 1, digest: [0x11; 32] }
const second = Snapshot { generation: 300, digest: [0x22; 32] }

fn chunk_packet(tag: u64, offset: Size, bytes: [u8]) -> List<u8> {
  with_checksum(concat([begin_chunk(tag, offset), bytes]))
}

test "an offer reads back" (offer: Offer) {
  expect decode(offer.encode()) is some(:offer(found)) and found == offer
}

test "a chunk reads back" (tag: u64, offset: Size, bytes: List<u8>) {
  packet = chunk_packet(tag, offset, bytes)
  expect decode(packet) is some(:chunk(found)) and found == Chunk { tag, offset, bytes }
}

test "a report reads back" (report: Report) { expect Report.decode(report.encode()) == report }

test "the largest offer fits in the smallest packet" {
  last = Snapshot { ..first, generation: Size.largest() }
  size = Offer { base: last, target: last, size: Size.largest() }.encode().size
  expect size == 96 and PacketSize.of(size - 1) is none
}

test "a packet is rejected if it's cut short or has any bit flipped" {
  packet = each(
    Offer { base: first, target: second, size: 9000 }.encode(),
    chunk_packet(7, 200, "census"),
    Report { exposed: first, building: Progress { target: second, bytes_received: 5 } }.encode(),
  )
  for at in 0..packet.size {
    expect decode(packet[..at]) is none and Report.decode(packet[..at]) is none
    for bit in 0..8 {
      var damaged = copy packet
      damaged[at] ^= u8(1 << bit)
      expect decode(damaged) is none and Report.decode(damaged) is none
    }
  }
}

test "a sound checksum doesn't excuse the wrong kind or the wrong length" {
  offer = Offer { base: first, target: second, size: 9000 }.encode()
  report =
    Report { exposed: first, building: Progress { target: second, bytes_received: 5 } }.encode()
  expect decode(report) is none and Report.decode(offer) is none
  expect decode(with_checksum(offer)) is none and Report.decode(with_checksum(report)) is none
  expect decode(with_checksum(offer[..40])) is none
}
