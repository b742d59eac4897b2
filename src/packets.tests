const first = Snapshot { generation: 1, digest: [0x11; 32] }
const second = Snapshot { generation: 300, digest: [0x22; 32] }

fn chunk_packet(tag: u64, offset: Size, bytes: [u8]) -> List<u8> {
  with_checksum(concat([begin_chunk(tag, offset), bytes]))
}

test "an offer reads back" (offer: Offer) {
  expect decode(offer.encode()) is some(:offer(found)) and found == offer
}

test "a chunk reads back" (tag: u64, offset: Size, bytes: List<u8>) {
  packet = chunk_packet(tag, offset, bytes)
  expect decode(packet) is some(:chunk(found)) and found == Chunk { tag, offset, bytes }
}

test "a report reads back" (report: Report) { expect Report.decode(report.encode()) == report }

// A range, by the bits in the gap before it and in its size.
type Bits = Int where 0 <= it <= 48
type Spacing = List<(Bits, Bits)> where it.size <= 60

fn report_with(spacing: [(Bits, Bits)], is_cut_short: Bool = false) -> Report {
  var held = List<ByteRange>()
  for (gap, size) in spacing {
    start = (held.last()?.end else 5) + (1 << gap)
    held.push(ByteRange { start, end: start + (1 << size) })
  }

  building = Progress { target: second, bytes_received: 5, held, is_cut_short }
  Report { exposed: first, building, window: 300 }
}

test "a report's bytes, worked by hand" {
  is_cut_short = each(false, true)
  start = concat([['G', 1], first.digest, [0xac, 2], [0xac, 2], second.digest, [5]])
  expect report_with([(0, 1), (7, 2)], is_cut_short).encode()
    == with_checksum(concat([start, [1, 2], [0x80, 1, 4], [u8(is_cut_short)]]))
}

test "a limited report has as many of the earliest ranges as fit" (spacing: Spacing, extra: u8) {
  max_size = 160 + Int(extra)
  packet = report_with(spacing).encode(max_size)
  report = Report.decode(packet) else panic("it reads back")
  count = report.building?.held.size else 0
  expect packet.size <= max_size
  expect report == report_with(spacing[..count], is_cut_short: count < spacing.size)
  expect count == spacing.size or report_with(spacing[..count + 1]).encode().size > max_size
  expect report.encode() == packet
}

test "a report is only cut short by a limit that's under its size" {
  report = report_with(List.filled(50, (Bits(0), Bits(0))))
  expect report.encode().size == 176 and Report.decode(report.encode(176)) == report
  expect Report.decode(report.encode(175))
    == report_with(List.filled(49, (Bits(0), Bits(0))), is_cut_short: true)
}

test "the largest report has a range in the smallest packet" {
  last = Snapshot { ..first, generation: Size.largest() }
  held = List.filled_by(20, index => {
    ByteRange { start: (2 * index + 2) << 50, end: (2 * index + 3) << 50 }
  })

  building = Progress { target: last, bytes_received: 1 << 50, held }
  report = Report { exposed: last, building, window: Int.max_value() }
  expect Report.decode(report.encode(160))
    == Report { ..report, building: Progress { ..building, held: held[..3], is_cut_short: true } }
  expect ReportSize.of(159) is none
}

test "a sound checksum doesn't excuse ranges or a window that no receiver could have" {
  whole = report_with([]).encode()
  ending: List<u8> = each(
    [],  // No last byte.
    [2],
    [1],        // Cut short, with no range.
    [0, 1, 0],  // No gap.
    [1, 0, 0],  // No bytes.
    [1, 0],
    [1, 0x80, 0x80, 0x80, 0x80, 0x80, 0x80, 0x80, 0x80, 1, 0],  // Past the largest stream.
  )
  expect Report.decode(with_checksum(concat([whole[..whole.size - 5], ending]))) is none
  expect Report.decode(with_checksum(concat([['G', 1], first.digest, [0]]))) is none
}

test "a report from before there were windows still reads" {
  idle = concat([['R', 1], first.digest])
  expect Report.decode(with_checksum(idle)) == Report { exposed: first, building: none }
  expect Report.decode(with_checksum(concat([idle, [0xac, 2], second.digest, [5]])))
    == Report { exposed: first, building: Progress { target: second, bytes_received: 5 } }
}

test "the largest offer fits in the smallest packet" {
  last = Snapshot { ..first, generation: Size.largest() }
  size = Offer { base: last, target: last, size: Size.largest() }.encode().size
  expect size == 96 and PacketSize.of(size - 1) is none
}

test "a packet is rejected if it's cut short or has any bit flipped" {
  packet = each(
    Offer { base: first, target: second, size: 9000 }.encode(),
    chunk_packet(7, 200, "census"),
    report_with([(0, 1), (7, 2)]).encode(),
    Report { exposed: first, building: Progress { target: second, bytes_received: 5 } }.encode(),
  )
  for at in 0..packet.size {
    expect decode(packet[..at]) is none and Report.decode(packet[..at]) is none
    for bit in 0..8 {
      var damaged = copy packet
      damaged[at] ^= u8(1 << bit)
      expect decode(damaged) is none and Report.decode(damaged) is none
    }
  }
}

test "a sound checksum doesn't excuse the wrong kind or the wrong length" {
  offer = Offer { base: first, target: second, size: 9000 }.encode()
  report =
    Report { exposed: first, building: Progress { target: second, bytes_received: 5 } }.encode()
  expect decode(report) is none and Report.decode(offer) is none
  expect decode(with_checksum(offer)) is none and Report.decode(with_checksum(report)) is none
  expect decode(with_checksum(offer[..40])) is none
}
