// A timed sender sends again just what a report lacks after a patience.
import remap { Change, Progress, Refusal, Report, Snapshot, TimedSender, UnknownSnapshot }
import ./senders { drain_at, packet_size }
import ./site { Site, numbers, span }

fn Site.timed_sender(self, target: Snapshot, patience: Int = 100) -> TimedSender {
  TimedSender.new(@volume, target, @standby.report(), patience)
}

// Returns all that the sender has to send at this time, after a fresh report.
fn Site.answer(self, edit sender: TimedSender, now: Int) -> List<List<u8>> {
  sender.take_report(@standby.report(), now)
  drain_at(edit sender, @volume, now)
}

test "it fills an older snapshot's gaps, and then goes on to its target" {
  var site = Site.new()
  _ = site.deliver([0, 1, 3, 4, 6])
  second = site.snapshot_after_rewriting(7)
  var sender = site.timed_sender(second)
  wanted = [2, 5] + numbers(7, 1481)
  expect drain_at(edit sender, site.volume, now: 0) == site.numbered(wanted)
  expect site.deliver(wanted).last() == :published and site.standby.exposed == site.first

  // No time has passed, but the first stream's bytes aren't the second's.
  onward = site.answer(edit sender, now: 0)
  expect not sender.is_finished() and sender.stream_size() == 4099
  expect onward.map(packet => packet[0]) == "OCCC".bytes

  _ = site.carry(onward)
  expect site.answer(edit sender, now: 0) == [] and sender.is_finished()
  site.expect_standby_reads_as(second)
}

test "it sends an abandoned older snapshot from its start, unless it goes straight to its target" {
  var site = Site.new()
  _ = site.deliver(numbers(0, 400))
  site.volume.punch(1, 499)
  second = site.volume.take_snapshot()
  var sender = site.timed_sender(second)
  var straight = TimedSender.straight_to(site.volume, second, site.standby.report(), 100)
  site.standby.abandon()
  expect site.answer(edit straight, now: 0).size == 4

  var sent = 0
  for now in [0, 100, 200] { sent += site.carry(site.answer(edit sender, now)).size }
  expect sender.is_finished() and sent == 1483 and site.published == [1, 2]
  site.expect_standby_reads_as(second)
}

test "it stays within the window, and sends a lost chunk again once in each patience" {
  var site = Site.new(window: 10_000), sender = site.timed_sender(site.first)
  sent = drain_at(edit sender, site.volume, now: 0)
  expect sent[..8] == site.packets[..8] and sent[8..].map(p => span(p)) == [(9696, 10_000)]
  _ = site.carry(sent[..2] + sent[3..])

  further = site.answer(edit sender, now: 99)
  expect further.map(packet => span(packet)) == [(10_000, 11_385), (11_385, 11_386)]
  _ = site.carry(further)

  expect site.answer(edit sender, now: 100) == site.numbered([2])
  expect site.answer(edit sender, now: 199) == []
  expect site.answer(edit sender, now: 200) == site.numbered([2])
}

// Asks for packets at each of these times, with a fresh report at every tenth. Returns the times at
// which one packet was sent, which is always lost. All the others arrive.
fn Site.keep_losing(edit self, edit sender: TimedSender, number: Int, times: [Int]) -> List<Int> {
  var sent_at = List<Int>()
  for now in times {
    if now % 10 == 0 { sender.take_report(@standby.report(), now) }
    for packet in drain_at(edit sender, @volume, now) {
      if packet == @packets[number] { sent_at.push(now) } else { _ = @carry([packet]) }
    }
  }

  sent_at
}

// How long each sending was put off, after the report that showed that the one before was lost.
fn waits_between(times: [Int]) -> List<Int> {
  numbers(1, times.size).map(index => times[index] - (times[index - 1] + 100).round_up(10))
}

test "a packet waits from its third loss in a row, and the nth time for up to n patiences" {
  var site = Site.new(blocks: 2), sender = site.timed_sender(site.first)
  var other_site = copy site, other = site.timed_sender(site.first)
  number = each(0, 2)
  times = site.keep_losing(edit sender, number, numbers(0, 20_000))
  expect times[..3] == [0, 100, 200] and times.any(time => time % 10 != 0)

  waits = waits_between(times[2..])
  for index, wait in waits { expect 0 < wait <= (index + 1) * 100 }
  expect waits.any(wait => wait > 500)

  // The same calls give the same packets.
  expect other_site.keep_losing(edit other, number, numbers(0, 20_000)) == times
}

test "the waits come from a fixed sequence" {
  var site = Site.new(), sender = site.timed_sender(site.first)
  expect site.keep_losing(edit sender, 2, numbers(0, 2000))
    == [0, 100, 200, 375, 522, 930, 1184, 1782, 1897]
}

test "with a patience of 0, the time has to move before a third repair goes" {
  var site = Site.new(), sender = site.timed_sender(site.first, patience: 0)
  expect site.answer(edit sender, now: 0) == site.packets
  _ = site.deliver([0, 1] + numbers(3, 1481))
  for count in [1, 1, 0, 0] {
    expect site.answer(edit sender, now: 0) == site.numbered(List.filled(count, 2))
  }

  expect site.answer(edit sender, now: 1) == site.numbered([2])
}

test "waits are short again once the first missing byte has moved on" {
  var site = Site.new(window: 1385, blocks: 2), sender = site.timed_sender(site.first)
  _ = site.deliver([0, 1])
  expect site.keep_losing(edit sender, 2, numbers(0, 100_000)).size > 30

  _ = site.deliver([2])
  times = site.keep_losing(edit sender, 3, numbers(100_000, 120_000))
  expect times[..3] == [100_000, 100_100, 100_200]
  for index, wait in waits_between(times[2..]) { expect wait <= (index + 1) * 100 }
}

test "what keeps being lost doesn't hold up another repair" {
  var site = Site.new(blocks: 2), sender = site.timed_sender(site.first)
  _ = site.keep_losing(edit sender, 2, numbers(0, 20_000))

  site.standby.abandon()
  expect site.answer(edit sender, now: 20_100) == site.packets[..2] + site.packets[3..]
}

// The bytes that these chunks have, which must follow one another.
fn joined_span(chunks: [List<u8>]) -> (Int, Int) {
  for index in 1..chunks.size { expect span(chunks[index]).0 == span(chunks[index - 1]).1 }
  (span(chunks[0]).0, span(chunks[chunks.size - 1]).1)
}

test "it goes by the window in the last report that it was handed, even an older one" {
  var site = Site.new(window: 10_000), sender = site.timed_sender(site.first)
  sent = drain_at(edit sender, site.volume, now: 0)
  expect sent[0] == site.packets[0] and joined_span(sent[1..]) == (0, 10_000)
  _ = site.carry(sent[..1])

  kept = site.standby.report()
  expect site.standby.set_window(20_000) == 20_000
  expect joined_span(site.answer(edit sender, now: 50)) == (10_000, 20_000)

  sender.take_report(kept, now: 150)
  expect joined_span(drain_at(edit sender, site.volume, now: 150)) == (0, 10_000)
}

test "it only repairs what's within a smaller window, which outlasts an abandoned transfer" {
  var site = Site.new(window: 20_000), sender = site.timed_sender(site.first)
  sent = drain_at(edit sender, site.volume, now: 0)
  expect sent[0] == site.packets[0] and joined_span(sent[1..]) == (0, 20_000)
  _ = site.carry(sent[..2])

  expect site.standby.set_window(5000) == 5000
  expect joined_span(site.answer(edit sender, now: 100)) == (1386, 6386)

  site.standby.abandon()
  expect site.standby.report().window == 5000
}

test "what's on its way stays so while the window shrinks and grows again" {
  var site = Site.new(window: 20_000), sender = site.timed_sender(site.first)
  _ = site.carry(drain_at(edit sender, site.volume, now: 0)[..1])
  expect site.standby.set_window(5000) == 5000 and site.answer(edit sender, now: 10) == []
  expect site.standby.set_window(25_000) == 25_000
  expect joined_span(site.answer(edit sender, now: 99)) == (20_000, 25_000)
}

test "a smaller window that's set again after each packet is reached, as advised" {
  var site = Site.new(window: 100_000), sender = site.timed_sender(site.first)
  var window = 100_000, count = 0
  for now in 0..100_000 by 100 {
    for packet in site.answer(edit sender, now) {
      count += 1
      if count % 7 == 0 { continue }
      _ = site.standby.receive(packet)

      // It's first asked for while the old window's last byte is held, and nothing past that is
      // taken in until it's reached.
      if now > 0 and window != 20_000 {
        window = site.standby.set_window(20_000)
        expect window == max(20_000, 100_000 - site.shown().0)
      }
    }
  }

  expect sender.is_finished() and site.standby.report().window == 20_000
  site.expect_standby_reads_as(site.first)
}

test "reports that are cut short cost nothing but time" {
  var site = Site.new(), sender = site.timed_sender(site.first), again = List<List<u8>>()
  expect drain_at(edit sender, site.volume, now: 0) == site.packets
  _ = site.deliver(numbers(0, 1481, step: 2))
  expect site.shown().1.size == 740

  for now in 100..10_000 by 100 {
    packet = site.standby.report().encode(160)
    report = Report.decode(packet) else panic("it reads back")
    expect packet.size <= 160 and (now > 100 or report.building?.is_cut_short == true)
    sender.take_report(report, now)
    sent = drain_at(edit sender, site.volume, now)
    _ = site.carry(sent)
    again.append(sent)
  }

  expect sender.is_finished() and again == site.numbered(numbers(1, 1481, step: 2))
}

test "past a cut, it still sends the bytes that it skipped before" {
  var site = Site.new()
  _ = site.deliver([0, 3, 6])
  var sender = site.timed_sender(site.first)
  _ = drain_at(edit sender, site.volume, now: 0)

  full = site.standby.report().building else panic("it's building")
  building = Progress { ..full, held: full.held[..1], is_cut_short: true }
  sender.take_report(Report { ..site.standby.report(), building }, now: 100)
  expect drain_at(edit sender, site.volume, now: 100) == site.numbered([1, 2, 6])
}

test "it starts over if the standby does, and another stream gets none of what was held" {
  var site = Site.new(), sender = site.timed_sender(site.first)
  _ = drain_at(edit sender, site.volume, now: 0)
  _ = site.deliver([0, 3, 4])
  expect site.answer(edit sender, now: 50) == []

  site.standby.abandon()
  expect site.standby.report().building is none
  expect site.answer(edit sender, now: 100) == [] and site.answer(edit sender, now: 149) == []
  expect site.answer(edit sender, now: 150) == site.packets
  expect site.deliver([0, 3, 4]) == [:accepted, :held, :held]

  second = site.snapshot_after_rewriting(0)
  var straight = TimedSender.straight_to(site.volume, second, site.standby.report(), 100)
  sent = drain_at(edit straight, site.volume, now: 150)
  _ = site.carry(sent[..3])
  expect site.shown() == (2771, []) and site.deliver([3]) == [:stray]

  _ = site.carry(sent[3..])
  site.expect_standby_reads_as(second)
}

test "a late report that shows less is believed once the latest one is a patience old" {
  var site = Site.new(), sender = site.timed_sender(site.first)
  stale = site.standby.report()
  _ = drain_at(edit sender, site.volume, now: 0)
  _ = site.deliver(numbers(0, 1480))
  expect site.answer(edit sender, now: 10) == []

  sender.take_report(stale, now: 99)
  expect drain_at(edit sender, site.volume, now: 500) == []
  sender.take_report(stale, now: 500)
  expect drain_at(edit sender, site.volume, now: 500) == site.packets
}

test "a report that lacks what the latest shows is ignored for a patience, and no longer" {
  var site = Site.new(), sender = site.timed_sender(site.first)
  _ = drain_at(edit sender, site.volume, now: 0)
  _ = site.deliver([0, 1])
  kept = site.standby.report()
  _ = site.deliver([2, 3, 4] + numbers(6, 1481))
  expect site.answer(edit sender, now: 100) == site.numbered([5])

  sender.take_report(kept, now: 199)
  expect drain_at(edit sender, site.volume, now: 199) == []
  sender.take_report(kept, now: 200)
  expect drain_at(edit sender, site.volume, now: 200) == site.packets[2..]
}

test "the report that a sender was made from causes none to be ignored" {
  var site = Site.new()
  _ = site.deliver([0, 1])
  var sender = site.timed_sender(site.first)
  site.standby.abandon()
  expect site.answer(edit sender, now: each(Int.min_value(), 0)) == site.packets
}

test "a report of an older transfer lacks the offer, and an ignored one's window doesn't count" {
  var site = Site.new(window: 10_000)
  _ = site.deliver(numbers(0, 20))
  older = Report { ..site.standby.report(), window: 20_000 }
  second = site.snapshot_after_rewriting(0)
  var sender = TimedSender.straight_to(site.volume, second, site.standby.report(), 100)
  _ = site.carry(drain_at(edit sender, site.volume, now: 0)[..1])
  expect site.answer(edit sender, now: 50) == []

  sender.take_report(older, now: 149)
  expect drain_at(edit sender, site.volume, now: 149) == []
  sender.take_report(older, now: 150)
  sent = drain_at(edit sender, site.volume, now: 150)
  expect sent[0][0] == 'O' and joined_span(sent[1..]) == (0, 20_000)
}

test "a refused report changes nothing, and ends no flight" {
  var site = Site.new()
  _ = site.deliver([0, 1])
  second = site.snapshot_after_rewriting(7)
  third = site.snapshot_after_rewriting(9)
  var sender = site.timed_sender(second)
  _ = drain_at(edit sender, site.volume, now: 0)

  // It's refused even at a time when one that goes backward would be ignored.
  if each(false, true) { sender.take_report(site.standby.report(), now: 50) }
  blank = site.standby.exposed
  (exposed, target, reason) = each(
    (third, third, Refusal.wrong_base),
    (blank, third, Refusal.busy),
    (blank, site.first, Refusal.invalid),
    (site.first, third, Refusal.busy),
    (site.first, second, Refusal.invalid),
  )
  report = Report { exposed, building: Progress { target, bytes_received: 1 << 40 }, window: 1 }
  expect sender.take_report(report, now: 100) fails found and found == reason
  expect sender.stream_size() == 2_048_004 and site.answer(edit sender, now: 99) == []
  expect site.answer(edit sender, now: 100) == site.packets[2..]
}

test "times, patiences and windows may be as large as an Int" {
  (least, most) = (Int.min_value(), Int.max_value())
  var site = Site.new(window: most), sender = site.timed_sender(site.first, patience: most)
  expect drain_at(edit sender, site.volume, now: least) == site.packets
  _ = site.deliver([0, 1])
  expect site.answer(edit sender, now: -2) == []
  expect site.answer(edit sender, now: each(-1, most)) == site.packets[2..]
}

test "it fails if its target was dropped, and counts nothing as sent" {
  var site = Site.new(), sender = site.timed_sender(site.first), without = copy site.volume
  without.drop_snapshot(site.first)
  expect sender.next_packet(without, packet_size, now: 0) == site.packets[0]
  expect sender.next_packet(without, packet_size, now: 0) fails UnknownSnapshot { generation: 1 }
  expect drain_at(edit sender, site.volume, now: 0) == site.packets[1..]
}

// The standby exposes the first snapshot. The second has block 0's bytes at address 1,000 as well,
// and the third has them only there.
fn copied_and_then_punched() -> (Site, Snapshot, Snapshot) {
  var site = Site.new(), block = List.filled(4096, u8(0))
  _ = site.deliver(numbers(0, 1481))
  site.volume.read(0, edit block)
  site.volume.write(1000, block)
  second = site.volume.take_snapshot()
  site.volume.punch(0, 1)
  third = site.volume.take_snapshot()
  (site, second, third)
}

test "a copy whose original goes later is only a move if one stream has both changes" {
  (site, second, third) = copied_and_then_punched()
  hole = Change { start: 0, count: 1, action: :hole }
  expect site.volume.compare(site.first, second).changes
    == [Change { start: 1000, count: 1, action: :write }]
  expect site.timed_sender(second).stream_size() == 4100
  expect site.volume.compare(second, third).changes == [hole]

  expect site.volume.compare(site.first, third).changes
    == [hole, Change { start: 1000, count: 1, action: :move(0) }]
  expect site.timed_sender(third).stream_size() == 8
}

test "it can't be made if the snapshot that the standby exposes was dropped" {
  (start, _, third) = copied_and_then_punched()
  var site = copy start
  site.volume.drop_snapshot(site.first)
  expect site.timed_sender(third) fails UnknownSnapshot { generation: 1 }
  expect TimedSender.straight_to(
    site.volume,
    third,
    site.standby.report(),
    100,
  ) fails UnknownSnapshot { generation: 1 }

  site.volume = start.volume
  site.expect_standby_reads_as(site.first)
}
