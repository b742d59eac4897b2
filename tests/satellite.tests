// A timed sender on a link that carries one packet a tick, and takes 268 ticks each way.
import random
import remap { Report, TimedSender }
import ./advice
import ./senders { packet_size }
import ./site { Site, read_chunk }

type Trouble =
  | nothing
  | loses_only(Int)  // By number, where the offer is 0.
  | loses_every(Int)
  | delays_every(Int)
  | fades(Fades)
  | repeats_reports(List<Int>)  // Each comes again this many ticks after it first did.

data NewWindow { tick: Int, size: Int }

// In each period, the standby loses the packets that reach it for a while, and the reports that it
// makes for a while.
data Fades { period: Int, packets: Darkness, reports: Darkness }
data Darkness { from: Int, ticks: Int }

fn Darkness.has(self, tick: Int, period: Int) -> Bool { (tick - @from).floor_mod(period) < @ticks }

fn dark_for_the_last(ticks: Int, period: Int) -> Trouble {
  darkness = Darkness { from: period - ticks, ticks }
  :fades(Fades { period, packets: darkness, reports: darkness })
}

data Link {
  blocks: Size = 500,
  delay: Int = 268,
  report_every: Int = 20,
  patience: Int = 560,
  window: Int = 16 << 20,
  new_window: NewWindow? = none,
  queue: Int = 1,          // The caller asks for packets until this many are waiting for the link.
  deadline: Int = 10_000,  // The sender has to be finished before this tick.
}

fn Link.is_patient(self) -> Bool { @patience - 2 * @delay >= @queue - 1 }

data Copied { packets: Int, published_at: Int }

fn copy_across(trouble: Trouble, link: Link = Link {}) -> Copied {
  var site = Site.new(link.window, link.blocks), sent = 0, bytes_sent = 0, published_at: Int? = none
  var sender = TimedSender.new(site.volume, site.first, site.standby.report(), link.patience)
  var queue = Deque<List<u8>>()

  // By the tick that they arrive.
  var packets = Map<Int, List<List<u8>>>(), reports = Map<Int, List<List<u8>>>()
  for tick in 0..link.deadline {
    if link.new_window is some(change) and tick == change.tick {
      expect site.standby.set_window(change.size) == change.size
    }

    for packet in packets.swap_remove(tick) else [] {
      if trouble is :fades(fades) and fades.packets.has(tick, fades.period) { continue }
      outcome = site.standby.receive(packet)
      if outcome is :published { published_at = tick }

      // Only these lose the offer, without which a chunk is stray.
      if trouble is :fades(_) | :loses_only(0) and outcome is :stray and published_at is none {
        continue
      }

      if link.is_patient() { expect outcome is :accepted | :held | :published }
    }

    is_dark = trouble is :fades(fades) and fades.reports.has(tick, fades.period)
    if tick % link.report_every == 0 and not is_dark {
      repeats = if trouble is :repeats_reports(ticks) { ticks } else { [] }
      for lateness in [0] + repeats {
        reports.get_or_insert(tick + link.delay + lateness, []).push(site.standby.report().encode())
      }
    }

    for packet in reports.swap_remove(tick) else [] {
      sender.take_report(Report.decode(packet) else panic("it isn't damaged"), tick)
    }

    if sender.is_finished() {
      site.expect_standby_reads_as(site.first)
      if trouble is :nothing and link.is_patient() { expect bytes_sent == sender.stream_size() }

      return Copied { packets: sent, published_at: published_at else panic("it was published") }
    }

    while queue.size < link.queue {
      packet = sender.next_packet(site.volume, packet_size, tick) else break
      sent += 1
      if packet[0] == 'C' { bytes_sent += read_chunk(packet).1.size }
      queue.push_back(packet)
    }

    packet = queue.pop_front() else continue
    number = sent - queue.size
    if trouble is :loses_only(lost) and number == lost + 1 { continue }
    if trouble is :loses_every(period) and number % period == 0 { continue }
    extra = if trouble is :delays_every(period) and number % period == 0 { 3 } else { 0 }
    packets.get_or_insert(tick + link.delay + extra, []).push(packet)
  }

  panic("the transfer never finished")
}

test "a link that loses nothing is kept full, and carries each packet once" {
  expect copy_across(:nothing) == Copied { packets: 1481, published_at: 1480 + 268 }
}

test "one lost packet costs one packet" {
  (period, packets, deadline) = each((100, 1495, 2300), (20, 1558, 2700))
  copied = copy_across(:loses_every(period))
  expect copied.packets == packets and copied.published_at < deadline
}

test "a lost offer costs a patience of packets, and a lost chunk costs one" {
  expect copy_across(:loses_only(0)) == Copied { packets: 2049, published_at: 2316 }
  expect copy_across(:loses_only(1)) == Copied { packets: 1482, published_at: 1749 }
}

test "packets that are a little out of order cost nothing" {
  expect copy_across(:delays_every(4)).packets == 1481
}

test "a patience of one round trip is enough, and one that's shorter wastes packets" {
  expect copy_across(:nothing, Link { patience: 2 * 268 }).packets == 1481
  expect copy_across(:nothing, Link { patience: 2 * 268 - 1 }).packets > 1481
}

test "README's window keeps the link as full as any, and a smaller one only costs time" {
  link = Link { delay: 40, patience: 80 }
  window = advice.window_for(link.patience * packet_size)
  copied = copy_across(:loses_every(150), Link { ..link, window })
  expect copied == copy_across(:loses_every(150), link)

  cramped = copy_across(:loses_every(150), Link { ..link, window: window / 3 })
  expect cramped.published_at > copied.published_at
}

test "a window that grows in mid-transfer speeds up the same sender, which sends no byte twice" {
  link = Link { window: 65_536, new_window: NewWindow { tick: 1000, size: 16 << 20 } }
  expect copy_across(:nothing, link).published_at < 3000
}

test "a copy gets through a link that's dark for 120 or 300 ticks in every 600" {
  expect copy_across(dark_for_the_last(120, 600)) == Copied { packets: 1953, published_at: 3825 }
  expect copy_across(dark_for_the_last(300, 600)) == Copied { packets: 2809, published_at: 3897 }
}

test "a copy gets through fades of every period from 40 to 1,500 ticks" {
  period = 20 * each(2..=75)
  (dark, deadline) = each((period / 5, 100_000), (period / 2, 300_000))
  _ = copy_across(dark_for_the_last(dark, period), Link { deadline })
}

// The period may be many patiences, and the two directions needn't fade together, or both at all.
test "a copy gets through any regular fades that leave some time for each direction" (seed: u32) {
  var rng = random.new(seed)
  (delay, report_every) = (rng.between(1, 8), rng.between(1, 5))
  patience = 2 * delay + rng.below(12)
  period = if rng.chance(0.5) { rng.between(5, 200) } else { max(5, patience + rng.below(6)) }
  packets = Darkness { from: rng.below(period), ticks: rng.between(period / 3, period * 4 / 5) }
  reports = Darkness { from: rng.below(period), ticks: rng.between(0, period - report_every) }

  window = 2000 << rng.below(5)
  link = Link { blocks: 4, delay, report_every, patience, window, deadline: 1_000_000 }
  _ = copy_across(:fades(Fades { period, packets, reports }), link)
}

test "reports that come again, late, cost nothing" {
  copied = copy_across(:repeats_reports([each(41, 1001)]))
  expect copied == Copied { packets: 1481, published_at: 1748 }
}

test "a link that loses nothing carries each byte once, however its reports are repeated" (
  seed: u32,
) {
  var rng = random.new(seed)
  (delay, report_every) = (rng.between(1, 12), rng.between(1, 5))
  patience = 2 * delay + report_every + rng.below(5)
  repeats = List.filled_by(rng.between(1, 4), _ => rng.below(4 * patience))

  link = Link { blocks: 30, delay, report_every, patience, window: 4000 << rng.below(6) }
  expect copy_across(:repeats_reports(repeats), link) == copy_across(:nothing, link)
}

test "a sender that's paced as README says sends 8 MiB once" {
  window = advice.window_for(560 * packet_size)
  link = Link { blocks: 2048, window, queue: advice.longest_queue, deadline: 100_000 }
  expect window == 2_352_000 and copy_across(:nothing, link).packets == 6066
}

test "README's advice costs about one copy, on any link that loses little" (seed: u32) {
  var rng = random.new(seed)
  (delay, report_every) = (rng.between(1, 30), rng.between(1, 10))
  patience = advice.patience_for(2 * delay, report_every)
  window = advice.window_for(patience * packet_size)
  link = Link { blocks: 100, delay, report_every, patience, window, queue: advice.longest_queue }

  trouble: Trouble = if rng.chance(0.3) { :nothing } else { :loses_every(rng.between(50, 200)) }
  fewest = 1 + 296
  expect copy_across(trouble, link).packets < fewest * 11 / 10
}

test "a longer queue wastes packets, unless its time is added to the patience" {
  expect copy_across(:nothing, Link { queue: 1000 }).packets > 1481
  expect copy_across(:nothing, Link { queue: 1000, patience: 560 + 1000 }).packets == 1481
}
