// A timed sender copies a site's first snapshot across a link with a long round trip. Tests vary
// the link's delay and trouble, and how the two ends are set up. By default it's a satellite link
// that loses nothing, takes 268 ticks each way and has a report every 20, and the patience is 560.
import random
import remap { TimedSender }
import ./advice
import ./senders { packet_size }
import ./site { Site, read_chunk }
import ./traffic { Darkness, Fades, Link, Traffic, Trouble }

data Setup {
  blocks: Size = 500,
  patience: Int = 560,
  window: Int = 16 << 20,
  new_window: NewWindow? = none,
  queue: Int = 1,          // The caller asks for packets until this many are waiting for the link.
  deadline: Int = 10_000,  // The sender has to be finished before this tick.
}

data NewWindow { tick: Int, size: Int }
data Copied { packets: Int, published_at: Int }

fn copy_across(link: Link, setup: Setup = Setup {}) -> Copied {
  var site = Site.new(setup.window, setup.blocks), traffic = Traffic.new(link), bytes_sent = 0
  var sender = TimedSender.new(site.volume, site.first, site.standby.report(), setup.patience)
  for tick in 0..setup.deadline {
    if setup.new_window is some(change) and tick == change.tick {
      expect site.standby.set_window(change.size) == change.size
    }

    for report in traffic.advance(edit site.standby) { sender.take_report(report, tick) }
    if sender.is_finished() { break }
    while traffic.queue.size < setup.queue {
      packet = sender.next_packet(site.volume, packet_size, tick) else break
      if packet[0] == 'C' { bytes_sent += read_chunk(packet).1.size }
      traffic.send(packet)
    }
  }

  expect sender.is_finished() and traffic.refusals == []
  site.expect_standby_reads_as(site.first)
  if patience_covers_round_trip(link, setup) {
    expect_no_needless_arrival(traffic, link.trouble)
    if link.trouble is :nothing { expect bytes_sent == sender.stream_size() }
  }

  published_at = traffic.published_at else panic("it was published")
  Copied { packets: traffic.packets_sent, published_at }
}

// If it does, a packet is only sent again if it was lost. The time in the queue counts too.
fn patience_covers_round_trip(link: Link, setup: Setup) -> Bool {
  setup.patience >= setup.queue - 1 + 2 * link.delay
}

// The standby needed every packet that reached it, apart from chunks whose offer was lost.
fn expect_no_needless_arrival(traffic: Traffic, trouble: Trouble) {
  may_lose_offer = trouble is :fades(_) or (trouble is :loses(lost) and lost.has(0))
  expect traffic.outcomes.last() == :published
  for outcome in traffic.outcomes {
    expect outcome is :accepted | :held | :published or (outcome is :stray and may_lose_offer)
  }
}

fn dark_for_the_last(ticks: Int, period: Int) -> Link {
  darkness = Darkness { from: period - ticks, ticks }
  Link { trouble: :fades(Fades { period, packets: darkness, reports: darkness }) }
}

test "a link that loses nothing is kept full, and carries each packet once" {
  expect copy_across(Link {}) == Copied { packets: 1481, published_at: 1480 + 268 }
}

test "one lost packet costs one packet" {
  (period, packets, deadline) = each((100, 1495, 2300), (20, 1558, 2700))
  copied = copy_across(Link { trouble: :loses_every(period) })
  expect copied.packets == packets and copied.published_at < deadline
}

test "a lost offer costs a patience of packets, and a lost chunk costs one" {
  (lost, packets, published_at) = each((0, 2049, 2316), (1, 1482, 1749))
  expect copy_across(Link { trouble: :loses(Set.of([lost])) }) == Copied { packets, published_at }
}

test "packets that are a little out of order cost nothing" {
  expect copy_across(Link { trouble: :delays_every(4) }).packets == 1481
}

test "a patience of one round trip is enough, and one that's shorter wastes packets" {
  expect copy_across(Link {}, Setup { patience: 2 * 268 }).packets == 1481
  expect copy_across(Link {}, Setup { patience: 2 * 268 - 1 }).packets > 1481
}

test "the advised window keeps the link as full as any, and a smaller one only costs time" {
  (link, setup) = (Link { trouble: :loses_every(150), delay: 40 }, Setup { patience: 80 })
  window = advice.window_for(setup.patience * packet_size)
  copied = copy_across(link, Setup { ..setup, window })
  expect copied == copy_across(link, setup)

  cramped = copy_across(link, Setup { ..setup, window: window / 3 })
  expect cramped.published_at > copied.published_at
}

test "a window that grows in mid-transfer speeds up the same sender, which sends no byte twice" {
  setup = Setup { window: 65_536, new_window: NewWindow { tick: 1000, size: 16 << 20 } }
  expect copy_across(Link {}, setup).published_at < 3000
}

test "a copy gets through a link that's dark for 120 or 300 ticks in every 600" {
  expect copy_across(dark_for_the_last(120, 600)) == Copied { packets: 1953, published_at: 3825 }
  expect copy_across(dark_for_the_last(300, 600)) == Copied { packets: 2809, published_at: 3897 }
}

test "a copy gets through fades of every period from 40 to 1,500 ticks" {
  period = 20 * each(2..=75)
  (dark, deadline) = each((period / 5, 100_000), (period / 2, 300_000))
  _ = copy_across(dark_for_the_last(dark, period), Setup { deadline })
}

// The period may be many patiences, and the two directions needn't fade together, or both at all.
test "a copy gets through any regular fades that leave some time for each direction" (seed: u32) {
  var rng = random.new(seed)
  (delay, report_every) = (rng.between(1, 8), rng.between(1, 5))
  patience = 2 * delay + rng.below(12)
  period = if rng.chance(0.5) { rng.between(5, 200) } else { max(5, patience + rng.below(6)) }
  packets = Darkness { from: rng.below(period), ticks: rng.between(period / 3, period * 4 / 5) }
  reports = Darkness { from: rng.below(period), ticks: rng.between(0, period - report_every) }

  window = 2000 << rng.below(5)
  link = Link { trouble: :fades(Fades { period, packets, reports }), delay, report_every }
  _ = copy_across(link, Setup { blocks: 4, patience, window, deadline: 1_000_000 })
}

test "reports that come again, late, cost nothing" {
  copied = copy_across(Link { trouble: :repeats_reports([each(41, 1001)]) })
  expect copied == Copied { packets: 1481, published_at: 1748 }
}

test "a link that loses nothing carries each byte once, however its reports are repeated" (
  seed: u32,
) {
  var rng = random.new(seed)
  (delay, report_every) = (rng.between(1, 12), rng.between(1, 5))
  patience = 2 * delay + report_every + rng.below(5)
  repeats = List.filled_by(rng.between(1, 4), _ => rng.below(4 * patience))

  link = Link { delay, report_every }
  setup = Setup { blocks: 30, patience, window: 4000 << rng.below(6) }
  expect copy_across(Link { ..link, trouble: :repeats_reports(repeats) }, setup)
    == copy_across(link, setup)
}

test "a sender that's paced as advised sends 8 MiB once" {
  window = advice.window_for(560 * packet_size)
  setup = Setup { blocks: 2048, window, queue: advice.longest_queue, deadline: 100_000 }
  expect window == 2_352_000 and copy_across(Link {}, setup).packets == 6066
}

test "the advice costs about one copy, on any link that loses little" (seed: u32) {
  var rng = random.new(seed)
  (delay, report_every) = (rng.between(1, 30), rng.between(1, 10))
  patience = advice.patience_for(2 * delay, report_every)
  window = advice.window_for(patience * packet_size)
  setup = Setup { blocks: 100, patience, window, queue: advice.longest_queue }

  trouble: Trouble = if rng.chance(0.3) { :nothing } else { :loses_every(rng.between(50, 200)) }
  fewest = 1 + 296
  expect copy_across(Link { trouble, delay, report_every }, setup).packets < fewest * 11 / 10
}

test "a longer queue wastes packets, unless its time is added to the patience" {
  expect copy_across(Link {}, Setup { queue: 1000 }).packets > 1481
  expect copy_across(Link {}, Setup { queue: 1000, patience: 560 + 1000 }).packets == 1481
}
