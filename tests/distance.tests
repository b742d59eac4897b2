// A narrow link to a distant standby. It carries one packet a tick, and many are on their way at
// once, so every report is out of date when it arrives.
import random
import remap { Geometry, Receiver, Report, Sender, Volume }
import ./advice

const shape = Geometry { block_size: 64, block_count: 200 }
const packet_size = 96

type Ticks = Int where 1 <= it <= 25
data Link { delay: Ticks, report_every: Ticks, lost: Set<u8> = Set() }  // Lost packets, by number.

fn Link.round_trip(self) -> Int { 2 * @delay + @report_every }

// Copies a full volume across the link, and returns how many packets that took.
fn packets_to_copy(link: Link) -> Int {
  var volume = Volume.new("land", shape), standby = Receiver.new("land", shape), rng = random.new(1)
  volume.write(0, rng.bytes(shape.block_size * shape.block_count))
  target = volume.take_snapshot()

  var latest = standby.report(), stalled_since = 0, sent = 0
  var sender = Sender.new(volume, target, latest)
  var packets = Map<Int, List<u8>>(), reports = Map<Int, Report>()  // By the tick that they arrive.
  for tick in 0..100_000 {
    if sender.next_packet(volume, packet_size) is some(packet) {
      is_lost = u8.of(sent) is some(number) and link.lost.has(number)
      if not is_lost { packets[tick + link.delay] = packet }
      sent += 1
    }

    if packets.swap_remove(tick) is some(packet) {
      _ = standby.receive(packet) catch reason { expect reason is :wrong_base }
    }

    if tick % link.report_every == 0 { reports[tick + link.delay] = standby.report() }
    report = reports.swap_remove(tick) else continue
    if report != latest { (latest, stalled_since) = (report, tick) }
    if not advice.should_resume(tick - stalled_since, link.round_trip()) { continue }

    sender.resume(report)
    stalled_since = tick
    if sender.is_finished() { return sent }
  }

  panic("the transfer never finished")
}

// The offer, and 12,804 bytes in chunks of 81 or 82.
const fewest_packets = 1 + 159

test "a link that loses nothing carries each packet once" {
  expect packets_to_copy(Link { delay: 10, report_every: 1 }) == fewest_packets
}

test "at any distance, only a lost packet costs more, and only a few round trips" (link: Link) {
  expect packets_to_copy(link) <= fewest_packets + link.lost.size * 3 * link.round_trip()
}
