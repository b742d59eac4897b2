// A sender without a patience copies a volume across a link with a long round trip. Its caller
// resumes it as docs/real-link.md advises.
import random
import remap { Geometry, Receiver, Sender, Volume }
import ./advice
import ./traffic { Link, Traffic }

const shape = Geometry { block_size: 64, block_count: 200 }
const packet_size = 96

fn round_trip(link: Link) -> Int { 2 * link.delay + link.report_every }

// Copies a full volume across the link, and returns how many packets that took.
fn packets_to_copy(link: Link) -> Int {
  var volume = Volume.new("land", shape), standby = Receiver.new("land", shape), rng = random.new(1)
  volume.write(0, rng.bytes(shape.block_size * shape.block_count))
  target = volume.take_snapshot()

  var latest = standby.report(), stalled_since = 0, traffic = Traffic.new(link)
  var sender = Sender.new(volume, target, latest)
  for tick in 0..100_000 {
    for report in traffic.advance(edit standby) {
      if report != latest { (latest, stalled_since) = (report, tick) }
      if advice.should_resume(tick - stalled_since, round_trip(link)) {
        sender.resume(report)
        stalled_since = tick
      }
    }

    if sender.is_finished() { break }
    if sender.next_packet(volume, packet_size) is some(packet) { traffic.send(packet) }
  }

  expect sender.is_finished() and traffic.refusals.all(reason => reason is :wrong_base)
  traffic.packets_sent
}

// The offer, and 12,804 bytes in chunks of 81 or 82.
const fewest_packets = 1 + 159

test "a link that loses nothing carries each packet once" {
  expect packets_to_copy(Link { delay: 10, report_every: 1 }) == fewest_packets
}

type Ticks = Int where 1 <= it <= 25

test "at any distance, only a lost packet costs more, and only a few round trips" (
  delay: Ticks,
  report_every: Ticks,
  lost: Set<u8>,
) {
  link = Link { trouble: :loses(Set.of(lost.map(number => Int(number)))), delay, report_every }
  expect packets_to_copy(link) <= fewest_packets + lost.size * 3 * round_trip(link)
}
