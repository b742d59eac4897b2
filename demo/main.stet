// Keeps a standby copy of a land registry across a link that drops out every so often.
import random { Rng }
import remap { Geometry, Receiver, Report, Sender, Snapshot, Volume }

const geometry = Geometry { block_size: 4096, block_count: 1 << 28 }  // 1 TiB
const packet_size = 1200

fn main() {
  var rng = random.new(2027)
  var registry = Volume.new("land-registry", geometry)
  var standby = Receiver.new("land-registry", geometry)

  registry.write(0, rng.bytes(1000 * geometry.block_size))
  monday = registry.take_snapshot()
  replicate("Monday", registry, monday, edit standby, edit rng)

  registry.write(17, rng.bytes(2 * geometry.block_size))
  registry.punch(100, 50)
  registry.move(from: 500, to: 90_000_000, count: 500)
  tuesday = registry.take_snapshot()
  replicate("Tuesday", registry, tuesday, edit standby, edit rng)

  // The next transfer will start from Tuesday, so Monday isn't needed any more.
  registry.drop_snapshot(monday)
}

fn replicate(day: Str, volume: Volume, target: Snapshot, edit standby: Receiver, edit rng: Rng) {
  comparison = volume.compare(standby.exposed, target)
  Console.print("{day}: opened {comparison.branches_opened} branches")
  for change in comparison.changes {
    Console.print("  {change.count} blocks at {change.start}: {change.action}")
  }

  var sender = Sender.new(volume, target, standby.report()), bytes_sent = 0, outages = 0
  while not sender.is_finished() {
    while sender.next_packet(volume, packet_size) is some(packet) {
      bytes_sent += packet.size
      if rng.chance(0.01) {
        outages += 1
        break
      }

      _ = standby.receive(packet)
    }

    // The report crosses the link too. If it's damaged, the next round asks again.
    if Report.decode(standby.report().encode()) is some(report) { sender.resume(report) }
  }

  Console.print("  sent {bytes_sent.with_commas()} bytes, through {outages} outages")
  Console.print("  the standby exposes generation {standby.exposed.generation}")
}
