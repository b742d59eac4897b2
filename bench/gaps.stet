// Times a standby that takes a stream's chunks in order, and in an order that has it hold all but
// one. It also times a whole copy by each kind of sender. Each time is the best of several.
//
// Its arguments are the number of blocks, and the window in MiB, which has to hold them all.
import random
import remap { Geometry, Receiver, Sender, Snapshot, TimedSender, Volume }

const block_size = 4096
const geometry = Geometry { block_size, block_count: 1 << 20 }
const packet_size = 1400

// In packets, as on a satellite link.
const report_every = 20
const patience = 560

type Trial = in_order | out_of_order | untimed_copy | timed_copy
type Bench { volume: Volume, target: Snapshot, packets: List<List<u8>> }

fn main() -> u8 {
  args = Env.args()
  blocks = (args.get(0) else "16000").to_int() else 0
  mib = (args.get(1) else "64").to_int() else 0
  if not 1 <= blocks <= geometry.block_count or not blocks / 256 < mib <= 100_000 {
    Log.line("usage: gaps [BLOCKS [MIB]], with a window that's larger than the blocks")
    return 2
  }

  bench = Bench.new(blocks)
  var best = Trial.all.map(_ => 24h)
  for _ in 0..7 {
    for trial in Trial.all {
      var standby = Receiver.new("archive", geometry, window: mib << 20)
      began = Clock.monotonic()
      bench.run(trial, edit standby)
      best[Int(trial)] = min(best[Int(trial)], Clock.monotonic() - began)
      bench.check(standby, blocks)
    }
  }

  for trial in Trial.all { Console.print("{trial} {best[Int(trial)].micros()} µs") }
  0
}

fn Bench.new(blocks: Int) -> Bench {
  var volume = Volume.new("archive", geometry), rng = random.new(1), packets = List<List<u8>>()
  for address in 0..blocks { volume.write(address, rng.bytes(block_size)) }
  target = volume.take_snapshot()
  var sender = Sender.new(volume, target, Receiver.new("archive", geometry).report())
  while sender.next_packet(volume, packet_size) is some(packet) { packets.push(packet) }
  Bench { volume, target, packets }
}

fn Bench.run(self, trial: Trial, edit standby: Receiver) {
  match trial {
    :in_order => for packet in @packets { _ = standby.receive(packet) }
    :out_of_order => @deliver_out_of_order(edit standby)
    :untimed_copy => {
      var sender = Sender.new(@volume, @target, standby.report())
      while sender.next_packet(@volume, packet_size) is some(packet) { _ = standby.receive(packet) }
    }
    :timed_copy => {
      var sender = TimedSender.new(@volume, @target, standby.report(), patience), now = 0
      while sender.next_packet(@volume, packet_size, now) is some(packet) {
        _ = standby.receive(packet)
        now += 1
        if now % report_every == 0 { sender.take_report(standby.report(), now) }
      }
    }
  }
}

// The offer, the even chunks from first to last, and then the odd ones from last to first.
fn Bench.deliver_out_of_order(self, edit standby: Receiver) {
  _ = standby.receive(@packets[0])
  for number in 2..@packets.size by 2 { @deliver_early(number, edit standby) }
  for half in reverse 1..@packets.size / 2 { @deliver_early(2 * half + 1, edit standby) }
  if standby.receive(@packets[1]) is not :published { panic("the first chunk didn't publish") }
}

fn Bench.deliver_early(self, number: Int, edit standby: Receiver) {
  if standby.receive(@packets[number]) is not :held { panic("chunk {number} wasn't held") }
}

fn Bench.check(self, standby: Receiver, blocks: Int) {
  var expected = List.filled(block_size, u8(0)), found = copy expected
  for address in 0..blocks {
    @volume.read_snapshot(@target, address, edit expected)
    standby.read(address, edit found)
    if found != expected { panic("the standby's bytes differ") }
  }
}
