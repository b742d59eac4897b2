// Times each stage on a large volume, and checks the standby's bytes after each transfer.
// Its argument is the number of MiB to write, and it needs a little over twice that much memory.
import random { Rng }
import remap { Geometry, Receiver, Sender, Snapshot, Volume }

const block_size = 4096
const blocks_per_mib = 256
const geometry = Geometry { block_size, block_count: 1 << 28 }

type Bench {
  blocks: Int,
  rng: Rng = random.new(1),
  volume: Volume = Volume.new("archive", geometry),
  standby: Receiver = Receiver.new("archive", geometry),
}

fn main() -> u8 {
  mib = (Env.args().first() else "1024").to_int() else 0
  if not 1 <= mib <= 100_000 {
    Log.line("usage: bench [MIB]")
    return 2
  }

  var bench = Bench { blocks: mib * blocks_per_mib }
  bench.fill()
  bench.replicate("first copy")

  bench.overwrite(1)
  bench.replicate("1 write")
  bench.overwrite(10_000)
  bench.replicate("10,000 scattered writes")

  bench.volume.move(0, 7, bench.blocks - 7)
  bench.replicate("everything shifted")
  bench.shuffle()
  bench.replicate("everything shuffled")
  bench.volume.punch(0, bench.blocks)
  bench.replicate("everything punched")
  0
}

fn Bench.fill(edit self) {
  var bytes = @rng.bytes(blocks_per_mib * block_size)
  began = Clock.monotonic()
  for start in 0..@blocks by blocks_per_mib {
    for index in 0..blocks_per_mib { bytes.store_le64(index * block_size, u64(start)) }
    @volume.write(start, bytes)
  }

  Console.print("wrote {@blocks.with_commas()} blocks in {Clock.monotonic() - began}")
}

fn Bench.overwrite(edit self, count: Int) {
  for _ in 0..count { @volume.write(@rng.below(@blocks), @rng.bytes(block_size)) }
}

fn Bench.shuffle(edit self) {
  spare = @blocks
  for one in 0..@blocks {
    other = @rng.below(@blocks)
    @volume.move(one, spare, 1)
    @volume.move(other, one, 1)
    @volume.move(spare, other, 1)
  }
}

fn Bench.replicate(edit self, label: Str) {
  base = @standby.exposed
  began = Clock.monotonic()
  target = @volume.take_snapshot()
  taken = Clock.monotonic()
  var sender = Sender.new(@volume, target, @standby.report()), bytes_sent = 0
  compared = Clock.monotonic()
  while sender.next_packet(@volume, 1400) is some(packet) {
    _ = @standby.receive(packet)
    bytes_sent += packet.size
  }

  sent = Clock.monotonic()
  opened = @volume.compare(base, target).branches_opened
  Console.print("{label}: {opened.with_commas()} branches, {bytes_sent.with_commas()} bytes")
  Console.print("  snapshot {taken - began}, compare {compared - taken}, send {sent - compared}")
  @check_standby(target)
  @volume.drop_snapshot(base)
}

fn Bench.check_standby(self, target: Snapshot) {
  var expected = List.filled(blocks_per_mib * block_size, u8(0)), found = copy expected
  for start in 0..@blocks by blocks_per_mib {
    @volume.read_snapshot(target, start, edit expected)
    @standby.read(start, edit found)
    if found != expected { panic("the standby's bytes differ") }
  }
}
