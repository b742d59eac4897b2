// Times a long replication: a first copy of a sparse volume, and then a transfer for each of many
// snapshots, over a link that drops out. It ends by reading the whole standby back.
//
// Its arguments are the MiB to write at first, and the number of snapshots. The volume is 512 times
// as large as what's written, so by default it's 1 TiB, and the run needs 6 GB of memory.
import codec
import random { Rng }
import remap { Geometry, Receiver, Report, Sender, Snapshot, Volume }

const block_size = 4096
const blocks_per_mib = 256
const longest_run = 4 * blocks_per_mib
const packet_size = 1400
const snapshots_kept = 24

// A file's blocks. If all runs were laid end to end, this one would begin at position.
data Run { position: Int, start: Int, count: Int }

type Stage = writing | snapshots | comparing | sending | reading_data | reading_everything

type Load {
  volume: Volume,
  standby: Receiver,
  source: List<u8>,  // The bytes that writes are cut from.
  rng: Rng = random.new(1),
  runs: List<Run> = [],
  total_blocks: Int = 0,
  next_free: Int = 0,
  blocks_written: Int = 0,
  bytes_sent: Int = 0,
  fingerprint: u64 = 0,  // Of every packet's checksum, and so of all that was sent.
  outages: Int = 0,
  times: List<Duration> = Stage.all.map(_ => 0s),
  lap_began: MonotonicTime,
}

fn main() -> u8 {
  args = Env.args()
  mib = (args.get(0) else "2048").to_int() else 0
  snapshots = (args.get(1) else "200").to_int() else -1
  if not 64 <= mib <= 100_000 or not 0 <= snapshots <= mib {
    Log.line("usage: load [MIB [SNAPSHOTS]], with at least 64 MiB, and a MiB for each snapshot")
    return 2
  }

  var load = Load.new(Geometry { block_size, block_count: 512 * mib * blocks_per_mib })
  load.append(mib * blocks_per_mib)
  load.replicate()
  for day in 1..=snapshots {
    load.work()
    if day % 20 == 0 { load.defragment() }
    load.replicate()
  }

  load.check_data()
  load.read_everything()
  load.print_results()
  0
}

fn Load.new(geometry: Geometry) -> Load {
  var rng = random.new(2)
  Load {
    volume: Volume.new("archive", geometry),
    standby: Receiver.new("archive", geometry),
    source: rng.bytes(longest_run * block_size),
    lap_began: Clock.monotonic(),
  }
}

// Charges the time since the last call to a stage.
fn Load.lap(edit self, stage: Stage) {
  now = Clock.monotonic()
  @times[Int(stage)] += now - @lap_began
  @lap_began = now
}

// Returns a length from 1 to 2^max_bits, where each order of magnitude is as likely as another.
fn Load.pick_length(edit self, max_bits: Int) -> Int {
  scale = 1 << @rng.below(max_bits)
  @rng.between(scale, 2 * scale)
}

// Returns the address of a block of data, from the first so many, and the blocks left in its run.
fn Load.pick_block(edit self, among: Int) -> (Int, Int) {
  position = @rng.below(among)
  run = @runs[@runs.partition_point(each => each.position <= position) - 1]
  (run.start + position - run.position, run.position + run.count - position)
}

// Finds unused addresses, a gap after the last ones that it gave out.
fn Load.allocate(edit self, count: Int, max_gap: Int) -> Int {
  start = @next_free + @rng.between(0, max_gap)
  @next_free = start + count
  start
}

// Writes blocks that have never been seen before.
fn Load.write(edit self, start: Int, count: Int) {
  for index in 0..count {
    @source.store_le64(index * block_size, u64(@blocks_written + index))
  }

  @blocks_written += count
  @volume.write(start, @source[..count * block_size])
}

fn Load.append(edit self, blocks: Int) {
  goal = @total_blocks + blocks
  while @total_blocks < goal {
    count = min(@pick_length(10), goal - @total_blocks)
    start = @allocate(count, max_gap: 8192)
    @write(start, count)
    @runs.push(Run { position: @total_blocks, start, count })
    @total_blocks += count
  }
}

fn Load.move_run(edit self, index: Int, max_gap: Int) {
  run = @runs[index]
  start = @allocate(run.count, max_gap)
  @volume.move(run.start, start, run.count)
  @runs[index].start = start
}

// The edits between two snapshots.
fn Load.work(edit self) {
  for _ in 0..2000 {
    is_hot = @rng.chance(0.8)
    (start, room) = @pick_block(if is_hot { @total_blocks / 10 } else { @total_blocks })
    @write(start, min(@rng.between(1, 4), room))
  }

  @append(3 * blocks_per_mib)
  for _ in 0..36 {
    (start, room) = @pick_block(@total_blocks)
    @volume.punch(start, min(@pick_length(7), room))
    @move_run(@rng.below(@runs.size), max_gap: 8192)
  }
}

// Packs a quarter of the runs together.
fn Load.defragment(edit self) {
  for index in @rng.below(4)..@runs.size by 4 { @move_run(index, max_gap: 0) }
}

fn Load.replicate(edit self) {
  @lap(:writing)
  target = @volume.take_snapshot()
  kept = @volume.snapshots()
  if kept.size > snapshots_kept { @volume.drop_snapshot(kept[0]) }
  @lap(:snapshots)

  var sender = @new_sender(target)
  while not sender.is_finished() {
    is_cut_off = @send_until_outage(edit sender)
    if is_cut_off and @rng.chance(0.1) {
      sender = @new_sender(target)
    } else {
      sender.resume(@report())
    }
  }
}

fn Load.new_sender(edit self, target: Snapshot) -> Sender {
  sender = Sender.new(@volume, target, @report())
  @lap(:comparing)
  sender
}

fn Load.report(self) -> Report {
  Report.decode(@standby.report().encode()) else panic("reports aren't damaged here")
}

// Returns false if the packets ran out first. An outage loses the packets that are in flight.
fn Load.send_until_outage(edit self, edit sender: Sender) -> Bool {
  delivered = @rng.between(1, 10_000)
  var sent = 0
  while sent < delivered + 16 and sender.next_packet(@volume, packet_size) is some(packet) {
    if sent < delivered { _ = @standby.receive(packet) }
    @bytes_sent += packet.size
    @fingerprint = @fingerprint *% 31 +% u64(packet.load_le32(packet.size - 4))
    sent += 1
  }

  @outages += Int(sent > delivered)
  @lap(:sending)
  sent > delivered
}

fn Load.check_data(edit self) {
  var expected = List.filled(longest_run * block_size, u8(0)), found = copy expected
  for run in @runs {
    size = run.count * block_size
    @volume.read(run.start, edit expected[..size])
    @standby.read(run.start, edit found[..size])
    if found[..size] != expected[..size] { panic("the standby's bytes differ") }
  }

  @lap(:reading_data)
}

// Nearly all of this is holes.
fn Load.read_everything(edit self) {
  var buffer = List.filled(blocks_per_mib * block_size, u8(0)), blocks_found = 0
  for start in 0..@standby.geometry().block_count by blocks_per_mib {
    @standby.read(start, edit buffer)
    for index in 0..blocks_per_mib {
      blocks_found += Int(buffer.load_le64(index * block_size + 8) != 0)
    }
  }

  if blocks_found != @standby.blocks_in_use() { panic("the standby's blocks don't add up") }
  @lap(:reading_everything)
}

// The answers go to standard output and the times to the log, so that two builds can be compared.
fn Load.print_results(self) {
  Console.print("generation {@standby.exposed.generation}: {codec.hex(@standby.exposed.digest)}")
  Console.print("sent {@bytes_sent.with_commas()} bytes, through {@outages} outages")
  Console.print("fingerprint of the packets: {@fingerprint}")
  Console.print("blocks in use: {@volume.blocks_in_use()} and {@standby.blocks_in_use()}")
  for stage in Stage.all { Log.line("{stage}: {@times[Int(stage)].ms()} ms") }
}
