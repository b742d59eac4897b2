// Several senders share a link that loses, repeats, reorders and damages packets in both
// directions. The standby's window changes as they go.
import random { Rng }
import remap { Receiver, Report, Snapshot, UnknownSnapshot, Volume }
import ./advice
import ./model { Edits, Model, apply, new_buffer, shape }
import ./senders { AnySender, Kind }

// unfinished is what the standby was building when the sender was made, if that's to be finished.
data Transfer { target: Snapshot, unfinished: Snapshot?, sender: AnySender }

type World {
  rng: Rng,
  volume: Volume = Volume.new("land", shape),
  standby: Receiver,
  now: Int = 0,
  live: Model = Model {},
  history: List<Model> = [Model {}],  // One for each generation.
  transfers: List<Transfer> = [],
  packets: List<List<u8>> = [],  // On their way to the standby.
  reports: List<List<u8>> = [],  // On their way back.
}

fn World.new(seed: u32) -> World {
  var rng = random.new(seed)
  World { standby: Receiver.new("land", shape, window: any_window(edit rng)), rng }
}

fn any_window(edit rng: Rng) -> Int { 64 << rng.below(8) }

// Returns what the link delivers next, if anything.
fn arrival(edit in_flight: List<List<u8>>, edit rng: Rng) -> List<u8>? {
  if in_flight.is_empty() { return none }
  index = if rng.chance(0.2) { rng.below(in_flight.size) } else { 0 }
  var packet = if rng.chance(0.1) { copy in_flight[index] } else { in_flight.remove(index) }
  match rng.below(20) {
    0 | 1 => return none
    2 => packet.truncate(rng.below(packet.size))
    3 => packet[rng.below(packet.size)] ^= u8(1 << rng.below(8))
    else => {}
  }

  packet
}

fn World.take_snapshot(edit self, edits: Edits) -> Snapshot {
  apply(edits, edit @volume, edit @live)
  @history.push(@live)
  @volume.take_snapshot()
}

// Earlier senders aren't told, and carry on.
fn World.start_sender(edit self, target: Snapshot) {
  report = @standby.report()
  is_straight = @rng.chance(0.3)
  kind: Kind = if @rng.chance(0.5) { :timed } else { :untimed }
  sender = AnySender.new(kind, @volume, target, report, patience: @rng.below(60), is_straight)
  unfinished = if is_straight { none } else { report.building?.target }
  @transfers.push(Transfer { target, unfinished, sender })
}

// Drops all the other snapshots that may be dropped. Their senders stop, but their packets don't.
fn World.drop_all_but(edit self, wanted: Snapshot) {
  for snapshot in @volume.snapshots() {
    if snapshot == wanted or not advice.may_drop(snapshot, @standby.report()) { continue }
    @volume.drop_snapshot(snapshot)
    @transfers.retain(transfer => transfer.target != snapshot)
  }
}

fn World.send(edit self) {
  index = if @rng.chance(0.3) { @rng.below(@transfers.size) } else { @transfers.size - 1 }
  max_size = 96 + @rng.below(40)
  next = @transfers[index].sender.next_packet(
    @volume, max_size, @now,
  ) catch UnknownSnapshot(dropped) {
    // It was still finishing a snapshot that another sender has since taken the standby past.
    expect @transfers[index].unfinished?.generation == dropped.generation
    expect dropped.generation < @standby.exposed.generation
    return
  }

  if next is some(packet) { @packets.push(packet) }
}

fn World.receive(edit self) {
  packet = arrival(edit @packets, edit @rng) else return
  before = @standby.report()
  outcome = @standby.receive(packet) catch reason {
    // An honest sender's stream is only ever refused for being out of date.
    expect reason is :wrong_base | :busy and @standby.report() == before
    return
  }

  match outcome {
    :published => expect @standby.exposed.generation > before.exposed.generation
    :accepted | :held => expect @standby.exposed == before.exposed
    :duplicate | :early | :stray | :damaged => expect @standby.report() == before
  }

  if outcome is :published | :accepted { @expect_complete_snapshot() }
  expect_nothing_lost(before, @standby.report())
}

// While a transfer lasts, a range is only ever joined to others or counted as received.
fn expect_nothing_lost(before: Report, after: Report) {
  now = after.building else return
  expect now.held.all(range => range.end <= now.bytes_received + after.window)

  was = before.building else return
  if was.target != now.target { return }
  for range in was.held {
    expect range.end <= now.bytes_received
      or now.held.any(joined => joined.start <= range.start and range.end <= joined.end)
  }
}

fn World.answer(edit self) {
  @reports.push(@standby.report().encode())
  packet = arrival(edit @reports, edit @rng) else return
  report = Report.decode(packet) else return
  for edit transfer in @transfers {
    was_finished = transfer.sender.is_finished()
    transfer.sender.take_report(report, @now) catch reason { expect reason is :wrong_base | :busy }
    expect transfer.sender.is_finished() == (was_finished or report.exposed == transfer.target)
  }
}

fn World.change_window(edit self) {
  (before, wanted) = (@standby.report(), any_window(edit @rng))
  window = @standby.set_window(wanted)
  expect window >= wanted and @standby.report() == Report { ..before, window }
  expect_nothing_lost(before, @standby.report())
}

fn World.step(edit self) {
  @now += 1
  if @rng.chance(0.02) { @change_window() }
  match @rng.below(8) {
    0..=2 => @send()
    3..=6 => @receive()
    else => @answer()
  }
}

fn World.expect_complete_snapshot(self) {
  var buffer = new_buffer()
  @standby.read(0, edit buffer)
  expect buffer == @history[@standby.exposed.generation].bytes()
}

// Steps until the standby exposes target. A sender whose base was overtaken has to be replaced.
fn World.catch_up(edit self, target: Snapshot) {
  for round in 0..20_000 {
    if @standby.exposed == target { return }
    if round % 200 == 0 { @start_sender(target) }
    @step()
  }

  panic("the standby never caught up")
}

data Round { edits: Edits, steps: u8, restarts: Bool, drops: Bool }
type Rounds = List<Round> where it.size <= 6

test "the standby always has a whole snapshot, and catches up in the end" (
  rounds: Rounds,
  seed: u32,
) {
  var world = World.new(seed)
  for round in rounds {
    target = world.take_snapshot(round.edits)
    world.start_sender(target)
    if round.drops { world.drop_all_but(target) }
    for step in 0..Int(round.steps) {
      if round.restarts and step == round.steps / 2 { world.start_sender(target) }
      world.step()
    }
  }

  last = world.take_snapshot([])
  world.catch_up(last)
  world.expect_complete_snapshot()

  // Nothing is left of the earlier snapshots or of the abandoned transfers.
  world.volume.punch(0, shape.block_count)
  world.live = Model {}
  world.catch_up(world.take_snapshot([]))
  expect world.standby.blocks_in_use() == 0
}

test "a long stream gets through while the volume keeps changing" {
  var world = World.new(u32(each(0..8)))
  for _ in 0..5 {
    start = world.rng.below(600)
    blocks = world.rng.bytes(500)
    world.volume.write(start, model.bytes_of(blocks))
    world.live.blocks[start..start + 500].copy_from(blocks)
    world.start_sender(world.take_snapshot([]))
    for _ in 0..world.rng.below(600) { world.step() }
  }

  world.catch_up(world.take_snapshot([]))
  world.expect_complete_snapshot()
}
