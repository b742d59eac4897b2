// The plainest way to work out a digest, a comparison and a transfer's packets, from a list of all
// of a volume's blocks. The package has to give the same answers, byte for byte.
import crc
import cursor
import leb128
import random { Rng }
import remap { Action, Change, Geometry, Receiver, Sender, Snapshot, Volume }
import sha256
import ./model { Edits, Model, apply, shape }

type Blocks = List<List<u8>>

fn is_hole(block: [u8]) -> Bool { block.all(byte => byte == 0) }

// Returns none if the span blocks at the start of blocks are all holes.
fn tree_digest(blocks: [List<u8>], span: Int) -> [u8; 32]? {
  if span == 1 {
    return if is_hole(blocks[0]) { none } else { sha256.sha256(blocks[0]) }
  }

  var message = List<u8>()
  for slot, part in blocks.chunks(span / 32).list() {
    digest = tree_digest(part, span / 32) else continue
    message.push(u8(slot))
    message.extend(digest)
  }

  if message.is_empty() { none } else { sha256.sha256(message) }
}

fn plain_snapshot(blocks: Blocks, generation: Size) -> Snapshot {
  var span = 32, description = List<u8>()
  while span < blocks.size { span *= 32 }
  cursor.put_length_prefixed(edit description, "land")
  description.put_le64(u64(blocks[0].size))
  description.put_le64(u64(blocks.size))
  description.extend(tree_digest(blocks, span) else [u8(0); 32])
  Snapshot { generation, digest: sha256.sha256(description) }
}

// What a run's action amounts to for the block at this offset in it.
fn action_at(action: Action, offset: Int) -> Action {
  match action {
    :move(source) => :move(source + offset)
    :repeat(source) => :repeat(source + offset)
    :write | :hole => action
  }
}

fn plain_changes(before: Blocks, after: Blocks) -> List<Change> {
  changed = List.filled_by(before.size, at => Int(at)).filter(at => before[at] != after[at])
  var references = Map<List<u8>, Action>(), changes = List<Change>()
  for at in changed { _ = references.get_or_insert(before[at], :move(at)) }
  for at in changed {
    action = if is_hole(after[at]) { Action.hole } else { references.get(after[at]) else :write }
    if action is :write { references[after[at]] = :repeat(at) }
    if edit changes.last() is some(run)
        and run.start + run.count == at
        and action_at(run.action, run.count) == action {
      run.count += 1
    } else {
      changes.push(Change { start: at, count: 1, action })
    }
  }

  changes
}

fn plain_stream(changes: [Change], after: Blocks) -> List<u8> {
  var stream = List<u8>(), end = 0
  for change in changes {
    stream.push("{change.action}"[0])
    leb128.put(edit stream, u64(change.start - end))
    leb128.put(edit stream, u64(change.count))
    end = change.start + change.count
    if change.action is :move(source) | :repeat(source) { leb128.put(edit stream, u64(source)) }
    if change.action is :write { stream.extend(after[change.start..end].flatten()) }
  }

  stream
}

fn with_checksum(body: [u8]) -> List<u8> { concat([body, crc.crc32c(0, body).le_bytes()]) }

fn plain_offer(base: Snapshot, target: Snapshot, size: Size) -> List<u8> {
  var body: List<u8> = ['O']
  for snapshot in [base, target] {
    leb128.put(edit body, u64(snapshot.generation))
    body.extend(snapshot.digest)
  }

  leb128.put(edit body, u64(size))
  with_checksum(body)
}

fn plain_chunk(offer: [u8], stream: [u8], offset: Size, max_size: Int) -> List<u8> {
  var body = concat(["C", sha256.sha256(offer)[..8]])
  leb128.put(edit body, u64(offset))
  body.extend(stream[offset..].first_items(max_size - body.size - 4))
  with_checksum(body)
}

// Takes a snapshot of a volume that holds after, and sends it to a standby that exposes before.
// Now and then the packets change their size, some are lost, or a new sender takes over.
fn expect_plain_transfer(
  edit volume: Volume,
  edit standby: Receiver,
  before: Blocks,
  after: Blocks,
  edit rng: Rng,
) {
  (base, target) = (standby.exposed, volume.take_snapshot())
  changes = plain_changes(before, after)
  expect target == plain_snapshot(after, target.generation)
  expect volume.compare(base, target).changes == changes

  stream = plain_stream(changes, after)
  offer = plain_offer(base, target, stream.size)
  var sender = Sender.new(volume, target, standby.report()), max_size = 96 + rng.below(1400)
  expect sender.next_packet(volume, max_size) == offer
  _ = standby.receive(offer)
  while standby.report().building is some(progress) {
    if rng.chance(0.02) { max_size = 96 + rng.below(1 << rng.below(16)) }
    if rng.chance(0.02) {
      for _ in 0..rng.below(20) { _ = sender.next_packet(volume, max_size) }
      if rng.chance(0.2) { sender = Sender.new(volume, target, standby.report()) }
      sender.resume(standby.report())
    }

    packet = plain_chunk(offer, stream, progress.bytes_received, max_size)
    expect sender.next_packet(volume, max_size) == packet
    expect standby.receive(packet) is :accepted | :published
  }

  expected = after.flatten()
  var found = List.filled(expected.size, u8(0xee))
  standby.read(0, edit found)
  expect standby.exposed == target and found == expected
}

fn Model.split(self) -> Blocks { @blocks.map(value => model.bytes_of([value])) }

test "generated edits give the plain digests, changes and packets" (
  first: Edits,
  second: Edits,
  seed: u32,
) {
  var volume = Volume.new("land", shape), standby = Receiver.new("land", shape)
  var live = Model {}, rng = random.new(seed)
  for edits in [first, second] {
    before = live.split()
    apply(edits, edit volume, edit live)
    expect_plain_transfer(edit volume, edit standby, before, live.split(), edit rng)
  }
}

// Makes the same edit to a volume and to the list of its blocks.
fn edit_at_random(edit volume: Volume, edit blocks: Blocks, edit rng: Rng) {
  size = blocks[0].size
  count = 1 + rng.below(1 << rng.below(9))
  (from, to) = (rng.between(0, blocks.size - count), rng.between(0, blocks.size - count))
  (source, zeros) = (copy blocks[from..from + count], List.filled(size, u8(0)))
  var placed = copy source
  match rng.below(6) {
    0 => {
      volume.punch(to, count)
      placed.fill(zeros)
    }
    1 => {
      volume.move(from, to, count)
      blocks[from..from + count].fill(zeros)
    }
    2 => volume.write(to, source.flatten())
    else => {
      placed = source.map(_ => rng.bytes(size))
      volume.write(to, placed.flatten())
    }
  }

  for offset, block in placed { blocks[to + offset] = block }
}

test "so does a history of larger edits, at each size of block that pads differently" {
  geometry = Geometry { block_size: each(1, 55, 56, 64, 119, 512), block_count: 1100 }
  var volume = Volume.new("land", geometry), standby = Receiver.new("land", geometry)
  var blocks = List.filled(1100, List.filled(geometry.block_size, u8(0)))
  var rng = random.new(geometry.block_size)
  for _ in 0..5 {
    before = copy blocks
    for _ in 0..20 {
      edit_at_random(edit volume, edit blocks, edit rng)

      // The standby skips these snapshots.
      if rng.chance(0.03) { _ = volume.take_snapshot() }
    }

    base = standby.exposed
    expect_plain_transfer(edit volume, edit standby, before, blocks, edit rng)
    if base.generation > 0 { volume.drop_snapshot(base) }
  }
}
