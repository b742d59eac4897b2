// The standby copy. It exposes one complete snapshot, and switches to the next in a single step
// once all of it has arrived and its digest is right.
part receiver/rules

import ./draft { Draft, InvalidStream }
import ./geometry { Geometry, RangeError }
import ./held { Held }
import ./image { Image }
import ./packets { Chunk, Offer, Report, Window }
import ./progress { Progress }
import ./refusal { Refusal }
import ./snapshot { Snapshot }
import ./tree { Forest, Link, hole }

pub type Receiver {
  pub readonly name: Text,
  pub readonly exposed: Snapshot,
  pub readonly window: Window,
  forest: Forest,
  root: Link = hole,
  transfer: Transfer? = none,
}
  // Whatever is being built rests on the exposed snapshot, and is newer than it.
  claim if @transfer is some(transfer) {
    transfer.offer.base == @exposed and transfer.offer.target.generation > @exposed.generation
  }

  // Whatever is held lies after the first missing byte, inside both the stream and the window.
  claim if @transfer is some(transfer) {
    every offset: Int {
      if transfer.has_held(offset) { transfer.may_hold(offset, @window) }
    }
  }

  // The exposed snapshot's digest is that of the bytes that are there now.
  claim tree.is_named(@image(), @forest.height, @exposed, @name, @forest.geometry)

  // The exposed tree is the only one that's kept, and only a draft is ever edited.
  claim @forest.earlier.size == 2 and @root == @forest.root_of(@forest.earlier[1])
  claim if @transfer is some(transfer) {
    @forest.is_between_edits(transfer.draft.tree)
  } else {
    @forest.working == @forest.earlier[1] and @forest.unplaced == []
  }

  // Those bytes stay as they are until the next snapshot is published.
  claim every pub method {
    @image() == (old self).image() or @exposed.generation > old @exposed.generation
  }

  // The window stays until it's set again, whatever becomes of a transfer.
  claim every pub method except [set_window] { @window == old @window }

internal spec fn Receiver.image(self) -> Image { @forest.tree_at(1) }

type Transfer { offer: Offer, tag: u64, draft: Draft, held: Held = Held.new() }

// What became of a packet. The last four are what an unreliable link brings, and change nothing.
pub type Outcome =
  | accepted
  | published  // It completed the stream, and the new snapshot is now exposed.
  | held       // An earlier part of the stream is missing, and this one is kept until that comes.
  | duplicate
  | early  // An earlier part is missing, and this one ends past the window or the stream.
  | stray  // It belongs to no stream that's under way.
  | damaged

// Returns a receiver that exposes the blank snapshot of the volume with this name and geometry.
pub fn Receiver.new(
  name: Str,
  geometry: Geometry,
  window: Window = packets.default_window,
) -> Receiver {
  var forest = Forest.new(geometry)
  forest.keep()
  Receiver { name, exposed: Snapshot.blank(name, geometry), window, forest }
}

pub fn Receiver.geometry(self) -> Geometry { @forest.geometry }

// How many blocks the exposed snapshot and the unfinished one occupy together.
pub fn Receiver.blocks_in_use(self) -> Int { @forest.blocks.blocks_in_use() }

// Fills a buffer of whole blocks from the exposed snapshot, beginning at block number start.
pub fn Receiver.read(self, start: Int, edit buffer: [u8]) fails RangeError {
  spec size = @geometry().block_size

  claim succeeds == (@geometry().blocks_covered(start, buffer.size) succeeds)
  claim if succeeds { buffer == @image().bytes(start, buffer.size / size, size) }

  @forest.read(@root, start, edit buffer, proof_only(1))
}

pub fn Receiver.report(self) -> Report {
  claim result.exposed == @exposed and result.building?.target == @transfer?.offer.target
  claim result.building?.bytes_received == @transfer?.draft.bytes_received
  claim result.window == @window
  claim if result.building is some(progress) and @transfer is some(transfer) {
    not progress.is_cut_short and every offset: Int {
      transfer.has_held(offset) == any range in progress.held { range.has(offset) }
    }
  }

  building = @transfer.map(transfer => {
    Progress {
      target: transfer.offer.target,
      bytes_received: transfer.draft.bytes_received,
      held: transfer.held.offsets.list(),
    }
  })

  Report { exposed: @exposed, building, window: @window }
}

// Takes one packet from the link. A failure leaves the exposed snapshot as it was. After :invalid
// or :wrong_digest the unfinished snapshot is gone, and its stream has to start over.
pub fn Receiver.receive(edit self, packet: [u8]) -> Outcome fails Refusal {
  spec arrived = packets.decode(packet)
  spec before = old self

  claim (fails :wrong_base) == (arrived is some(:offer(offer)) and offer.base != before.exposed)
  claim if arrived is none { succeeds and result is :damaged }

  // The rest of the rules are in receiver/rules.stet.
  claim {
    receipt = Receipt { before, after: self, outcome: if succeeds { result } else { none } }
    receipt.only_switches_forward()
      and receipt.trouble_changes_nothing()
      and receipt.held_bytes_stay()
      and receipt.new_transfer_is_empty()
      and match arrived {
        some(:offer(offer)) => receipt.other_base_changes_nothing(offer)
          and receipt.idle_receiver_accepts(offer)
          and receipt.late_offer_costs_no_progress(offer)
          and receipt.offer_only_publishes_its_target(offer)
        some(:chunk(chunk)) => receipt.other_chunk_costs_no_progress(chunk)
          and receipt.first_missing_byte_is_taken(chunk)
          and receipt.accepted_chunk_counts(chunk)
          and receipt.early_chunk_is_held_if_it_fits(chunk)
          and receipt.chunk_only_publishes_what_was_offered()
        none => true
      }
  }

  decoded = packets.decode(packet) else return :damaged
  match decoded {
    :offer(offer) => @receive_offer(offer)
    :chunk(chunk) => @receive_chunk(chunk)
  }
}

// Changes the window at once, and returns the one that the receiver now has. That's the wanted one,
// unless a held byte lies past it. No such byte is given up, so the window then ends with the last.
pub fn Receiver.set_window(edit self, wanted: Window) -> Window {
  // Nothing else changes, so no byte that's exposed, received or held is lost.
  claim identical(self, Receiver { ..old self, window: result })
  claim if wanted == old @window { identical(self, old self) }

  // It's only larger than was wanted if its very last byte is held, so no smaller one would do.
  claim result >= wanted
  claim result == wanted
    or (@transfer is some(transfer)
      and transfer.has_held(transfer.draft.bytes_received + result - 1))

  @window = if @transfer is some(transfer) and transfer.held.offsets.end() is some(end) {
    max(wanted, end - transfer.draft.bytes_received)
  } else {
    wanted
  }

  @window
}

// Gives up the unfinished snapshot, if there is one, and frees its blocks.
pub fn Receiver.abandon(edit self) {
  claim @transfer is none and @shows_the_same(old self)

  if @transfer.take() is some(transfer) {
    @forest.discard(transfer.draft.tree.root, previous: @root, next: hole, position: proof_only(2))
  }
}

fn Receiver.receive_offer(edit self, offer: Offer) -> Outcome fails Refusal {
  building = @transfer?.offer.target
  if refusal.of_stream(@exposed, building, offer.base, offer.target) is some(reason) { fail reason }
  if @transfer?.offer == offer { return :duplicate }

  @abandon()
  @transfer = Transfer { offer, tag: offer.tag(), draft: Draft.new(@root) }
  @publish_if_complete()
}

fn Receiver.receive_chunk(edit self, chunk: Chunk) -> Outcome fails Refusal {
  edit transfer = @transfer else return :stray
  if chunk.tag != transfer.tag { return :stray }

  received = transfer.draft.bytes_received
  end = chunk.offset + chunk.bytes.size
  if chunk.offset > received {
    if end > transfer.offer.size or end - received > @window { return :early }
    return if transfer.held.add(chunk.offset, chunk.bytes) { :held } else { :duplicate }
  }

  if end <= received { return :duplicate }
  if end > transfer.offer.size { @reject(:invalid) }

  transfer.feed(edit @forest, chunk.bytes[received - chunk.offset..]) catch _ { @reject(:invalid) }
  @publish_if_complete()
}

// Applies the stream's next bytes, and then the held ones that follow them without a gap.
fn Transfer.feed(edit self, edit forest: Forest, bytes: [u8]) fails InvalidStream {
  proved require forest.is_between_edits(@draft.tree)
  proved require every offset: Int {
    if @has_held(offset) { offset > @draft.bytes_received }
  }

  claim forest.is_between_edits(@draft.tree)
  claim @offer == old @offer and @tag == old @tag
  claim @draft.bytes_received >= old @draft.bytes_received
  claim every offset: Int {
    if @has_held(offset) {
      (old self).has_held(offset) and offset > @draft.bytes_received
    }
  }

  claim if succeeds {
    end = old @draft.bytes_received + bytes.size
    @draft.bytes_received >= end
      and @follows(old self)
      and every offset in end..@draft.bytes_received { (old self).has_held(offset) }
  }

  @draft.feed(edit forest, bytes)
  while @held.take_reached(@draft.bytes_received) is some(piece) {
    // A piece is only let go once all of its bytes count as received.
    invariant @follows(old self)

    if piece.range.end > @draft.bytes_received {
      @draft.feed(edit forest, piece.bytes[@draft.bytes_received - piece.range.start..])
    }
  }
}

fn Receiver.publish_if_complete(edit self) -> Outcome fails Refusal {
  claim never fails :wrong_base
  claim (succeeds and result is :accepted) or @transfer is none
  claim if old @transfer is some(transfer) and transfer.draft.bytes_received < transfer.offer.size {
    succeeds and result is :accepted
  }

  claim if succeeds {
    (result is :accepted and identical(self, old self)) or result is :published
  }

  claim if succeeds and result is :published {
    @has_its_digest() and @exposed == old @transfer?.offer.target
  } else {
    @shows_the_same(old self)
  }

  transfer = @transfer else panic("only called during a transfer")
  if transfer.draft.bytes_received < transfer.offer.size { return :accepted }
  if not transfer.draft.is_between_records() { @reject(:invalid) }

  // This is worked out from the receiver's own blocks, so it doesn't take the stream's word.
  (target, root) = (transfer.offer.target, transfer.draft.tree.root)
  tree_digest = @forest.seal(root)
  built = Snapshot.of(@name, @forest.geometry, target.generation, tree_digest)
  if built != target { @reject(:wrong_digest) }

  prove tree.is_named(@forest.working, @forest.height, built, @name, @forest.geometry)
  @forest.keep()
  @forest.discard(@root, previous: hole, next: root, position: proof_only(1))
  @root = root
  @exposed = built
  @transfer = none
  :published
}

fn Receiver.reject(edit self, reason: Refusal) -> never fails Refusal {
  claim (fails :wrong_base) == (reason is :wrong_base) and @shows_the_same(old self)

  @abandon()
  fail reason
}

// A receiver never stores more early bytes than its window.
pub proof fn holds_at_most_its_window(receiver: Receiver) {
  claim if receiver.transfer is some(transfer) { transfer.held.size() <= receiver.window }

  if receiver.transfer is some(transfer) {
    transfer.held.fits(transfer.draft.bytes_received, receiver.window)
  }
}

spec fn Transfer.has_held(self, offset: Int) -> Bool { @held.offsets.has(offset) }

spec fn Transfer.may_hold(self, offset: Int, window: Window) -> Bool {
  @draft.bytes_received < offset < min(@offer.size, @draft.bytes_received + window)
}

// Whether this has lost none of what an earlier state of it had received or held.
spec fn Transfer.follows(self, earlier: Transfer) -> Bool {
  @draft.bytes_received >= earlier.draft.bytes_received and every offset: Int {
    every byte: u8 {
      if earlier.held.holds(offset, byte) {
        offset < @draft.bytes_received or @held.holds(offset, byte)
      }
    }
  }
}

spec fn Receiver.shows_the_same(self, earlier: Receiver) -> Bool {
  @exposed == earlier.exposed and @root == earlier.root and @image() == earlier.image()
}

spec fn Receiver.has_its_digest(self) -> Bool {
  @exposed.is_of(@name, @forest.geometry, @forest.stored_digest(@root, @forest.height))
}

internal proof fn Receiver.image_is_named(self) {
  claim tree.is_tree_of(@image(), @exposed, @name, @geometry())

  @forest.named_tree_is_tree_of(1, @exposed, @name)
}
