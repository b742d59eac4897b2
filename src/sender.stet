// Cuts a stream into packets, and carries on from wherever the receiver says that it is.
//
// Nothing here has to be saved. A new Sender picks up a transfer from the receiver's report.
import ./packets { Chunk, Offer, PacketSize, Report }
import ./progress { Progress }
import ./ranges { ByteRange }
import ./refusal { Refusal }
import ./snapshot { Snapshot }
import ./stream { Stream }
import ./volume { UnknownSnapshot, Volume }

pub type Sender {
  stream: Stream,
  tag: u64,
  position: Position = :offer,

  // What the latest report shows of this stream, which may be nothing.
  internal readonly progress: Progress,

  // While stream finishes an older snapshot, this is the one from there to the target. It's worked
  // out at the start, so that it doesn't depend on its base being kept.
  onward: Stream? = none,
}
  claim if @onward is some(onward) {
    onward.offer.base == @stream.offer.target
      and onward.offer.target.generation > onward.offer.base.generation
  }

  claim @progress.end() <= @stream.offer.size

  // The target never changes, and a sender never goes back from the stream that leads to it.
  claim every pub method {
    @target() == (old self).target() and (old @onward is not none or @has_the_streams_of(old self))
  }

// What's to be sent next.
type Position = offer | chunk(Size) | finished

// Prepares to take the receiver that gave this report from the snapshot it exposes to target. If
// it's building an older snapshot that the volume still has, that one is finished first.
pub fn Sender.new(volume: Volume, target: Snapshot, report: Report) -> Sender
    fails UnknownSnapshot | Refusal {
  claim if succeeds {
    result.stream.offer.base == report.exposed and result.target() == target
  }

  claim if succeeds { result.is_finished() == (report.exposed == target) }
  claim if succeeds { result.is_finished() or result.goes_by(report) }

  // It picks up an interrupted transfer at the byte that the report speaks of.
  claim if succeeds
      and report.building is some(progress)
      and progress.target == target
      and report.exposed != target {
    result.position == :chunk(progress.bytes_received)
  }

  // It never throws away progress on a snapshot that the volume still has.
  claim if succeeds
      and report.building is some(progress)
      and progress.target.generation > report.exposed.generation
      and volume.kept_root(progress.target) is not none
      and report.exposed != target {
    result.stream.offer.target == progress.target
      and result.position == :chunk(progress.bytes_received)
  }

  if report.building?.target is some(unfinished)
      and report.exposed.generation < unfinished.generation < target.generation
      and volume.kept_root(unfinished) is not none {
    var sender = Sender.of(Stream.new(volume, report.exposed, unfinished))
    sender.onward = Stream.new(volume, unfinished, target)
    sender.resume(report)
    return sender
  }

  Sender.straight_to(volume, target, report)
}

// Like `new`, for a caller who knows that an older, unfinished snapshot isn't worth finishing. This
// sender's offer replaces that transfer, whose progress is lost.
pub fn Sender.straight_to(volume: Volume, target: Snapshot, report: Report) -> Sender
    fails UnknownSnapshot | Refusal {
  claim if succeeds {
    result.stream.offer.base == report.exposed
      and result.stream.offer.target == target
      and result.target() == target
  }

  claim if succeeds { result.is_finished() == (report.exposed == target) }
  claim if succeeds { result.is_finished() or result.goes_by(report) }

  // Progress on the target itself is still kept.
  claim if succeeds
      and report.building is some(progress)
      and progress.target == target
      and report.exposed != target {
    result.position == :chunk(progress.bytes_received)
  }

  var sender = Sender.of(Stream.new(volume, report.exposed, target))
  sender.resume(report)
  sender
}

fn Sender.of(take stream: Stream) -> Sender {
  Sender { tag: stream.offer.tag(), progress: no_progress(stream.offer), stream }
}

fn no_progress(offer: Offer) -> Progress { Progress { target: offer.target, bytes_received: 0 } }

// The snapshot that the caller asked for.
internal fn Sender.target(self) -> Snapshot { @onward?.offer.target else @stream.offer.target }

internal fn Sender.offer(self) -> Offer { @stream.offer }

// Whether the latest report lacks the offer, and `next_packet` hasn't been called since.
internal fn Sender.is_at_offer(self) -> Bool { @position is :offer }

// The size in bytes of the stream that's under way, which a report's bytes_received counts toward.
pub fn Sender.stream_size(self) -> Size { @stream.offer.size }

// Whether the receiver has reported that it exposes the target that the caller asked for.
pub fn Sender.is_finished(self) -> Bool { @position is :finished }

// Goes on from the first byte that the report lacks, and so sends again whatever is on its way,
// but not the ranges that it shows as held. Call it when the reports have stayed the same for
// longer than a round trip.
pub fn Sender.resume(edit self, report: Report) fails Refusal {
  // It neither skips nor repeats a byte that the report speaks of.
  claim if report.building is some(progress)
      and progress.target == @stream.offer.target
      and succeeds
      and not @is_finished() {
    @position == :chunk(progress.bytes_received)
  }

  claim if succeeds { @is_finished() or @goes_by(report) }

  // It accepts any report of progress on its own stream.
  claim if report.exposed == @stream.offer.base
      and report.building is some(progress)
      and progress.target == @stream.offer.target
      and progress.target.generation > report.exposed.generation
      and progress.end() <= @stream.offer.size {
    succeeds
  }

  // Only the receiver's word ends a transfer.
  claim @is_finished() == ((old self).is_finished() or report.exposed == @target())

  // A report that's refused changes nothing.
  claim if fails { identical(self, old self) }

  // It leaves the first stream just when it accepts a report which shows that that one has arrived.
  claim if succeeds
      and old @onward is some(onward)
      and report.exposed == old @stream.offer.target
      and not @is_finished() {
    @stream.offer == onward.offer and @onward is none
  } else {
    @has_the_streams_of(old self)
  }

  if @is_finished() or report.exposed == @target() {
    @position = :finished
    return
  }

  has_arrived = report.exposed == @stream.offer.target
  offer = if has_arrived and @onward is some(onward) { onward.offer } else { @stream.offer }
  if objection(report, offer) is some(reason) { fail reason }
  if has_arrived and @onward.take() is some(onward) { self = Sender.of(onward) }

  if report.building is some(progress) and progress.target == offer.target {
    @position = :chunk(progress.bytes_received)
    @progress = progress
  } else {
    @position = :offer
    @progress = no_progress(offer)
  }
}

// Whether `resume` would accept this report, though it goes backward.
internal fn Sender.would_go_backward(self, report: Report) -> Bool {
  claim result == (@is_ahead_of(report) and not @objects_to(report))

  if @position is not :chunk(_) or objection(report, @stream.offer) is not none { return false }
  progress = report.building else return true
  progress.target != @stream.offer.target or progress.is_behind(@progress)
}

// Says why a sender can't go on from this report with this stream.
fn objection(report: Report, offer: Offer) -> Refusal? {
  reason = refusal.of_stream(report.exposed, report.building?.target, offer.base, offer.target)
  if reason is not none { return reason }

  progress = try report.building
  if progress.target == offer.target and progress.end() > offer.size { :invalid } else { none }
}

// Returns the next packet, of at most max_size bytes, or none if all of the stream that's under way
// has been sent. The volume may take writes between calls, but has to keep that stream's target.
pub fn Sender.next_packet(edit self, volume: Volume, max_size: PacketSize) -> List<u8>?
    fails UnknownSnapshot {
  claim if succeeds and result is some(packet) { packet.size <= max_size }
  claim @has_the_streams_of(old self) and @is_finished() == (old self).is_finished()

  // What's sent reads back as the offer, or as a chunk that goes on from where the last one ended,
  // past only what the report shows.
  claim if succeeds and result is some(packet) {
    match old @position {
      :finished => false
      :offer => packets.decode(packet) is some(:offer(offer))
        and offer == @stream.offer
        and @position == :chunk(0)
      :chunk(offset) => packets.decode(packet) is some(:chunk(chunk))
        and chunk.tag == @tag
        and chunk.offset >= offset
        and (every skipped in offset..chunk.offset { @progress.shows(skipped) })
        and chunk.bytes.size > 0
        and @position is :chunk(next)
        and next == chunk.offset + chunk.bytes.size
    }
  }

  // It never sends a byte that its latest report shows.
  claim @progress == old @progress
  claim if succeeds and result is some(packet) and packets.decode(packet) is some(:chunk(chunk)) {
    every sent in chunk.offset..chunk.offset + chunk.bytes.size { not @progress.shows(sent) }
  }

  // It only runs out once the report shows all the rest of the stream.
  claim if succeeds and result is none {
    @is_finished()
      or (@position is :chunk(offset)
        and every rest in offset..@stream_size() { @progress.shows(rest) })
  }

  match @position {
    :finished => none
    :offer => {
      @position = :chunk(0)
      @stream.offer.encode()
    }
    :chunk(offset) => {
      (packet, end) = @chunk_in(volume, try @progress.first_gap(offset, @stream_size()), max_size)
      @position = :chunk(end)
      packet
    }
  }
}

// Returns a chunk with as many of a range's first bytes as fit, and where those end.
internal fn Sender.chunk_in(
  edit self,
  volume: Volume,
  range: ByteRange,
  max_size: PacketSize,
) -> (List<u8>, Size) fails UnknownSnapshot {
  proved require range.end <= @stream_size()
  claim @has_the_streams_of(old self) and @position == old @position and @progress == old @progress
  claim if succeeds {
    result.0.size <= max_size
      and range.start < result.1 <= range.end
      and packets.decode(result.0) is some(:chunk(chunk))
      and chunk.tag == @tag
      and chunk.offset == range.start
      and chunk.offset + chunk.bytes.size == result.1
  }

  offset = range.start
  capacity = min(max_size, range.end - offset + packets.longest_frame)
  var packet = packets.begin_chunk(@tag, offset, capacity)
  size = min(packets.room_left(packet, max_size), range.end - offset)
  @stream.read(volume, offset, offset + size, edit packet)
  spec chunk = Chunk { tag: @tag, offset, bytes: packet[packet.size - size..] }
  finished = packets.with_checksum(packet)
  proof packets.chunk_reads_back(finished, chunk)
  (finished, offset + size)
}

// Whether it knows just what this report shows of its stream.
internal spec fn Sender.goes_by(self, report: Report) -> Bool {
  if report.building is some(progress) and progress.target == @offer().target {
    @progress == progress and not @is_at_offer()
  } else {
    @progress.bytes_received == 0 and @progress.held == [] and @is_at_offer()
  }
}

// Whether this report goes backward: it exposes the same snapshot as the latest one, but lacks the
// offer or a byte that the latest shows.
internal spec fn Sender.is_ahead_of(self, report: Report) -> Bool {
  not @is_finished()
    and report.exposed == @offer().base
    and not @is_at_offer()
    and if report.building is some(progress) and progress.target == @offer().target {
      any offset: Size { @progress.shows(offset) and progress.lacks(offset) }
    } else {
      true
    }
}

internal spec fn Sender.objects_to(self, report: Report) -> Bool {
  objection(report, @offer()) is not none
}

spec fn Sender.has_the_streams_of(self, earlier: Sender) -> Bool {
  @stream.offer == earlier.stream.offer
    and @tag == earlier.tag
    and @onward?.offer == earlier.onward?.offer
}
