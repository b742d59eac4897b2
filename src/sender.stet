// A sender without a patience. It sends its stream in order, and carries on from wherever the
// receiver says that it is.
//
// Nothing here has to be saved. A new Sender picks up a transfer from the receiver's report.
import ./packets { PacketSize, Report }
import ./progress { Progress }
import ./refusal { Refusal }
import ./route { Route }
import ./snapshot { Snapshot }
import ./volume { UnknownSnapshot, Volume }

pub type Sender {
  route: Route,
  position: Position,
  progress: Progress,  // What the latest report shows of this stream, which may be nothing.
}
  claim @is_finished() or @progress.end() <= @stream_size()
  claim every pub method { @route.continues(old @route) }

// What's to be sent next.
type Position = offer | chunk(Size)

// Prepares to take the receiver that gave this report from the snapshot it exposes to target. If
// it's building an older snapshot that the volume still has, that one is finished first.
pub fn Sender.new(volume: Volume, target: Snapshot, report: Report) -> Sender
    fails UnknownSnapshot | Refusal {
  claim if succeeds { result.is_made_from(report, target) }
  claim if succeeds { result.route.keeps_progress(report, volume) }

  Sender.on(Route.new(volume, target, report), report)
}

// Like `new`, for a caller who knows that an older, unfinished snapshot isn't worth finishing. This
// sender's offer replaces that transfer, whose progress is lost.
pub fn Sender.straight_to(volume: Volume, target: Snapshot, report: Report) -> Sender
    fails UnknownSnapshot | Refusal {
  claim if succeeds { result.is_made_from(report, target) }
  claim if succeeds { result.route.offer().target == target }

  Sender.on(Route.straight_to(volume, target, report), report)
}

fn Sender.on(take route: Route, report: Report) -> Sender {
  proved require route.is_finished or route.can_go_on_from(report)

  (position, progress) = starting_point(route, report)
  Sender { route, position, progress }
}

fn starting_point(route: Route, report: Report) -> (Position, Progress) {
  progress = route.progress_in(report) else return (:offer, route.no_progress())
  (:chunk(progress.bytes_received), progress)
}

// The size in bytes of the stream that's under way, which a report's bytes_received counts toward.
pub fn Sender.stream_size(self) -> Size { @route.offer().size }

// Whether the receiver has reported that it exposes the target that the caller asked for.
pub fn Sender.is_finished(self) -> Bool { @route.is_finished }

// Goes on from the first byte that the report lacks, and so sends again whatever is on its way,
// but not the ranges that it shows as held. Call it when the reports have stayed the same for
// longer than a round trip.
pub fn Sender.resume(edit self, report: Report) fails Refusal {
  // It neither skips nor repeats a byte that the report speaks of.
  claim if succeeds { @is_finished() or @goes_by(report) }

  // It accepts any report of progress on its own stream.
  claim if report.exposed == @route.offer().base
      and report.building is some(progress)
      and progress.target == @route.offer().target
      and progress.target.generation > report.exposed.generation
      and progress.end() <= @stream_size() {
    succeeds
  }

  // Only the receiver's word ends a transfer, or its first stream.
  claim @is_finished() == ((old self).is_finished() or report.exposed == @route.target())
  claim if succeeds { @route.changes_streams_on_arrival(old @route, report) }

  // A report that's refused changes nothing.
  claim if fails { identical(self, old self) }

  @route.follow(report)
  (@position, @progress) = starting_point(@route, report)
}

// Returns the next packet, of at most max_size bytes, or none if all of the stream that's under way
// has been sent. The volume may take writes between calls, but has to keep that stream's target.
pub fn Sender.next_packet(edit self, volume: Volume, max_size: PacketSize) -> List<u8>?
    fails UnknownSnapshot {
  claim if succeeds and result is some(packet) { packet.size <= max_size and not @is_finished() }
  claim @route.is_the_same_as(old @route)

  // What's sent reads back as the offer, or as a chunk that goes on from where the last one ended,
  // past only what the report shows.
  claim if succeeds and result is some(packet) {
    match old @position {
      :offer => packets.decode(packet) is some(:offer(offer))
        and offer == @route.offer()
        and @position == :chunk(0)
      :chunk(offset) => packets.decode(packet) is some(:chunk(chunk))
        and chunk.tag == @route.tag
        and chunk.offset >= offset
        and (every skipped in offset..chunk.offset { @progress.shows(skipped) })
        and chunk.bytes.size > 0
        and @position is :chunk(next)
        and next == chunk.offset + chunk.bytes.size
    }
  }

  // It never sends a byte that its latest report shows.
  claim @progress == old @progress
  claim if succeeds and result is some(packet) and packets.decode(packet) is some(:chunk(chunk)) {
    every sent in chunk.offset..chunk.offset + chunk.bytes.size { not @progress.shows(sent) }
  }

  // It only runs out once the report shows all the rest of the stream.
  claim if succeeds and result is none {
    @is_finished()
      or (@position is :chunk(offset)
        and every rest in offset..@stream_size() { @progress.shows(rest) })
  }

  if @is_finished() { return none }
  match @position {
    :offer => {
      @position = :chunk(0)
      @route.offer().encode()
    }
    :chunk(offset) => {
      gap = try @progress.first_gap(offset, @stream_size())
      (packet, end) = @route.chunk_in(volume, gap, max_size)
      @position = :chunk(end)
      packet
    }
  }
}

// ## The words of the claims

// A new sender goes by its report, and never gives up progress on the target itself.
spec fn Sender.is_made_from(self, report: Report, target: Snapshot) -> Bool {
  @route.leads_from(report, target)
    and (@is_finished() or @goes_by(report))
    and (report.building?.target != target or @route.offer().target == target)
}

// Whether it knows just what this report shows of its stream, and is at the first thing it lacks.
spec fn Sender.goes_by(self, report: Report) -> Bool {
  if report.building is some(progress) and progress.target == @route.offer().target {
    @progress == progress and @position == :chunk(progress.bytes_received)
  } else {
    @progress.bytes_received == 0 and @progress.held == [] and @position is :offer
  }
}
