// The one or two streams that take a standby to a target, and which of them is under way.
//
// Both kinds of sender follow a route. It refuses reports and makes chunks, and leaves it to the
// sender to choose what goes next.
import ./packets { Chunk, Offer, PacketSize, Report }
import ./progress { Progress }
import ./ranges { ByteRange }
import ./refusal { Refusal }
import ./snapshot { Snapshot }
import ./stream { Stream }
import ./volume { UnknownSnapshot, Volume }

pub type Route {
  stream: Stream,
  pub readonly tag: u64,
  pub readonly is_finished: Bool = false,  // Whether a report has exposed the target.

  // While stream finishes an older snapshot, this is the one from there to the target. It's worked
  // out at the start, so that it doesn't depend on its base being kept.
  onward: Stream? = none,
}
  claim if @onward is some(onward) {
    onward.offer.base == @stream.offer.target
      and onward.offer.target.generation > onward.offer.base.generation
  }

  claim every pub method { @continues(old self) }

// Leads from the snapshot that this report exposes to target. If the standby is building an older
// snapshot that the volume still has, that one is finished first.
pub fn Route.new(volume: Volume, target: Snapshot, report: Report) -> Route
    fails UnknownSnapshot | Refusal {
  claim if succeeds {
    result.leads_from(report, target) and result.keeps_progress(report, volume)
  }

  if report.building?.target is some(unfinished)
      and report.exposed.generation < unfinished.generation < target.generation
      and volume.kept_root(unfinished) is not none {
    var route = Route.of(Stream.new(volume, report.exposed, unfinished))
    route.onward = Stream.new(volume, unfinished, target)
    route.follow(report)
    return route
  }

  Route.straight_to(volume, target, report)
}

// Leads there by one stream, whatever the standby is building.
pub fn Route.straight_to(volume: Volume, target: Snapshot, report: Report) -> Route
    fails UnknownSnapshot | Refusal {
  claim if succeeds {
    result.leads_from(report, target) and result.offer().target == target
  }

  var route = Route.of(Stream.new(volume, report.exposed, target))
  route.follow(report)
  route
}

fn Route.of(take stream: Stream) -> Route { Route { tag: stream.offer.tag(), stream } }

// The snapshot that the caller asked for.
pub fn Route.target(self) -> Snapshot { @onward?.offer.target else @stream.offer.target }

// The offer of the stream that's under way.
pub fn Route.offer(self) -> Offer { @stream.offer }

// Finishes if the report exposes the target, and goes on to the second stream if it shows that the
// first has arrived.
pub fn Route.follow(edit self, report: Report) fails Refusal {
  claim if succeeds { @is_finished or @can_go_on_from(report) }
  claim if (old self).can_go_on_from(report) { succeeds }
  claim if fails { identical(self, old self) }
  claim @is_finished == (old @is_finished or report.exposed == @target())
  claim if succeeds { @changes_streams_on_arrival(old self, report) }

  if @is_finished or report.exposed == @target() {
    @is_finished = true
    return
  }

  has_arrived = report.exposed == @stream.offer.target
  offer = if has_arrived and @onward is some(onward) { onward.offer } else { @stream.offer }
  if objection(report, offer) is some(reason) { fail reason }
  if has_arrived and @onward.take() is some(onward) { self = Route.of(onward) }
}

// Whether the stream that's under way suits the standby that gave this report.
pub fn Route.can_go_on_from(self, report: Report) -> Bool {
  objection(report, @stream.offer) is none
}

// Says why a sender can't go on from this report with this stream.
fn objection(report: Report, offer: Offer) -> Refusal? {
  reason = refusal.of_stream(report.exposed, report.building?.target, offer.base, offer.target)
  if reason is not none { return reason }

  progress = try report.building
  if progress.target == offer.target and progress.end() > offer.size { :invalid } else { none }
}

// What a report shows of the stream that's under way, or none if it lacks even the offer.
pub fn Route.progress_in(self, report: Report) -> Progress? {
  progress = try report.building
  if progress.target == @stream.offer.target { progress } else { none }
}

// Stands in for the progress of a standby that lacks the offer.
pub fn Route.no_progress(self) -> Progress {
  Progress { target: @stream.offer.target, bytes_received: 0 }
}

// Returns a chunk with as many of a range's first bytes as fit, and where those end.
pub fn Route.chunk_in(
  edit self,
  volume: Volume,
  range: ByteRange,
  max_size: PacketSize,
) -> (List<u8>, Size) fails UnknownSnapshot {
  proved require range.end <= @offer().size
  claim @is_the_same_as(old self)
  claim if succeeds {
    result.0.size <= max_size
      and range.start < result.1 <= range.end
      and packets.decode(result.0) is some(:chunk(chunk))
      and chunk.tag == @tag
      and chunk.offset == range.start
      and chunk.offset + chunk.bytes.size == result.1
  }

  offset = range.start
  capacity = min(max_size, range.end - offset + packets.longest_frame)
  var packet = packets.begin_chunk(@tag, offset, capacity)
  size = min(packets.room_left(packet, max_size), range.end - offset)
  @stream.read(volume, offset, offset + size, edit packet)
  spec chunk = Chunk { tag: @tag, offset, bytes: packet[packet.size - size..] }
  finished = packets.with_checksum(packet)
  proof packets.chunk_reads_back(finished, chunk)
  (finished, offset + size)
}

// ## The words of the claims

// A new route begins at what the report exposes, and is only finished if that's the target.
pub spec fn Route.leads_from(self, report: Report, target: Snapshot) -> Bool {
  @offer().base == report.exposed
    and @target() == target
    and @is_finished == (report.exposed == target)
    and (@is_finished or @can_go_on_from(report))
}

// It never throws away progress on a snapshot that the volume still has.
pub spec fn Route.keeps_progress(self, report: Report, volume: Volume) -> Bool {
  if report.building is some(progress)
      and progress.target.generation > report.exposed.generation
      and volume.kept_root(progress.target) is not none
      and report.exposed != @target() {
    @offer().target == progress.target
  } else {
    true
  }
}

// It leaves the first stream just when it accepts a report which shows that that one has arrived.
pub spec fn Route.changes_streams_on_arrival(self, earlier: Route, report: Report) -> Bool {
  if earlier.onward is some(onward)
      and report.exposed == earlier.offer().target
      and not @is_finished {
    @offer() == onward.offer and @onward is none
  } else {
    @has_the_streams_of(earlier)
  }
}

// The target never changes, and a route never goes back from the stream that leads to it.
pub spec fn Route.continues(self, earlier: Route) -> Bool {
  @target() == earlier.target() and (earlier.onward is not none or @has_the_streams_of(earlier))
}

// This leaves out only where a stream was last read.
pub spec fn Route.is_the_same_as(self, earlier: Route) -> Bool {
  @has_the_streams_of(earlier) and @is_finished == earlier.is_finished
}

spec fn Route.has_the_streams_of(self, earlier: Route) -> Bool {
  @stream.offer == earlier.stream.offer
    and @tag == earlier.tag
    and @onward?.offer == earlier.onward?.offer
}
