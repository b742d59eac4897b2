// A sender that decides for itself what to send again, from the time of each packet and report.
//
// It wraps a Sender, which chooses the stream, refuses reports and knows what the latest one shows.
import ./packets { PacketSize, Report, Window }
import ./ranges { ByteRange, RangeSet }
import ./refusal { Refusal }
import ./sender { Sender }
import ./snapshot { Snapshot }
import ./volume { UnknownSnapshot, Volume }

// The longest round trip that the caller expects, in the same unit as the times that they give.
pub type Patience = Int where it >= 0

pub type TimedSender {
  sender: Sender,
  patience: Patience,
  window: Window,               // The latest report's.
  time: Int = Int.min_value(),  // The latest that was given.
  history: History = History {},
  next: Size = 0,  // Nothing before this byte is due until the next report.
}

// What has been sent of the stream that's under way. A byte stays on its way even once a report
// shows it, since a report that comes later may show less.
type History {
  offered_at: Int? = none,                // Only while the offer is on its way.
  flights: Deque<Flight> = Deque(),       // The chunks that are on their way, oldest first.
  on_the_way: RangeSet = RangeSet.new(),  // Their bytes.
  sent: RangeSet = RangeSet.new(),        // Every byte that has ever been sent.
}

type Flight { range: ByteRange, sent_at: Int }

// Like `Sender.new`. The caller then hands it every report, and never has to choose when.
pub fn TimedSender.new(
  volume: Volume,
  target: Snapshot,
  report: Report,
  patience: Patience,
) -> TimedSender fails UnknownSnapshot | Refusal {
  TimedSender { sender: Sender.new(volume, target, report), patience, window: report.window }
}

// Like `Sender.straight_to`, which gives up an older snapshot that's unfinished.
pub fn TimedSender.straight_to(
  volume: Volume,
  target: Snapshot,
  report: Report,
  patience: Patience,
) -> TimedSender fails UnknownSnapshot | Refusal {
  TimedSender {
    sender: Sender.straight_to(volume, target, report),
    patience,
    window: report.window,
  }
}

// The size in bytes of the stream that's under way, which a report's bytes_received counts toward.
pub fn TimedSender.stream_size(self) -> Size { @sender.stream_size() }

// Whether the receiver has reported that it exposes the target that the caller asked for.
pub fn TimedSender.is_finished(self) -> Bool { @sender.is_finished() }

// Takes any report, however late. What it lacks is due again if that was sent a patience ago or
// more.
pub fn TimedSender.take_report(edit self, report: Report, now: Int) fails Refusal {
  require now >= @time

  offer = @sender.offer()
  @sender.resume(report)
  if @sender.offer() != offer { @history = History {} }
  @history.expire(now, @patience)
  (@window, @time, @next) = (report.window, now, 0)
}

// Returns the next packet, of at most max_size bytes, or none if nothing is due until the next
// report. The volume may take writes between calls, but has to keep the stream's target.
pub fn TimedSender.next_packet(
  edit self,
  volume: Volume,
  max_size: PacketSize,
  now: Int,
) -> List<u8>? fails UnknownSnapshot {
  require now >= @time

  @time = now
  if @is_finished() { return none }
  if @sender.is_at_offer() and @history.offered_at is none {
    @history.offered_at = now
    return @sender.offer().encode()
  }

  due = try @find_due()
  (packet, end) = @sender.chunk_in(volume, due, max_size)
  @history.add(Flight { range: ByteRange { start: due.start, end }, sent_at: now })
  @next = end
  packet
}

// Returns the lowest run of bytes that's due, and moves next past the gaps that have none.
fn TimedSender.find_due(edit self) -> ByteRange? {
  progress = @sender.progress
  limit = progress.bytes_received + min(@window, @stream_size() - progress.bytes_received)
  while progress.first_gap(@next, limit) is some(gap) {
    // Past the end of a report that was cut short, there's no telling what was lost.
    is_unknown = progress.is_cut_short and gap.start >= progress.end()
    skipped = if is_unknown { @history.sent } else { @history.on_the_way }
    if skipped.first_gap(gap.start, gap.end) is some(due) { return due }
    @next = gap.end
  }

  none
}

fn History.add(edit self, flight: Flight) {
  @flights.push_back(flight)
  @on_the_way.add(flight.range)
  @sent.add(flight.range)
}

// Ends the flight of whatever was sent at least a patience before now.
fn History.expire(edit self, now: Int, patience: Patience) {
  if @offered_at is some(sent_at) and is_overdue(sent_at, now, patience) { @offered_at = none }
  while @flights.first() is some(oldest) and is_overdue(oldest.sent_at, now, patience) {
    @on_the_way.remove(oldest.range)
    @flights.pop_front()
  }
}

// Two times can be further apart than an Int can say.
fn is_overdue(sent_at: Int, now: Int, patience: Patience) -> Bool {
  i128(now) - i128(sent_at) >= i128(patience)
}
