// A sender that decides for itself what to send again, from the time of each packet and report.
//
// It wraps a Sender, which chooses the stream, refuses reports and knows what the latest one shows.
import ./losses { Losses }
import ./packets { PacketSize, Report, Window }
import ./patience { Patience, is_overdue }
import ./ranges { ByteRange, RangeSet }
import ./refusal { Refusal }
import ./sender { Sender }
import ./snapshot { Snapshot }
import ./volume { UnknownSnapshot, Volume }

pub type TimedSender {
  sender: Sender,
  patience: Patience,
  window: Window,               // The latest report's.
  time: Int = Int.min_value(),  // The latest that was given.
  reported_at: Int? = none,     // When it was handed the latest report, unless it was made from it.
  history: History = History {},
  next: Size = 0,  // Nothing before this byte is due until the next report, or the end of a wait.
}
  claim @is_finished() or @sender.offer().base.generation < @sender.offer().target.generation
  claim @history.is_no_later_than(@time)
  claim every offset in 0..@next { not @is_due(offset, @time) }
  claim every pub method {
    @patience == old @patience and @sender.target() == (old self).sender.target()
  }

  claim every pub method except [take_report] { @reported_at == old @reported_at }

// What has been sent of the stream that's under way. A byte stays on its way even once a report
// shows it, since a report that comes later may show less.
type History {
  offered_at: Int? = none,                // Only while the offer is on its way.
  flights: Deque<Flight> = Deque(),       // The chunks that are on their way, oldest first.
  on_the_way: RangeSet = RangeSet.new(),  // Their bytes.
  sent: RangeSet = RangeSet.new(),        // Every byte that has ever been sent.
  losses: Losses = Losses.new(),
}
  claim is_queue_of(@flights.items(), @on_the_way)
  claim every offset: Int { @sent.has(offset) or not @on_the_way.has(offset) }

type Flight { range: ByteRange, sent_at: Int }

// Like `Sender.new`. The caller then hands it every report, and never has to choose when.
pub fn TimedSender.new(
  volume: Volume,
  target: Snapshot,
  report: Report,
  patience: Patience,
) -> TimedSender fails UnknownSnapshot | Refusal {
  claim if succeeds { result.goes_by(report) and result.history.is_blank() }
  claim if succeeds {
    result.patience == patience and result.sender.target() == target and result.reported_at is none
  }

  claim if succeeds { result.is_finished() == (report.exposed == target) }

  // It never throws away progress on a snapshot that the volume still has.
  claim if succeeds
      and report.building is some(progress)
      and progress.target.generation > report.exposed.generation
      and volume.kept_root(progress.target) is not none
      and report.exposed != target {
    result.sender.offer().target == progress.target
  }

  TimedSender { sender: Sender.new(volume, target, report), patience, window: report.window }
}

// Like `Sender.straight_to`, which gives up an older snapshot that's unfinished.
pub fn TimedSender.straight_to(
  volume: Volume,
  target: Snapshot,
  report: Report,
  patience: Patience,
) -> TimedSender fails UnknownSnapshot | Refusal {
  claim if succeeds { result.goes_by(report) and result.history.is_blank() }
  claim if succeeds {
    result.patience == patience and result.sender.target() == target and result.reported_at is none
  }

  claim if succeeds { result.is_finished() == (report.exposed == target) }

  TimedSender {
    sender: Sender.straight_to(volume, target, report),
    patience,
    window: report.window,
  }
}

// The size in bytes of the stream that's under way, which a report's bytes_received counts toward.
pub fn TimedSender.stream_size(self) -> Size { @sender.stream_size() }

// Whether the receiver has reported that it exposes the target that the caller asked for.
pub fn TimedSender.is_finished(self) -> Bool { @sender.is_finished() }

// Takes any report. What it lacks is due again if that was sent a patience ago or more, though what
// keeps being lost has to wait first.
//
// A report that goes backward may be late, or the standby may have abandoned the transfer. It's
// ignored until a patience after the latest one, which gives a fresh report time to tell which.
pub fn TimedSender.take_report(edit self, report: Report, now: Int) fails Refusal {
  require now >= @time
  spec is_suspect = old @reported_at is some(latest)
    and now - latest < old @patience
    and (old self).sender.is_ahead_of(report)

  // It ignores just those reports, unless it refuses them, and either way nothing changes.
  claim if is_suspect { fails == (old self).sender.objects_to(report) }
  claim if succeeds and not is_suspect {
    @goes_by(report) and @reported_at == now
  } else {
    identical(self, old self)
  }

  claim @is_finished() == ((old self).is_finished() or report.exposed == @sender.target())

  // What stays on its way is just what was sent less than a patience ago, in this same stream.
  claim if succeeds and not is_suspect {
    if @sender.offer() == (old self).sender.offer() {
      @history.keeps_what_is_after(old @history, now - @patience)
    } else {
      @history.is_blank()
    }
  }

  // Nothing waits until three of its flights have ended.
  claim @history.has_at_most_one_more_strike(old @history, now)

  is_recent = @reported_at is some(latest) and not is_overdue(latest, now, @patience)
  if is_recent and @sender.would_go_backward(report) { return }

  (offer, received) = (@sender.offer(), @sender.progress.bytes_received)
  @sender.resume(report)
  if @sender.offer() == offer {
    if @sender.progress.bytes_received > received { @history.losses.note_progress() }
    @history.expire(@sender, now, @patience)
  } else {
    @history = History {}
  }

  (@window, @time, @reported_at, @next) = (report.window, now, now, 0)
}

// Returns the next packet, of at most max_size bytes, or none if nothing is due now. Ask whenever
// the link can take a packet, since one may come due between reports. The volume may take writes
// between calls, but has to keep the stream's target.
pub fn TimedSender.next_packet(
  edit self,
  volume: Volume,
  max_size: PacketSize,
  now: Int,
) -> List<u8>? fails UnknownSnapshot {
  require now >= @time
  claim @sender.progress == old @sender.progress and @window == old @window
  claim @sender.offer() == (old self).sender.offer()
    and @sender.is_at_offer() == (old self).sender.is_at_offer()
  claim @is_finished() == (old self).is_finished()

  // It sends the offer if that's due, and otherwise the lowest bytes that are, and only those.
  claim if succeeds and result is some(packet) {
    packet.size <= max_size
      and not @is_finished()
      and if (old self).is_offer_due() {
        packets.decode(packet) is some(:offer(offer))
          and offer == @sender.offer()
          and @history.offered_at == now
          and not (old self).history.losses.delays_offer(now)
      } else {
        packets.decode(packet) is some(:chunk(chunk))
          and chunk.bytes.size > 0
          and (every offset in 0..chunk.offset { not (old self).is_due(offset, now) })
          and (every offset in chunk.offset..chunk.offset + chunk.bytes.size {
            (old self).is_due(offset, now)
          })
          and @history.flights.last() is some(flight)
          and flight.range.start == chunk.offset
          and flight.range.end == chunk.offset + chunk.bytes.size
          and flight.sent_at == now
          and @history.flights.items() == old @history.flights.items() + [flight]
      }
  }

  // Nothing else counts as sent, and no flight ends here.
  claim identical(@history.losses, old @history.losses)
  claim @history.offered_at == old @history.offered_at or (old self).is_offer_due()
  claim if succeeds and result is not none and not (old self).is_offer_due() {
    @history.flights.last() is some(flight) and every offset: Int {
      @history.sent.has(offset) == ((old self).history.sent.has(offset) or flight.range.has(offset))
    }
  } else {
    @history.flights.items() == old @history.flights.items()
      and identical(@history.sent, old @history.sent)
  }

  claim if succeeds and result is none {
    @is_finished()
      or if @is_offer_due() {
        @history.losses.delays_offer(now)
      } else {
        every offset: Size { not @is_due(offset, now) }
      }
  }

  // It never sends a byte that its latest report shows, or one that the standby has no room for.
  claim if succeeds and result is some(packet) and packets.decode(packet) is some(:chunk(chunk)) {
    end = chunk.offset + chunk.bytes.size
    end <= @sender.progress.bytes_received + @window
      and every offset in chunk.offset..end { not @sender.progress.shows(offset) }
  }

  // Once a wait has ended, its bytes are due, though the search has gone past them.
  if @history.losses.is_waiting(@time) and not @history.losses.is_waiting(now) { @next = 0 }
  @time = now
  if @is_finished() { return none }
  if @sender.is_at_offer() and @history.offered_at is none {
    // The chunks wait with it, since they'd be stray without it.
    if @history.losses.delays_offer(now) { return none }
    @history.offered_at = now
    return @sender.offer().encode()
  }

  due = try @find_due()
  (packet, end) = @sender.chunk_in(volume, due, max_size)
  @history.add(Flight { range: ByteRange { start: due.start, end }, sent_at: now })
  @next = end
  packet
}

// Returns the lowest run of bytes that's due, and moves next past the gaps that have none.
fn TimedSender.find_due(edit self) -> ByteRange? {
  claim identical(self, TimedSender { ..old self, next: @next })
  claim if result is some(due) {
    due.end <= @stream_size()
      and (every offset in 0..due.start { not @is_due(offset, @time) })
      and every offset in due.start..due.end { @is_due(offset, @time) }
  } else {
    every offset: Size { not @is_due(offset, @time) }
  }

  progress = @sender.progress
  proof progress.ranges_are_in_order()
  limit = progress.bytes_received + min(@window, @stream_size() - progress.bytes_received)
  while progress.first_gap(@next, limit) is some(gap) {
    invariant every offset in 0..@next { not @is_due(offset, @time) }

    // Only what's known to be missing is sent again.
    skipped = if progress.leaves_unknown(gap.start) { @history.sent } else { @history.on_the_way }
    wanted = skipped.first_gap(gap.start, gap.end)
    if wanted is some(range) and @history.losses.first_undelayed(range, @time) is some(due) {
      return due
    }

    @next = wanted?.end else gap.end
  }

  none
}

fn History.add(edit self, flight: Flight) {
  proved require @is_no_later_than(flight.sent_at)
  proved require every offset in flight.range.start..flight.range.end {
    not @on_the_way.has(offset)
  }

  claim @flights.items() == old @flights.items() + [flight] and @offered_at == old @offered_at
  claim identical(@losses, old @losses)
  claim every offset: Int {
    @sent.has(offset) == ((old self).sent.has(offset) or flight.range.has(offset))
  }

  claim every offset: Int {
    @on_the_way.has(offset) == ((old self).on_the_way.has(offset) or flight.range.has(offset))
  }

  prove every other in @flights.items() { other.range.is_apart_from(flight.range) } by {
    common = max(other.range.start, flight.range.start)
    prove if other.range.has(common) { @on_the_way.has(common) }
  }

  @flights.push_back(flight)
  @on_the_way.add(flight.range)
  @sent.add(flight.range)
}

// Ends the flight of whatever was sent at least a patience before now. It counts as lost if the
// sender's latest report lacks any of it.
fn History.expire(edit self, sender: Sender, now: Int, patience: Patience) {
  claim @keeps_what_is_after(old self, now - patience)
  claim @has_at_most_one_more_strike(old self, now)

  if @offered_at is some(sent_at) and is_overdue(sent_at, now, patience) {
    if sender.is_at_offer() { @losses.lose_offer(now, patience) } else { @losses.forget_offer() }
    @offered_at = none
  }

  while @flights.first() is some(oldest) and is_overdue(oldest.sent_at, now, patience) {
    if sender.progress.lacks_any(oldest.range) {
      @losses.lose_chunk(oldest.range, now, patience)
    } else {
      @losses.forget_chunk(oldest.range)
    }

    @on_the_way.remove(oldest.range)
    @flights.pop_front()
  }
}

// ## For proofs

spec fn TimedSender.goes_by(self, report: Report) -> Bool {
  @window == report.window and (@is_finished() or @sender.goes_by(report))
}

spec fn TimedSender.is_offer_due(self) -> Bool {
  @sender.is_at_offer() and @history.offered_at is none
}

spec fn TimedSender.is_due(self, offset: Int, now: Int) -> Bool {
  progress = @sender.progress
  offset < min(@stream_size(), progress.bytes_received + @window)
    and not progress.shows(offset)
    and not @history.on_the_way.has(offset)
    and not @history.losses.delays(offset, now)
    and (progress.lacks(offset) or not @history.sent.has(offset))
}

// Whether the flights are in order of time, have no byte in common, and add up to this set.
spec fn is_queue_of(flights: [Flight], bytes: RangeSet) -> Bool {
  (every offset: Int {
    bytes.has(offset) == any flight in flights { flight.range.has(offset) }
  })
    and every later in 0..flights.size {
      every index in 0..later {
        (one, other) = (flights[index], flights[later])
        one.sent_at <= other.sent_at and one.range.is_apart_from(other.range)
      }
    }
}

spec fn History.is_blank(self) -> Bool {
  @offered_at is none
    and @flights.size == 0
    and identical(@losses, Losses.new())
    and every offset: Int { not @sent.has(offset) }
}

// Whether only what has ceased to be on its way has come nearer to waiting, and by just one step.
spec fn History.has_at_most_one_more_strike(self, earlier: History, now: Int) -> Bool {
  @losses.offer_strikes(now)
      <= earlier.losses.offer_strikes(now)
        + Int(earlier.offered_at is not none and @offered_at is none)
    and every offset: Int {
      has_landed = earlier.on_the_way.has(offset) and not @on_the_way.has(offset)
      @losses.strikes(offset, now) <= earlier.losses.strikes(offset, now) + Int(has_landed)
    }
}

spec fn History.is_no_later_than(self, time: Int) -> Bool {
  every flight in @flights.items() { flight.sent_at <= time }
}

// Whether this is the earlier history, without the flights that began at this time or before it.
spec fn History.keeps_what_is_after(self, earlier: History, time: Int) -> Bool {
  gone = earlier.flights.size - @flights.size
  gone >= 0
    and @flights.items() == earlier.flights.items()[gone..]
    and (every index, flight in earlier.flights.items() {
      (index < gone) == (flight.sent_at <= time)
    })
    and @offered_at
      == (if earlier.offered_at is some(sent_at) and sent_at > time {
        earlier.offered_at
      } else {
        none
      })
    and identical(@sent, earlier.sent)
}
