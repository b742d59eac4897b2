// A sender that decides for itself what to send again, from the time of each packet and report.
//
// Its route chooses the stream and refuses reports. What's due follows from the latest report, and
// from the history of what has been sent.
import ./latest_report { LatestReport }
import ./losses { Losses }
import ./packets { Chunk, Offer, PacketSize, Report }
import ./patience { Patience, is_overdue }
import ./ranges { ByteRange, RangeSet }
import ./refusal { Refusal }
import ./route { Route }
import ./snapshot { Snapshot }
import ./volume { UnknownSnapshot, Volume }

pub type TimedSender {
  route: Route,
  patience: Patience,
  latest: LatestReport,
  history: History = History {},
  time: Int = Int.min_value(),  // The last that was given.
  next: Size = 0,  // Nothing before this byte is due until the next report, or the end of a wait.
}
  claim @is_finished() or @route.offer().base.generation < @route.offer().target.generation
  claim @is_finished() or @latest.progress.end() <= @stream_size()
  claim @latest.progress.target == @route.offer().target
  claim @history.is_no_later_than(@time)
  claim every offset in 0..@next { not @is_due(offset, @time) }
  claim every pub method { @patience == old @patience and @route.continues(old @route) }
  claim every pub method except [take_report] { @latest == old @latest }

// What has been sent of the stream that's under way. A byte stays on its way even once a report
// shows it, since a report that comes later may show less.
type History {
  offered_at: Int? = none,                // Only while the offer is on its way.
  flights: Deque<Flight> = Deque(),       // The chunks that are on their way, oldest first.
  on_the_way: RangeSet = RangeSet.new(),  // Their bytes.
  sent: RangeSet = RangeSet.new(),        // Every byte that has ever been sent.
  losses: Losses = Losses.new(),
}
  claim is_queue_of(@flights.items(), @on_the_way)
  claim every offset: Int { @sent.has(offset) or not @on_the_way.has(offset) }

type Flight { range: ByteRange, sent_at: Int }

// Like `Sender.new`. The caller then hands it every report, and never has to choose when.
pub fn TimedSender.new(
  volume: Volume,
  target: Snapshot,
  report: Report,
  patience: Patience,
) -> TimedSender fails UnknownSnapshot | Refusal {
  claim if succeeds { result.is_made_from(report, target, patience) }
  claim if succeeds { result.route.keeps_progress(report, volume) }

  route = Route.new(volume, target, report)
  TimedSender { latest: LatestReport.new(report, route, handed_at: none), route, patience }
}

// Like `Sender.straight_to`, which gives up an older snapshot that's unfinished.
pub fn TimedSender.straight_to(
  volume: Volume,
  target: Snapshot,
  report: Report,
  patience: Patience,
) -> TimedSender fails UnknownSnapshot | Refusal {
  claim if succeeds { result.is_made_from(report, target, patience) }
  claim if succeeds { result.route.offer().target == target }

  route = Route.straight_to(volume, target, report)
  TimedSender { latest: LatestReport.new(report, route, handed_at: none), route, patience }
}

// The size in bytes of the stream that's under way, which a report's bytes_received counts toward.
pub fn TimedSender.stream_size(self) -> Size { @route.offer().size }

// Whether the receiver has reported that it exposes the target that the caller asked for.
pub fn TimedSender.is_finished(self) -> Bool { @route.is_finished }

// Takes any report. What it lacks is due again if that was sent a patience ago or more, though what
// keeps being lost has to wait first.
//
// A report that goes backward may be late, or the standby may have abandoned the transfer. It's
// ignored until a patience after the latest one, which gives a fresh report time to tell which.
pub fn TimedSender.take_report(edit self, report: Report, now: Int) fails Refusal {
  require now >= @time
  spec is_suspect = old @latest.handed_at is some(handed_at)
    and now - handed_at < old @patience
    and (old self).is_ahead_of(report)

  // It ignores just those reports, unless it refuses them, and either way nothing changes.
  claim if is_suspect { succeeds == (old @route).can_go_on_from(report) }
  claim if succeeds and not is_suspect {
    @latest.is_of(report, @route) and @latest.handed_at == now
  } else {
    identical(self, old self)
  }

  // Only the receiver's word ends a transfer, or its first stream.
  claim @is_finished() == ((old self).is_finished() or report.exposed == @route.target())
  claim if succeeds { @route.changes_streams_on_arrival(old @route, report) }

  // What stays on its way is just what was sent less than a patience ago, in this same stream.
  claim if succeeds and not is_suspect {
    if @route.offer() == (old @route).offer() {
      @history.keeps_what_is_after(old @history, now - @patience)
    } else {
      @history.is_blank()
    }
  }

  // Nothing waits until three of its flights have ended.
  claim @history.has_at_most_one_more_strike(old @history, now)

  if @ignores(report, now) { return }

  (offer, received) = (@route.offer(), @latest.progress.bytes_received)
  @route.follow(report)
  @latest = LatestReport.new(report, @route, handed_at: now)
  if @route.offer() == offer {
    if @latest.progress.bytes_received > received { @history.losses.note_progress() }
    @history.expire(@latest, now, @patience)
  } else {
    @history = History {}
  }

  (@time, @next) = (now, 0)
}

// Only a report that the stream could go on from is ignored, so that refusals come first.
fn TimedSender.ignores(self, report: Report, now: Int) -> Bool {
  not @is_finished()
    and @latest.is_recent(now, @patience)
    and @route.can_go_on_from(report)
    and @latest.is_ahead_of(report)
}

// Returns the next packet, of at most max_size bytes, or none if nothing is due now. Ask whenever
// the link can take a packet, since one may come due between reports. The volume may take writes
// between calls, but has to keep the stream's target.
pub fn TimedSender.next_packet(
  edit self,
  volume: Volume,
  max_size: PacketSize,
  now: Int,
) -> List<u8>? fails UnknownSnapshot {
  require now >= @time
  claim @route.is_the_same_as(old @route)

  // It sends the offer if that's due, and otherwise the lowest bytes that are. Only that is
  // recorded as sent, and no flight ends here.
  claim if succeeds and result is some(packet) {
    packet.size <= max_size and not @is_finished() and match packets.decode(packet) {
      some(:offer(offer)) => (old self).may_send_offer(offer, now)
        and identical(@history, History { ..old @history, offered_at: now })
      some(:chunk(chunk)) => (old self).may_send_chunk(chunk, now)
        and @latest.has_use_for(chunk)
        and @history.adds_flight_of(chunk, old @history, now)
      none => false
    }
  } else {
    identical(@history, old @history)
  }

  // It only runs out if nothing is due.
  claim if succeeds and result is none { @is_finished() or @has_nothing_to_send(now) }

  // Once a wait has ended, its bytes are due, though the search has gone past them.
  if @history.losses.is_waiting(@time) and not @history.losses.is_waiting(now) { @next = 0 }
  @time = now
  if @is_finished() { return none }
  if not @latest.has_offer and @history.offered_at is none {
    // The chunks wait with it, since they'd be stray without it.
    if @history.losses.delays_offer(now) { return none }
    @history.offered_at = now
    return @route.offer().encode()
  }

  due = try @find_due()
  (packet, end) = @route.chunk_in(volume, due, max_size)
  @history.add(Flight { range: ByteRange { start: due.start, end }, sent_at: now })
  @next = end
  packet
}

// Returns the lowest run of bytes that's due, and moves next past the gaps that have none.
fn TimedSender.find_due(edit self) -> ByteRange? {
  proved require not @is_finished()
  claim identical(self, TimedSender { ..old self, next: @next })
  claim if result is some(due) {
    due.end <= @stream_size()
      and (every offset in 0..due.start { not @is_due(offset, @time) })
      and every offset in due.start..due.end { @is_due(offset, @time) }
  } else {
    every offset: Size { not @is_due(offset, @time) }
  }

  progress = @latest.progress
  proof progress.ranges_are_in_order()
  limit = progress.bytes_received + min(@latest.window, @stream_size() - progress.bytes_received)
  while progress.first_gap(@next, limit) is some(gap) {
    invariant every offset in 0..@next { not @is_due(offset, @time) }

    // Only what's known to be missing is sent again.
    skipped = if progress.leaves_unknown(gap.start) { @history.sent } else { @history.on_the_way }
    wanted = skipped.first_gap(gap.start, gap.end)
    if wanted is some(range) and @history.losses.first_undelayed(range, @time) is some(due) {
      return due
    }

    @next = wanted?.end else gap.end
  }

  none
}

fn History.add(edit self, flight: Flight) {
  proved require @is_no_later_than(flight.sent_at)
  proved require every offset in flight.range.start..flight.range.end {
    not @on_the_way.has(offset)
  }

  claim @flights.items() == old @flights.items() + [flight] and @offered_at == old @offered_at
  claim identical(@losses, old @losses)
  claim every offset: Int {
    @sent.has(offset) == ((old self).sent.has(offset) or flight.range.has(offset))
  }

  claim every offset: Int {
    @on_the_way.has(offset) == ((old self).on_the_way.has(offset) or flight.range.has(offset))
  }

  prove every other in @flights.items() { other.range.is_apart_from(flight.range) } by {
    common = max(other.range.start, flight.range.start)
    prove if other.range.has(common) { @on_the_way.has(common) }
  }

  @flights.push_back(flight)
  @on_the_way.add(flight.range)
  @sent.add(flight.range)
}

// Ends the flight of whatever was sent at least a patience before now. It counts as lost if the
// latest report lacks any of it.
fn History.expire(edit self, latest: LatestReport, now: Int, patience: Patience) {
  claim @keeps_what_is_after(old self, now - patience)
  claim @has_at_most_one_more_strike(old self, now)

  if @offered_at is some(sent_at) and is_overdue(sent_at, now, patience) {
    if latest.has_offer { @losses.forget_offer() } else { @losses.lose_offer(now, patience) }
    @offered_at = none
  }

  while @flights.first() is some(oldest) and is_overdue(oldest.sent_at, now, patience) {
    if latest.progress.lacks_any(oldest.range) {
      @losses.lose_chunk(oldest.range, now, patience)
    } else {
      @losses.forget_chunk(oldest.range)
    }

    @on_the_way.remove(oldest.range)
    @flights.pop_front()
  }
}

// ## The words of the claims

// A new sender goes by its report, and has sent nothing.
spec fn TimedSender.is_made_from(
  self,
  report: Report,
  target: Snapshot,
  patience: Patience,
) -> Bool {
  @route.leads_from(report, target)
    and @latest.is_of(report, @route)
    and @latest.handed_at is none
    and @history.is_blank()
    and @patience == patience
}

// Whether this report goes backward: it exposes the same snapshot as the latest one, but lacks the
// offer or a byte that the latest shows.
spec fn TimedSender.is_ahead_of(self, report: Report) -> Bool {
  not @is_finished()
    and report.exposed == @route.offer().base
    and @latest.has_offer
    and if report.building is some(progress) and progress.target == @route.offer().target {
      any offset: Size { @latest.progress.shows(offset) and progress.lacks(offset) }
    } else {
      true
    }
}

// The offer goes first, if the latest report lacks it and it's neither on its way nor waiting.
spec fn TimedSender.may_send_offer(self, offer: Offer, now: Int) -> Bool {
  offer == @route.offer() and @is_offer_due() and not @history.losses.delays_offer(now)
}

// Otherwise a chunk has the lowest bytes that are due, and no others.
spec fn TimedSender.may_send_chunk(self, chunk: Chunk, now: Int) -> Bool {
  not @is_offer_due()
    and chunk.bytes.size > 0
    and (every offset in 0..chunk.offset { not @is_due(offset, now) })
    and every offset in chunk.offset..chunk.offset + chunk.bytes.size { @is_due(offset, now) }
}

// While the offer waits, so does everything else.
spec fn TimedSender.has_nothing_to_send(self, now: Int) -> Bool {
  if @is_offer_due() { return @history.losses.delays_offer(now) }
  every offset: Size { not @is_due(offset, now) }
}

spec fn TimedSender.is_offer_due(self) -> Bool {
  not @latest.has_offer and @history.offered_at is none
}

// A byte is due if it's within the window, the latest report doesn't show it, and it's neither on
// its way nor waiting. Past the end of a report that was cut short, it has to be one never sent.
spec fn TimedSender.is_due(self, offset: Int, now: Int) -> Bool {
  progress = @latest.progress
  offset < min(@stream_size(), progress.bytes_received + @latest.window)
    and not progress.shows(offset)
    and not @history.on_the_way.has(offset)
    and not @history.losses.delays(offset, now)
    and (progress.lacks(offset) or not @history.sent.has(offset))
}

// Whether the flights are in order of time, have no byte in common, and add up to this set.
spec fn is_queue_of(flights: [Flight], bytes: RangeSet) -> Bool {
  (every offset: Int {
    bytes.has(offset) == any flight in flights { flight.range.has(offset) }
  })
    and every later in 0..flights.size {
      every index in 0..later {
        (one, other) = (flights[index], flights[later])
        one.sent_at <= other.sent_at and one.range.is_apart_from(other.range)
      }
    }
}

spec fn History.is_blank(self) -> Bool {
  @offered_at is none
    and @flights.size == 0
    and identical(@losses, Losses.new())
    and every offset: Int { not @sent.has(offset) }
}

// Whether this is the earlier history, with this chunk on its way from now, and nothing else new.
spec fn History.adds_flight_of(self, chunk: Chunk, earlier: History, now: Int) -> Bool {
  flight = @flights.last() else return false
  flight.range.start == chunk.offset
    and flight.range.end == chunk.offset + chunk.bytes.size
    and flight.sent_at == now
    and @flights.items() == earlier.flights.items() + [flight]
    and (every offset: Int {
      @sent.has(offset) == (earlier.sent.has(offset) or flight.range.has(offset))
    })
    and @offered_at == earlier.offered_at
    and identical(@losses, earlier.losses)
}

// Whether only what has ceased to be on its way has come nearer to waiting, and by just one step.
spec fn History.has_at_most_one_more_strike(self, earlier: History, now: Int) -> Bool {
  @losses.offer_strikes(now)
      <= earlier.losses.offer_strikes(now)
        + Int(earlier.offered_at is not none and @offered_at is none)
    and every offset: Int {
      has_landed = earlier.on_the_way.has(offset) and not @on_the_way.has(offset)
      @losses.strikes(offset, now) <= earlier.losses.strikes(offset, now) + Int(has_landed)
    }
}

spec fn History.is_no_later_than(self, time: Int) -> Bool {
  every flight in @flights.items() { flight.sent_at <= time }
}

// Whether this is the earlier history, without the flights that began at this time or before it.
spec fn History.keeps_what_is_after(self, earlier: History, time: Int) -> Bool {
  gone = earlier.flights.size - @flights.size
  gone >= 0
    and @flights.items() == earlier.flights.items()[gone..]
    and (every index, flight in earlier.flights.items() {
      (index < gone) == (flight.sent_at <= time)
    })
    and @offered_at
      == (if earlier.offered_at is some(sent_at) and sent_at > time {
        earlier.offered_at
      } else {
        none
      })
    and identical(@sent, earlier.sent)
}
