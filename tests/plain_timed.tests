// The timed sender's rules in the plainest way, with the time that each byte was last sent. The
// package has to send the same bytes, whatever is lost and whichever report comes next. The one
// choice that it has is when to end the wait of what has been lost three times in a row.
import random
import remap { Geometry, Progress, Receiver, Report, TimedSender, Volume }
import ./site { numbers, span }

const geometry = Geometry { block_size: 100, block_count: 4 }
const stream_size = 403

type Sent = nothing | offer | chunk((Int, Int))

data Sending {
  packet: Sent,
  time: Int,
  losses: Int,  // In a row.
  is_on_its_way: Bool = true,
  may_wait_until: Int = Int.min_value(),
}

type PlainSender {
  patience: Int,
  latest: Report,
  handed_at: Int? = none,
  offer: Sending? = none,
  bytes: List<Sending?> = List.filled(stream_size, none),
  waits: Int = 0,  // No more than this many have begun.
}

fn PlainSender.take_report(edit self, report: Report, now: Int) {
  if @handed_at is some(time) and now - time < @patience and goes_backward(report, @latest) {
    return
  }

  (@latest, @handed_at) = (report, now)
  @offer = @landed(@offer, now)
  @bytes = @bytes.map(byte => @landed(byte, now))
  if (@bytes + [@offer]).any(byte => (byte?.losses else 0) >= 3) { @waits += 1 }
}

fn PlainSender.landed(self, sending: Sending?, now: Int) -> Sending? {
  last = try sending
  if not last.is_on_its_way or last.time > now - @patience { return last }

  is_lost = match last.packet {
    :chunk((start, end)) => numbers(start, end).any(offset => lacks(@latest, offset))
    else => @latest.building is none
  }

  losses = if is_lost { last.losses + 1 } else { 0 }
  longest_wait = if losses >= 3 { (@waits + 1) * max(@patience, 1) } else { 0 }
  Sending { ..last, losses, is_on_its_way: false, may_wait_until: now + longest_wait }
}

fn shows(report: Report, offset: Int) -> Bool {
  progress = report.building else return false
  offset < progress.bytes_received or progress.held.any(range => range.start <= offset < range.end)
}

fn lacks(report: Report, offset: Int) -> Bool {
  progress = report.building else return true
  not shows(report, offset)
    and not (progress.is_cut_short and progress.held.all(range => range.end <= offset))
}

fn goes_backward(report: Report, latest: Report) -> Bool {
  report.exposed == latest.exposed
    and ((latest.building is not none and report.building is none)
      or numbers(0, stream_size).any(offset => shows(latest, offset) and lacks(report, offset)))
}

fn may_wait(sending: Sending?, now: Int) -> Bool {
  sending is some(last) and now < last.may_wait_until
}

fn PlainSender.is_due(self, offset: Int) -> Bool {
  if offset >= stream_size or @bytes[offset]?.is_on_its_way == true { return false }
  offset < (@latest.building?.bytes_received else 0) + @latest.window
    and if @bytes[offset] is none { not shows(@latest, offset) } else { lacks(@latest, offset) }
}

// Where something may wait, this goes by what the package chose to send.
fn PlainSender.sends(self, offset: Int, now: Int, chosen: Sent) -> Bool {
  @is_due(offset)
    and (not may_wait(@bytes[offset], now)
      or (chosen is :chunk((start, end)) and start <= offset < end))
}

fn PlainSender.next_packet(edit self, max_size: Int, now: Int, chosen: Sent) -> Sent {
  if @latest.exposed.generation == 1 { return :nothing }
  if @latest.building is none and @offer?.is_on_its_way != true {
    if may_wait(@offer, now) and chosen is not :offer { return :nothing }
    @offer = Sending { packet: :offer, time: now, losses: @offer?.losses else 0 }
    return :offer
  }

  for start in 0..stream_size {
    if not @sends(start, now, chosen) { continue }
    frame = if start < 128 { 14 } else { 15 }
    var end = start
    while end - start + frame < max_size and @sends(end, now, chosen) { end += 1 }
    packet: Sent = :chunk((start, end))
    for edit byte in @bytes[start..end] {
      byte = Sending { packet, time: now, losses: byte?.losses else 0 }
    }

    return packet
  }

  :nothing
}

// Any report may be cut short after any of its ranges, as some size of packet would cut it.
fn cut_short(report: Report, count: Int) -> Report {
  progress = report.building else return report
  if count >= progress.held.size { return report }
  building = Progress { ..progress, held: progress.held[..count], is_cut_short: true }
  Report { ..report, building }
}

test "a timed sender sends just what the plain one does" (seed: u32) {
  var rng = random.new(seed), volume = Volume.new("land", geometry)
  var standby = Receiver.new("land", geometry, window: 1 + rng.below(600))
  volume.write(0, rng.bytes(400))
  target = volume.take_snapshot()

  var reports: List<Report> = [standby.report()], now = rng.between(-50, 50)
  var plain = PlainSender { patience: rng.below(12), latest: standby.report() }
  var sender = TimedSender.new(volume, target, plain.latest, plain.patience)
  for _ in 0..80 {
    now += rng.below(2)
    if rng.chance(0.02) { standby.abandon() }
    if rng.chance(0.05) { _ = standby.set_window(1 + rng.below(600)) }

    // Another sender's chunks leave ranges that this one never sent.
    if rng.chance(0.3) {
      start = rng.below(stream_size)
      building = Progress { target, bytes_received: start }
      report = Report { ..reports[0], building, window: 1 + rng.below(20) }
      var other = TimedSender.new(volume, target, report, 0)
      _ = standby.receive(other.next_packet(volume, 96, 0) else panic("that byte is due"))
    }

    reports.push(cut_short(standby.report(), 1 + rng.below(4)))
    if rng.chance(0.35) {
      report = reports[if rng.chance(0.3) { rng.below(reports.size) } else { reports.size - 1 }]
      if rng.chance(0.1) {
        plain = PlainSender { patience: plain.patience, latest: report }
        sender = TimedSender.new(volume, target, report, plain.patience)
      } else {
        plain.take_report(report, now)
        sender.take_report(report, now)
      }

      expect sender.is_finished() == (report.exposed == target)
      if sender.is_finished() { break }
    }

    max_size = 96 + rng.below(3)
    packet = sender.next_packet(volume, max_size, now)
    sent: Sent = match packet {
      none => :nothing
      some(bytes) => if bytes[0] == 'O' { :offer } else { :chunk(span(bytes)) }
    }

    expect sent == plain.next_packet(max_size, now, chosen: sent)
    if packet is some(bytes) and rng.chance(if sent is :offer { 0.8 } else { 0.4 }) {
      _ = standby.receive(bytes) catch reason { expect reason is :wrong_base }
    }
  }
}
