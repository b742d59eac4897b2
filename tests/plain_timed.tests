// The timed sender's rules in the plainest way, with the time that each byte was last sent. The
// package has to send the same bytes, whatever is lost and whichever report comes next.
import random
import remap { Geometry, Progress, Receiver, Report, TimedSender, Volume }
import ./site { span }

const geometry = Geometry { block_size: 100, block_count: 4 }
const stream_size = 403

data Sending { time: Int, is_on_its_way: Bool = true }

type PlainSender {
  patience: Int,
  latest: Report,
  offer: Sending? = none,
  bytes: List<Sending?> = List.filled(stream_size, none),
}

fn PlainSender.take_report(edit self, report: Report, now: Int) {
  @latest = report
  land(edit @offer, now - @patience)
  for edit byte in @bytes { land(edit byte, now - @patience) }
}

fn land(edit sending: Sending?, latest_time: Int) {
  if edit sending is some(last) and last.time <= latest_time { last.is_on_its_way = false }
}

fn PlainSender.is_due(self, offset: Int) -> Bool {
  if offset >= stream_size or @bytes[offset]?.is_on_its_way == true { return false }
  progress = @latest.building else return offset < @latest.window
  progress.bytes_received <= offset < progress.bytes_received + @latest.window
    and not progress.held.any(range => range.start <= offset < range.end)
    and not (progress.is_cut_short
      and progress.held.all(range => range.end <= offset)
      and @bytes[offset] is not none)
}

type Sent = nothing | offer | chunk((Int, Int))

fn PlainSender.next_packet(edit self, max_size: Int, now: Int) -> Sent {
  if @latest.exposed.generation == 1 { return :nothing }
  if @latest.building is none and @offer?.is_on_its_way != true {
    @offer = Sending { time: now }
    return :offer
  }

  for start in 0..stream_size {
    if not @is_due(start) { continue }
    frame = if start < 128 { 14 } else { 15 }
    var end = start
    while end - start + frame < max_size and @is_due(end) { end += 1 }
    for at in start..end { @bytes[at] = Sending { time: now } }
    return :chunk((start, end))
  }

  :nothing
}

// Any report may be cut short after any of its ranges, as some size of packet would cut it.
fn cut_short(report: Report, count: Int) -> Report {
  progress = report.building else return report
  if count >= progress.held.size { return report }
  building = Progress { ..progress, held: progress.held[..count], is_cut_short: true }
  Report { ..report, building }
}

test "a timed sender sends just what the plain one does" (seed: u32) {
  var rng = random.new(seed), volume = Volume.new("land", geometry)
  var standby = Receiver.new("land", geometry, window: 1 + rng.below(600))
  volume.write(0, rng.bytes(400))
  target = volume.take_snapshot()

  var reports: List<Report> = [standby.report()], now = rng.between(-50, 50)
  var plain = PlainSender { patience: rng.below(12), latest: standby.report() }
  var sender = TimedSender.new(volume, target, plain.latest, plain.patience)
  for _ in 0..80 {
    now += rng.below(2)
    if rng.chance(0.02) { standby.abandon() }
    if rng.chance(0.05) { _ = standby.set_window(1 + rng.below(600)) }

    // Another sender's chunks leave ranges that this one never sent.
    if rng.chance(0.3) {
      start = rng.below(stream_size)
      building = Progress { target, bytes_received: start }
      report = Report { ..reports[0], building, window: 1 + rng.below(20) }
      var other = TimedSender.new(volume, target, report, 0)
      _ = standby.receive(other.next_packet(volume, 96, 0) else panic("that byte is due"))
    }

    reports.push(cut_short(standby.report(), 1 + rng.below(4)))
    if rng.chance(0.35) {
      report = reports[if rng.chance(0.3) { rng.below(reports.size) } else { reports.size - 1 }]
      if rng.chance(0.1) {
        plain = PlainSender { patience: plain.patience, latest: report }
        sender = TimedSender.new(volume, target, report, plain.patience)
      } else {
        plain.take_report(report, now)
        sender.take_report(report, now)
      }

      expect sender.is_finished() == (report.exposed == target)
      if sender.is_finished() { break }
    }

    max_size = 96 + rng.below(3)
    packet = sender.next_packet(volume, max_size, now)
    sent: Sent = match packet {
      none => :nothing
      some(bytes) => if bytes[0] == 'O' { :offer } else { :chunk(span(bytes)) }
    }

    expect sent == plain.next_packet(max_size, now)
    if packet is some(bytes) and rng.chance(if sent is :offer { 0.8 } else { 0.4 }) {
      _ = standby.receive(bytes) catch reason { expect reason is :wrong_base }
    }
  }
}
