// A standby keeps what comes early, and reports the gaps, which are all that a sender fills.
import remap { ByteRange, Geometry, Outcome, Progress, Receiver, Report, Sender, Volume }
import ./senders { drain }
import ./site { Site, chunk_like, numbers, read_chunk, span }

test "early chunks are held and reported, and follow the one that fills their gap" {
  var site = Site.new()
  expect site.packets.size == 1481
  expect site.deliver([0, 1, 3, 4, 6]) == [:accepted, :accepted, :held, :held, :held]
  expect site.shown() == (1386, [(2771, 5541), (6926, 8311)])
  expect site.deliver([3]) == [:duplicate]

  stream = site.packets[1..=3].flat_map(packet => copy read_chunk(packet).1)
  expect site.standby.receive(chunk_like(site.packets[1], 2000, stream[2000..3000])) == :held
  expect site.shown() == (1386, [(2000, 5541), (6926, 8311)])

  expect site.deliver([2]) == [:accepted] and site.shown() == (5541, [(6926, 8311)])
  site.expect_standby_reads_as(site.volume.blank_snapshot())
}

test "a chunk is only held if it ends within the window" {
  var site = Site.new(window: 9696)
  expect site.deliver([0, 2, 7, 8, 1, 8]) == [:accepted, :held, :held, :early, :accepted, :held]
  expect site.shown() == (2771, [(8311, 11_081)])
}

test "a report gives the window, which is 16 MiB by default" {
  geometry = Geometry { block_size: 1, block_count: 1 }
  expect Receiver.new("land", geometry).report().window == 16_777_216
  expect Receiver.new("land", geometry, window: 1).report().window == 1
  expect remap.Window.of(0) is none
}

test "a sender skips the held ranges, whether it's new or resumed" {
  var site = Site.new(), sender = site.new_sender(site.first)
  _ = site.deliver([0, 1, 3, 4, 6])
  if each(false, true) {
    sender = site.new_sender(site.first)
  } else {
    sender.resume(site.standby.report())
  }

  expect drain(edit sender, site.volume, max_size: 1000)[..5].map(packet => span(packet))
    == [(1386, 2371), (2371, 2771), (5541, 6526), (6526, 6926), (8311, 9296)]
}

test "a sender without a patience ignores the window, and only skips what its last report shows" {
  var site = Site.new(window: 10_000)
  var sender = site.new_sender(site.first)
  idle = site.standby.report()
  _ = site.deliver([0, 3])
  sender.resume(site.standby.report())
  expect drain(edit sender, site.volume) == site.packets[1..3] + site.packets[4..]

  sender.resume(idle)
  expect drain(edit sender, site.volume) == site.packets
}

test "it runs out early if the stream's end is held, but not if the report was cut short" {
  var site = Site.new()
  _ = site.deliver(numbers(0, 1481, step: 2))
  var sender = site.new_sender(site.first)
  expect drain(edit sender, site.volume) == site.numbered(numbers(1, 1481, step: 2))

  // This has room for 20 ranges.
  sender.resume(Report.decode(site.standby.report().encode(160)) else panic("it reads back"))
  expect drain(edit sender, site.volume)
    == site.numbered(numbers(1, 41, step: 2) + numbers(41, 1481))
}

test "ranges of another stream aren't skipped" {
  var site = Site.new()
  _ = site.deliver([0, 3, 4])
  second = site.snapshot_after_rewriting(0)
  var sender = Sender.straight_to(site.volume, second, site.standby.report())
  _ = site.send(edit sender)
  site.expect_standby_reads_as(second)
}

test "a report of a range past the stream's end is invalid" {
  site = Site.new()
  held: List<ByteRange> = [ByteRange { start: 5, end: 2_048_005 }]
  building = Progress { target: site.first, bytes_received: 0, held }
  expect Sender.new(site.volume, site.first, Report {
    ..site.standby.report(),
    building,
  }) fails :invalid
}

// The standby's rules, with a flag for each byte of the stream that has come.
data PlainStandby { window: Int, has: List<Bool> }

fn PlainStandby.first_missing(self) -> Int { @has.find(false) else @has.size }

fn PlainStandby.receive(edit self, start: Int, end: Int) -> Outcome {
  missing = @first_missing()
  if missing == @has.size { return :stray }
  if start > missing and end > missing + @window { return :early }
  if @has[start..end].all(flag => flag) { return :duplicate }

  @has[start..end].fill(true)
  if start > missing { :held } else if @has.has(false) { :accepted } else { :published }
}

// A window grows a byte at a time from the wanted one, until nothing that has come lies past it.
fn PlainStandby.set_window(edit self, wanted: Int) -> Int {
  @window = wanted
  while @has[min(@first_missing() + @window, @has.size)..].has(true) { @window += 1 }
  @window
}

fn PlainStandby.held(self) -> List<ByteRange> {
  var held = List<ByteRange>()
  for at in @first_missing() + 1..@has.size {
    if @has[at] and not @has[at - 1] { held.push(ByteRange { start: at, end: at + 1 }) }
    if @has[at] { held[held.size - 1].end = at + 1 }
  }

  held
}

const stream_size = 33
type Offset = Int where 0 <= it <= stream_size
type Length = Int where 0 <= it <= 9

test "a standby agrees with a flag for each byte, however chunks overlap and windows change" (
  window: Offset,
  chunks: List<(Offset, Length, Offset?)>,
) {
  geometry = Geometry { block_size: 4, block_count: 9 }
  var volume = Volume.new("land", geometry), standby = Receiver.new("land", geometry, window + 1)
  volume.write(0, "fijiniue")
  volume.write(3, "guamapia")
  volume.write(8, "suva")
  volume.write(7, "niue")
  target = volume.take_snapshot()
  var sender = Sender.new(volume, target, standby.report())
  _ = standby.receive(sender.next_packet(volume, 96) else panic("the offer comes first"))
  whole = sender.next_packet(volume, 96) else panic("one chunk has the stream")
  stream = read_chunk(whole).1
  expect stream.size == stream_size

  // The chunks are followed by every byte alone, so that the transfer always ends.
  var plain = PlainStandby { window: window + 1, has: List.filled(stream_size, false) }
  bytes: List<(Offset, Length, Offset?)> = List.filled_by(stream_size, at => (at, 1, none))
  for (start, length, new_window) in chunks + bytes {
    if new_window is some(wanted) {
      expect standby.set_window(wanted + 1) == plain.set_window(wanted + 1)
    }

    end = min(start + length, stream_size)
    expect standby.receive(chunk_like(whole, start, stream[start..end]))
      == plain.receive(start, end)
    if standby.exposed == target { continue }

    progress = Progress { target, bytes_received: plain.first_missing(), held: plain.held() }
    expect standby.report().building == progress and standby.report().window == plain.window
  }

  expect standby.report() == Report { exposed: target, building: none, window: plain.window }
}
