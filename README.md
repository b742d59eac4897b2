# remap
Keeps a standby copy of a block volume across a narrow and unreliable link. Snapshots are mapping
trees that share their unchanged branches. A sender walks two of them together, and streams only the
writes, the holes, and references to the blocks that moved. The receiver builds the new version
beside the old one, at its own physical addresses, and switches when all of it has arrived.

Both ends keep their blocks in memory. The package does no input or output: you carry the packets.
Hashing and large reads use every core. Set `STET_CORES` to limit that.

## Using it
Add it with `stet add DIR pacific/remap`, where DIR is this folder.

Hand a `TimedSender` every report, and it works out what to send again. You give it the time, in any
unit, as a whole number that never falls. The package reads no clock. If the link loses little, this
loop sends about one copy, however large that is.

```stet
import pacific/remap { Geometry, Receiver, Report, TimedSender, Volume }

fn main() {
  geometry = Geometry { block_size: 4096, block_count: 1 << 20 }
  var volume = Volume.new("land-registry", geometry)
  var standby = Receiver.new("land-registry", geometry, window: 4 << 20)

  volume.write(7, "deed".repeat(1024))
  target = volume.take_snapshot()

  var sender = TimedSender.new(volume, target, standby.report(), patience: 600), now = 0
  while not sender.is_finished() {
    now += 1  // On a real link, read a monotonic clock.

    // Ask for one packet each time that the link can take one, and don't queue up more. Ask even if
    // there was none last time, since a packet may come due between reports.
    if sender.next_packet(volume, 1200, now) is some(packet) {
      _ = standby.receive(packet) catch reason { Log.line("refused: {reason}") }
    }

    // The standby has to keep reporting even if nothing arrives. A report may be lost or late too.
    if now % 20 == 0 and Report.decode(standby.report().encode(1200)) is some(report) {
      sender.take_report(report, now) catch reason { Log.line("refused: {reason}") }
    }
  }

  var block = List.filled(4096, u8(0))
  standby.read(7, edit block)
  Console.print(block[..4].utf8_lossy())  // deed
}
```

`stet run demo/main.stet` shows two days of changes crossing a link with outages, from a sender
without a patience.

| Call | What it does |
|-|-|
| `Volume.write`, `punch`, `move`, `read` | Edit and read the live volume, in whole blocks. |
| `Volume.take_snapshot`, `read_snapshot`, `drop_snapshot`, `snapshots` | Keep versions. docs/real-link.md says which you mustn't drop. |
| `Volume.compare(base, target)` | Lists the runs of writes, holes, moves and repeats, and says how many branches it opened. A copy whose original stays is a write, even if a later snapshot removes the original. |
| `Sender.new(volume, target, report)` | Starts a transfer, or picks up the interrupted one in `report.building`. |
| `Sender.straight_to(volume, target, report)` | The same, but gives up an unfinished transfer of an older snapshot. |
| `Sender.next_packet(volume, max_size)` | Returns a packet, and skips the ranges that the report shows as held. Any limit from 96 bytes up works, and it may change at any time. |
| `Sender.resume(report)` | Goes back to the first byte that the report lacks, goes on to a second stream, or finishes if it exposes the target. |
| `Sender.is_finished`, `stream_size` | Say whether a report has exposed your target, and how large the stream that's under way is. |
| `TimedSender.new(volume, target, report, patience)`, `straight_to`, `is_finished`, `stream_size` | The same as a `Sender`'s. |
| `TimedSender.next_packet(volume, max_size, now)` | Returns what the latest report lacks and is neither on its way nor waiting: the offer, and then the lowest bytes within the window. |
| `TimedSender.take_report(report, now)` | Like `resume`, but whatever was sent less than a patience ago is still on its way, and isn't sent again. It may ignore a late report. |
| `Receiver.new(name, geometry, window)` | Makes a blank standby, which holds early chunks that end up to `window` bytes past the first missing one. The default is 16 MiB. |
| `Receiver.set_window(wanted)` | Changes the window at once, and returns the one that the standby now has. That's larger than `wanted` if a held byte lies past it. |
| `Receiver.receive(packet)` | Returns `accepted`, `held` or `published`, or else `duplicate`, `early`, `stray` or `damaged`, which change nothing. |
| `Receiver.report` | Says what's exposed, the window, how many bytes have arrived without a gap, and which ranges are held. |
| `Report.encode(max_size)`, `Report.decode` | Make it a packet for the way back. The limit is optional, from 160 bytes up. If the ranges don't fit, it has the earliest, and `is_cut_short`. |
| `Receiver.read`, `exposed`, `abandon` | Read the exposed snapshot, name it, and give up an unfinished one. |

[docs/real-link.md](docs/real-link.md) has the advice for a real link, and its limits.
[docs/speed.md](docs/speed.md) has the benchmarks.

## What's proved
These hold for every call that returns. None of them promises that a transfer finishes, which is only
tested. Only the decoders are proved never to panic, and the indexes into the trees and the block pool
are checked at run time. A rule that's marked (S) or (C) supposes this:
- **(S)** The plain SHA-256 in src/proofs/hashing.stet, written from FIPS 180-4, is the same function
  as std's. The vector code is proved to equal the first, and small batches call the second. That the
  two agree is only tested.
- **(C)** The two snapshots in question hold no SHA-256 collision.

**The standby**
- If a volume with its name and geometry has the snapshot that it exposes, the two read the same,
  whatever packets it was given (S, C). That's because it refuses to switch unless the digests match,
  which is checked on every transfer. That an honest stream passes the check is only tested, and
  nothing shows who sent a stream.
- Its snapshot and all of its bytes stay as they are until a packet is `published`, and then it only
  goes to a later generation.
- An offer of a stream for a different base is refused and changes nothing. An idle receiver accepts
  one that has the right base, a newer target and something to send.
- A packet that's reported as a duplicate, early, stray or damaged changes nothing, and a chunk of the
  current stream that has the first missing byte is never reported so.
- An offer only replaces an unfinished transfer if it's for a newer snapshot, or for the same one with
  a stream of another size. It may do so however late it arrives.
- Each chunk names its stream by a tag, and one with another tag than the transfer's changes nothing.
  That different streams get different tags is only tested.
- A chunk that comes after a gap is held if it ends within the stream and the window, unless all of it
  is held already. No other chunk is held, and the standby never holds more bytes than its window.
- While a transfer lasts, a held byte stays as it is until it's counted as received. A new transfer
  begins with nothing held. That held bytes are applied at the right place is only tested.
- Its report says just what's exposed, what's being built, how many bytes of that have arrived, which
  are held, and the window.
- Setting its window changes nothing else, and no other call changes the window. It becomes the one
  that was asked for, or if a held byte lies past that, the smallest that has them all. The caller is
  told which, and setting the one that it already has changes nothing.

**Snapshots**
- A snapshot has the bytes that the volume had when it was taken, and reads that way until it's
  dropped, whatever is written, moved or dropped meanwhile. Taking or dropping one leaves the live
  volume's bytes alone.
- Nothing that a snapshot or the live volume uses is freed or written over.
- A block is freed once no version has it, and its place is used again before storage grows.
- At both ends, a snapshot's stored digests are the ones that hashing its bytes afresh would give (S).

**Comparisons**
- A branch that both snapshots share is never descended.
- The changes cover every address whose bytes differ, and no other (S, C).
- A move or a repeat names a source with the right bytes, a repeat's source comes earlier, and a hole
  stands for zeros (S, C).
- A block that moved is never listed as a write, and a new one is only written once (S, C). If its
  old address has the same bytes as before, it counts as a copy, which is new.
- The comparison that's kept from `take_snapshot` is the one that a fresh walk would give (S).

**Packets**
- Offers, chunks, reports and records' heads read back as they were written, and a head that's cut
  short is reported as incomplete. A head that's accepted lies inside the volume.
- A report fits the limit that it was given, and is whole if that fits. Otherwise it reads back with
  its earliest ranges, at least one, and as cut short. That it has as many as fit is only tested.

**Senders**
- A sender's packet fits the limit that it was given, and never has a byte that the last report it
  accepted shows as arrived or held. A report that it refuses changes nothing.
- A `Sender` sends its stream in order, and skips only the bytes that its report shows.
- `Sender.resume` accepts any possible report of progress on its stream, and goes on from the first
  missing byte.
- A new sender begins at that byte too. It does so even if the progress is on an older snapshot than
  its target, so long as the volume has that snapshot and you didn't call `straight_to`.
- A sender is finished just when it has been given a report that exposes the target you asked for.
- A sender only leaves an older snapshot's stream when a report exposes that snapshot. It then goes on
  from there to the target, and never goes back. For a timed sender, that's only tested.
- A timed sender sends the offer first, if its report lacks that and it isn't on its way, and sends
  nothing while that offer waits. Then it sends the lowest bytes that the report lacks, that are within
  the window and that are neither on their way nor waiting, until there are none. Past the end of a
  report that was cut short, it only sends bytes that it has never sent.
- A byte or the offer only waits once it has been sent three times or more. That those sendings were
  lost, and how long it then waits, are only tested.
- A timed sender ignores just the reports that "Late reports" in docs/real-link.md says it does, and those change nothing.
- What it sends is on its way just until it accepts a report a patience later, or changes streams.

src/proved.stet has the rule that spans both ends. The proofs see each tree as a table, which is in
src/image.stet, and their lemmas are mostly in src/proofs/.

**Only tested,** against a plain list of blocks and over a simulated bad link with several senders:
- That `write`, `punch` and `move` make the change that was asked for in the live volume.
- That a stream's bytes spell out its comparison, that the receiver builds the target from them, and
  so that transfers finish. A slip there could stall the standby or waste the link, but couldn't give
  the standby other bytes.
- That senders fill their packets, and don't fail without reason.
- That a sound report is accepted by a timed sender, or when a sender of either kind is made.
- That equal bytes have equal digests, and that a walk opens only the branches above a difference.
- That no unused branch is left unfreed, and that the checksum notices damage.
- That the advice in docs/real-link.md keeps a base in common, and wastes little of the link.
- That both ways past `busy` work after a restart.
- That the example sends less than 1.1 copies at 1% loss, from 8 MiB to 1 GiB.
- That one lost chunk costs a timed sender one packet, and repeated reports cost it none on a link
  that loses nothing.
- That a timed sender finishes on a link that fades regularly.
- That the advice on pacing, a patience and a window keeps the link full, and sends about one copy.
- That setting a smaller window again after each packet gets there in the end.
- That a standby catches up even if a copy takes longer than the time between two snapshots.

It's also only tested that chosen blocks can't make a comparison slow. Its hash table is seeded from
both snapshots' digests, and src/volume.tests counts the slots that it looks at.

tests/plain.tests works out digests, changes and packets in the plainest way, and the package has to
match it byte for byte. tests/gaps.tests and tests/plain_timed.tests do the same for held chunks and
for a timed sender's choices.
