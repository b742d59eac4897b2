# remap
This package keeps a copy of a block volume at a distant site, across a narrow and unreliable link.
After the first copy it sends only what has changed, and a block that merely moved crosses the link
as a short reference. A transfer that's interrupted carries on from where it stopped. The distant copy
always shows one complete version of the volume, and switches to the next when all of it has arrived.

The package does no input or output, and reads no clock. It leaves these jobs to you:
- You carry the packets in both directions, ask for them at the link's pace, and say what time it is.
- You authenticate the link. Packets have a checksum, but aren't signed or encrypted.
- You decide when to take a snapshot, and keep each one that a transfer may still need.
- You save whatever has to survive a restart, since both ends keep everything in memory. A transfer
  outlives the link and its sender, but not the standby.

## How a transfer works
The sending side has a `Volume`, which you write in whole blocks. A block of zeros is a *hole*, and
takes no space. A *snapshot* is a version of the volume that never changes. It's named by a SHA-256
digest of its bytes and by its *generation*, which counts the volume's snapshots from 1. Snapshots are
trees that share their unchanged branches, so comparing two takes work in proportion to the change.

The distant copy is the *standby*, and its type is `Receiver`. It *exposes* one snapshot for reading,
which at first is the blank one of generation 0. A *sender* takes it from that snapshot, the *base*, to
a later one, the *target*, and may skip generations. The changes between the two make up a *stream* of
bytes. There are three kinds of packet:
- An *offer* announces a stream to the standby, with its base, its target and its size.
- A *chunk* carries a part of that stream. If it comes after a gap, the standby *holds* it until the
  gap is filled, so long as it ends within a *window* of bytes past the first missing one.
- A *report* goes back to the sender. It says what the standby exposes, and which bytes it has.

The standby builds the target beside the base. Once it has the whole stream and the digest is right, it
*publishes* the target, which it exposes from then on.

## Copying a volume
Add the package with `stet add DIR pacific/remap`, where DIR is this folder. This program makes a first
copy, moves all of the blocks, and then sends a second snapshot. Both ends are in one process here.

It uses a `TimedSender`, which works out from the reports what to send again. Its *patience* is the
longest round trip that you expect, and until that has passed it takes a packet to be on its way. You
give it the time in any unit, as a whole number that never falls. If the link loses little, this loop
sends about one copy, however large that is.

```stet
import pacific/remap { Geometry, Receiver, Report, Snapshot, TimedSender, Volume }

fn main() {
  geometry = Geometry { block_size: 4096, block_count: 1 << 20 }
  var volume = Volume.new("land-registry", geometry)
  var standby = Receiver.new("land-registry", geometry, window: 4 << 20)

  count = 100
  for address in 0..count { volume.write(address, "deed {address}".pad_end(4096)) }
  first = volume.take_snapshot()
  Console.print("The first copy took {replicate(volume, first, edit standby)} bytes.")

  volume.move(from: 0, to: 500_000, count)
  second = volume.take_snapshot()
  Console.print("Moving every block took {replicate(volume, second, edit standby)} bytes.")

  // The standby exposes a later snapshot, so no transfer needs the first one any more.
  volume.drop_snapshot(first)

  var block = List.filled(4096, u8(0))
  standby.read(500_007, edit block)
  Console.print("The standby has {block.trim().utf8_lossy()} at its new address.")
}

// Brings the standby up to target, and returns how many bytes the sender sent.
fn replicate(volume: Volume, target: Snapshot, edit standby: Receiver) -> Int {
  var sender = TimedSender.new(volume, target, standby.report(), patience: 600)
  var now = 0, bytes_sent = 0
  while not sender.is_finished() {
    now += 1  // On a real link, read a monotonic clock.

    // Ask for one packet each time that the link can take one, and don't queue up more. Ask even if
    // there was none last time, since a packet may come due between reports.
    if sender.next_packet(volume, 1200, now) is some(packet) {
      bytes_sent += packet.size
      _ = standby.receive(packet) catch reason { Log.line("refused: {reason}") }
    }

    // The standby has to keep reporting even if nothing arrives. A report may be lost or late too.
    if now % 20 == 0 and Report.decode(standby.report().encode(1200)) is some(report) {
      sender.take_report(report, now) catch reason { Log.line("refused: {reason}") }
    }
  }

  bytes_sent
}
```

It prints this:

```text
The first copy took 415198 bytes.
Moving every block took 95 bytes.
The standby has deed 7 at its new address.
```

Before you use a real link, read [docs/real-link.md](docs/real-link.md). It says how to choose a
patience and a window, which snapshots to keep, and what to do after a refusal or a restart.

There's also a plain `Sender`, which has no patience, for a link that loses nothing until it breaks.
`stet run demo/main.stet` shows one taking two days of changes through outages.

## What's proved
The rules below hold for every call that returns. None of them promises that a transfer finishes, which
is only tested. Only the decoders are proved never to panic, and the indexes into the trees and the
block pool are checked at run time. A rule that's marked (S) or (C) rests on that supposition:
- **(S)** The plain SHA-256 in src/proofs/hashing.stet, written from FIPS 180-4, is the same function
  as std's. The vector code is proved to equal the first, and small batches call the second. That the
  two agree is only tested.
- **(C)** The two snapshots in question hold no SHA-256 collision.

**The standby**
- If a volume with its name and geometry has the snapshot that it exposes, the two read the same,
  whatever packets it was given (S, C). That's because it refuses to switch unless the digests match,
  which is checked on every transfer. That an honest stream passes the check is only tested, and
  nothing shows who sent a stream.
- Its snapshot and all of its bytes stay as they are until a packet is `published`, and then it only
  goes to a later generation.
- An offer of a stream for a different base is refused and changes nothing. An idle standby accepts
  one that has the right base, a newer target and something to send.
- A packet that's reported as a duplicate, early, stray or damaged changes nothing, and a chunk of the
  current stream that has the first missing byte is never reported so.
- An offer only replaces an unfinished transfer if it's for a newer snapshot, or for the same one with
  a stream of another size. It may do so however late it arrives.
- Each chunk names its stream by a tag, and one with another tag than the transfer's changes nothing.
  That different streams get different tags is only tested.
- A chunk that comes after a gap is held if it ends within the stream and the window, unless all of it
  is held already. No other chunk is held, and the standby never holds more bytes than its window.
- While a transfer lasts, a held byte stays as it is until it's counted as received. A new transfer
  begins with nothing held. That held bytes are applied at the right place is only tested.
- Its report says just what's exposed, what's being built, how many bytes of that have arrived, which
  are held, and the window.
- Setting its window changes nothing else, and no other call changes the window. It becomes the one
  that was asked for, or if a held byte lies past that, the smallest that has them all. The caller is
  told which, and setting the one that it already has changes nothing.

**Snapshots**
- A snapshot has the bytes that the volume had when it was taken, and reads that way until it's
  dropped, whatever is written, moved or dropped meanwhile. Taking or dropping one leaves the live
  volume's bytes alone.
- Nothing that a snapshot or the live volume uses is freed or written over.
- A block is freed once no version has it, and its place is used again before storage grows.
- At both ends, a snapshot's stored digests are the ones that hashing its bytes afresh would give (S).

**Comparisons**
- A branch that both snapshots share is never descended.
- The changes cover every address whose bytes differ, and no other (S, C).
- A move names a source in the base, and a repeat names an earlier one in the target. Each source has
  the right bytes, and a hole stands for zeros (S, C).
- A block that moved is never listed as a write, and a new one is only written once (S, C). If its
  old address has the same bytes as before, it counts as a copy, which is new.
- The comparison that's kept from `take_snapshot` is the one that a fresh walk would give (S).

**Packets**
- Offers, chunks and reports read back as they were written, and so does the head that begins each
  change in a stream. A head that's cut short is reported as incomplete, and one that's accepted lies
  inside the volume.
- A report fits the limit that it was given, and is whole if that fits. Otherwise it reads back as
  *cut short*, with its earliest held ranges, of which it has at least one. That it has as many as fit
  is only tested.

**Senders**
- A sender's packet fits the limit that it was given, and never has a byte that the last report it
  accepted shows as arrived or held. A report that it refuses changes nothing.
- A `Sender` sends its stream in order, and skips only the bytes that its report shows.
- `Sender.resume` accepts any possible report of progress on its stream, and goes on from the first
  missing byte.
- A new sender begins at that byte too. It does so even if the progress is on an older snapshot than
  its target, so long as the volume has that snapshot and you didn't call `straight_to`.
- A sender is finished just when it has been given a report that exposes the target you asked for.
- A sender only leaves an older snapshot's stream when a report exposes that snapshot. It then goes on
  from there to the target, and never goes back.
- What a timed sender keeps losing *waits* before it's sent again. A byte or the offer only waits once
  it has been sent three times or more. That those sendings were lost, and how long it then waits, are
  only tested.
- A timed sender sends the offer first, if its report lacks that and it isn't on its way, and sends
  nothing while that offer waits. Then it sends the lowest bytes that the report lacks, that are within
  the window and that are neither on their way nor waiting, until there are none. Past the end of a
  report that was cut short, it only sends bytes that it has never sent.
- A timed sender ignores just the reports that "Late reports" in docs/real-link.md says it does, and
  those change nothing.
- What it sends is on its way just until it accepts a report a patience later, or changes streams.

src/proved.stet has the rule that spans both ends. The proofs see each tree as a table, which is in
src/image.stet, and their lemmas are mostly in src/proofs/.

## What's only tested
These are tested against a plain list of blocks, and over a simulated bad link with several senders:
- `write`, `punch` and `move` make the change that was asked for in the live volume.
- A stream's bytes spell out its comparison, the standby builds the target from them, and so transfers
  finish. A slip there could stall the standby or waste the link, but couldn't give it other bytes.
- Senders fill their packets, and don't fail without reason.
- A sound report is accepted by a timed sender, and when a sender of either kind is made.
- Equal bytes have equal digests, and a walk opens only the branches above a difference.
- No unused branch is left unfreed, and the checksum notices damage.
- The example above sends less than 1.1 copies at 1% loss, from 8 MiB to 1 GiB.
- One lost chunk costs a timed sender one packet, and repeated reports cost it none on a link that
  loses nothing.
- A timed sender finishes on a link that fades regularly.
- A standby catches up even if a copy takes longer than the time between two snapshots.
- The advice in docs/real-link.md keeps a base in common, keeps the link full and sends about one copy.
  Both of its ways past `busy` work after a restart, and setting a smaller window again after each
  packet gets there in the end.

It's also only tested that chosen blocks can't make a comparison slow. Its hash table is seeded from
both snapshots' digests, and src/volume.tests counts the slots that it looks at.

tests/plain.tests works out digests, changes and packets in the plainest way, and the package has to
match it byte for byte. tests/gaps.tests and tests/plain_timed.tests do the same for held chunks and
for a timed sender's choices.

## The calls
| Call | What it does |
|-|-|
| `Volume.write`, `punch`, `move`, `read` | Edit and read the live volume, in whole blocks. |
| `Volume.take_snapshot`, `read_snapshot`, `drop_snapshot`, `snapshots` | Keep versions. docs/real-link.md says which you mustn't drop. |
| `Volume.compare(base, target)` | Lists the runs of writes, holes, moves and repeats, and says how many branches it opened. A copy whose original stays is a write, even if a later snapshot removes the original. |
| `Sender.new(volume, target, report)` | Starts a transfer, or picks up the interrupted one in `report.building`. |
| `Sender.straight_to(volume, target, report)` | The same, but gives up an unfinished transfer of an older snapshot. |
| `Sender.next_packet(volume, max_size)` | Returns a packet, and skips the ranges that the report shows as held. Any limit from 96 bytes up works, and it may change at any time. |
| `Sender.resume(report)` | Goes back to the first byte that the report lacks, goes on to a second stream, or finishes if it exposes the target. |
| `Sender.is_finished`, `stream_size` | Say whether a report has exposed your target, and how large the stream that's under way is. |
| `TimedSender.new(volume, target, report, patience)`, `straight_to`, `is_finished`, `stream_size` | The same as a `Sender`'s. |
| `TimedSender.next_packet(volume, max_size, now)` | Returns what the latest report lacks and is neither on its way nor waiting: the offer, and then the lowest bytes within the window. |
| `TimedSender.take_report(report, now)` | Like `resume`, but whatever was sent less than a patience ago is still on its way, and isn't sent again. It may ignore a late report. |
| `Receiver.new(name, geometry, window)` | Makes a blank standby, which holds early chunks that end up to `window` bytes past the first missing one. The default is 16 MiB. |
| `Receiver.set_window(wanted)` | Changes the window at once, and returns the one that the standby now has. That's larger than `wanted` if a held byte lies past it. |
| `Receiver.receive(packet)` | Returns `accepted`, `held` or `published`, or else `duplicate`, `early`, `stray` or `damaged`, which change nothing. |
| `Receiver.report` | Says what's exposed, the window, how many bytes have arrived without a gap, and which ranges are held. |
| `Report.encode(max_size)`, `Report.decode` | Make it a packet for the way back. The limit is optional, from 160 bytes up. If the ranges don't fit, it has the earliest, and `is_cut_short`. |
| `Receiver.read`, `exposed`, `abandon` | Read the exposed snapshot, name it, and give up an unfinished one. |

Hashing and large reads use every core, and you can set `STET_CORES` to limit that.
[docs/speed.md](docs/speed.md) has the benchmarks.
