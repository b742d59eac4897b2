# remap
Keeps a standby copy of a block volume across a narrow and unreliable link. Snapshots are mapping
trees that share their unchanged branches. A sender walks two of them together, and streams only the
writes, the holes, and references to the blocks that moved. The receiver builds the new version
beside the old one, at its own physical addresses, and switches when all of it has arrived.

Both ends keep their blocks in memory. The package does no input or output: you carry the packets.
Hashing and large reads use every core. Set `STET_CORES` to limit that.

## Using it
Add it with `stet add DIR pacific/remap`, where DIR is this folder.

Hand a `TimedSender` every report, and it works out what to send again. You give it the time, in any
unit, as a whole number that never falls. The package reads no clock. If the link loses little, this
loop sends about one copy, however large that is.

```stet
import pacific/remap { Geometry, Receiver, Report, TimedSender, Volume }

fn main() {
  geometry = Geometry { block_size: 4096, block_count: 1 << 20 }
  var volume = Volume.new("land-registry", geometry)
  var standby = Receiver.new("land-registry", geometry, window: 4 << 20)

  volume.write(7, "deed".repeat(1024))
  target = volume.take_snapshot()

  var sender = TimedSender.new(volume, target, standby.report(), patience: 600), now = 0
  while not sender.is_finished() {
    now += 1  // On a real link, read a monotonic clock.

    // Ask for one packet each time that the link can take one, and don't queue up more. Ask even if
    // there was none last time, since a packet may come due between reports.
    if sender.next_packet(volume, 1200, now) is some(packet) {
      _ = standby.receive(packet) catch reason { Log.line("refused: {reason}") }
    }

    // The standby has to keep reporting even if nothing arrives. A report may be lost or late too.
    if now % 20 == 0 and Report.decode(standby.report().encode(1200)) is some(report) {
      sender.take_report(report, now) catch reason { Log.line("refused: {reason}") }
    }
  }

  var block = List.filled(4096, u8(0))
  standby.read(7, edit block)
  Console.print(block[..4].utf8_lossy())  // deed
}
```

`stet run demo/main.stet` shows two days of changes crossing a link with outages, from a sender
without a patience.

| Call | What it does |
|-|-|
| `Volume.write`, `punch`, `move`, `read` | Edit and read the live volume, in whole blocks. |
| `Volume.take_snapshot`, `read_snapshot`, `drop_snapshot`, `snapshots` | Keep versions. "On a real link" says which you mustn't drop. |
| `Volume.compare(base, target)` | Lists the runs of writes, holes, moves and repeats, and says how many branches it opened. A copy whose original stays is a write, even if a later snapshot removes the original. |
| `Sender.new(volume, target, report)` | Starts a transfer, or picks up the interrupted one in `report.building`. |
| `Sender.straight_to(volume, target, report)` | The same, but gives up an unfinished transfer of an older snapshot. |
| `Sender.next_packet(volume, max_size)` | Returns a packet, and skips the ranges that the report shows as held. Any limit from 96 bytes up works, and it may change at any time. |
| `Sender.resume(report)` | Goes back to the first byte that the report lacks, goes on to a second stream, or finishes if it exposes the target. |
| `Sender.is_finished`, `stream_size` | Say whether a report has exposed your target, and how large the stream that's under way is. |
| `TimedSender.new(volume, target, report, patience)`, `straight_to`, `is_finished`, `stream_size` | The same as a `Sender`'s. |
| `TimedSender.next_packet(volume, max_size, now)` | Returns what the latest report lacks and is neither on its way nor waiting: the offer, and then the lowest bytes within the window. |
| `TimedSender.take_report(report, now)` | Like `resume`, but whatever was sent less than a patience ago is still on its way, and isn't sent again. It may ignore a late report. |
| `Receiver.new(name, geometry, window)` | Makes a blank standby, which holds early chunks that end up to `window` bytes past the first missing one. The default is 16 MiB. |
| `Receiver.set_window(wanted)` | Changes the window at once, and returns the one that the standby now has. That's larger than `wanted` if a held byte lies past it. |
| `Receiver.receive(packet)` | Returns `accepted`, `held` or `published`, or else `duplicate`, `early`, `stray` or `damaged`, which change nothing. |
| `Receiver.report` | Says what's exposed, the window, how many bytes have arrived without a gap, and which ranges are held. |
| `Report.encode(max_size)`, `Report.decode` | Make it a packet for the way back. The limit is optional, from 160 bytes up. If the ranges don't fit, it has the earliest, and `is_cut_short`. |
| `Receiver.read`, `exposed`, `abandon` | Read the exposed snapshot, name it, and give up an unfinished one. |

### When to ask for packets
- **Pace a timed sender: ask for one packet each time that the link's queue is empty.** If you can't
  see the queue, ask no faster than the link's rate. The sender doesn't pace itself, and gives a whole
  window at once if you let it.
- **Time in a queue uses up the patience,** which runs from when `next_packet` returns a packet. One
  that's still queued a patience later counts as lost, and is queued again. So if you let packets
  queue, limit how many, and add the time that a full queue takes to the patience. With no limit, the
  window that's advised below floods the link whatever the patience is.
- **Keep asking a timed sender, even if it had no packet and no report has come since.** Repairs that
  always left a patience apart could meet the same fade forever. So a packet that has been lost three
  times in a row waits before it's sent again, and the wait may end between two reports. If you only
  ask after a report, a link that fades regularly can stall.
- **Those waits vary, and grow while the standby is stuck.** The first lasts up to one patience, the
  second up to two, and so on, until a report shows that the first missing byte has moved on. Other
  packets go meanwhile, unless it's the offer that waits. The same calls always give the same packets.

### Late reports
A report *goes backward* if it exposes the same snapshot as the sender's latest one, but lacks the
offer or a byte that the latest shows. One that's cut short lacks nothing past its last range. A timed
sender ignores such a report if it's handed less than a patience after the latest one was. That's no
error, and changes nothing. Refusals come first, and the report that the sender was made from causes
none to be ignored.

A late report can look just like one from a standby that has abandoned the transfer, so this has limits:
- **From a patience on, it's believed.** If no report has been accepted for that long, a late one
  makes the sender repeat all that it lacks, until a fresh one comes.
- **An abandoned transfer starts again up to a patience later** than it otherwise would.
- **A repeat of the latest report doesn't go backward.** If the fresh ones are being lost, it can make
  the sender repeat what has arrived since.

### Choosing a patience and a window
- **The patience is the longest round trip that you expect,** from taking a packet from the sender until
  you hand the sender a report that was made after it arrived. Count the time between reports, and
  the time in queues at both ends. If it's too short, packets that weren't lost are sent again. If it's
  too long, repairs come later.
- **The window should be about three times what the link carries in one patience.** A timed sender
  stops a window past the first missing byte, and a loss takes about two patiences to be repaired
  and reported. A smaller window leaves the link idle, but sends nothing twice. A larger one rides out
  the loss of a repair too. A window only takes memory for what's held in it.
- **Change the window at any time** with `window = standby.set_window(wanted)`, even in mid-transfer.
  It applies at once, and stays until you set it again. Keep the same sender: a timed one goes by its
  latest report. A chunk that was `early` before the change has to come again.
- **Look at what `set_window` returns when you shrink a window.** A standby never gives up a held
  byte, so the window only shrinks as far as the last one, and doesn't go on shrinking by itself. Call
  it again after each packet until it returns what you asked for, which it will once the gaps have
  filled. If you can't wait, call `abandon` first, which loses the transfer's progress. The held bytes'
  memory may take some seconds to go back to the system, and that of blocks that had arrived is kept
  for later blocks.
- **Give reports as much room as you can.** A range takes about 4 bytes. A timed sender only repairs
  the gaps that it's shown, so reports that are cut short cost round trips.

### A sender without a patience
A `Sender` isn't told the time. It gives the rest of its stream in order, and goes back when you call
`resume` with a report. That suits a link that loses nothing until it breaks, such as TCP. On any
other, use a `TimedSender`, for these reasons:
- **It ignores the window.** After one lost packet, the standby throws away all that's more than a
  window further on. If you take every packet before you resume, the waste grows with the square of
  the size. At 1% loss and the default window, 64 MiB costs three copies, and 1 GiB over forty.
- **`resume` sends again whatever is still on its way,** so resuming on every report can multiply the
  traffic by the number of packets in flight. Only resume when the reports have stayed the same for
  longer than a round trip, including the time between reports, and then wait as long again.
- **It can stall for good, with no error, on a link that fades regularly.** If you resume at regular
  times too, the same packets may meet a fade each time.

### Snapshots on a schedule
You can make a sender of either kind for each new snapshot, even if the last one hasn't arrived. If
the report shows the standby building an older snapshot that the volume still has, the sender first
finishes that, from the reported byte, and runs out of packets. Once it accepts a report that
exposes that snapshot, it sends a second stream from there to your target, and never goes back to
the first. A new sender doesn't know what the last one has on its way, and sends that again, so leave
many round trips between them.

If the volume no longer has the unfinished snapshot, the sender goes straight to your target, and
its offer replaces the unfinished transfer. If you know that the snapshot isn't worth finishing, ask
for that with `Sender.straight_to`. That's safer than dropping it, since it may still arrive.
Calling `abandon` on the standby isn't enough, because a sender that's finishing that snapshot sends it
again from its start. And if a sender that goes straight to a newer snapshot has sent its offer, that
replaces an older transfer however late it arrives, and however far that has got.

### On a real link
- **Keep every snapshot that you've made a sender for until the standby exposes a later generation.**
  The one that it exposes is the next base, a newer sender needs the unfinished one to finish it, and
  a transfer that you gave up can still finish from packets that were on their way. Without a base,
  the whole volume has to be sent again.
- **Log a `Refusal` and go on.** A report that's refused changes nothing. A late or repeated offer
  or report brings `wrong_base` or `busy`, even if it belongs to the transfer that just finished. If
  a fresh report is refused too, that sender has been overtaken and will never finish, so make a new
  one from the report, for your newest snapshot. Do the same if `next_packet` fails with
  `UnknownSnapshot` for the older snapshot that a sender was finishing. If the new one is refused too,
  see "After the sending side restarts".
- **A lost chunk costs a timed sender one packet, but a lost offer costs more.** The standby can't use
  the chunks that follow it for about a patience, so those are sent again too.
- **Upgrade the sender first, and the standby soon after.** One from before there were windows holds no
  early chunks, so a timed sender wastes a lossy link on it: about 18 copies at 1% loss.
- **Keep packets apart.** On TCP, put a length before each one. src/packets.stet and
  src/records.stet describe the format.
- **Authenticate the link.** Packets aren't signed or encrypted, and a forged one can replace the
  standby's data, exhaust its memory, or keep it `busy` until `abandon` is called.

### After the sending side restarts
A rebuilt volume counts its generations from the start again. If a sender for its newest snapshot is
refused as `busy`, the standby is still building one from before the restart, which this volume can't
finish. Another sender won't help, and nor will `straight_to`. There are two ways on, and **both lose
all of the unfinished transfer's progress,** so during a first copy the whole volume is sent again.
- **Call `abandon` on the standby, and make a new sender from a report that's made after that.** First
  let the old sender's packets drain from the link, since a late offer would make it `busy` again.
- **If you can't reach the standby to do that,** take snapshots until one has a higher generation than
  the target in `report.building`, and make a sender for it. Its offer replaces the old transfer.

If making a sender fails with `UnknownSnapshot` instead, the volume doesn't have the snapshot that the
standby exposes, with the same bytes and generation. There's then no base in common, and it takes a new
`Receiver` and a full copy.

## What's proved
These hold for every call that returns. None of them promises that a transfer finishes, which is only
tested. Only the decoders are proved never to panic, and the indexes into the trees and the block pool
are checked at run time. A rule that's marked (S) or (C) supposes this:
- **(S)** The plain SHA-256 in src/proofs/hashing.stet, written from FIPS 180-4, is the same function
  as std's. The vector code is proved to equal the first, and small batches call the second. That the
  two agree is only tested.
- **(C)** The two snapshots in question hold no SHA-256 collision.

**The standby**
- If a volume with its name and geometry has the snapshot that it exposes, the two read the same,
  whatever packets it was given (S, C). That's because it refuses to switch unless the digests match,
  which is checked on every transfer. That an honest stream passes the check is only tested, and
  nothing shows who sent a stream.
- Its snapshot and all of its bytes stay as they are until a packet is `published`, and then it only
  goes to a later generation.
- An offer of a stream for a different base is refused and changes nothing. An idle receiver accepts
  one that has the right base, a newer target and something to send.
- A packet that's reported as a duplicate, early, stray or damaged changes nothing, and a chunk of the
  current stream that has the first missing byte is never reported so.
- An offer only replaces an unfinished transfer if it's for a newer snapshot, or for the same one with
  a stream of another size. It may do so however late it arrives.
- Each chunk names its stream by a tag, and one with another tag than the transfer's changes nothing.
  That different streams get different tags is only tested.
- A chunk that comes after a gap is held if it ends within the stream and the window, unless all of it
  is held already. No other chunk is held, and the standby never holds more bytes than its window.
- While a transfer lasts, a held byte stays as it is until it's counted as received. A new transfer
  begins with nothing held. That held bytes are applied at the right place is only tested.
- Its report says just what's exposed, what's being built, how many bytes of that have arrived, which
  are held, and the window.
- Setting its window changes nothing else, and no other call changes the window. It becomes the one
  that was asked for, or if a held byte lies past that, the smallest that has them all. The caller is
  told which, and setting the one that it already has changes nothing.

**Snapshots**
- A snapshot has the bytes that the volume had when it was taken, and reads that way until it's
  dropped, whatever is written, moved or dropped meanwhile. Taking or dropping one leaves the live
  volume's bytes alone.
- Nothing that a snapshot or the live volume uses is freed or written over.
- A block is freed once no version has it, and its place is used again before storage grows.
- At both ends, a snapshot's stored digests are the ones that hashing its bytes afresh would give (S).

**Comparisons**
- A branch that both snapshots share is never descended.
- The changes cover every address whose bytes differ, and no other (S, C).
- A move or a repeat names a source with the right bytes, a repeat's source comes earlier, and a hole
  stands for zeros (S, C).
- A block that moved is never listed as a write, and a new one is only written once (S, C). If its
  old address has the same bytes as before, it counts as a copy, which is new.
- The comparison that's kept from `take_snapshot` is the one that a fresh walk would give (S).

**Packets**
- Offers, chunks, reports and records' heads read back as they were written, and a head that's cut
  short is reported as incomplete. A head that's accepted lies inside the volume.
- A report fits the limit that it was given, and is whole if that fits. Otherwise it reads back with
  its earliest ranges, at least one, and as cut short. That it has as many as fit is only tested.

**Senders**
- A sender's packet fits the limit that it was given, and never has a byte that the last report it
  accepted shows as arrived or held. A report that it refuses changes nothing.
- A `Sender` sends its stream in order, and skips only the bytes that its report shows.
- `Sender.resume` accepts any possible report of progress on its stream, and goes on from the first
  missing byte.
- A new sender begins at that byte too. It does so even if the progress is on an older snapshot than
  its target, so long as the volume has that snapshot and you didn't call `straight_to`.
- A sender is finished just when it has been given a report that exposes the target you asked for.
- A sender only leaves an older snapshot's stream when a report exposes that snapshot. It then goes on
  from there to the target, and never goes back. For a timed sender, that's only tested.
- A timed sender sends the offer first, if its report lacks that and it isn't on its way, and sends
  nothing while that offer waits. Then it sends the lowest bytes that the report lacks, that are within
  the window and that are neither on their way nor waiting, until there are none. Past the end of a
  report that was cut short, it only sends bytes that it has never sent.
- A byte or the offer only waits once it has been sent three times or more. That those sendings were
  lost, and how long it then waits, are only tested.
- A timed sender ignores just the reports that "Late reports" says it does, and those change nothing.
- What it sends is on its way just until it accepts a report a patience later, or changes streams.

src/proved.stet has the rule that spans both ends. The proofs see each tree as a table, which is in
src/image.stet, and their lemmas are mostly in src/proofs/.

**Only tested,** against a plain list of blocks and over a simulated bad link with several senders:
- That `write`, `punch` and `move` make the change that was asked for in the live volume.
- That a stream's bytes spell out its comparison, that the receiver builds the target from them, and
  so that transfers finish. A slip there could stall the standby or waste the link, but couldn't give
  the standby other bytes.
- That senders fill their packets, and don't fail without reason.
- That a sound report is accepted by a timed sender, or when a sender of either kind is made.
- That equal bytes have equal digests, and that a walk opens only the branches above a difference.
- That no unused branch is left unfreed, and that the checksum notices damage.
- That the advice under "On a real link" keeps a base in common, and wastes little of the link.
- That both ways past `busy` work after a restart.
- That the example sends less than 1.1 copies at 1% loss, from 8 MiB to 1 GiB.
- That one lost chunk costs a timed sender one packet, and repeated reports cost it none on a link
  that loses nothing.
- That a timed sender finishes on a link that fades regularly.
- That the advice on pacing, a patience and a window keeps the link full, and sends about one copy.
- That setting a smaller window again after each packet gets there in the end.
- That a standby catches up even if a copy takes longer than the time between two snapshots.

It's also only tested that chosen blocks can't make a comparison slow. Its hash table is seeded from
both snapshots' digests, and src/volume.tests counts the slots that it looks at.

tests/plain.tests works out digests, changes and packets in the plainest way, and the package has to
match it byte for byte. tests/gaps.tests and tests/plain_timed.tests do the same for held chunks and
for a timed sender's choices.

## Speed
These times are from four cores of a shared x86-64 server with AVX-512. The first two benchmarks use
a 1 TiB volume of 4 KiB blocks, and packets of 1,400 bytes.

`stet build bench/load.stet -o tmp/load && tmp/load` writes 2 GiB, copies it to a blank standby, and
then replicates 200 more snapshots over a link that drops out. It sends 6.8 GB. Both ends together
peak at 5.2 GB of memory, nearly all of which is the blocks themselves.

| Stage | Time |
|-|-:|
| Writing, punching and moving | 1.1 s |
| Taking, comparing and dropping snapshots | 0.7 s |
| Sending and receiving | 2.4 s |
| Reading the data back from both ends | 0.4 s |
| Reading all 1 TiB of the standby, which is nearly all holes | 5.4 s |

The first four add up to 4.7 s. They take 7.3 s without AVX-512, 7.9 s on one core, and 19 s on one
core without AVX-512.

`stet build bench/main.stet -o tmp/bench && tmp/bench 4096` writes 4 GiB, and times single changes.
Taking a snapshot compares it with the one before, so a sender between those two starts at once.

| Change | Branches opened | Bytes sent | Snapshot and comparison | Sending and receiving |
|-|-:|-:|-:|-:|
| The first copy | 33,827 | 4,350,709,452 | 27 ms | 1.1 s |
| One write | 6 | 4,218 | 21 µs | 19 µs |
| 10,000 scattered writes | 9,708 | 41,325,007 | 5 ms | 28 ms |
| Every block shifted | 33,827 | 95 | 60 ms | 14 ms |
| Every block shuffled | 33,827 | 6,350,606 | 0.13 s | 0.29 s |

`stet build bench/gaps.stet -o tmp/gaps && tmp/gaps` sends 16,000 blocks to a standby with a window of
64 MiB. A timed sender's records of what it sent cost about 0.1 µs a packet.

| Trial | Time |
|-|-:|
| Receiving the chunks in order | 23 ms |
| Receiving them so that all but one are held | 60 ms |
| Sending and receiving, with a `Sender` | 23 ms |
| The same with a `TimedSender`, and a report every 20 packets | 28 ms |
