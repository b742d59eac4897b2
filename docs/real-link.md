# On a real link
This page says how to get the most from a real link, and where the package's limits are. It uses the
words that [README.md](../README.md) explains.

## When to ask for packets
- **Pace a timed sender: ask for one packet each time that the link's queue is empty.** If you can't
  see the queue, ask no faster than the link's rate. The sender doesn't pace itself, and gives a whole
  window at once if you let it.
- **Time in a queue uses up the patience,** which runs from when `next_packet` returns a packet. One
  that's still queued a patience later counts as lost, and is queued again. So if you let packets
  queue, limit how many, and add the time that a full queue takes to the patience. With no limit, the
  window that's advised below floods the link whatever the patience is.
- **Keep asking a timed sender, even if it had no packet and no report has come since.** Repairs that
  always left a patience apart could meet the same fade forever. So a packet that has been lost three
  times in a row waits before it's sent again, and the wait may end between two reports. If you only
  ask after a report, a link that fades regularly can stall.
- **Those waits vary, and grow while the standby is stuck.** The first lasts up to one patience, the
  second up to two, and so on, until a report shows that the first missing byte has moved on. Other
  packets go meanwhile, unless it's the offer that waits. The same calls always give the same packets.

## Late reports
A report *goes backward* if it exposes the same snapshot as the sender's latest one, but lacks the
offer or a byte that the latest shows. One that's cut short lacks nothing past its last range. A timed
sender ignores such a report if it's handed less than a patience after the latest one was. That's no
error, and changes nothing. Refusals come first, and the report that the sender was made from causes
none to be ignored.

A late report can look just like one from a standby that has abandoned the transfer, so this has limits:
- **From a patience on, it's believed.** If no report has been accepted for that long, a late one
  makes the sender repeat all that it lacks, until a fresh one comes.
- **An abandoned transfer starts again up to a patience later** than it otherwise would.
- **A repeat of the latest report doesn't go backward.** If the fresh ones are being lost, it can make
  the sender repeat what has arrived since.

## Choosing a patience and a window
- **The patience is the longest round trip that you expect,** from taking a packet from the sender until
  you hand the sender a report that was made after it arrived. Count the time between reports, and
  the time in queues at both ends. If it's too short, packets that weren't lost are sent again. If it's
  too long, repairs come later.
- **The window should be about three times what the link carries in one patience.** A timed sender
  stops a window past the first missing byte, and a loss takes about two patiences to be repaired
  and reported. A smaller window leaves the link idle, but sends nothing twice. A larger one rides out
  the loss of a repair too. A window only takes memory for what's held in it.
- **Change the window at any time** with `window = standby.set_window(wanted)`, even in mid-transfer.
  It applies at once, and stays until you set it again. Keep the same sender: a timed one goes by its
  latest report. A chunk that was `early` before the change has to come again.
- **Look at what `set_window` returns when you shrink a window.** A standby never gives up a held
  byte, so the window only shrinks as far as the last one, and doesn't go on shrinking by itself. Call
  it again after each packet until it returns what you asked for, which it will once the gaps have
  filled. If you can't wait, call `abandon` first, which loses the transfer's progress. The held bytes'
  memory may take some seconds to go back to the system, and that of blocks that had arrived is kept
  for later blocks.
- **Give reports as much room as you can.** A range takes about 4 bytes. A timed sender only repairs
  the gaps that it's shown, so reports that are cut short cost round trips.

## A sender without a patience
A `Sender` isn't told the time. It gives the rest of its stream in order, and goes back when you call
`resume` with a report. That suits a link that loses nothing until it breaks, such as TCP. On any
other, use a `TimedSender`, for these reasons:
- **It ignores the window.** After one lost packet, the standby throws away all that's more than a
  window further on. If you take every packet before you resume, the waste grows with the square of
  the size. At 1% loss and the default window, 64 MiB costs three copies, and 1 GiB over forty.
- **`resume` sends again whatever is still on its way,** so resuming on every report can multiply the
  traffic by the number of packets in flight. Only resume when the reports have stayed the same for
  longer than a round trip, including the time between reports, and then wait as long again.
- **It can stall for good, with no error, on a link that fades regularly.** If you resume at regular
  times too, the same packets may meet a fade each time.

## Snapshots on a schedule
You can make a sender of either kind for each new snapshot, even if the last one hasn't arrived. If
the report shows the standby building an older snapshot that the volume still has, the sender first
finishes that, from the reported byte, and runs out of packets. Once it accepts a report that
exposes that snapshot, it sends a second stream from there to your target, and never goes back to
the first. A new sender doesn't know what the last one has on its way, and sends that again, so leave
many round trips between them.

If the volume no longer has the unfinished snapshot, the sender goes straight to your target, and
its offer replaces the unfinished transfer. If you know that the snapshot isn't worth finishing, ask
for that with `Sender.straight_to`. That's safer than dropping it, since it may still arrive.
Calling `abandon` on the standby isn't enough, because a sender that's finishing that snapshot sends it
again from its start. And if a sender that goes straight to a newer snapshot has sent its offer, that
replaces an older transfer however late it arrives, and however far that has got.

## Keeping a standby in service
- **Keep every snapshot that you've made a sender for until the standby exposes a later generation.**
  The one that it exposes is the next base, a newer sender needs the unfinished one to finish it, and
  a transfer that you gave up can still finish from packets that were on their way. Without a base,
  the whole volume has to be sent again.
- **Log a `Refusal` and go on.** A report that's refused changes nothing. A late or repeated offer
  or report brings `wrong_base` or `busy`, even if it belongs to the transfer that just finished. If
  a fresh report is refused too, that sender has been overtaken and will never finish, so make a new
  one from the report, for your newest snapshot. Do the same if `next_packet` fails with
  `UnknownSnapshot` for the older snapshot that a sender was finishing. If the new one is refused too,
  see "After the sending side restarts".
- **A lost chunk costs a timed sender one packet, but a lost offer costs more.** The standby can't use
  the chunks that follow it for about a patience, so those are sent again too.
- **Upgrade the sender first, and the standby soon after.** One from before there were windows holds no
  early chunks, so a timed sender wastes a lossy link on it: about 18 copies at 1% loss.
- **Keep packets apart.** On TCP, put a length before each one. src/packets.stet and
  src/records.stet describe the format.
- **Authenticate the link.** Packets aren't signed or encrypted, and a forged one can replace the
  standby's data, exhaust its memory, or keep it `busy` until `abandon` is called.

## After the sending side restarts
A rebuilt volume counts its generations from the start again. If a sender for its newest snapshot is
refused as `busy`, the standby is still building one from before the restart, which this volume can't
finish. Another sender won't help, and nor will `straight_to`. There are two ways on, and **both lose
all of the unfinished transfer's progress,** so during a first copy the whole volume is sent again.
- **Call `abandon` on the standby, and make a new sender from a report that's made after that.** First
  let the old sender's packets drain from the link, since a late offer would make it `busy` again.
- **If you can't reach the standby to do that,** take snapshots until one has a higher generation than
  the target in `report.building`, and make a sender for it. Its offer replaces the old transfer.

If making a sender fails with `UnknownSnapshot` instead, the volume doesn't have the snapshot that the
standby exposes, with the same bytes and generation. There's then no base in common, and it takes a new
`Receiver` and a full copy.
