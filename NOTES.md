# Notes

## Open questions
None.

## Rules that must always hold
1. The standby always shows one complete snapshot, byte for byte the same as the sender's.
2. A stream that was meant for a different base is refused, and changes nothing.
3. A block that only moved crosses the link as a reference, and never as data.
4. A comparison never descends a branch that both snapshots share, so its work follows the amount
   of change and not the size of the volume. That holds whoever chose the blocks.
5. An interrupted transfer carries on from the first byte that's missing, and an abandoned one starts
   again. With a timed sender it finishes, even if the interruptions come at regular times.
6. A snapshot never changes, whatever is written, moved or dropped afterward.
7. Space that no snapshot needs any more is used again.
8. A new sender never throws away the progress that its report shows, unless the caller has asked
   for that or has dropped that snapshot.
9. A sender never says that it's finished before the standby has exposed the snapshot that was asked
   for.
10. A sender never sends a byte that its latest report shows as arrived or held.
11. A standby never holds more early bytes than its window, and its report always gives that window.
    It never loses a held byte while the transfer lasts, and changing the window changes nothing else.
12. Bytes held for one stream never become part of another.
13. A report that's refused or ignored changes nothing, in either kind of sender.
14. A caller who follows README.md and docs/real-link.md sends about one copy over a link that loses
    little.

## Other rules
**Volumes**
- A volume has up to 2^60 blocks of 1 byte to 1 GiB. Each end can store up to 2^32 - 1 of them at
  once, and panics beyond that.
- A block of zeros is a hole, however it was written.
- A block counts as moved if its bytes left one address and turned up at another, even if that was
  done by reading and rewriting it. Two blocks or trees with the same SHA-256 digest are taken to
  have the same bytes.
- A base is the volume's name, geometry, generation and bytes together. Two snapshots with the same
  bytes are different bases, and so are two blank volumes with different names.

**The standby**
- During a transfer, it refuses an offer of another target as `busy`, unless that target is newer.
- If two chunks disagree about a byte, the one that was held first stands, unless the other has the
  first missing byte. The digest decides whether the result is published.
- A chunk that runs past its stream's end is `invalid` if it has the first missing byte, and `early`
  if it begins after that.
- A stream that proves invalid, or builds the wrong digest, loses its progress and starts over.

**Senders**
- A sender only finishes the older snapshot in the report that it was made from. Its offer replaces
  an older transfer that began later, or that this report was too old to show.
- A sender's second stream doesn't need its base to be kept, but each stream needs its own target.
- A report that shows another snapshot being built shows nothing of the sender's stream, not even the
  offer, and so a timed sender may ignore it.
- A report that shows bytes past the end of the sender's stream is refused as `invalid`, whether it
  shows them as arrived or as held.
- A sender without a patience sends everything past the last range of a report that was cut short.
- A report from before there were windows decodes with the default window and no ranges. A sender
  from then can't decode today's reports.

**Timed senders**
- A timed sender goes by the window in the last report that it accepted, even if that's an older one.
  What it has on its way stays so, even past a smaller window.
- A packet counts as lost if the report that ends its flight lacks any of it. Losses are counted for
  each byte, so a change of packet size doesn't restart the count.
- There's one wait at a time, and whatever has to wait while it lasts joins it.
- A second stream starts with nothing sent, on its way, lost or waiting.
- A patience may be 0, and waits are then as long as for a patience of 1, so the time has to move.
- A time may be negative. One that falls is the caller's bug, and panics.
