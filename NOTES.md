# Notes

## Open questions
None.

## Rules that must always hold
1. The standby always shows one complete snapshot, byte for byte the same as the sender's.
2. A stream that was meant for a different base is refused, and changes nothing.
3. A block that only moved crosses the link as a reference, and never as data.
4. A comparison never descends a branch that both snapshots share, so its work follows the amount
   of change and not the size of the volume. That holds whoever chose the blocks.
5. An interrupted transfer carries on from the first byte that's missing. With a timed sender it
   finishes, even if the interruptions come at regular times.
6. A snapshot never changes, whatever is written, moved or dropped afterward.
7. Space that no snapshot needs any more is used again.
8. A new sender never throws away the progress that its report shows, unless the caller has asked
   for that or has dropped that snapshot.
9. A sender never says that it's finished before the standby has exposed the snapshot that was asked
   for.
10. A sender never sends a byte that its latest report shows as arrived or held.
11. A standby never holds more than its window of early bytes, and never loses one while its transfer
    lasts, even to shrink its window.
12. Bytes held for one stream never become part of another.
13. A report that's refused changes nothing, in either kind of sender.
14. Changing the window never changes the exposed snapshot, or the count of bytes received.
15. A report always gives the window that the standby is going by.
16. A report that's ignored changes nothing, and an abandoned transfer still starts again.
17. A caller who follows README.md sends about one copy over a link that loses little.

## Other rules
- A block of zeros is a hole, however it was written.
- A block counts as moved if its bytes left one address and turned up at another, even if that was
  done by reading and rewriting it.
- A copy whose original stays isn't a move, and is sent in full. So is a block that's moved and then
  written again at its old address, or one that's copied in one transfer and has its original removed
  in the next.
- Two blocks or trees with the same SHA-256 digest are taken to have the same bytes.
- A new block that appears several times in one snapshot is sent once.
- A base is the volume's name, geometry, generation and bytes together. Two snapshots with the same
  bytes are different bases, and so are two blank volumes with different names.
- A receiver never goes back to an earlier generation. It may skip generations.
- A receiver lets an offer of a newer target replace an unfinished transfer, and refuses any other
  target as `busy`. It's the sender that holds such an offer back.
- A sender only finishes the older snapshot in the report that it was made from. Its offer replaces
  an older transfer that began later, or that this report was too old to show.
- A sender on its first stream is finished if a report exposes its target, whoever sent that.
- A sender's second stream doesn't need its base to be kept, but each stream needs its own target.
- If two chunks disagree about a byte, the one that was held first stands, unless the other has the
  first missing byte. The digest decides whether the result is published.
- An early chunk that runs past its stream's end is `early`. It's only `invalid` if it has the first
  missing byte.
- A window stays until it's set again, even if its transfer is published, replaced or abandoned. One
  that held bytes kept larger than was asked for doesn't shrink by itself once they're gone.
- A chunk that was `early` isn't remembered, and has to come again even if the window has grown.
- A timed sender goes by the window in the last report that it accepted, even if that's an older one,
  and not by one that it ignored. What it has on its way stays so, even past a smaller window.
- A report that shows another snapshot being built lacks the offer, and so may be ignored.
- A report that shows bytes past the end of the sender's stream is refused as `invalid`, whether it
  shows them as arrived or as held.
- A report's ranges, and whether it was cut short, only count for the stream that it shows being built.
- A sender without a patience sends everything past the last range of a report that was cut short.
- A packet counts as lost if the report that ends its flight lacks any of it. Losses are counted for
  each byte, so a change of packet size doesn't restart the count.
- A timed sender has one wait at a time, and whatever has to wait while it lasts joins it.
- A timed sender's second stream starts with nothing sent, on its way, lost or waiting.
- A patience may be 0, and waits are then as long as for a patience of 1, so the time has to move.
- A time may be negative. One that falls is the caller's bug, and panics.
- A report from before there were windows still decodes, with the default window and no ranges. A
  sender from then can't decode today's reports.
- Both ends keep everything in memory. A transfer outlives the link and the `Sender`, but not the
  `Receiver`.
- The link is unreliable, and not hostile. Authenticating it is the caller's job.
- A stream that proves invalid, or builds the wrong digest, loses its progress and starts over.
- A volume doesn't pin snapshots for its standbys. Keeping them is the caller's job.
- If the sender has dropped the snapshot that a receiver exposes, there's no base in common.
  `Sender.new` fails, and it takes a new `Receiver` to start again from blank.
- A volume has up to 2^60 blocks of 1 byte to 1 GiB. Each end can store up to 2^32 - 1 of them at
  once, and panics beyond that.
