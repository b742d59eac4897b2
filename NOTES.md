# Notes

## Open questions
- The ticket says that a refused report changes nothing, and that a timed sender's refusals work as
  any sender's do. So that now holds for both kinds. Before, a sender that was finishing an older
  snapshot went on to its second stream if a report exposed that snapshot, even if it then refused
  the report. Should a sender without a patience have kept doing that?

## Rules that must always hold
1. The standby always shows one complete snapshot, byte for byte the same as the sender's.
2. A stream that was meant for a different base is refused, and changes nothing.
3. A block that only moved crosses the link as a reference, and never as data.
4. A comparison never descends a branch that both snapshots share, so its work follows the amount
   of change and not the size of the volume. That holds whoever chose the blocks.
5. An interrupted transfer carries on from the first byte that's missing.
6. A snapshot never changes, whatever is written, moved or dropped afterward.
7. Space that no snapshot needs any more is used again.
8. A new sender never throws away the progress that its report shows, unless the caller has asked
   for that or has dropped that snapshot.
9. A sender never says that it's finished before the standby has exposed the snapshot that was asked
   for.
10. A sender never sends a byte that its latest report shows as arrived or held.
11. A standby never holds more than its window of early bytes, and never loses one while its transfer
    lasts.
12. Bytes held for one stream never become part of another.

## Other rules
- A block of zeros is a hole, however it was written.
- A block counts as moved if its bytes left one address and turned up at another, even if that was
  done by reading and rewriting it.
- A copy whose original stays isn't a move, and is sent in full. So is a block that's moved and then
  written again at its old address, or one that's copied in one transfer and has its original removed
  in the next.
- Two blocks or trees with the same SHA-256 digest are taken to have the same bytes.
- A new block that appears several times in one snapshot is sent once.
- A base is the volume's name, geometry, generation and bytes together. Two snapshots with the same
  bytes are different bases, and so are two blank volumes with different names.
- A receiver never goes back to an earlier generation. It may skip generations.
- A receiver lets an offer of a newer target replace an unfinished transfer, and refuses any other
  target as `busy`. It's the sender that holds such an offer back.
- A sender only finishes the older snapshot in the report that it was made from. Its offer replaces
  an older transfer that began later, or that this report was too old to show.
- A sender on its first stream is finished if a report exposes its target, whoever sent that.
- A sender's second stream doesn't need its base to be kept, but each stream needs its own target.
- If two chunks disagree about a byte, the one that was held first stands, unless the other has the
  first missing byte. The digest decides whether the result is published.
- An early chunk that runs past its stream's end is `early`. It's only `invalid` if it has the first
  missing byte.
- A report that shows bytes past the end of the sender's stream is refused as `invalid`, whether it
  shows them as arrived or as held.
- A report's ranges, and whether it was cut short, only count for the stream that it shows being built.
- A sender without a patience sends everything past the last range of a report that was cut short.
- A timed sender's second stream starts with nothing sent and nothing on its way.
- A patience may be 0, and a time may be negative. A time that falls is the caller's bug, and panics.
- A report from before there were windows still decodes, with the default window and no ranges. A
  sender from then can't decode today's reports, so upgrade the sender first.
- Both ends keep everything in memory. A transfer outlives the link and the `Sender`, but not the
  `Receiver`.
- The link is unreliable, and not hostile. Authenticating it is the caller's job.
- A stream that proves invalid, or builds the wrong digest, loses its progress and starts over.
- A volume doesn't pin snapshots for its standbys. Keeping them is the caller's job.
- If the sender has dropped the snapshot that a receiver exposes, there's no base in common.
  `Sender.new` fails, and it takes a new `Receiver` to start again from blank.
- A volume has up to 2^60 blocks of 1 byte to 1 GiB. Each end can store up to 2^32 - 1 of them at
  once, and panics beyond that.
