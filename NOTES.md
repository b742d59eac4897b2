# Notes

## Open questions
- **Is a copy a move?** The spec only speaks of blocks that moved. If a block is copied and its
  original stays where it was, the original may lie in a shared branch, where nobody may look for
  it. So such a copy is sent in full, once.
- **Does the receiver have to survive its own restart?** The spec calls it simulated, so both ends
  keep their blocks in memory. A transfer outlives the link and the `Sender`, but not the `Receiver`.
- **Is the link hostile, or only unreliable?** It's taken to be unreliable. Packets are checksummed,
  but neither signed nor encrypted.

## Rules that must always hold
1. The standby always shows one complete snapshot, byte for byte the same as the sender's.
2. A stream that was meant for a different base is refused, and changes nothing.
3. A block that only moved crosses the link as a reference, and never as data.
4. A comparison never descends a branch that both snapshots share, so its work follows the amount
   of change and not the size of the volume.
5. An interrupted transfer carries on from the last byte that arrived.
6. A snapshot never changes, whatever is written, moved or dropped afterward.
7. Space that no snapshot needs any more is used again.
