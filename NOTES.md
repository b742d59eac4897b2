# Notes

## Open questions
- **Is a copy a move?** The spec only speaks of blocks that moved. If a block is copied and its
  original stays where it was, the original may lie in a shared branch, where nobody may look for
  it. So such a copy is sent in full, once. So is a block that's moved and then written again at its
  old address, or one that's copied in one transfer and has its original removed in the next. The
  alternative is an index of every block's digest.
- **Does the receiver have to survive its own restart?** The spec calls it simulated, so both ends
  keep their blocks in memory. A transfer outlives the link and the `Sender`, but not the `Receiver`.
- **Is the link hostile, or only unreliable?** It's taken to be unreliable. Packets are checksummed,
  but neither signed nor encrypted. A forged stream of 158 bytes can make the standby take 700 MB,
  and each few bytes more double that. The alternative is a key that both ends share.
- **Should a volume refuse to drop a snapshot that the standby may need?** It doesn't know of its
  standbys, so that's left to the caller, and a mistake costs a whole new copy. The alternative is
  for a `Sender` to pin its base and target until they're released.

## Rules that must always hold
1. The standby always shows one complete snapshot, byte for byte the same as the sender's.
2. A stream that was meant for a different base is refused, and changes nothing.
3. A block that only moved crosses the link as a reference, and never as data.
4. A comparison never descends a branch that both snapshots share, so its work follows the amount
   of change and not the size of the volume. That holds whoever chose the blocks.
5. An interrupted transfer carries on from the last byte that arrived.
6. A snapshot never changes, whatever is written, moved or dropped afterward.
7. Space that no snapshot needs any more is used again.
8. A new sender never throws away the progress that its report shows, unless the caller has asked
   for that or has dropped that snapshot.
9. A sender never says that it's finished before the standby has exposed the snapshot that was asked
   for.

## Other rules
- A block of zeros is a hole, however it was written.
- A block counts as moved if its bytes left one address and turned up at another, even if that was
  done by reading and rewriting it.
- Two blocks or trees with the same SHA-256 digest are taken to have the same bytes.
- A new block that appears several times in one snapshot is sent once.
- A base is the volume's name, geometry, generation and bytes together. Two snapshots with the same
  bytes are different bases, and so are two blank volumes with different names.
- A receiver never goes back to an earlier generation. It may skip generations.
- An offer of a newer target replaces an unfinished transfer. Any other target is refused as `busy`.
- A stream that proves invalid, or builds the wrong digest, loses its progress and starts over.
- If the sender has dropped the snapshot that a receiver exposes, there's no base in common.
  `Sender.new` fails, and it takes a new `Receiver` to start again from blank.
- A volume has up to 2^60 blocks of 1 byte to 1 GiB. Each end can store up to 2^32 - 1 of them at
  once, and panics beyond that.
