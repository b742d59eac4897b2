# Reviews

## 2027-01-08, at a7f77df
One bug, in the loop that README.md recommends. No input gave wrong bytes, a stall or a panic.

### Bug: README's first loop sends a large copy over and over on a link that loses packets
- **Input.** README's first example, with its default window and packets of 1,200 bytes, and 4 GiB of
  different blocks in place of its one. Drop one packet in a hundred at random, and delay nothing.
- **Right answer.** About one copy crosses the link. README says that this loop "suits a link with a
  short round trip", and that packets may be lost. The spec's link is narrow and unreliable.
- **What it did.** It finished with the right snapshot, but sent 778 GB, or 181 copies, and took 107 s
  in memory. README's second loop sent 4.4 GB in 2.5 s. The waste grows with the square of the size:

| Data | First loop | Second loop |
|-|-:|-:|
| 16 MiB | 17 MB | 17 MB |
| 64 MiB | 257 MB | 69 MB |
| 256 MiB | 3.1 GB | 275 MB |
| 1 GiB | 46 GB | 1.1 GB |
| 4 GiB | 778 GB | 4.4 GB |

An earlier ticket asked that a `Sender` ignore the window, so that in itself is wanted. One that's
resumed as "On a real link" says sent only 13% extra for 256 MiB, at the same loss.

### For the owner to decide
1. **A lost offer costs a whole patience of packets.** On the tickets' satellite link, the copy of
   1,481 packets takes 1,482 if a chunk is lost, and 2,049 if the offer is. That follows from the
   ticket's rules, but the ticket also says that one lost packet should cost one packet, and README
   that a timed sender "sends again only what the link lost".
2. **A window doesn't shrink past a held byte,** which is NOTES.md's open question. With a window of
   2 GiB and all but the first chunk of 1 GiB held, `set_window(1)` returned 1,073,741,829. While the
   link is down, the only way to get that memory is to abandon the transfer.
3. **`abandon` doesn't give back the memory of blocks that had arrived.** The standby keeps it for
   later blocks. After 933 MiB had arrived in order, the process was no smaller 15 s after `abandon`.
   Held bytes did go back to the system within that time, though not at once.
4. **A late offer of a newer snapshot costs an unfinished transfer everything.** Make senders for
   snapshots 1 and 2 from a blank standby's report, and deliver the second's offer late. The standby
   went from 1,936,229 of 2,048,004 bytes to 0. NOTES.md allows this.
5. **These were settled earlier, and each can cost a full copy.** `Sender.new` fails if the exposed
   snapshot was dropped, or if the volume was rebuilt with the same bytes at another generation. It
   also fails after one forged offer of 79 bytes, with the exposed digest, a size of 0 and generation
   2^50, which the standby publishes. A block that's copied before one transfer, and whose original is
   removed before the next, crosses the link in full.

### What was tried
- 20,000 random runs against a plain list of bytes, with 225,801 snapshots published. They mixed
  writes, holes, overlapping moves, many equal blocks and drops with lost, late, repeated and damaged
  packets, short reports, changes of window, `abandon`, and new senders of both kinds. Every standby
  read right and caught up, and every volume freed all of its blocks.
- The edges: volumes of 0 and 2^60 blocks, blocks of 1 byte and 1 GiB, packets of 96 bytes, reports of
  160, a patience of 0, and the smallest and largest windows.
- Sizes: 1.7 million held ranges, 4 million blocks shifted by one, and 20,000 snapshots kept and then
  dropped. None took more than 2 s.
- README's advice on a window, for 256 MiB on the satellite link. With reports of up to 1,400 bytes,
  the link was 99% busy at 1% loss, and 96% at 5%.
