# Reviews

## 2027-01-08, at a7f77df
One bug, in the loop that README.md recommends. No input gave wrong bytes, a stall or a panic.

### Bug: README's first loop sends a large copy over and over on a link that loses packets
- **Input.** README's first example, with its default window and packets of 1,200 bytes, and 4 GiB of
  different blocks in place of its one. Drop one packet in a hundred at random, and delay nothing.
- **Right answer.** About one copy crosses the link. README says that this loop "suits a link with a
  short round trip", and that packets may be lost. The spec's link is narrow and unreliable.
- **What it did.** It finished with the right snapshot, but sent 778 GB, or 181 copies, and took 107 s
  in memory. README's second loop sent 4.4 GB in 2.5 s. The waste grows with the square of the size:

| Data | First loop | Second loop |
|-|-:|-:|
| 16 MiB | 17 MB | 17 MB |
| 64 MiB | 257 MB | 69 MB |
| 256 MiB | 3.1 GB | 275 MB |
| 1 GiB | 46 GB | 1.1 GB |
| 4 GiB | 778 GB | 4.4 GB |

An earlier ticket asked that a `Sender` ignore the window, so that in itself is wanted. One that's
resumed as "On a real link" says sent only 13% extra for 256 MiB, at the same loss.

### For the owner to decide
1. **A lost offer costs a whole patience of packets.** On the tickets' satellite link, the copy of
   1,481 packets takes 1,482 if a chunk is lost, and 2,049 if the offer is. That follows from the
   ticket's rules, but the ticket also says that one lost packet should cost one packet, and README
   that a timed sender "sends again only what the link lost".
2. **A window doesn't shrink past a held byte,** which is NOTES.md's open question. With a window of
   2 GiB and all but the first chunk of 1 GiB held, `set_window(1)` returned 1,073,741,829. While the
   link is down, the only way to get that memory is to abandon the transfer.
3. **`abandon` doesn't give back the memory of blocks that had arrived.** The standby keeps it for
   later blocks. After 933 MiB had arrived in order, the process was no smaller 15 s after `abandon`.
   Held bytes did go back to the system within that time, though not at once.
4. **A late offer of a newer snapshot costs an unfinished transfer everything.** Make senders for
   snapshots 1 and 2 from a blank standby's report, and deliver the second's offer late. The standby
   went from 1,936,229 of 2,048,004 bytes to 0. NOTES.md allows this.
5. **These were settled earlier, and each can cost a full copy.** `Sender.new` fails if the exposed
   snapshot was dropped, or if the volume was rebuilt with the same bytes at another generation. It
   also fails after one forged offer of 79 bytes, with the exposed digest, a size of 0 and generation
   2^50, which the standby publishes. A block that's copied before one transfer, and whose original is
   removed before the next, crosses the link in full.

### What was tried
- 20,000 random runs against a plain list of bytes, with 225,801 snapshots published. They mixed
  writes, holes, overlapping moves, many equal blocks and drops with lost, late, repeated and damaged
  packets, short reports, changes of window, `abandon`, and new senders of both kinds. Every standby
  read right and caught up, and every volume freed all of its blocks.
- The edges: volumes of 0 and 2^60 blocks, blocks of 1 byte and 1 GiB, packets of 96 bytes, reports of
  160, a patience of 0, and the smallest and largest windows.
- Sizes: 1.7 million held ranges, 4 million blocks shifted by one, and 20,000 snapshots kept and then
  dropped. None took more than 2 s.
- README's advice on a window, for 256 MiB on the satellite link. With reports of up to 1,400 bytes,
  the link was 99% busy at 1% loss, and 96% at 5%.

## 2027-01-08, at e0ee210
A second look, mostly at links that lose packets in a pattern. One bug. No input gave wrong bytes or
a panic. The code is as it was for the review above, so those findings stand too.

Unless it says otherwise, the link is that of tests/satellite.tests: one packet of 1,400 bytes a tick,
268 ticks each way, a report every 20 ticks, and a timed sender with a patience of 560.

### Bug: a timed sender never finishes on a link with short, regular outages
- **Input.** Copy the tickets' 500 blocks to a blank standby with the default window. The standby's end
  is dark whenever `tick % 600 >= 480`: it loses the packets that arrive then, and its reports don't
  get out. Nothing else is lost, so the link is up 80% of the time. At 10 Mbit/s, that's a fade of
  0.13 s every 0.67 s.
- **Right answer.** The snapshot is published within a few thousand ticks. The spec says that
  interrupted transfers resume, and the patience is the one that README advises. With outages of the
  same length and share at random times, it was published by tick 2,900 in each of three runs.
- **What it did.** It made no progress after tick 2,455, with 292,037 of 2,048,004 bytes received. By
  tick 30,000,000 the sender had accepted 1.2 million reports and sent 3.2 million packets, of which
  1,417 arrived. The standby was still blank, and no call had failed or been refused.
- **It doesn't take exact timing.** With each period drawn from 580 to 620 ticks, and up to 10 ticks of
  jitter each way, a copy of 64 MiB was unfinished after 100 million ticks, in three runs of three.
  With random outages it took 61,984. The 500 blocks also stall with a patience of 540, 600 or 1,200,
  though not 620, 700 or 1,000, and with a report on every tick.
- **It takes a period near the round trip, or a fraction of it.** The table counts the periods from 40
  to 1,500 ticks at which the copy was unfinished after 100,000. Its `Sender` is resumed as "On a real
  link" says. At 20%, a timed sender finished 16 MiB at every seventh period from 700 to 6,000.

| Time that's dark | `TimedSender` | `Sender` |
|-|-:|-:|
| 5% | 9 of 1,461 | 0 |
| 10% | 47 | 0 |
| 20% | 148 | 33 |
| 50% | 692 | 599 |

The sender keeps to an earlier ticket's rules on what to send and when, so the owner may have to change
one of those.

### For the owner to decide
1. **README doesn't say to pace a timed sender.** Put all that `next_packet` gives into a queue with no
   limit, and a window of three patiences makes that queue longer than the patience, whatever it is.
   With no loss, 8 MiB took 77,329 packets in place of 6,065. A copy of 16 MiB was unfinished after
   3 million, with 5 million more queued. A queue of 1,000 with a patience of 1,600 wasted nothing.
2. **Late reports make it send what wasn't lost.** README says that it "sends again only what the link
   lost", "however often or late" reports come. With no loss, and each report repeated 41 ticks later,
   64 MiB crossed twice, and three times if that was 1,001 ticks. A ticket asked that it go by the last
   report, even an older one. A patience of 620 avoided the first case.
3. **A sender undoes `abandon`, even for a snapshot that nobody asked it for.** Make a sender for a
   snapshot of one block while the standby is building an older one of 500, and then abandon that. The
   sender sent all of the older one from its start: 1,485 packets, where a new sender took 4.
4. **A restart of the sending side can leave the standby `busy`.** Rebuild the volume during its first
   copy, with one block changed. `Sender.new` then refuses a fresh report, so README's advice to make a
   new sender doesn't help. Taking one more snapshot did, at the cost of all the progress.
5. **"Upgrade the sender first" works, but wastes a lossy link until the standby follows.** To a
   standby from 16d6411, a timed sender's 12,131 packets became 216,225 at 1% loss.

### What else was tried
All of it through a separate package that imports this one, and none of it showed a fault.
- Digests of 1,848 volumes against Python's SHA-256, with every block size up to 300 bytes and some up
  to 64 KiB, on 1, 2 and 4 cores, with and without AVX-512.
- A volume that stores its own transfers' packets, with each packet also cut at every length, doubled,
  padded, and handed to the wrong decoder. Names that are empty, nearly equal or 70,000 bytes long.
- One packet of 4.5 GB. Two million snapshots with interrupted and abandoned transfers, which peaked
  at the same 14 MB as 100,000.
- Random loss of up to 50% of packets or 90% of reports, outages in one direction, a round trip of
  60,000 packets, a packet size that keeps changing, and a new snapshot every 100 ticks. All finished
  the first copy, though the last sent it seven times, as each new sender repeats what's on its way.
