# Speed
These times are from four cores of a shared x86-64 server with AVX-512. The first two benchmarks use
a 1 TiB volume of 4 KiB blocks, and packets of 1,400 bytes.

`stet build bench/load.stet -o tmp/load && tmp/load` writes 2 GiB, copies it to a blank standby, and
then replicates 200 more snapshots over a link that drops out. It sends 6.8 GB. Both ends together
peak at 5.2 GB of memory, nearly all of which is the blocks themselves.

| Stage | Time |
|-|-:|
| Writing, punching and moving | 1.1 s |
| Taking, comparing and dropping snapshots | 0.7 s |
| Sending and receiving | 2.4 s |
| Reading the data back from both ends | 0.4 s |
| Reading all 1 TiB of the standby, which is nearly all holes | 5.4 s |

The first four add up to 4.7 s. They take 7.3 s without AVX-512, 7.9 s on one core, and 19 s on one
core without AVX-512.

`stet build bench/main.stet -o tmp/bench && tmp/bench 4096` writes 4 GiB, and times single changes.
Taking a snapshot compares it with the one before, so a sender between those two starts at once.

| Change | Branches opened | Bytes sent | Snapshot and comparison | Sending and receiving |
|-|-:|-:|-:|-:|
| The first copy | 33,827 | 4,350,709,452 | 27 ms | 1.1 s |
| One write | 6 | 4,218 | 21 µs | 19 µs |
| 10,000 scattered writes | 9,708 | 41,325,007 | 5 ms | 28 ms |
| Every block shifted | 33,827 | 95 | 60 ms | 14 ms |
| Every block shuffled | 33,827 | 6,350,606 | 0.13 s | 0.29 s |

`stet build bench/gaps.stet -o tmp/gaps && tmp/gaps` sends 16,000 blocks to a standby with a window of
64 MiB. A timed sender's records of what it sent cost about 0.1 µs a packet.

| Trial | Time |
|-|-:|
| Receiving the chunks in order | 23 ms |
| Receiving them so that all but one are held | 60 ms |
| Sending and receiving, with a `Sender` | 23 ms |
| The same with a `TimedSender`, and a report every 20 packets | 28 ms |
