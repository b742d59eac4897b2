#!/bin/sh
# Runs README.md's first example with 16,384 different blocks, and loses every 100th packet. The
# packets have to add up to less than 1.1 times the blocks.
set -e
mkdir -p tmp
work=$(mktemp -d tmp/readmeXXXXXX)
trap 'rm -r "$work"' EXIT

awk '/^```/ { is_inside = $0 == "```stet" && ++count == 1; next } is_inside' README.md | sed \
  -e 's|^import pacific/remap|import random\nimport remap|' \
  -e 's|^  volume.write(7, |  var link = fill(edit volume)\n&|' \
  -e 's|standby.receive(packet)|link.carry(packet, edit standby)|' > "$work/main.stet"
grep -q 'link.carry(' "$work/main.stet"

cat >> "$work/main.stet" <<'END'

type Link { limit: Int, packets: Int = 0, bytes: Int = 0 }

fn fill(edit volume: Volume) -> Link {
  blocks = 16_384
  var rng = random.new(1)
  for address in 0..blocks { volume.write(address, rng.bytes(4096)) }
  Link { limit: blocks * 4096 * 11 / 10 }
}

fn Link.carry(edit self, packet: [u8], edit standby: Receiver) -> remap.Outcome {
  @packets += 1
  @bytes += packet.size
  if @bytes >= @limit { panic("it has sent 1.1 times the blocks") }
  if @packets % 100 == 0 { :damaged } else { standby.receive(packet) }
}
END

stet build "$work/main.stet" -o "$work/main"
output=$("$work/main")
test "$output" = deed
