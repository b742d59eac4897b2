#!/bin/sh
# Runs each of README.md's examples with 8 MiB to 1 GiB of different blocks, and loses one packet in
# 100, regularly or at random. The packets have to add up to less than 1.1 times the blocks.
set -e
. test/support/readme_examples.sh

cat > "$work/link" <<'END'

type Link { limit: Int, is_regular: Bool, rng: random.Rng, packets: Int = 0, bytes: Int = 0 }

fn fill(edit volume: Volume) -> Link {
  args = Env.args()
  blocks = args[0].to_int() else panic("the first argument is a count of blocks")
  var rng = random.new(1)
  for address in 0..blocks { volume.write(address, rng.bytes(4096)) }
  Link { limit: blocks * 4096 * 11 / 10, is_regular: args[1] == "regularly", rng }
}

fn Link.carry(edit self, packet: [u8], edit standby: Receiver) -> remap.Outcome {
  @packets += 1
  @bytes += packet.size
  if @bytes >= @limit { panic("it has sent 1.1 times the blocks") }
  is_lost = if @is_regular { @packets % 100 == 0 } else { @rng.chance(0.01) }
  if is_lost { :damaged } else { standby.receive(packet) }
}
END

for example in "$work"/example*.stet; do
  sed \
    -e 's|^import remap|import random\n&|' \
    -e 's|^  volume.write(7, |  var link = fill(edit volume)\n&|' \
    -e 's|standby.receive(packet)|link.carry(packet, edit standby)|' "$example" > "$work/main.stet"
  grep -q 'link.carry(' "$work/main.stet"
  cat "$work/link" >> "$work/main.stet"
  stet build "$work/main.stet" -o "$work/main"

  for blocks in 2048 16384 65536 262144; do
    for loss in regularly randomly; do
      echo "$(basename "$example"), $blocks blocks, losing packets $loss"
      output=$("$work/main" $blocks $loss)
      test "$output" = deed
    done
  done
done
