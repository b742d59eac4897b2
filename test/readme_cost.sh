#!/bin/sh
# Runs each of README.md's examples with 8 MiB to 1 GiB of different blocks, and loses one packet in
# 100, regularly or at random. The packets have to add up to less than 1.1 times the blocks, and
# moving all of those has to take less than 1,000 bytes more.
set -e
. test/support/readme_examples.sh

cat > "$work/link" <<'END'

type Link { limit: Int, is_regular: Bool, rng: random.Rng, packets: Int = 0, bytes: Int = 0 }

fn block_count() -> Int { Env.args()[0].to_int() else panic("it's a count of blocks") }

fn Link.new() -> Link {
  limit = block_count() * 4096 * 11 / 10
  Link { limit, is_regular: Env.args()[1] == "regularly", rng: random.new(1) }
}

fn Link.carry(edit self, packet: [u8], edit standby: Receiver) -> remap.Outcome {
  @packets += 1
  @bytes += packet.size
  if @bytes >= @limit { panic("it has sent 1.1 times the blocks") }
  is_lost = if @is_regular { @packets % 100 == 0 } else { @rng.chance(0.01) }
  if is_lost { :damaged } else { standby.receive(packet) }
}
END

for example in "$work"/example*.stet; do
  sed \
    -e 's|^import remap|import random\n&|' \
    -e 's|^  count = 100$|  count = block_count()|' \
    -e 's|^fn replicate(.*|&\n  var link = Link.new()|' \
    -e 's|standby.receive(packet)|link.carry(packet, edit standby)|' "$example" > "$work/main.stet"
  grep -q 'count = block_count()' "$work/main.stet"
  grep -q 'link.carry(' "$work/main.stet"
  cat "$work/link" >> "$work/main.stet"
  stet build "$work/main.stet" -o "$work/main"

  for blocks in 2048 16384 65536 262144; do
    for loss in regularly randomly; do
      echo "$(basename "$example"), $blocks blocks, losing packets $loss"
      "$work/main" $blocks $loss > "$work/output"
      grep -q '^Moving every block took [0-9]\{1,3\} bytes' "$work/output"
      test "$(tail -n 1 "$work/output")" = "$(tail -n 1 "${example%.stet}.text")"
    done
  done
done
