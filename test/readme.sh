#!/bin/sh
# Runs README.md's examples over a link that does what their comments allow: the second packet is
# lost, and every other one comes again, late, after each of the ones that follow it.
set -e
. test/support/readme_examples.sh

for example in "$work"/example*.stet; do
  sed \
    -e 's|^fn main() {$|&\n  var sent = List<List<u8>>()|' \
    -e 's|standby.receive(packet)|carry(packet, edit sent, edit standby)|' "$example" > "$work/main.stet"
  grep -q 'carry(' "$work/main.stet"

  cat >> "$work/main.stet" <<'END'

fn carry(packet: [u8], edit sent: List<List<u8>>, edit standby: Receiver) -> remap.Outcome {
  sent.push(copy packet)
  if sent.size == 2 { sent[1].clear() }
  outcome = standby.receive(sent[sent.size - 1])
  for again in sent { _ = standby.receive(again) }

  outcome
}
END

  output=$(stet run "$work/main.stet")
  test "$output" = deed
done
