#!/bin/sh
# Runs README.md's examples over a link that does what their comments allow: the second packet is
# lost, and every other one comes again, late, after each of the ones that follow it.
set -e
mkdir -p tmp
work=$(mktemp -d tmp/readmeXXXXXX)
trap 'rm -r "$work"' EXIT

count=$(grep -c '^```stet$' README.md)
for example in $(seq "$count"); do
  awk -v wanted=$example '/^```/ { is_inside = $0 == "```stet" && ++count == wanted; next } is_inside' \
    README.md | sed \
    -e 's|pacific/remap|remap|' \
    -e 's|^fn main() {$|&\n  var sent = List<List<u8>>()|' \
    -e 's|standby.receive(packet)|carry(packet, edit sent, edit standby)|' > "$work/main.stet"
  grep -q 'carry(' "$work/main.stet"

  cat >> "$work/main.stet" <<'END'

fn carry(packet: [u8], edit sent: List<List<u8>>, edit standby: Receiver) -> remap.Outcome {
  sent.push(copy packet)
  if sent.size == 2 { sent[1].clear() }
  outcome = standby.receive(sent[sent.size - 1])
  for again in sent { _ = standby.receive(again) }

  outcome
}
END

  output=$(stet run "$work/main.stet")
  test "$output" = deed
done
