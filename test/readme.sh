#!/bin/sh
# Runs README.md's example over a link that does what its comment allows: every packet comes again,
# late, after each of the ones that follow it.
set -e
mkdir -p tmp
work=$(mktemp -d tmp/readmeXXXXXX)
trap 'rm -r "$work"' EXIT

sed -n '/^```stet$/,/^```$/p' README.md | sed \
  -e '/^```/d' \
  -e 's|pacific/remap|remap|' \
  -e 's|^fn main() {$|&\n  var sent = List<List<u8>>()|' \
  -e 's|standby.receive(packet)|carry(packet, edit sent, edit standby)|' > "$work/main.stet"
grep -q 'carry(' "$work/main.stet"

cat >> "$work/main.stet" <<'END'

fn carry(packet: [u8], edit sent: List<List<u8>>, edit standby: Receiver) -> remap.Outcome {
  outcome = standby.receive(packet)
  sent.push(copy packet)
  for again in sent { _ = standby.receive(again) }

  outcome
}
END

output=$(stet run "$work/main.stet")
test "$output" = deed
