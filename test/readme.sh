#!/bin/sh
# Runs README.md's examples as they're shown, which has to print what README says. Then runs them over
# a link that does what their comments allow: each transfer's second packet is lost, and every other
# one comes again, late, after each of the ones that follow it.
set -e
. test/support/readme_examples.sh

for example in "$work"/example*.stet; do
  stet run "$example" > "$work/output"
  diff "${example%.stet}.text" "$work/output"

  sed \
    -e 's|^fn replicate(.*|&\n  var sent = List<List<u8>>()|' \
    -e 's|standby.receive(packet)|carry(packet, edit sent, edit standby)|' "$example" > "$work/main.stet"
  grep -q 'carry(' "$work/main.stet"

  cat >> "$work/main.stet" <<'END'

fn carry(packet: [u8], edit sent: List<List<u8>>, edit standby: Receiver) -> remap.Outcome {
  sent.push(copy packet)
  if sent.size == 2 { sent[1].clear() }
  outcome = standby.receive(sent[sent.size - 1])
  for again in sent { _ = standby.receive(again) }

  outcome
}
END

  stet run "$work/main.stet" > "$work/output"
  test "$(tail -n 1 "$work/output")" = "$(tail -n 1 "${example%.stet}.text")"
done
