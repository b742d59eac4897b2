#!/bin/sh
# Delivers 16,000 blocks to a standby with a window of 64 MiB, so that it holds every chunk but one.
# The benchmark checks each outcome and the standby's bytes. That order may only take a few times as
# long as the stream's own.
set -e
work=$(mktemp -d)
trap 'rm -r "$work"' EXIT

stet build bench/gaps.stet -o "$work/gaps"
STET_CORES=1 "$work/gaps" 16000 64 > "$work/output"
cat "$work/output"

time_of() { sed -n "s/^$1 \([0-9]*\) .*/\1/p" "$work/output"; }
in_order=$(time_of in_order)
test "$(time_of out_of_order)" -le $((4 * ${in_order:?}))
