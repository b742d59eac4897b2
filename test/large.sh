#!/bin/sh
# Replicates 256 MiB of a 1 TiB volume. The benchmark checks the standby's bytes after each transfer.
set -e
work=$(mktemp -d)
trap 'rm -r "$work"' EXIT

stet build bench/main.stet -o "$work/bench"
"$work/bench" 256 > "$work/output"
cat "$work/output"

# One write opens one branch on each level, and a shift of the whole volume is a single reference.
grep -q '^1 write: 6 branches, 4,2[0-9][0-9] bytes$' "$work/output"
grep -q '^everything shifted: [0-9,]* branches, 9[0-9] bytes$' "$work/output"
