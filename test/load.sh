#!/bin/sh
# Runs bench/load.stet on 128 MiB and 40 snapshots. The answers are those of the package's first
# version, so the digests, the packets and the use of space all have to stay as they were.
set -e
work=$(mktemp -d)
trap 'rm -r "$work"' EXIT

stet build bench/load.stet -o "$work/load"
"$work/load" 128 40 > "$work/output"
diff - "$work/output" <<'END'
generation 41: 11eeba1ff555ad7d680d6817a7d188d00e1d1e37895c91c7eecd2a9c420d9b8b
sent 851,653,218 bytes, through 122 outages
fingerprint of the packets: 11488249726755227013
blocks in use: 139164 and 48056
END
