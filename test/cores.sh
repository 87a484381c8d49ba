#!/bin/sh
# Tests run parallel loops in order, so only a built program shows that the cores don't change the
# answer. This also runs the package at a real size.
set -e
work=$(mktemp -d)
trap 'rm -rf "$work"' EXIT

stet build bench/main.stet -o "$work/bench"

# The two run side by side, to keep this under a minute.
STET_CORES=1 "$work/bench" > "$work/one" &
one=$!
STET_CORES=4 "$work/bench" > "$work/four" || { kill "$one"; exit 1; }
wait "$one"
cmp "$work/one" "$work/four"
test "$(grep -c Starter "$work/one")" -eq 2050
