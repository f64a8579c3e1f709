#!/bin/sh
# Plays the example with the built program, $PROGRAM. It runs in an empty folder.
set -eu
examples=$(dirname "$0")/../examples

"$PROGRAM" "$examples/street.organ" "$examples/daisy.book" --out daisy > report
grep -q '^Book: 32 bars, 32.000 s' report
grep -q '^Bar 28 sags' report
test "$(wc -c < daisy/sound.wav)" -eq $((44 + 32500 * 64))
