#!/bin/sh
# Plays the example with the built program, $PROGRAM. It runs in an empty folder.
set -eu
examples=$(dirname "$0")/../examples
organ=$examples/street.organ

"$PROGRAM" "$organ" "$examples/daisy.book" --out daisy > report
grep -q '^Book: 32 bars, 32.000 s' report
grep -q '^Bar 28 sags' report
test "$(wc -c < daisy/sound.wav)" -eq $((44 + 32500 * 64))

# With its tape taken off, the suggested book is the one that was given.
sed '/^[.1Mx]/s/x/1/g' daisy/suggested.book | cmp - "$examples/daisy.book"

# Only the bar whose doubled note is tied to a good bar is still short.
"$PROGRAM" "$organ" daisy/suggested.book --out thinned > report
test "$(grep '^Bar' report | cut -d ' ' -f 2)" = 16

# An input isn't overwritten, even when it's named through a link.
ln -s daisy/suggested.book link
code=0
"$PROGRAM" "$organ" link --out daisy 2> error || code=$?
test "$code" -eq 2
grep -q 'would replace an input' error
