#!/bin/sh
# Plays the example with the built program, $PROGRAM. It runs in an empty folder.
set -eu
examples=$(dirname "$0")/../examples
organ=$examples/street.organ

"$PROGRAM" "$organ" "$examples/daisy.book" --out daisy > report
grep -q '^Book: 32 bars, 32.000 s' report
grep -q '^Bar 28 sags' report
test "$(wc -c < daisy/sound.wav)" -eq $((44 + 32500 * 64))

# With its tape taken off, the suggested book is the one that was given.
sed '/^[.1Mx]/s/x/1/g' daisy/suggested.book | cmp - "$examples/daisy.book"

# Only the bar whose doubled note is tied to a good bar is still short.
"$PROGRAM" "$organ" daisy/suggested.book --out thinned > report
test "$(grep '^Bar' report | cut -d ' ' -f 2)" = 16

# An input isn't overwritten, even when it's named through a link.
ln -s daisy/suggested.book link
code=0
"$PROGRAM" "$organ" link --out daisy 2> error || code=$?
test "$code" -eq 2
grep -q 'would replace an input' error

# Nor when an output is a link to it, and nothing else is written in that run. A symbolic link that
# leaves the folder is denied by the program's limits, which counts as a failure to write.
mkdir linked
cp "$examples/daisy.book" linked/mine.book
cp "$examples/daisy.book" outside.book
refused() {
  code=0
  "$PROGRAM" "$organ" "$1" --out linked 2> error || code=$?
  test "$code" -eq "$2"
  cmp "$1" "$examples/daisy.book"
  rm linked/sound.wav
  test "$(ls -A linked)" = mine.book
}

ln -s mine.book linked/sound.wav
refused linked/mine.book 2
ln outside.book linked/sound.wav
refused outside.book 2
ln -s ../outside.book linked/sound.wav
refused outside.book 3
