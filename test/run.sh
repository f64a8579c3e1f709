#!/bin/sh
# Plays the example with the built program, $PROGRAM. It runs in an empty folder.
set -eu
examples=$(dirname "$0")/../examples
organ=$examples/street.organ

"$PROGRAM" "$organ" "$examples/daisy.book" --out daisy > report
grep -q '^Book: 32 bars, 32.000 s' report
grep -q '^Bar 28 sags' report
test "$(wc -c < daisy/sound.wav)" -eq $((44 + 32500 * 64))

# With its tape taken off, the suggested book is the one that was given.
sed '/^[.1Mx]/s/x/1/g' daisy/suggested.book | cmp - "$examples/daisy.book"

# Only the bar whose doubled note is tied to a good bar is still short.
"$PROGRAM" "$organ" daisy/suggested.book --out again > report
test "$(grep '^Bar' report | cut -d ' ' -f 2)" = 16

# At a slow crank, shortening mends eight of the nine bars that the cuts leave short. The options can
# come first, and the suggestion has enough air at the speed that's given for it and not below.
"$PROGRAM" --shorten --list "$organ" "$examples/daisy.book" --crank 45 --out slow > report
test "$(grep 'still sags' report | cut -d ' ' -f 2)" = 14
test "$(tail -n 1 report)" = 'The suggested book has enough air at crank speed 48.'
sed '/^[.1Mx]/s/x/1/g' slow/suggested.book | cmp - "$examples/daisy.book"
for speed in 46 47 48; do
  "$PROGRAM" "$organ" slow/suggested.book --crank "$speed" --out again
done > report
test "$(grep -c '^Every bar has enough air' report)" -eq 1
test "$(tail -n 1 report)" = 'Every bar has enough air.'

# With --bars, the text is as it was given up to bar 26's first row, and from bar 29's.
outside() { awk '/^---/ && rows { bar++; rows = 0 } /^[.1Mx]/ { rows++ } bar < 25 || bar > 27' "$1"; }
"$PROGRAM" "$organ" "$examples/daisy.book" --bars 26-28 --shorten --out passage > report
test "$(grep 'holds' report | cut -d ' ' -f 2 | xargs)" = '26 27 28'
test "$(outside passage/suggested.book)" = "$(outside "$examples/daisy.book")"
cmp passage/sound.wav daisy/sound.wav

# A passage that's refused doesn't even make the folder.
for bars in 0-2 4-2 32-33; do
  code=0
  "$PROGRAM" "$organ" "$examples/daisy.book" --bars "$bars" --out refused 2> error || code=$?
  test "$code" -eq 2
  test ! -e refused
done

# An input isn't overwritten, even when it's named through a link.
ln -s daisy/suggested.book link
code=0
"$PROGRAM" "$organ" link --out daisy 2> error || code=$?
test "$code" -eq 2
grep -q 'would replace an input' error

# Nor when an output is a link to it, and nothing else is written in that run. A symbolic link that
# leaves the folder is denied by the program's limits, which counts as a failure to write.
mkdir linked
cp "$examples/daisy.book" linked/mine.book
cp "$examples/daisy.book" outside.book
refused() {
  code=0
  "$PROGRAM" "$organ" "$1" --out linked 2> error || code=$?
  test "$code" -eq "$2"
  cmp "$1" "$examples/daisy.book"
  rm linked/sound.wav
  test "$(ls -A linked)" = mine.book
}

ln -s mine.book linked/sound.wav
refused linked/mine.book 2
ln outside.book linked/sound.wav
refused outside.book 2
ln -s ../outside.book linked/sound.wav
refused outside.book 3
