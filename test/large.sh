#!/bin/sh
# Runs the built program, $PROGRAM, on a long book and on the largest organ.
set -eu
examples=$(dirname "$0")/../examples

# An hour of music has to take less than a minute.
for _ in $(seq 113); do cat "$examples/daisy.book"; done > hour.book
timeout 60 "$PROGRAM" "$examples/street.organ" hour.book --out hour > report
grep -q '^Book: 3,616 bars' report
test "$(wc -c < hour/sound.wav)" -eq $((44 + 3616500 * 64))
timeout 60 "$PROGRAM" "$examples/street.organ" hour.book --bars 3600-3616 --list --out hour > report
test "$(grep -m 1 -B 1 '^  Row' report | head -n 1 | cut -d ' ' -f 2)" = 3600
rm -r hour

# So does an hour whose last row is short at every speed, so that each faster one is played through.
printf 'reader tracks=1 rows_per_turn=12\nbellows pump=1 reservoir=1\n' > drum.organ
echo 'drum sound=bass track=1 air=1' >> drum.organ
{ yes . | head -n 79199; echo 1; } > late.book
timeout 60 "$PROGRAM" drum.organ late.book --crank 110 --shorten --out hour > report
grep -q '^Book: 1 bar, 3600.000 s' report
grep -q '^No faster crank' report
rm -r hour

# And ten minutes of one note, which is refused tape in every row since it doubles a cut in its last.
printf 'reader tracks=2 rows_per_turn=200\nbellows pump=100 reservoir=100\n' > pair.organ
echo 'pipes tone=flute track=1 notes=C4,C5 air=2000' >> pair.organ
{ yes 1. | head -n 599999; echo 11; } > held.book
timeout 60 "$PROGRAM" pair.organ held.book --crank 300 --shorten --out held > report
grep -q 'With 1 note cut and 0 shortened' report
rm -r held

# Every limit at once, with all 16,384 pipes sounding.
notes=$(for _ in $(seq 64); do printf ',C0,B8'; done | cut -c 2-)
{
  echo 'reader tracks=128 rows_per_turn=200'
  echo 'bellows pump=1000000 reservoir=1000000'
  echo 'drum sound=bass track=128 air=1000000 volume=100'
  for _ in $(seq 128); do
    echo "pipes tone=trumpet track=1 air=1000000 volume=100 cents=50 notes=$notes"
  done
} > largest.organ
yes "$(printf '1%.0s' $(seq 128))" | head -n 500 > full.book
timeout 60 "$PROGRAM" largest.organ full.book --crank 300 --out full > report
grep -q '^Bar 1 sags to 0%. With 126 notes cut' report

# The account of air balances as it's printed.
set -- $(grep '^Air' report | tr -cs '0-9' ' ')
test "$1" -eq $(($2 + $3 + $4))

timeout 60 "$PROGRAM" largest.organ full.book --crank 300 --shorten --list --out full > report
grep -q '^Bar 1 sags to 0%. With 126 notes cut and 1 shortened' report
test "$(grep -c '^  Row 1, track [0-9]*: cut 500 holes$' report)" -eq 126
grep -q '^  Row 251, track 127: shorten from 500 holes to 250$' report
