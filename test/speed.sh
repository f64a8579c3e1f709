#!/bin/sh
# The built program, $PROGRAM, has to finish before the tune would, whatever the book is like. Each
# book here lasts 2 s, at 1,000 rows a second.
#
# The organs have half of the 4,000 pipes that this is promised for, so that a slow or busy machine
# passes too. slow/promised_speed.sh tries them all. Run this with --thorough, since without it stet
# makes a quick build that takes over twice as long, and can be late.
set -eu
sets=${SETS:-16}

# Makes an organ whose pipes ask for $1 of air. Each set has 124, and half of the sets have a stop.
# One track works $2 small drums, and another a drum that takes most of the reservoir. The
# bellows pump $3 in a turn.
organ() {
  echo 'reader tracks=128 rows_per_turn=200'
  echo "bellows pump=$3 reservoir=1000000"
  echo 'drum sound=bass track=128 air=600000'
  yes 'drum sound=snare track=127 air=1' | head -n "$2"
  notes=$(for _ in 1 2 3 4; do printf ',%s' $(seq -f 'C%g' 1 8) $(seq -f 'E%g' 1 8) \
    $(seq -f 'G%g' 1 8) $(seq -f 'A%g' 1 7); done | cut -c 2-)
  for _ in $(seq $((sets / 2))); do
    echo "pipes tone=flute track=1 air=$1 notes=$notes"
    echo "pipes tone=violin track=1 air=$1 notes=$notes stop=125 cancel=126"
  done
}

# Makes a held melody, doubled by notes of $1 rows. The stop goes on and off every $2 rows, the
# small drums roll, and the large one comes every two turns.
book() {
  awk -v held="$1" -v stopped="$2" 'BEGIN {
    for (row = 0; row < 2000; row++) {
      for (track = 1; track <= 124; track++) {
        printf (track <= 31 ? "M" : (row + track) % (held + 1) ? "1" : ".")
      }

      printf (int(row / stopped) % 2 ? ".1" : "1.")
      print (row % 2 ? "." : "1") (row % 400 < 399 ? "." : "1")
    }
  }'
}

# Makes chords that begin in a bar with enough air, so that they can't be cut, and that end at the
# large drum. Nothing spills before it, so every hole of the last two turns is taped, one at a time.
tied_book() {
  awk 'BEGIN {
    for (row = 0; row < 2000; row++) {
      at = row % 1000
      if (at == 199 || at == 200) print "--"
      for (track = 1; track <= 124; track++) printf (at >= 199 ? "1" : ".")
      print "1.." (row == 0 || at == 999 ? "1" : ".")
    }
  }'
}

# Plays the book with the options in $2, and says so if that's late. $1 describes it, and $3 is its length.
failed=0
play() {
  if ! timeout 2 "$PROGRAM" organ book --crank 300 --out out $2 > report; then
    echo "$1 wasn't done in time, with options '$2'"
    failed=1
  else
    grep -q "^Book: $3, 2.000 s" report
  fi
}

for parts in '1 0' '1 2000' '2000 0' '1000000 0'; do
  organ $parts 300000 > organ
  for shape in '1 2000' '1 1' '9 1' '2000 2000' '2000 1'; do
    book $shape > book
    for options in '' '--shorten --list'; do
      play "organ $parts with book $shape" "$options" '1 bar'
    done
  done
done

organ 1 0 120000 > organ
tied_book > book
play 'the book that is shortened a hole at a time' '--shorten --list' '5 bars'
test "$(grep -c 'shorten from 801 holes to 401$' report)" -eq 248
play 'a passage of that book' '--shorten --list --bars 1-3' '5 bars'
test "$(grep -c 'shorten from 801 holes to 401$' report)" -eq 124

exit "$failed"
