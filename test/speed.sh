#!/bin/sh
# The built program, $PROGRAM, has to finish before the tune would. Each book here lasts 2 s.
set -eu

# Makes an organ with 124 pipes in each of $1 sets, and a drum that takes most of the reservoir.
organ() {
  echo 'reader tracks=128 rows_per_turn=200'
  echo 'bellows pump=300000 reservoir=1000000'
  echo 'drum sound=bass track=128 air=600000'
  notes=$(for _ in 1 2 3 4; do printf ',%s' $(seq -f 'C%g' 1 8) $(seq -f 'E%g' 1 8) \
    $(seq -f 'G%g' 1 8) $(seq -f 'A%g' 1 7); done | cut -c 2-)
  for _ in $(seq "$1"); do echo "pipes tone=flute track=1 air=1 notes=$notes"; done
}

# A held melody, and short notes that double it. The drum comes every two turns.
book() {
  awk 'BEGIN {
    for (row = 1; row <= 2000; row++) {
      for (track = 1; track <= 124; track++) printf (track <= 31 ? "M" : row % 2 ? "1" : ".")
      print "..." (row % 400 ? "." : "1")
    }
  }'
}

organ 16 > organ
book > book
timeout 2 "$PROGRAM" organ book --crank 300 --out out > report
grep -q '^Book: 1 bar, 2.000 s' report
