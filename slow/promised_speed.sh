#!/bin/sh
# Times the hard books on organs of 3,968 pipes, since up to 4,000 have to be faster than the tune.
# Run it in an empty folder, with $PROGRAM from `stet build`.
SETS=32 exec sh "$(dirname "$0")/../test/speed.sh"
