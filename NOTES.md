# Notes

## Open questions about the spec
- **When has a bar "had enough air"?** Here, when the pressure never fell below 90% in that bar, as
  the book was given. At 90% the pipes are 22 cents flat.
- **What is a "doubled" note?** Here, one that can go without the chord losing a note name or its
  lowest pitch, in any row that it lasts. So octaves and unisons count, and the bass line stays.
- **What if a stop hole and its cancel hole are in the same row?** Here the stop wins, so that one
  row can cancel everything and choose the next sets of pipes.
- **Does a long cancel hole "arrive" once, or in each of its rows?** Here, in each. So a stop that's
  punched partway along one lasts only as long as its own hole. If it arrived once, the set would
  stay on.
- **Should a reservoir that's tiny beside its pump be refused?** Here it isn't. The pipes can't take
  more than the reservoir holds in a millisecond, so if the feeders can refill 45% of it in that
  time, starved pipes can show full pressure. That takes a `pump` of over 60 times the `reservoir`.
- **Should the cuts be the fewest?** Here they're greedy, as below, and may be more than that.
- **Does the reservoir start full?** Here it does. The air that fills it counts as pumped.

## Rules that must always hold
1. Air pumped equals air stored, played and spilled, to the unit.
2. A set of pipes stays on until its cancel hole arrives.
3. Suggested cuts never touch the marked melody.
4. Suggested cuts never touch a bar that had enough air.
5. A suggestion only takes out whole doubled notes. It never leaves the organ with less air, and
   never cuts a hole that works a stop, a cancel, a drum or a figure.
6. Greedy chords sag in pitch, and a pipe with full pressure is in tune.
7. A run never overwrites the book or the organ that it was given.
8. The sound is of the book as it was given, with just the pipes that its holes and stops call for.

## Other rules that a user would notice
- The pressure is full while the reservoir is at least half full, and below that it falls in
  proportion. Air flow and loudness follow it. A pipe loses an eighth of its frequency by zero.
- The feeders puff twice in each turn of the crank, starting from rest at the first row.
- A set of pipes that has a stop starts off. Stop and cancel holes act in their own row.
- A note is cut whole or not at all. So it stays if any of its holes is marked M, or if it's tied
  into a bar that had enough air, even when that leaves another bar short.
- The greediest doubled note goes first, and cutting stops once the row has enough air. Of two that
  are as greedy the later one goes first, and then the one on the lower track.
- A note is cut for a short row that it sounds in, or for a later one. But that has to be within two
  turns of when it last sounded, with no spill from then to the shortage.
- The summary counts a cut note in the bar where it begins.
- A book with no bar lines is one bar. Bar lines with no rows between them count as one. A book with
  no rows is refused.
- Lines end in LF or CR LF. A book or an organ with a CR in the middle of a line is refused.
- An organ's file has to be UTF-8, or it counts as a file that can't be read.
- The sound is mono at 32 kHz, and rings on for half a second after the last row. Each recording is
  scaled so that its fullest moment couldn't clip even if every peak came together. So a thick
  chord or a fast drum roll makes the whole file quieter.
- The three files replace any from an earlier run. Each is replaced whole, but a run that's stopped,
  or fails to write, can leave some new and some old. One that's stopped can also leave a hidden,
  partly written file, which the next run into that folder removes.
- An output file that's a symbolic link isn't followed, and counts as a failure to write. If it
  points to an input in the same folder, it's refused as that input would be.
