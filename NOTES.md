# Notes

## Open questions about the spec
None.

## Rules that must always hold
1. Air pumped equals air stored, played and spilled, to the unit.
2. A set of pipes stays on until its cancel hole arrives.
3. Suggested cuts and shortening never touch the marked melody.
4. Suggested cuts and shortening never touch a bar that had enough air.
5. A cut only takes out a whole doubled note, and without `--shorten` a suggestion has only cuts.
   Neither a cut nor shortening leaves any row with less air, or tapes a hole that works a stop, a
   cancel, a drum or a figure.
6. Greedy chords sag in pitch, and a pipe with full pressure is in tune.
7. A run never overwrites the book or the organ that it was given.
8. The sound is of the book as it was given, with just the pipes that its holes and stops call for.
9. A shortened note begins where it did, stays in one piece and keeps at least half its length.
10. For an organ of up to 4,000 pipes, a run is faster than the tune plays, with or without
    `--shorten`, `--list` and `--bars`. A larger organ plays, but may be slower.
11. Outside the passage that `--bars` gives, the suggested book is the given text, byte for byte.
12. A passage that covers every bar gives the same summary and files as a run without `--bars`.
13. However notes are shortened, a cut note's names still sound, in some octave, in each row of the
    first half of its length, rounded up.
14. No value on the command line is silently dropped.
15. Pipes of the same note and `cents` sound in step, whatever their tones and whenever each began,
    so they never cancel each other. Two alike have twice the level of one, within 2%.

## Other rules that a user would notice
- A bar had enough air if the pressure never fell below 90% in it, as the book was given. At 90% the
  pipes are 22 cents flat.
- A note is doubled if it can go without the chord losing a note name or its lowest pitch, in any
  row that it lasts. So octaves and unisons count, and the bass line is never cut.
- The reservoir starts full, and the air that fills it counts as pumped.
- The pressure is full while the reservoir is at least half full, and below that it falls in
  proportion. Air flow and loudness follow it. A pipe loses an eighth of its frequency by zero.
- Pipes that are tuned apart beat. A pipe that joins others of its note and `cents` takes up their
  wave, so none of them clicks. Pipes an octave apart aren't kept in step.
- A pipe's air is rounded up to a whole milliliter a second, from frequencies that are rounded down.
  So a C below C4 takes a little over double for each octave: with `air=500`, C3 takes 1,001.
- The feeders puff twice in each turn of the crank, starting from rest at the first row.
- A set of pipes that has a stop starts off. Stop and cancel holes act in their own row.
- If a stop hole and its cancel hole are in the same row, the stop wins. A long cancel hole arrives
  in each of its rows, so a stop that's punched partway along one lasts only as long as its own hole.
- A note is cut whole or not at all. So it isn't cut if any of its holes is marked M, or if it's
  tied into a bar that had enough air, even when that leaves another bar short.
- The greediest doubled note goes first, and cutting stops once the row has enough air. Of two that
  are as greedy the later one goes first, and then the one on the lower track. So the cuts may
  not be the fewest.
- A note is cut for a short row that it sounds in, or for a later one. But that has to be within two
  turns of when it last sounded, with no spill from then to the shortage.
- `--shorten` makes all the cuts first. It spares a note if any of its holes is M, or if its track
  works a stop, a cancel, a drum or a figure. Any other note can be shortened, even the bass.
- Every taped hole is in a bar that ran short as given. So a note that begins in a bar with enough
  air can be shortened, but one that ends in such a bar can't.
- Shortening takes the rows in order. While a row is below 90%, it shortens one note and judges the
  row again, until the row has enough air or no note qualifies.
- A note's last breath is its latest remaining hole, at or before the short row, that takes air. The
  note qualifies if it may be taped from there to its end, and that hole is to blame as for a cut.
- It doesn't qualify if that tape would lose a name from the first half of a cut note, even in a row
  that's yet to come. So of two notes that double a cut one, only the first to be chosen may go. Only
  this run's cuts count, so a second run, on the suggested book, can tape over the other.
- The note whose last breath asks for the most air a second is taped from there to its end. On a tie
  it's the later last breath, and then the lower track. A note can be chosen again.
- The half that a note keeps is rounded up, and is of the holes that it has in this run's book. So
  a second run, on the suggested book, can shorten it further.
- The summary counts a cut or shortened note once, in the bar of its first taped hole. `--list`
  gives that hole's row, from 1 within its bar, and orders the notes by row and then by track.
- A row's number has no comma, as a bar's doesn't. Only counts do, as in "Row 1001, track 2: shorten
  from 2,000 holes to 1,000".
- With `--shorten`, if a bar is still short, the summary ends with the slowest faster speed, up to
  300, at which the suggested book has enough air, or says that there's none. A speed above that one
  may still run short.
- With `--bars`, only the passage's own short rows call for tape. So nothing in it is taped for the
  sake of a later bar, though that bar gains from any air that's saved.
- A note that's tied into or out of the passage isn't cut. One that's tied in can be shortened, as
  far back as the passage's first row, and its half is of the whole note. One that's tied out can't.
- A bar's number in `--bars` is digits alone, with no sign, space or comma. It may have leading zeros.
  However large it is, one that's past the end is refused with the number of bars that the book has.
- A book with no bar lines is one bar. Bar lines with no rows between them count as one. A book with
  no rows is refused.
- Lines end in LF or CR LF. A book or an organ with a CR in the middle of a line is refused.
- An organ's file has to be UTF-8, or it counts as a file that can't be read.
- The sound is mono at 32 kHz, and rings on for half a second after the last row. Each recording is
  scaled so that its fullest moment couldn't clip even if every peak came together. So a thick
  chord or a fast drum roll makes the whole file quieter.
- The three files replace any from an earlier run. Each is replaced whole, but a run that's stopped,
  or fails to write, can leave some new and some old. One that's stopped can also leave a hidden,
  partly written file, which the next run into that folder removes.
- Two runs at once into one folder aren't kept apart, so it can end up with files from each.
- An output file that's a symbolic link isn't followed, and counts as a failure to write. If it
  points to an input in the same folder, it's refused as that input would be.
