# Notes

## Open questions about the spec
None.

## Rules that must always hold
Tape is of two kinds: it cuts a note, or it shortens one.

1. Air pumped equals air stored, played and spilled, to the unit.
2. A set of pipes stays on until its cancel hole arrives.
3. Tape never touches a note that has an M in any of its holes, a bar that had enough air as the book
   was given, or a track that works a stop, a cancel, a drum or a figure.
4. Tape never leaves any row with less air.
5. A cut takes out a whole doubled note, and without `--shorten` a suggestion has only cuts.
6. A shortened note begins where it did, stays in one piece and keeps at least half its holes.
7. However notes are shortened, a cut note's names still sound, in some octave, in each row of the
   first half of its length, rounded up.
8. `--bars` does nothing but confine the suggestion. Outside the passage, the suggested book is the
   given text, byte for byte. A passage of every bar gives the same summary and files as a run
   without `--bars`.
9. The sound is of the book as it was given, with just the pipes that its holes and stops call for.
10. Greedy chords sag in pitch, and a pipe with full pressure is in tune.
11. Pipes of the same note and `cents` sound in step, whatever their tones and whenever each began,
    so they never cancel each other. Two alike have twice the level of one, within 2%.
12. For an organ of up to 4,000 pipes, a run is faster than the tune plays, with any options.
13. A run never overwrites the book or the organ that it was given.
14. No value on the command line is silently dropped.

## Other rules that a user would notice

### The air
- The air that first fills the reservoir counts as pumped.
- The pressure is full while the reservoir is at least half full, and below that it falls in
  proportion. The flow of air follows it. A pipe is 22 cents flat at 90%, and loses an eighth of its
  frequency by zero.
- The feeders puff twice in each turn of the crank, starting from rest at the first row.
- A pipe's air is rounded up to a whole milliliter a second, from frequencies that are rounded down.
  So with `air=500`, C3 takes 1,001.

### Which notes are taped
- The rows are taken in order. While a row is short, one note is taped and the row is judged again,
  until it has enough air or no note qualifies. So the tape may not be the least that would do.
- A hole is to blame for a short row if it takes air in that row. It's also to blame if it took air
  in the two turns before, and the reservoir hasn't been full or spilled from then to the shortage.
- A note's last breath is its latest remaining hole, at or before the short row, that takes air. A
  note qualifies only if that hole is to blame.
- To be cut, it has to be doubled in every row that it lasts, by a unison or an octave, and rules 3
  and 8 have to allow tape on all of it, even if that leaves a bar short. The greediest over its whole
  length is cut first. On a tie it's the one that begins later, and then the one on the lower track.
- To be shortened, rules 3, 6, 7 and 8 have to allow tape from its last breath to its end, and that's
  what is taped. So it may begin in a bar that had enough air, but not end in one.
- The note whose last breath asks for the most air a second is shortened first. On a tie it's the
  later last breath, and then the lower track. A note can be chosen again.
- Rule 7 counts rows that are yet to come. So of two notes that double a cut one, only the first to
  be chosen may go.
- A note that's tied into a passage can be shortened as far back as the passage's first row, and its
  half is of the whole note. One that's tied out of it can't be shortened.

### The summary
- A cut or shortened note is counted once, in the bar of its first taped hole. `--list` orders the
  notes by row and then by track.
- Counts have commas, and the numbers of rows and bars don't, as in "Row 1001, track 2: shorten from
  2,000 holes to 1,000".
- A speed above the faster crank that the summary gives may still run short.

### The sound
- It's mono at 32 kHz, and rings on for half a second after the last row.
- Each recording is scaled so that its fullest moment couldn't clip even if every peak came together.
  So a thick chord or a fast drum roll makes the whole file quieter.
- A pipe that joins others of its note and `cents` takes up their wave, so none of them clicks. No
  other pipes are kept in step, even those an octave apart.

### What's read
- A bar's number in `--bars` is digits alone, with no sign, space or comma. It may have leading zeros.
  However large it is, one that's past the end is refused with the number of bars that the book has.
- A book with no bar lines is one bar. Bar lines with no rows between them count as one. A book with
  no rows is refused.
- Lines end in LF or CR LF. A book or an organ with a CR in the middle of a line is refused.
- An organ's file has to be UTF-8, or it counts as a file that can't be read.

### What's written
- The three files replace any from an earlier run. Each is replaced whole, but the folder can end up
  with files from two runs if one is stopped, fails to write, or runs at the same time as another.
- A run that's stopped can leave a hidden, partly written file, which the next run into that folder
  removes.
- An output file that's a symbolic link isn't followed, and counts as a failure to write. If it
  points to an input in the same folder, it's refused as that input would be.
