# Reviews
The owner has since decided all nine questions below. 2, 3, 6 and 7 were faults, and are mended. For
4, the promise is for organs of up to 4,000 pipes. 1, 5, 8 and 9 stay as the program answered them.

## 2027-01-07, at 14b686e, after `--bars`
No bug found. Everything here was run with the program that `stet build` makes.

### What was tried
- 6,000 random organs and books, against a separate model of the air and of the rules in NOTES.md,
  with and without `--bars` and `--shorten`. They had shared tracks, stops, drums, figures, ties, old
  tape, comments that look like rows, and mixed line ends. Every summary, list and suggested book
  matched, byte for byte. About 1,600 had cuts, and 1,500 had shortened notes.
- 22 odd values of `--bars`, a passage of every bar, and passage after passage on the last suggestion.
- Inputs that were empty, cut short, swapped, piped in or reached through a link, an output that's an
  input, odd file names, a failed write, a killed run, and two runs into one folder.
- The pitches in the sound from C0 to B8, in tune, detuned and sagging, and stops across a bar line.
- Figures' names with markup and control characters. The chart parsed as XML, but wasn't looked at.
- Nearly 18 hours of book with every option, which took 25 s and 294 MB, and the largest organ.

### For the owner to decide
README.md or NOTES.md already owns up to the first, third and fourth.

1. **Should a note's half be of the first book?** Working a passage at a time, each run on the last
   suggestion, can leave less than half of a note that's tied across two passages. Take this organ,
   and one note of 8 holes, with a bar line after the fourth:

       reader tracks=1 rows_per_turn=4
       bellows pump=1000 reservoir=200
       pipes tone=flute track=1 notes=C4 air=5000

   `--shorten --bars 2` leaves 4 holes, and `--shorten --bars 1` on that suggestion leaves 2. One run
   on the whole book leaves 4.
2. **Should a second `--bars` be refused?** It silently replaces the first. On the example,
   `--bars 16 --bars 26-28` exits with 0 and cuts nothing in bar 16, though an arranger may well have
   meant both. `--bars 0 --bars 16` is accepted too. A second `--out` also replaces the first.
3. **Should a tiny reservoir be refused?** With `reader tracks=1 rows_per_turn=8`,
   `bellows pump=1000 reservoir=1`, a C4 pipe with `air=100000`, and the rows `.`, `1`, `1`, `.`, the
   pipe asks for 100 times what's pumped, yet "Every bar has enough air." With `reservoir=100` the
   bar sags to 2%. Someone who gave the reservoir in liters could meet this.
4. **Does "faster than the tune" have to hold for the largest organ?** SPEC.md and rule 10 of NOTES.md
   make no exception. With about 16,000 pipes at 1,000 rows a second, 2 s of book took 2.3 to 3.5 s,
   where README.md gives 1.8 s, and `SETS=128 test/speed.sh` was late in 41 of its 42 runs. With 8,000
   pipes one such book took 1.3 s, and with 2,000 all were in time. A release wasn't timed.
5. **Should two runs at once into one folder be kept apart?** A short run that began during a long
   one left its own book and chart beside the long one's sound, and both exited with 0.

## 2027-01-07, at 253499c, where the review above didn't look
No bug found.

### What was tried
- 3,000 random organs and books, half of them with settings at their limits, and about 1,100 with
  tape. None stopped with a panic. Each chart's holes, tape, figures, bar numbers, short bars and two
  pressure lines agreed with the books and the summary, across strips too. Taping by hand from
  `--list` gave the suggested book, and each WAV file had the right length.
- A release, which ran those 3,000. On 600 of them the program from `stet build` ran too, and gave
  the same summary and files. For question 4 above: the release played the tied book on the largest
  organ in 1.3 s, against 2.0 s, but `SETS=128 test/speed.sh` was still late in 8 of its 42 runs.
- Pipes in unison that begin at different times, the air for each octave, and what's left of a chord
  after both cuts and shortening.
- About 25 command lines, with short options, options first, and an `--out` that's a file or a link.
  About 50 odd texts, such as UTF-16, Latin-1, Unicode spaces, and odd numbers and note names.
- A full or closed standard output, a reader or a piped book that stalls for 70 s, and a folder or a
  pipe where an output goes. Hard books at crank speed 1 took up to 5.4 s for 600 s.
- Not tried: how the chart looks, since there's no browser or SVG renderer here. A figure's name has
  74 pixels, so one of more than about 12 letters probably loses its beginning.

### For the owner to decide
The numbers go on from those above.

6. **Should a cut stand when its double is then shortened?** The note is cut whole because another
   doubles it, and `--shorten` then tapes over that other note in the same rows, so neither sounds.
   NOTES.md allows it, but the summary doesn't warn of it. Take six rows of `M1.` and two of `M11`:

       reader tracks=3 rows_per_turn=8
       bellows pump=1000 reservoir=1000
       pipes tone=flute track=1 notes=C4,E4,E5 air=1100

   `--shorten` cuts the E5 in rows 7 and 8, and tapes the E4 from row 5, so no E sounds in any row
   that the E5 had. In the example, at `--crank 45`, the chords of bar 16 lose their F in rows 7 and
   11 in this way.
7. **Should two pipes in unison be able to silence each other?** How loud they are depends on the
   time between their starts. Take one row of `M.` and seven of `M1`:

       reader tracks=2 rows_per_turn=8
       bellows pump=1000 reservoir=1000
       pipes tone=bourdon track=1 notes=A3,A3 air=100

   When the second pipe joins, the melody's level (RMS) falls from 9,390 to 808, which is 21 dB, and
   stays there, though "Every bar has enough air." If it joins a row later, the level doubles. Drawing
   a stop during a note does the same. Waves do add like that, but an arranger who judges a doubling
   by ear could be misled. On the example's organ, doubling the G4 of track 16 on track 15 makes it
   either 1.7 or 0.8 times as loud, by the row.
8. **Should the air double exactly with each octave down, as README.md says?** Each C below C4 takes
   a milliliter a second too much: with `air=500`, C3 takes 1,001, and with `air=1` it takes 3. That
   matters only for small numbers. With `reader tracks=1 rows_per_turn=1`,
   `bellows pump=10 reservoir=10` and eight rows of `1`, a C4 with `air=10` has enough air, but a C3
   with `air=5` sags to 85%. It isn't counted as a bug, since eight of the owner's cases, in
   examples.jsonl and ticket.jsonl, expect the totals that it gives.
9. **Should README.md's memory for a row allow for wide books and stops?** It says 310 bytes with
   `--shorten`. With 128 tracks and `--shorten --list`, 86,400 rows took 42 MB, or about 500 bytes
   each. With 20 stops, one of them worked at random in every row, they took 112 MB, though no
   likely book does that.
