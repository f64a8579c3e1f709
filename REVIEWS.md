# Reviews

## 2027-01-07, at 14b686e, after `--bars`
No bug found. Everything here was run with the program that `stet build` makes.

### What was tried
- 6,000 random organs and books, against a separate model of the air and of the rules in NOTES.md,
  with and without `--bars` and `--shorten`. They had shared tracks, stops, drums, figures, ties, old
  tape, comments that look like rows, and mixed line ends. Every summary, list and suggested book
  matched, byte for byte. About 1,600 had cuts, and 1,500 had shortened notes.
- 22 odd values of `--bars`, a passage of every bar, and passage after passage on the last suggestion.
- Inputs that were empty, cut short, swapped, piped in or reached through a link, an output that's an
  input, odd file names, a failed write, a killed run, and two runs into one folder.
- The pitches in the sound from C0 to B8, in tune, detuned and sagging, and stops across a bar line.
- Figures' names with markup and control characters. The chart parsed as XML, but wasn't looked at.
- Nearly 18 hours of book with every option, which took 25 s and 294 MB, and the largest organ.

### For the owner to decide
README.md or NOTES.md already owns up to the first, third and fourth.

1. **Should a note's half be of the first book?** Working a passage at a time, each run on the last
   suggestion, can leave less than half of a note that's tied across two passages. Take this organ,
   and one note of 8 holes, with a bar line after the fourth:

       reader tracks=1 rows_per_turn=4
       bellows pump=1000 reservoir=200
       pipes tone=flute track=1 notes=C4 air=5000

   `--shorten --bars 2` leaves 4 holes, and `--shorten --bars 1` on that suggestion leaves 2. One run
   on the whole book leaves 4.
2. **Should a second `--bars` be refused?** It silently replaces the first. On the example,
   `--bars 16 --bars 26-28` exits with 0 and cuts nothing in bar 16, though an arranger may well have
   meant both. `--bars 0 --bars 16` is accepted too. A second `--out` also replaces the first.
3. **Should a tiny reservoir be refused?** With `reader tracks=1 rows_per_turn=8`,
   `bellows pump=1000 reservoir=1`, a C4 pipe with `air=100000`, and the rows `.`, `1`, `1`, `.`, the
   pipe asks for 100 times what's pumped, yet "Every bar has enough air." With `reservoir=100` the
   bar sags to 2%. Someone who gave the reservoir in liters could meet this.
4. **Does "faster than the tune" have to hold for the largest organ?** SPEC.md and rule 10 of NOTES.md
   make no exception. With about 16,000 pipes at 1,000 rows a second, 2 s of book took 2.3 to 3.5 s,
   where README.md gives 1.8 s, and `SETS=128 test/speed.sh` was late in 41 of its 42 runs. With 8,000
   pipes one such book took 1.3 s, and with 2,000 all were in time. A release wasn't timed.
5. **Should two runs at once into one folder be kept apart?** A short run that began during a long
   one left its own book and chart beside the long one's sound, and both exited with 0.
