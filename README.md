# windchest

This command shows someone who arranges music for a street organ where a tune will run out of air,
and suggests what to leave out.

A street organ plays from a *book*, which is a long folded card with holes punched in it. Each *track*
along the card works some pipes, a drum or a moving figure, and holes in line make one long note. A
*stop* is a hole that turns a set of pipes on, and they stay on until a *cancel* hole turns them off.
Turning the crank draws the book through the organ a row at a time, and also works the bellows,
whose two *feeders* pump the air.

All of the parts share one small reservoir of air, so a greedy chord drains it and the pipes sag in
pitch. The arranger mends that by *taping* over some holes, so that they play as solid card. This
command plays a book, records the sound, and says which holes to tape.

## Playing a book
Build the program, and then give it an organ, a book and a folder for the results. This plays the
chorus of "Daisy Bell".

    stet build
    tmp/main examples/street.organ examples/daisy.book --out tmp/daisy

```
Book: 32 bars, 32.000 s at crank speed 60
Air in microliters: 85600000 pumped = 1901892 stored + 63773926 played + 19924182 spilled
Bar 16 sags to 61%. With 5 notes cut, it still sags to 85%.
Bar 17 sags to 70%. With 0 notes cut, it holds 94%.
Bar 26 sags to 86%. With 3 notes cut, it holds 100%.
Bar 27 sags to 70%. With 1 note cut, it holds 100%.
Bar 28 sags to 65%. With 2 notes cut, it holds 100%.
Bar 29 sags to 66%. With 1 note cut, it holds 94%.
Bar 30 sags to 59%. With 4 notes cut, it holds 95%.
Bar 31 sags to 62%. With 3 notes cut, it holds 90%.
Bar 32 sags to 57%. With 2 notes cut, it holds 94%.
```

The summary has a line for each bar that ran *short*, which means that its pressure fell below 90%.
The other bars had enough air. The line says how low the pressure falls as the book was given, and
how low it falls with the suggested tape.

A *cut* tapes over a whole note. Only a *doubled* note is cut, which is one that can go without the
chord losing a note name or its lowest pitch. No tape goes on the marked melody, in a bar that had
enough air, or on a track that works a stop, a cancel, a drum or a figure. NOTES.md says just how the
notes are chosen.

The command also writes three files in the folder.

| File | What it holds |
|-|-|
| sound.wav | This is the sound of the book as it was given, sags and all. |
| pressure.svg | This charts the pressure as given and as suggested, above the book and the figures' moves. |
| suggested.book | This is the book's own text, with an `x` on each hole to tape over. |

To hear the suggestion, play it as you would any book. Its sound is then in tmp/again.

    tmp/main examples/street.organ tmp/daisy/suggested.book --out tmp/again

```
Book: 32 bars, 32.000 s at crank speed 60
Air in microliters: 85600000 pumped = 2400000 stored + 63044264 played + 20155736 spilled
Bar 16 sags to 85%. With 0 notes cut, it still sags to 85%.
```

## Writing a book
Each line is a row of the card, with one symbol for each track. Spaces are ignored, and `//` begins a
comment.

    1.. .M. 1   // 1 is a hole, and M is a hole of the melody
    1.. 0M0 .   // . and 0 are solid card, and holes in line make one long note
    ---------   // a bar line
    .x. M.. .   // x is a hole that's been taped over

## Describing an organ
Each line is a part of the organ. Tracks are numbered from 1, at the left of the book.

    reader tracks=7 rows_per_turn=12
    bellows pump=2600 reservoir=2400
    pipes tone=bourdon track=1 notes=C3,G3 air=300
    pipes tone=violin track=4 notes=C5,Eb5 air=700 stop=3 cancel=6 volume=60 cents=8
    drum sound=bass track=7 air=120
    figure name=conductor track=7 air=150

| Part | Settings |
|-|-|
| reader | It has up to 128 `tracks`, and reads up to 200 `rows_per_turn` of the crank. |
| bellows | Each turn delivers `pump` milliliters. `reservoir` is the reservoir's size in milliliters, and it starts full. |
| pipes | The `tone` is flute, bourdon, violin or trumpet. The `notes`, from C0 to B8, go on consecutive tracks from `track`. `air` is the milliliters a second that a pipe at C4 would take, and doubles with each octave down. `cents`, from -50 to 50, detunes the set, so that it beats against others. |
| drum | The `sound` is bass, snare, cymbal or block. It's struck as a hole on `track` begins, which takes `air` milliliters. |
| figure | It has a `name`, and moves while `track` has a hole, which takes `air` milliliters a second. |

A set of pipes is always on, unless it has a `stop` track and a `cancel` track, and then it starts
off. Those holes act in their own row, and if both are in one row, the stop wins. A long cancel hole
counts in each of its rows, so a stop that's punched partway along one lasts only as long as its own
hole.

Pipes and drums can have a `volume` from 1 to 100, which is 50 by default. Parts can share tracks.

## Options
`--crank` sets the speed in turns a minute, from 1 to 300, and is 60 by default. A faster crank pumps
more air as well as playing faster. All of the options can be used together.

### Shortening notes
`--shorten` makes all the cuts, and then tapes over the ends of notes for the rows that are still
short. A note needn't be doubled to be shortened, and may be the bass, but it keeps at least half its
holes, rounded up.

    tmp/main examples/street.organ examples/daisy.book --shorten --out tmp/daisy

```
Book: 32 bars, 32.000 s at crank speed 60
Air in microliters: 85600000 pumped = 1901892 stored + 63773926 played + 19924182 spilled
Bar 16 sags to 61%. With 5 notes cut and 1 shortened, it still sags to 88%.
Bar 17 sags to 70%. With 0 notes cut and 0 shortened, it holds 100%.
Bar 26 sags to 86%. With 3 notes cut and 0 shortened, it holds 100%.
Bar 27 sags to 70%. With 1 note cut and 0 shortened, it holds 100%.
Bar 28 sags to 65%. With 2 notes cut and 0 shortened, it holds 100%.
Bar 29 sags to 66%. With 1 note cut and 0 shortened, it holds 94%.
Bar 30 sags to 59%. With 4 notes cut and 0 shortened, it holds 95%.
Bar 31 sags to 62%. With 3 notes cut and 0 shortened, it holds 90%.
Bar 32 sags to 57%. With 2 notes cut and 0 shortened, it holds 94%.
The suggested book has enough air at crank speed 61.
```

If a bar is still short, the last line gives the slowest faster crank at which the suggested book has
enough air, or says that there's none.

A cut note's name goes on sounding, in some octave, for at least the first half of its length. A run
knows only the book that it's given, so a second run, on the suggestion, can shorten a note again, or
tape over the double of an earlier cut.

### Listing the tape, and working on one passage
`--list` prints a line for each note to cut or shorten, under the bar of its first taped hole. It
gives that hole's row, counted from 1 within the bar.

`--bars 26-28` confines the suggestion to a *passage* of those bars, both ends included, and
`--bars 26` to that one bar. They're numbered as in the summary.

    tmp/main examples/street.organ examples/daisy.book --bars 26-28 --list --out tmp/daisy

```
Book: 32 bars, 32.000 s at crank speed 60
Air in microliters: 85600000 pumped = 1901892 stored + 63773926 played + 19924182 spilled
Bar 16 sags to 61%. With 0 notes cut, it still sags to 61%.
Bar 17 sags to 70%. With 0 notes cut, it still sags to 70%.
Bar 26 sags to 86%. With 3 notes cut, it holds 100%.
  Row 1, track 28: cut 7 holes
  Row 5, track 8: cut 3 holes
  Row 9, track 8: cut 3 holes
Bar 27 sags to 70%. With 1 note cut, it holds 100%.
  Row 1, track 27: cut 7 holes
Bar 28 sags to 65%. With 1 note cut, it holds 96%.
  Row 5, track 8: cut 3 holes
Bar 29 sags to 66%. With 0 notes cut, it still sags to 83%.
Bar 30 sags to 59%. With 0 notes cut, it still sags to 61%.
Bar 31 sags to 62%. With 0 notes cut, it still sags to 62%.
Bar 32 sags to 57%. With 0 notes cut, it still sags to 57%.
```

Only the passage's holes get an `x`, and only its own short rows call for tape. So a note that's tied
into or out of it isn't cut, though one that's tied in can be shortened.

The whole book is still played, and the passage begins with the air that the earlier bars leave as
they were given. The summary, the chart and the faster crank are of the whole book too, so a later
bar can gain from the air that's saved.

## Exit codes
The exit code is 0 even if bars are short. It's 1 for a mistake in the book or the organ, 2 for a bad
command line or a file that can't be read, and 3 if writing fails.

It's a bad command line to give `--out`, `--crank` or `--bars` twice, even with the same value, or to
give a passage that runs past the end of the book. Nothing is written then. Repeating `--shorten` or
`--list` is harmless.

## Limits
An organ can have up to 128 sets of pipes, and an amount of air is from 1 to 1,000,000. The `pump` can
be at most 50 times the `reservoir`. An organ with more is refused as a mistake, since its starved
pipes could show full pressure. The longest book is 18 hours, which fills a WAV file.

A run is faster than the tune for organs of up to 4,000 pipes, with any options. With that many, and
1,000 dense rows a second, 2 s of book takes up to about 0.9 s. Larger organs play but may be slower
than the tune: the largest, with 16,384 pipes, takes 2 to 3 s for such a book.

An hour of the example takes about a second, and finding a faster crank can take 6 s for an hour of
book. Each row of the example takes about 320 bytes of memory, or 420 with `--shorten --list`. A row
of 128 tracks takes about 530, and up to 4 KB if it has a choice of stops that no other row has.

## What's proved
The compiler proves that these hold for any organ, book and speed, in a run that doesn't stop with a
panic. `stet prove` checks them.

**The air** (src/wind.stet, and src/airflow.stet for the terms)
- After every millisecond, the air pumped equals the air stored, played and spilled, to the
  microliter. Air is spilled only from a full reservoir. At the end, the air pumped and the air
  stored are those of the given book. How the rest divides into played and spilled is only tested.
- A row's pressure reading is the lowest of any millisecond in that row, from a reservoir that starts
  full and feeds just the pipes, drums and figures that the book works.
- Both take the formulas for the feeders and the flow as given. That those are sensible is only
  tested.

**The pipes** (src/chests.stet and src/voices.stet)
- A set of pipes is on from its stop hole until its cancel hole arrives, and at no other time. That
  includes both holes in one row, long holes, and a set with no stop, as they're described above.
- In every millisecond of the book, the recording has a pipe's valve open just when its set is on and
  its track has a hole. Each has its own note, and its set's tone and tuning. Its loudness is its
  volume, times the pressure, times how far its valve has opened.
- In every millisecond of the book, pipes with the same note and `cents` are at the same place in
  their cycles, whatever their tones, whenever each began and however the pressure has sagged.
- The formula for the sag leaves a pipe in tune at full pressure, and makes it flat at any less.
- This stops before the samples. That the pipes are given the reservoir's pressure, and are mixed at
  that pitch, loudness and place in their cycles, is only tested.

**The suggestion** (src/rules.stet lists the promises, and src/reviews.stet claims them)
- With or without `--shorten`, it adds no hole. It tapes no hole of the melody, and none that works a
  stop, a cancel, a drum or a figure, so the same sets of pipes are on in every row.
- It leaves a bar alone unless the pressure fell below 90% in that bar, as the given book played.
- With `--bars`, it leaves every row outside the passage alone. A passage that runs past the book's
  end is never taped.
- A note is cut whole or not at all, and the cuts keep every row's note names and its lowest pitch.
  Without `--shorten`, that's all that's taped.
- A shortened note begins where it did, stays in one piece and keeps at least half its holes. A note
  with an M in any of its holes isn't shortened. The half is of this run's book.
- In each row of the first half of a cut note, rounded up, every note name that it would have sounded
  still sounds after the shortening. That's of this run's cuts, and not of an `x` in the given book.
- The cuts never lower any row's air or pressure, and nor does the shortening that follows them.
- These say only what may be taped, so a suggestion that taped nothing would meet them all. It's only
  tested that the right notes are chosen and that they help, that every bar of the passage or the
  book is considered, and that nothing is taped for the sake of a bar outside the passage.

**The faster crank** (src/faster.stet)
- The search finds the slowest speed above the given one, up to 300, at which no row of the suggested
  book falls below 90%. It finds none only if there is none. The line that's printed from that, and
  when it's printed, are only tested.

**The files** (src/main.stet, and src/notation.stet for the terms)
- If a book is accepted, its rows, melody marks and bars are those of its text.
- The suggested text differs from the given one only where a taped `1` has become an `x`, which is
  always on a row of a bar that ran short. Its rows are exactly those of the suggestion.
- With `--bars`, the suggested text is the given one, byte for byte, outside the passage that was
  asked for. Reading the option's value, and refusing a bad one, are only tested.
- The book that's recorded is the one that was given.
- No file is saved unless the system has said that it's neither the book nor the organ. That doesn't
  cover another program moving files during the run.

## What's only tested
`stet test --thorough --scripts` runs the tests.

Generated organs, whose parts can share tracks, and generated books are compared with a plain model
(src/plain.tests). That tries most of the above again, and also shows that:
- an organ's file is read as it's written, and a valid book is accepted;
- the totals of air are right to the unit, and so is the whole printed summary, with each option;
- every sample of the sound is right, drums and all, given the tables of tones and strokes;
- a row that's still short after the cuts has no note sounding in it that could be cut;
- every note that's cut took air that a shortage would have had;
- the notes that are shortened are just those that the rules choose, when they're followed one note
  at a time, in a whole book or in a passage;
- a passage is cut as it would be if the book ended there, and every note that has a hole outside it
  were melody.

Other generated tests show that no line is lost, however the lines end, and that up to 16,384 pipes
and drums in unison sound as one does. They also show that a pipe that joins one of its note and tuning
makes it louder, and twice as loud if the two are alike, even after a sag. And on any bellows that are
accepted, a pipe that's said to have enough air got nine tenths of what it asked for.

test/speed.sh times hard books against their tunes, with and without the options, on organs of about
2,000 pipes. slow/promised_speed.sh, which is run by hand, does that with nearly 4,000.

Examples test the tables of tones and strokes, each note's frequency, the pitches and loudness that
are heard, that pipes beat and don't click, which double goes first, the chart, the WAV header, which
file gets which output, and the refusals. They also test the notes at a passage's edges, and that a
passage of every bar gives the same summary and files as a run without `--bars`.

## What's checked as it runs
The program checks that the mix never clips, that the feeders never take air back, and that each
set's tracks match its list of pipes. It stops with a panic if one of those fails.
