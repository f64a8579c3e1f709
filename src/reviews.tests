// Compares whole books with a plain model, which works on the book's symbols a tick at a time, and
// calls none of the program's code.
import ./organ_file

// The tracks in use lie on both sides of the join between the two words of a row.
const unused_tracks = 60
const used_tracks = 10
const rows_per_turn = 50

fn organ_text(pump: Int) -> Text {
  """
    reader tracks=70 rows_per_turn={rows_per_turn}
    bellows pump={pump} reservoir=20
    pipes tone=flute track=61 notes=A2,A3,E4,A4,E5,A5 air=100
    pipes tone=violin track=64 notes=A5,B5,A6 air=500 stop=67 cancel=68
    drum sound=snare track=69 air=3
    figure name=monkey track=70 air=60
    """
}

// The same organ for the model, with its tracks counted from the first that's in use.
data PlainPipe { track: Int, pitch: Int, air: Int, has_stop: Bool = false }

const plain_pipes: List<PlainPipe> = [
  PlainPipe { track: 0, pitch: 45, air: 238 },
  PlainPipe { track: 1, pitch: 57, air: 119 },
  PlainPipe { track: 2, pitch: 64, air: 80 },
  PlainPipe { track: 3, pitch: 69, air: 60 },
  PlainPipe { track: 4, pitch: 76, air: 40 },
  PlainPipe { track: 5, pitch: 81, air: 30 },
  PlainPipe { track: 3, pitch: 81, air: 149, has_stop: true },
  PlainPipe { track: 4, pitch: 83, air: 133, has_stop: true },
  PlainPipe { track: 5, pitch: 93, air: 75, has_stop: true },
]

fn is_hole(symbol: u8) -> Bool { symbol == '1' or symbol == 'M' }

// The stop is on if the latest row with a stop or a cancel hole has a stop hole.
fn sounding(card: [Text], row: Int) -> List<PlainPipe> {
  latest = card[..row + 1].last_where(line => is_hole(line[6]) or is_hole(line[7]))
  is_on = latest is some(line) and is_hole(line[6])
  plain_pipes.filter(pipe => is_hole(card[row][pipe.track]) and (is_on or not pipe.has_stop))
}

data PlainRun { pressures: List<Int>, stored: Int, pumped: Int, played: Int, spilled: Int }

fn plain_run(card: [Text], pump: Int, speed: Int) -> PlainRun {
  var run = PlainRun { pressures: [], stored: 20_000, pumped: 20_000, played: 0, spilled: 0 }
  var tick = 0
  loop {
    row = tick * speed * rows_per_turn / 60_000
    if row == card.size { return run }

    var demand = sounding(card, row).sum(pipe => pipe.air)
    if is_hole(card[row][9]) { demand += 60 }
    if row == run.pressures.size {
      run.pressures.push(1000)
      if is_hole(card[row][8]) and (row == 0 or not is_hole(card[row - 1][8])) { demand += 3000 }
    }

    drawn = demand * min(run.stored, 10_000) / 10_000
    run.played += drawn
    run.stored -= drawn

    tick += 1
    x = tick * speed % 30_000
    millionths = tick * speed / 30_000 * 1_000_000 + (90_000 * x * x - 2 * x * x * x) / 27_000_000
    supply = 20_000 + pump * millionths / 2000 - run.pumped
    run.pumped += supply
    run.spilled += max(run.stored + supply - 20_000, 0)
    run.stored = min(run.stored + supply, 20_000)
    run.pressures[row] = min(run.pressures[row], run.stored / 10)
  }
}

// A chord that's held for a few rows. `melody` picks a track to mark, or none if it's too high.
data Passage { holes: u16, melody: u8, length: u8, ends_bar: Bool }
data Case { passages: List<Passage>, speed: u8, pump: u8 } where 1 <= passages.size <= 12

// What the program made of a case. `card` and `thinned` have just the tracks in use.
data Outcome {
  pump: Int,
  speed: Int,
  review: Review,
  card: List<Text>,
  thinned: List<Text>,
  bars: List<Int>,
}

fn outcome(case: Case) -> Outcome {
  var text = "", card = List<Text>(), bars = List<Int>(), bar = 0
  for passage in case.passages {
    // Generated numbers lean toward zero, so a clear bit is a hole, which makes for thick chords.
    line = List
      .filled_by(used_tracks, track => if (passage.holes >> track) & 1 == 1 {
        "."
      } else if track == passage.melody % 8 + 1 {
        "M"
      } else {
        "1"
      })
      .join("")
    for _ in 0..=passage.length % 3 {
      text.add("{"0".repeat(unused_tracks)} {line}\n")
      card.push(line)
      bars.push(bar)
    }

    if passage.ends_bar { (text, bar) = ("{text}--\n", bar + 1) }
  }

  pump = 100 + Int(case.pump)
  speed = 45 + Int(case.speed)
  organ = organ_file.parse(organ_text(pump))
  review = Review.of(organ, Crank.of(organ, speed), books.parse(text, organ.reader.tracks))
  taped =
    books.tape_over(text, review.given, review.suggested).into_text() else panic("it was text")
  thinned = taped.lines().filter_map(line => line.cut(' ').1).map(line => "{line}")
  Outcome { pump, speed, review, card, thinned, bars }
}

fn as_plain(played: Performance) -> PlainRun {
  air = played.reservoir
  PlainRun {
    pressures: played.readings.map(reading => Int(reading.pressure)),
    stored: air.stored,
    pumped: air.pumped,
    played: air.played,
    spilled: air.spilled,
  }
}

test "both books play as the model does, to the unit" (case: Case) {
  got = outcome(case)
  expect as_plain(got.review.played) == plain_run(got.card, got.pump, got.speed)
  expect as_plain(got.review.replayed) == plain_run(got.thinned, got.pump, got.speed)
}

// The note names in a row, and its lowest pitch.
fn chord(card: [Text], row: Int) -> (Set<Int>, Int?) {
  heard = sounding(card, row).map(pipe => pipe.pitch)
  (Set.of(heard.map(pitch => pitch % 12)), heard.min())
}

// The rows of the note that has a hole at this place.
fn note_rows(card: [Text], row: Int, track: Int) -> List<Int> {
  List
    .filled_by(card.size, other => other)
    .filter(other => card[min(row, other)..max(row, other) + 1].all(line => is_hole(line[track])))
}

fn Outcome.short_bars(self) -> Set<Int> {
  var short = Set<Int>()
  for row, pressure in plain_run(@card, @pump, @speed).pressures {
    if pressure < 900 { short.add(@bars[row]) }
  }

  short
}

test "the suggested book lacks only whole doubled notes, in short bars" (case: Case) {
  got = outcome(case)
  short_bars = got.short_bars()
  for row, line in got.card {
    expect chord(got.thinned, row) == chord(got.card, row)
    expect got.review.replayed.readings[row].stored >= got.review.played.readings[row].stored
    for track in 0..used_tracks {
      if got.thinned[row][track] == line[track] { continue }
      expect track < 6 and line[track] == '1' and short_bars.has(got.bars[row])
      expect note_rows(got.card, row, track).all(other => got.thinned[other][track] == 'x')
    }
  }
}

test "a row that's still short has no note left that could be cut" (case: Case) {
  got = outcome(case)
  short_bars = got.short_bars()
  for row, pressure in plain_run(got.thinned, got.pump, got.speed).pressures {
    if pressure >= 900 { continue }
    for track in 0..6 {
      if not is_hole(got.thinned[row][track]) { continue }
      without = got.thinned.map(line => "{line[..track]}.{line[track + 1..]}")
      expect note_rows(got.card, row, track).any(
        other => got.card[other][track] == 'M'
          or not short_bars.has(got.bars[other])
          or chord(without, other) != chord(got.card, other)
      )
    }
  }
}
