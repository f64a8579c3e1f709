// A plain model of an organ, and the organs and books to try it on. It works on the book's symbols
// a tick at a time, and calls none of the program's code.
import random
import ./organs { Cents, DrumSound, Tone, Volume }

// The tracks in use lie on both sides of the join between the two words of a row. The model counts
// them from the first that's in use.
const unused_tracks = 60
pub const used_tracks = 10

pub type Track = Int where 0 <= it < used_tracks

// There are few note names, so that notes are often doubled.
pub table Key | written: Str | pitch: Int | millihertz: Int {
  a2          | "A2"         | 45         | 110_000
  a3          | "A3"         | 57         | 220_000
  e4          | "E4"         | 64         | 329_627
  a4          | "A4"         | 69         | 440_000
  e5          | "E5"         | 76         | 659_255
  a5          | "A5"         | 81         | 880_000
  b5          | "B5"         | 83         | 987_766
  a6          | "A6"         | 93         | 1_760_000
}

pub data PlainStop { on: Track, cancel: Track } where on != cancel

pub data PlainRank {
  first: Track,
  keys: List<Key>,
  air: Int,
  stop: PlainStop? = none,
  tone: Tone = :flute,
  volume: Volume = 50,
  cents: Cents = 0,
} where 1 <= keys.size <= used_tracks - first and 50 <= air <= 500

pub data PlainDrum { track: Track, air: Int, sound: DrumSound = :snare, volume: Volume = 50 }
  where 1 <= air <= 5

pub data PlainFigure { track: Track, air: Int } where 1 <= air <= 200

// Any of the parts can share a track.
pub data PlainOrgan { ranks: List<PlainRank>, drums: List<PlainDrum>, figures: List<PlainFigure> }
  where 1 <= ranks.size <= 4 and drums.size <= 2 and figures.size <= 2

// An organ of the usual kind, whose stop, drum and figure have tracks of their own.
pub const usual_organ = PlainOrgan {
  ranks: [
    PlainRank { first: 0, keys: [:a2, :a3, :e4, :a4, :e5, :a5], air: 100 },
    PlainRank { first: 3, keys: [:a5, :b5, :a6], air: 500, stop: PlainStop { on: 6, cancel: 7 } },
  ],
  drums: [PlainDrum { track: 8, air: 3 }],
  figures: [PlainFigure { track: 9, air: 60 }],
}

// A chord that's held for a few rows. `melody` picks a track to mark.
pub data Chord { holes: u16, melody: u8, length: u8, ends_bar: Bool }
pub data Tune { chords: List<Chord>, speed: u8, pump: u8 } where 1 <= chords.size <= 12

// An organ with a book in it. `card` has just the tracks in use, and `bars` has each row's bar.
pub data Model {
  organ: PlainOrgan,
  pump: Int,
  speed: Int,
  card: List<Text>,
  bars: List<Int>,
  rows_per_turn: Int = 50,
  // The first and last bars to tape, from 1, if it isn't all of them.
  passage: (Size, Size)? = none,
}

pub fn Model.of(organ: PlainOrgan, tune: Tune) -> Model {
  var card = List<Text>(), bars = List<Int>(), bar = 0
  for chord in tune.chords {
    // Generated numbers lean toward zero, so a clear bit is a hole, which makes for thick chords.
    line = List
      .filled_by(used_tracks, track => if (chord.holes >> track) & 1 == 1 {
        "."
      } else if track == chord.melody % 8 + 1 {
        "M"
      } else {
        "1"
      })
      .join("")
    for _ in 0..=chord.length % 3 {
      card.push(line)
      bars.push(bar)
    }

    if chord.ends_bar { bar += 1 }
  }

  Model { organ, pump: 100 + Int(tune.pump), speed: 45 + Int(tune.speed), card, bars }
}

// The same book, with the suggestion confined to bars that two generated numbers pick.
pub fn Model.confined(self, ends: (u8, u8)) -> Model {
  (one, other) = (Int(ends.0) % @bar_count() + 1, Int(ends.1) % @bar_count() + 1)
  Model { ..self, passage: (min(one, other), max(one, other)) }
}

fn Model.bar_count(self) -> Size { Set.of(@bars).size }

pub fn Model.passage_ends(self) -> (Size, Size) { @passage else (1, @bar_count()) }

pub fn Model.is_in_passage(self, row: Int) -> Bool {
  (first, last) = @passage_ends()
  first <= @bars[row] + 1 <= last
}

// Its pipes take little air, and some are often off. So it's mostly the drum and the figure that
// make a row short, and the notes to blame are in the rows before.
const light_organ = PlainOrgan {
  ranks: [
    PlainRank { first: 0, keys: [:a4, :b5, :b5, :b5], air: 50 },
    PlainRank { first: 3, keys: [:a6, :e4, :a5], air: 50, stop: PlainStop { on: 6, cancel: 7 } },
    PlainRank { first: 4, keys: [:b5, :a6], air: 50, stop: PlainStop { on: 8, cancel: 7 } },
  ],
  drums: [PlainDrum { track: 8, air: 5 }],
  figures: [PlainFigure { track: 9, air: 200 }],
}

// Each track goes its own way, and a turn has few rows, so that a note can be too old to blame.
pub fn wandering_book(seed: Int, bar_line_chance: F64 = 0.1) -> Model {
  var rng = random.new(seed), card = List<Text>(), bars = List<Int>(), bar = 0
  var is_open = [false; used_tracks]
  for _ in 0..30 {
    var line = ""
    for track in 0..used_tracks {
      is_pipe = track < 6
      is_open[track] =
        rng.chance(if is_pipe and is_open[track] { 0.85 } else if is_pipe { 0.5 } else { 0.3 })
      line.add(if not is_open[track] { "." } else if rng.chance(0.02) { "M" } else { "1" })
    }

    card.push(line)
    bars.push(bar)
    if rng.chance(bar_line_chance) { bar += 1 }
  }

  pump = 12 + rng.below(20)
  Model { organ: light_organ, pump, speed: 300, card, bars, rows_per_turn: 2 + rng.below(6) }
}

// A book of brief bars, with each pair of them in turn as the passage. So a shortage often comes
// just after the passage.
pub fn wandering_passages(seed: Int) -> List<Model> {
  book = wandering_book(seed, bar_line_chance: 0.25)
  List.filled_by(book.bar_count(), bar => Model { ..book, passage: (max(bar, 1), bar + 1) })
}

pub fn in_file(track: Track) -> Int { unused_tracks + track + 1 }

pub fn Model.organ_text(self) -> Text {
  var text = "reader tracks={unused_tracks + used_tracks} rows_per_turn={@rows_per_turn}\n"
  text.add("bellows pump={@pump} reservoir=20\n")
  for rank in @organ.ranks {
    notes = rank.keys.map(key => key.written).join(",")
    text.add("pipes tone={rank.tone.name} track={in_file(rank.first)} notes={notes} air={rank.air}")
    text.add(" volume={rank.volume} cents={rank.cents}")
    if rank.stop is some(stop) {
      text.add(" stop={in_file(stop.on)} cancel={in_file(stop.cancel)}")
    }

    text.add("\n")
  }

  for drum in @organ.drums {
    text.add("drum sound={drum.sound.name} track={in_file(drum.track)} air={drum.air}")
    text.add(" volume={drum.volume}\n")
  }

  for figure in @organ.figures {
    text.add("figure name=monkey track={in_file(figure.track)} air={figure.air}\n")
  }

  text
}

pub fn Model.book_text(self) -> Text {
  var text = ""
  for row, line in @card {
    if row > 0 and @bars[row] != @bars[row - 1] { text.add("--\n") }
    text.add("{"0".repeat(unused_tracks)} {line}\n")
  }

  text
}

// The same organ with another book in it, which is laid out as `book_text` is.
pub fn Model.with_book(self, text: Str) -> Model {
  Model { ..self, card: text.lines().filter_map(line => line.cut(' ').1).map(line => "{line}") }
}

pub fn Model.has_hole(self, row: Int, track: Int) -> Bool { @card[row][track] is '1' | 'M' }

pub fn Model.hole_begins(self, row: Int, track: Int) -> Bool {
  @has_hole(row, track) and (row == 0 or not @has_hole(row - 1, track))
}

// The rows of the note that has a hole at this place.
pub fn Model.note_rows(self, row: Int, track: Int) -> List<Int> {
  var start = row, end = row
  while start > 0 and @has_hole(start - 1, track) { start -= 1 }
  while end < @card.size and @has_hole(end, track) { end += 1 }
  List.filled_by(end - start, i => start + i)
}

pub fn Model.short_bars(self) -> Set<Int> {
  var short = Set<Int>()
  for row, pressure in @run().pressures {
    if pressure < 900 { short.add(@bars[row]) }
  }

  short
}

pub fn PlainOrgan.works_only_pipes(self, track: Int) -> Bool {
  @ranks.any(rank => rank.first <= track < rank.first + rank.keys.size)
    and @ranks.all(rank => rank.stop?.on != track and rank.stop?.cancel != track)
    and @drums.all(drum => drum.track != track)
    and @figures.all(figure => figure.track != track)
}

// A stop is on if the latest row with its stop hole or its cancel hole has the stop hole.
pub fn Model.is_on(self, row: Int, rank: PlainRank) -> Bool {
  stop = rank.stop else return true
  for earlier in reverse 0..row + 1 {
    if @has_hole(earlier, stop.on) { return true }
    if @has_hole(earlier, stop.cancel) { return false }
  }

  false
}

pub data PlainPipe { pitch: Int, air: Int }

pub fn Model.sounding(self, row: Int) -> List<PlainPipe> {
  var pipes = List<PlainPipe>()
  for rank in @organ.ranks {
    for i, key in rank.keys {
      if not (@is_on(row, rank) and @has_hole(row, rank.first + i)) { continue }
      pipes.push(PlainPipe { pitch: key.pitch, air: (rank.air * 261_625).ceil_div(key.millihertz) })
    }
  }

  pipes
}

pub data PlainRun { pressures: List<Int>, stored: Int, pumped: Int, played: Int, spilled: Int }

pub fn Model.run(self) -> PlainRun { @run_with_ticks().0 }

// The row that was in the reader during a tick, and the pressure at the end of it.
pub data PlainTick {
  row: Int,
  begins_row: Bool,
  pressure: Int,
  spills: Bool = false,
  is_full: Bool = false,
}

pub fn Model.run_with_ticks(self) -> (PlainRun, List<PlainTick>) {
  var run = PlainRun { pressures: [], stored: 20_000, pumped: 20_000, played: 0, spilled: 0 }
  var tick = 0, ticks = List<PlainTick>()
  loop {
    row = tick * @speed * @rows_per_turn / 60_000
    if row == @card.size { return (run, ticks) }

    var demand = @sounding(row).sum(pipe => pipe.air)
    for figure in @organ.figures {
      if @has_hole(row, figure.track) { demand += figure.air }
    }

    begins_row = row == run.pressures.size
    if begins_row {
      run.pressures.push(1000)
      for drum in @organ.drums {
        if @hole_begins(row, drum.track) { demand += 1000 * drum.air }
      }
    }

    drawn = min(demand * min(run.stored, 10_000) / 10_000, run.stored)
    run.played += drawn
    run.stored -= drawn

    tick += 1
    x = tick * @speed % 30_000
    millionths = tick * @speed / 30_000 * 1_000_000 + (90_000 * x * x - 2 * x * x * x) / 27_000_000
    supply = 20_000 + @pump * millionths / 2000 - run.pumped
    run.pumped += supply
    excess = max(run.stored + supply - 20_000, 0)
    run.spilled += excess
    run.stored = min(run.stored + supply, 20_000)
    run.pressures[row] = min(run.pressures[row], run.stored / 10)
    ticks.push(PlainTick {
      row,
      begins_row,
      pressure: min(run.stored / 10, 1000),
      spills: excess > 0,
      is_full: run.stored == 20_000,
    })
  }
}
