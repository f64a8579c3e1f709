// Compares the shortening with the rules as they're written, tried one hole at a time on the model.
import ./plain { Model, PlainOrgan, Tune, used_tracks, usual_organ, wandering_book }
import ./setups { Outcome, Setup }

// Returns the book as the program cuts it, and as it then shortens it.
fn suggestions(given: Model) -> (Model, Model) {
  (Outcome.of(given).suggested, Outcome.of(given, shorten: true).suggested)
}

fn taped_over(model: Model, rows: [Int], track: Int) -> Model {
  var card = model.card
  for row in rows { card[row] = "{card[row][..track]}x{card[row][track + 1..]}" }
  Model { ..model, card }
}

fn air_of(model: Model, row: Int, track: Int) -> Int {
  model.sounding(row).sum(pipe => pipe.air)
    - taped_over(model, [row], track).sounding(row).sum(pipe => pipe.air)
}

// Whether each name that a cut note would have sounded in its first half still sounds in that row.
fn keeps_cut_names(given: Model, after_cuts: Model, suggested: Model) -> Bool {
  for start, line in after_cuts.card {
    for track, symbol in line.bytes {
      if not (symbol == 'x' and given.hole_begins(start, track)) { continue }
      note = given.note_rows(start, track)
      for row in note.first_items((note.size + 1) / 2) {
        heard = suggested.sounding(row).map(pipe => pipe.pitch % 12)
        for rank in given.organ.ranks {
          key = rank.keys.get(track - rank.first) else continue
          if given.is_on(row, rank) and not heard.has(key.pitch % 12) { return false }
        }
      }
    }
  }

  true
}

test "a cut note's names still sound in the first half of it" (
  organ: PlainOrgan,
  tune: Tune,
  seed: u32,
) {
  for given in [Model.of(usual_organ, tune), Model.of(organ, tune), wandering_book(seed)] {
    (after_cuts, suggested) = suggestions(given)
    expect keeps_cut_names(given, after_cuts, suggested)
  }
}

data Choice { air: Int, breath: Int, track: Int, tape: List<Int> }

// Returns the notes that qualify for a row, or none if it has enough air.
fn choices(
  given: Model,
  short_bars: Set<Int>,
  after_cuts: Model,
  model: Model,
  row: Int,
) -> List<Choice> {
  ticks = model.run_with_ticks().1
  shortage = ticks.find_where(tick => tick.row == row and tick.pressure < 900) else return []
  var found = List<Choice>()
  for track in 0..used_tracks {
    for start in 0..=row {
      if not (given.hole_begins(start, track) and given.organ.works_only_pipes(track)) { continue }
      note = given.note_rows(start, track)
      if note.any(i => given.card[i][track] == 'M') { continue }

      breath = note.last_where(i => i <= row and air_of(model, i, track) > 0) else continue
      tape = note.filter(i => i >= breath)
      if 2 * tape.size > note.size or tape.any(i => not short_bars.has(given.bars[i])) { continue }
      if tape.any(i => not given.is_in_passage(i)) { continue }
      if not keeps_cut_names(given, after_cuts, taped_over(model, tape, track)) { continue }

      is_near = row - breath <= 2 * model.rows_per_turn
      ending = ticks.find_last_where(tick => tick.row == breath) else panic("a row has a tick")
      if breath == row
          or (is_near
            and not ticks[ending].is_full
            and not ticks[ending + 1..shortage + 1].any(tick => tick.spills)) {
        found.push(Choice { air: air_of(model, breath, track), breath, track, tape })
      }
    }
  }

  found
}

fn plainly_shortened(given: Model, after_cuts: Model) -> Model {
  short_bars = given.short_bars()
  var model = after_cuts
  for row in 0..given.card.size {
    if not given.is_in_passage(row) { continue }
    loop {
      best = choices(given, short_bars, after_cuts, model, row)
          .max_by(choice => (choice.air, choice.breath, -choice.track))
        else break
      model = taped_over(model, best.tape, best.track)
    }
  }

  model
}

fn expect_plain_shortening(given: Model) {
  (after_cuts, suggested) = suggestions(given)
  expect suggested.card == plainly_shortened(given, after_cuts).card
}

test "the notes are shortened just as the rules say" (organ: PlainOrgan, tune: Tune) {
  for given in [Model.of(usual_organ, tune), Model.of(organ, tune)] {
    expect_plain_shortening(given)
  }
}

test "notes before a shortage are shortened by the rules, across spills and stops" (seed: u32) {
  expect_plain_shortening(wandering_book(seed))
}

test "the rest of a batch is still taped when one of its breaths is refused" {
  expect_plain_shortening(wandering_book(29))  // Few seeds come to that.
}

test "a passage is shortened by the rules, for its own rows alone" (
  organ: PlainOrgan,
  tune: Tune,
  seed: u32,
  ends: (u8, u8),
) {
  for given in [Model.of(organ, tune).confined(ends)] + plain.wandering_passages(seed) {
    expect_plain_shortening(given)
  }
}

fn suggested_text(organ: Str, book: Str) -> Text {
  setup = Setup.read(organ, book)
  setup.suggested_text(setup.review(shorten: true))
}

// There's next to no pump, so each hole of track 1 or 2 takes 100 ml for good, and the drum leaves
// the reservoir short if more than `spare` ml has gone. The two don't double each other.
fn shortened_without_wind(book: Str, spare: Int) -> Text {
  organ = """
    reader tracks=5 rows_per_turn=10
    bellows pump=1 reservoir=2000
    pipes tone=flute track=1 notes=C4 air=1000
    pipes tone=flute track=2 notes=G4 air=1498 stop=3 cancel=4
    drum sound=bass track=5 air={1100 - spare}
    """
  suggested_text(organ, book)
}

test "of two last breaths in a row that are as greedy, the lower track's goes" {
  expect shortened_without_wind("111..\n11...\n....1", spare: 350) == "111..\nx1...\n....1"
}

test "a note is chosen again, from the breath before the rows in which it was silent" {
  (opening, ending) = (".1...\n.1...\n.1...\n.11..\n", "\n....1")
  expect shortened_without_wind("{opening}.1...\n.1.1.\n.1...\n.11..{ending}", spare: 150)
    == "{opening}.x...\n.x.1.\n.x...\n.x1..{ending}"
}

test "a greedy breath has to wait while its note has a later one" {
  (excess, last_chord) = each((10, "x1.1.."), (25, "xx.1.."))
  organ = """
    reader tracks=6 rows_per_turn=10
    bellows pump=1 reservoir=2000
    pipes tone=flute track=1 notes=G4 air=300
    pipes tone=flute track=2 notes=C4 air=1000 stop=3 cancel=5
    pipes tone=flute track=2 notes=C4 air=100 stop=4 cancel=5
    drum sound=bass track=6 air={950 + excess}
    """

  // Track 2 takes 100 ml, rests and takes 10 ml. Track 1 takes 20 ml a row, and `excess` has to go.
  book = "{".1....\n".repeat(3)}.11...\n11..1.\n11.1..\n.....1"
  expect suggested_text(organ, book) == book.replace("11.1..", last_chord)
}
