// Compares whole books with the model in plain.tests, on a usual organ and on generated ones.
import ./plain {
  Model, PlainFigure, PlainOrgan, PlainRank, PlainRun, Tune, used_tracks, usual_organ,
}
import ./setups { Outcome }

// With no shortening, the suggestion is the book after the cuts.
fn outcome(organ: PlainOrgan, tune: Tune) -> Outcome { Outcome.of(Model.of(organ, tune)) }

fn as_plain(played: Performance) -> PlainRun {
  air = played.reservoir
  PlainRun {
    pressures: played.readings.map(reading => Int(reading.pressure)),
    stored: air.stored,
    pumped: air.pumped,
    played: air.played,
    spilled: air.spilled,
  }
}

test "both books play as the model does, to the unit" (organ: PlainOrgan, tune: Tune) {
  for got in [outcome(usual_organ, tune), outcome(organ, tune)] {
    expect as_plain(got.review.as_given) == got.given.run()
    expect as_plain(got.review.as_suggested) == got.suggested.run()
  }
}

// The note names in a row, and its lowest pitch.
fn chord(model: Model, row: Int) -> (Set<Int>, Int?) {
  heard = model.sounding(row).map(pipe => pipe.pitch)
  (Set.of(heard.map(pitch => pitch % 12)), heard.min())
}

test "the suggested book lacks only whole doubled notes, in short bars" (
  organ: PlainOrgan,
  tune: Tune,
) {
  for got in [outcome(usual_organ, tune), outcome(organ, tune)] {
    Outcome { review, given, suggested: after_cuts, .. } = got
    short = given.short_bars()
    for row, line in given.card {
      expect chord(after_cuts, row) == chord(given, row)
      expect review.as_suggested.readings[row].ranks_on == review.as_given.readings[row].ranks_on
      expect review.as_suggested.readings[row].stored >= review.as_given.readings[row].stored
      for track in 0..used_tracks {
        if after_cuts.card[row][track] == line[track] { continue }
        expect given.organ.works_only_pipes(track)
        expect line[track] == '1' and short.has(given.bars[row])
        expect given.note_rows(row, track).all(other => after_cuts.card[other][track] == 'x')
      }
    }
  }
}

fn without_track(model: Model, track: Int) -> Model {
  Model { ..model, card: model.card.map(line => "{line[..track]}.{line[track + 1..]}") }
}

test "a row that's still short has no note left that could be cut" (organ: PlainOrgan, tune: Tune) {
  for got in [outcome(usual_organ, tune), outcome(organ, tune)] {
    Outcome { given, suggested: after_cuts, .. } = got
    short = given.short_bars()
    for row, pressure in after_cuts.run().pressures {
      if pressure >= 900 { continue }
      for track in 0..used_tracks {
        without = without_track(after_cuts, track)
        takes_air = without.sounding(row) != after_cuts.sounding(row)
        if not (given.organ.works_only_pipes(track) and takes_air) { continue }
        expect given.note_rows(row, track).any(
          other => given.card[other][track] == 'M'
            or not short.has(given.bars[other])
            or chord(without, other) != chord(given, other)
        )
      }
    }
  }
}

// Whether a note takes air in a short row, or air that a later shortage would have had. What's
// saved is lost as soon as the reservoir spills.
fn adds_to_a_shortage(model: Model, rows: [Int], track: Int) -> Bool {
  without = without_track(model, track)
  sounding_rows = rows.filter(row => without.sounding(row) != model.sounding(row))
  (_, ticks) = model.run_with_ticks()
  var has_savings = false
  for tick in ticks {
    has_savings = (has_savings or sounding_rows.has(tick.row)) and not tick.spills
    if has_savings and tick.pressure < 900 { return true }
  }

  false
}

// At a brisk crank this spills under any chord, until the figure's track brings in the greedy
// pipes.
const greedy_rank = PlainRank { first: 0, keys: [:a2], air: 500 }
const light_rank = PlainRank { first: 1, keys: [:a2, :a6, :a6, :a6, :a6, :a6], air: 50 }

const lopsided_organ = PlainOrgan {
  ranks: [light_rank, greedy_rank, greedy_rank, greedy_rank],
  drums: [],
  figures: [PlainFigure { track: 0, air: 200 }],
}

test "every note that's cut added to a shortage" (organ: PlainOrgan, tune: Tune) {
  brisk = Tune { ..tune, speed: tune.speed | 128, pump: tune.pump | 128 }
  for got in [outcome(lopsided_organ, brisk), outcome(organ, tune)] {
    Outcome { given, suggested: after_cuts, .. } = got
    for row, line in after_cuts.card {
      for track, symbol in line.bytes {
        if symbol == 'x' and given.hole_begins(row, track) {
          expect adds_to_a_shortage(given, given.note_rows(row, track), track)
        }
      }
    }
  }
}

// A book that ends where the passage does. Each note that has a hole outside the passage is marked
// as melody, so that it's spared.
fn passage_alone(model: Model) -> Model {
  var card = List<Text>()
  for row, line in model.card {
    if model.bars[row] + 1 > model.passage_ends().1 { break }
    var marked = ""
    for track, symbol in line.bytes {
      is_spared = model.has_hole(row, track)
        and model.note_rows(row, track).any(other => not model.is_in_passage(other))
      marked.push_char(if is_spared { 'M' } else { Char(symbol) })
    }

    card.push(marked)
  }

  Model { ..model, card, bars: model.bars[..card.size], passage: none }
}

test "a passage is cut as it would be if the book ended there, and the rest were melody" (
  organ: PlainOrgan,
  tune: Tune,
  ends: (u8, u8),
  seed: u32,
) {
  tunes = [Model.of(usual_organ, tune).confined(ends), Model.of(organ, tune).confined(ends)]
  for model in tunes + plain.wandering_passages(seed) {
    Outcome { review, given, suggested: after_cuts, .. } = Outcome.of(model)
    expect as_plain(review.as_given) == given.run()
    expect as_plain(review.as_suggested) == after_cuts.run()

    alone = Outcome.of(passage_alone(given)).suggested
    for row, line in given.card {
      for track, symbol in line.bytes {
        is_cut = given.is_in_passage(row) and alone.card[row][track] == 'x'
        expect after_cuts.card[row][track] == if is_cut { 'x' } else { symbol }
      }
    }
  }
}
