// The summary that the command prints.
import ./books
import ./chests
import ./cranks { Crank }
import ./faster
import ./organs { Organ }
import ./reviews { Review, Tape }
import ./wind { Pressure }

// What the command line asks the summary to add.
pub data Detail { shorten: Bool = false, list: Bool = false }

pub fn summary(organ: Organ, review: Review, crank: Crank, detail: Detail = Detail {}) -> Text {
  proved require chests.are_readings_of(
    organ, crank, review.suggested, review.as_suggested.readings,
  )

  bars = books.bar_count(review.given).with_noun("bar", "bars")
  air = review.as_given.reservoir
  advice = if detail.shorten { crank_advice(organ, review, crank) } else { "" }
  """
    Book: {bars}, {seconds(crank.row_start(review.given.size))} at crank speed {crank.speed}
    Air in microliters: {air.pumped} pumped = {air.stored} stored + {air.played} played + {air.spilled} spilled
    {short_bars(review, detail)}{advice}
    """
}

fn short_bars(review: Review, detail: Detail) -> Text {
  before = review.as_given.bar_pressures(review.given)
  after = review.as_suggested.bar_pressures(review.suggested)
  tallies = tally_bars(review, detail)

  var lines = ""
  for bar, pressure in before {
    if pressure >= wind.enough_pressure { continue }
    verdict = if after[bar] < wind.enough_pressure { "still sags to" } else { "holds" }
    lines.add("Bar {bar + 1} sags to {percent(pressure)}. ")
    tally = tallies[bar]
    lines.add("With {tally.cut.with_noun("note", "notes")} cut")
    if detail.shorten { lines.add(" and {tally.shortened.with_commas()} shortened") }
    lines.add(", it {verdict} {percent(after[bar])}.\n")
    lines.add(tally.list)
  }

  if lines.is_empty() { "Every bar has enough air.\n" } else { lines }
}

// The notes whose first taped hole is in a bar, and a line for each if they're to be listed.
data Tally { cut: Size = 0, shortened: Size = 0, list: Text = "" }

fn tally_bars(review: Review, detail: Detail) -> List<Tally> {
  var tallies = List.filled(books.bar_count(review.given), Tally {}), bar_start = 0
  for i, row in review.given {
    if row.bar != review.given[bar_start].bar { bar_start = i }
    edit tally = tallies[row.bar]
    for tape in review.tapes_from(i) {
      if tape.kept == 0 { tally.cut += 1 } else { tally.shortened += 1 }
      if detail.list {
        tally.list.add("  Row {i - bar_start + 1}, track {tape.track + 1}: {instruction(tape)}\n")
      }
    }
  }

  tallies
}

fn instruction(tape: Tape) -> Text {
  holes = tape.holes.with_noun("hole", "holes")
  if tape.kept == 0 { "cut {holes}" } else { "shorten from {holes} to {tape.kept.with_commas()}" }
}

// Returns no line if the suggested book has enough air already.
fn crank_advice(organ: Organ, review: Review, crank: Crank) -> Text {
  proved require chests.are_readings_of(
    organ, crank, review.suggested, review.as_suggested.readings,
  )

  readings = review.as_suggested.readings
  if not readings.any(reading => reading.is_short()) { return "" }
  match faster.slowest_enough(organ, crank, review.suggested, readings) {
    some(speed) => "The suggested book has enough air at crank speed {speed}.\n"
    none => "No faster crank gives the suggested book enough air.\n"
  }
}

// This rounds down, so a bar that's short never shows as 90%.
fn percent(pressure: Pressure) -> Text { "{pressure * 100 / wind.full_pressure}%" }

fn seconds(ticks: Size) -> Text {
  "{ticks / wind.ticks_per_second}.{(ticks % wind.ticks_per_second).zero_pad(3)} s"
}
