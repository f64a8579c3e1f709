// The summary that the command prints.
import ./books
import ./cranks { Crank }
import ./reviews { Review }
import ./wind { Pressure }

pub fn summary(review: Review, crank: Crank) -> Text {
  bars = books.bar_count(review.given).with_noun("bar", "bars")
  air = review.played.reservoir
  """
    Book: {bars}, {seconds(crank.row_start(review.given.size))} at crank speed {crank.speed}
    Air in microliters: {air.pumped} pumped = {air.stored} stored + {air.played} played + {air.spilled} spilled
    {short_bars(review)}
    """
}

fn short_bars(review: Review) -> Text {
  before = review.played.bar_pressures(review.given)
  after = review.replayed.bar_pressures(review.suggested)
  cuts = review.cuts_by_bar()

  var lines = ""
  for bar, pressure in before {
    if pressure >= wind.enough_pressure { continue }
    verdict = if after[bar] < wind.enough_pressure { "still sags to" } else { "holds" }
    lines.add("Bar {bar + 1} sags to {percent(pressure)}. ")
    lines.add(
      "With {cuts[bar].with_noun("note", "notes")} cut, it {verdict} {percent(after[bar])}.\n"
    )
  }

  if lines.is_empty() { "Every bar has enough air.\n" } else { lines }
}

// This rounds down, so a bar that's short never shows as 90%.
fn percent(pressure: Pressure) -> Text { "{pressure * 100 / wind.full_pressure}%" }

fn seconds(ticks: Size) -> Text {
  "{ticks / wind.ticks_per_second}.{(ticks % wind.ticks_per_second).zero_pad(3)} s"
}
