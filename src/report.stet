// The summary that the command prints.
import ./books { Row }
import ./chests { Performance }
import ./cranks { Crank }
import ./wind { Pressure }

pub fn summary(rows: [Row], crank: Crank, played: Performance) -> Text {
  reservoir = played.reservoir
  """
    Book: {books.bar_count(rows).with_noun("bar", "bars")}, {seconds(crank.row_start(rows.size))} at crank speed {crank.speed}
    Air in microliters: {reservoir.pumped} pumped = {reservoir.stored} stored + {reservoir.played} played + {reservoir.spilled} spilled
    {short_bars(played.bar_pressures(rows))}
    """
}

fn short_bars(pressures: [Pressure]) -> Text {
  var lines = ""
  for bar, pressure in pressures {
    if pressure < wind.enough_pressure { lines.add("Bar {bar + 1} sags to {percent(pressure)}\n") }
  }

  if lines.is_empty() { "Every bar has enough air.\n" } else { lines }
}

// This rounds down, so a bar that's short never shows as 90%.
fn percent(pressure: Pressure) -> Text { "{pressure * 100 / wind.full_pressure}%" }

fn seconds(ticks: Size) -> Text {
  "{ticks / wind.ticks_per_second}.{(ticks % wind.ticks_per_second).zero_pad(3)} s"
}
