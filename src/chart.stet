// Draws the pressure chart as SVG. A long book wraps into strips, as a score does into staves.
// Each strip has the pressure on top, and the card below it, so a sag lines up with its cause.
import markup
import ./chests { Reading }
import ./organs { Organ }
import ./reviews { Review }
import ./wind { Pressure }

// This is a whole number of bars, for most of the usual bar lengths.
const rows_per_strip = 192

// Sizes in pixels. Within a strip, the origin is the top left of the pressure plot.
const row_width = 6
const track_height = 3
const figure_height = 12
const plot_height = 125
const card_top = plot_height + 10
const margin = 80
const legend_height = 90
const strip_gap = 44
const width = rows_per_strip * row_width + 2 * margin

const paper = "#fffdf7"
const ink = "#40372f"
const card_color = "#efe2c2"
const air_color = "#cfe3f2"
const short_color = "#fbdfd8"
const given_color = "#d0342c"
const suggested_color = "#1d8049"
const melody_color = "#1f5fbf"

// The rows from `start` up to but not including `end`.
data Span { start: Size, end: Size }

pub fn draw<E>(organ: Organ, review: Review, add: fn([u8]) fails E) fails E {
  row_count = review.given.size
  strip_height = figures_top(organ) + organ.figures.size * figure_height + strip_gap
  height = legend_height + row_count.ceil_div(rows_per_strip) * strip_height
  add(`<svg xmlns="http://www.w3.org/2000/svg" font-family="sans-serif" font-size="11" `)
  add("width=\"{width}\" height=\"{height}\" viewBox=\"0 0 {width} {height}\">\n")
  add(box(0, 0, width, height, paper).xml())
  add(legend().xml())

  bar_pressures = review.as_given.bar_pressures(review.given)
  for start in 0..row_count by rows_per_strip {
    span = Span { start, end: min(start + rows_per_strip, row_count) }
    top = legend_height + start / rows_per_strip * strip_height
    parts = [plot(review, bar_pressures, span), card(organ, review, span)]
    strip: Html = "<g transform='translate({margin} {top})'>\n{Html.join(parts)}</g>\n"
    add(strip.xml())
  }

  add("</svg>\n")
}

fn legend() -> Html {
  var parts: List<Html> = [
    "<text x='{margin}' y='30' font-size='18' fill='{ink}'>Wind pressure</text>\n",
  ]
  keys = [
    (given_color, "pressure as given"),
    (suggested_color, "pressure as suggested"),
    (air_color, "air in the reservoir"),
    (short_color, "bar that ran short"),
    (melody_color, "melody hole"),
    (given_color, "hole to tape over"),
  ]
  for i, (color, meaning) in keys {
    x = margin + 170 * i
    parts.push(if i < 2 { box(x, 49, 16, 2, color) } else { box(x, 45, 16, 10, color) })
    parts.push(label(x + 22, 54, "start", meaning))
  }

  Html.join(parts)
}

fn plot(review: Review, bar_pressures: [Pressure], span: Span) -> Html {
  var parts = List<Html>()
  right = span.x(span.end)
  short_runs = span.runs(row => bar_pressures[review.given[row].bar] < wind.enough_pressure)
  for run in short_runs { parts.push(span.band(run, 0, plot_height, short_color)) }

  readings = review.as_given.readings[span.start..span.end]
  capacity = review.as_given.reservoir.capacity()
  air = outline(readings.map(reading => plot_height - reading.stored * plot_height / capacity))
  parts.push("<polygon fill='{air_color}' points='0,{plot_height} {air}{right},{plot_height}'/>\n")

  for pressure in [0, wind.full_pressure / 2, wind.enough_pressure, wind.full_pressure] {
    parts.push(rule(0, plot_y(pressure), right, plot_y(pressure)))
    parts.push(label(-6, plot_y(pressure) + 4, "end", "{pressure * 100 / wind.full_pressure}%"))
  }

  for row in span.start..span.end {
    bar = review.given[row].bar
    if row > 0 and review.given[row - 1].bar == bar { continue }
    parts.push(rule(span.x(row), -14, span.x(row), plot_height))
    parts.push(label(span.x(row) + 3, -5, "start", "{bar + 1}"))
  }

  parts.push(pressure_line(readings, given_color))
  parts.push(pressure_line(review.as_suggested.readings[span.start..span.end], suggested_color))
  Html.join(parts)
}

fn plot_y(pressure: Pressure) -> Int { plot_height - pressure * plot_height / wind.full_pressure }

fn pressure_line(readings: [Reading], color: Str) -> Html {
  points = outline(readings.map(reading => plot_y(reading.pressure)))
  "<polyline fill='none' stroke='{color}' stroke-width='2' points='{points}'/>\n"
}

// Returns the points of a line that goes through the middle of each row, and out to both edges.
fn outline(heights: [Int]) -> Text {
  var points = "0,{heights[0]} "
  for i, y in heights { points.add("{i * row_width + row_width / 2},{y} ") }
  "{points}{heights.size * row_width},{heights[heights.size - 1]} "
}

fn figures_top(organ: Organ) -> Int { card_top + organ.reader.tracks * track_height + 4 }

// The first track is at the bottom, as the low notes are in a score.
fn card(organ: Organ, review: Review, span: Span) -> Html {
  tracks = organ.reader.tracks
  var parts: List<Html> = [span.band(span, card_top, tracks * track_height, card_color)]
  parts.push(label(-6, card_top + 10, "end", "book"))
  for track in 0..tracks {
    y = card_top + (tracks - 1 - track) * track_height
    plain = span.runs(
      row => review.suggested[row].holes.has(track) and not review.given[row].melody.has(track)
    )
    melody = span.runs(row => review.given[row].melody.has(track))
    taped = span.runs(row => review.taped_holes(row).has(track))
    for run in plain { parts.push(span.band(run, y, track_height, ink)) }
    for run in melody { parts.push(span.band(run, y, track_height, melody_color)) }
    for run in taped { parts.push(span.band(run, y, track_height, given_color)) }
  }

  for i, figure in organ.figures {
    y = figures_top(organ) + i * figure_height
    parts.push(label(-6, y + 9, "end", figure.name))
    for run in span.runs(row => review.given[row].holes.has(figure.track)) {
      parts.push(span.band(run, y + 3, figure_height - 6, ink))
    }
  }

  Html.join(parts)
}

fn Span.x(self, row: Size) -> Int { (row - @start) * row_width }

// Returns each longest run of rows that pass the test.
fn Span.runs(self, passes: fn(Size) -> Bool) -> List<Span> {
  var runs = List<Span>(), start = @start
  for row in @start..=@end {
    if row < @end and passes(row) { continue }
    if start < row { runs.push(Span { start, end: row }) }
    start = row + 1
  }

  runs
}

fn Span.band(self, run: Span, y: Int, height: Int, color: Str) -> Html {
  box(@x(run.start), y, run.x(run.end), height, color)
}

fn box(x: Int, y: Int, box_width: Int, height: Int, color: Str) -> Html {
  "<rect x='{x}' y='{y}' width='{box_width}' height='{height}' fill='{color}'/>\n"
}

fn rule(x1: Int, y1: Int, x2: Int, y2: Int) -> Html {
  "<line x1='{x1}' y1='{y1}' x2='{x2}' y2='{y2}' stroke='#b8b0a2'/>\n"
}

fn label(x: Int, y: Int, anchor: Str, text: Str) -> Html {
  "<text x='{x}' y='{y}' text-anchor='{anchor}' fill='{ink}'>{text}</text>\n"
}
