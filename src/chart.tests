import ./setups { Setup }

const organ_text = """
  reader tracks=4 rows_per_turn=10
  bellows pump=2000 reservoir=500
  pipes tone=flute track=1 notes=C3,C4,C5 air=700
  figure name=<Punch&Judy> track=4 air=1
  """

fn svg(book: Str, organ: Str = organ_text, shorten: Bool = false) -> Text {
  setup = Setup.read(organ, book)
  var file = List<u8>()
  draw(setup.organ, setup.review(shorten), piece => file.extend(piece))
  file.into_text() else panic("a chart is text")
}

test "a short bar shows its sag, its cut and the pressure afterward" {
  chart = svg("1.M.\n1.M.\n....\n--\n11M1\n11M1\n11M.\n11M.\n")
  expect chart.contains(box(18, 0, 24, plot_height, short_color).xml())
  expect chart.contains(box(18, card_top + 6, 24, track_height, given_color).xml())
  expect chart.contains(box(18, card_top + 3, 24, track_height, melody_color).xml())
  expect chart.contains(box(18, card_top + 19, 12, 6, ink).xml())

  // The line as given ends at 86%, and the one as suggested ends at 100%.
  lines = chart.lines().filter(line => line.starts_with("<polyline"))
  expect lines.size == 2
  expect lines[0].contains(given_color) and lines[0].contains(" 42,18 ")
  expect lines[1].contains(suggested_color) and lines[1].contains(" 42,0 ")
}

test "a long book wraps into strips" {
  (rows, strips) = each((1, 1), (192, 1), (193, 2))
  expect svg("1...\n".repeat(rows)).count("<g ") == strips
}

test "a later strip shows its own rows" {
  // After five strips of rest, the reservoir is full and the crank is where it started.
  passage = "{"11M.\n".repeat(6)}{"M...\n.M.1\n".repeat(3)}{"MMM.\n".repeat(6)}"
  chart = svg("{"....\n".repeat(960)}--\n{passage}")
  expect shapes_of_last_strip(chart) == shapes_of_last_strip(svg(passage))
}

// This leaves out the strip's position, and the numbers of its bars.
fn shapes_of_last_strip(chart: Str) -> List<Text> {
  lines = chart.lines()
  start = lines.find_last_where(line => line.starts_with("<g ")) else panic("a chart has a strip")
  lines[start + 1..].filter(line => not line.starts_with("<text")).map(line => "{line}")
}

test "a bar is shaded only if it falls below 90%" {
  // The drum leaves 450 ml in the reservoir, which is just 90% pressure, or a milliliter less.
  (air, is_shaded) = each((550, false), (551, true))
  organ = "reader tracks=4 rows_per_turn=10\nbellows pump=1 reservoir=1000\ndrum sound=bass track=1 air={air}"
  expect svg("1...\n....", organ).contains(box(0, 0, 12, plot_height, short_color).xml())
    == is_shaded
}

test "a figure's name is escaped" { expect svg("....").contains(">&lt;Punch&amp;Judy&gt;<") }

expect Span { start: 2, end: 8 }.runs(row => row % 4 != 0)
  == [Span { start: 2, end: 4 }, Span { start: 5, end: 8 }]

test "the end of a shortened note is drawn as tape, and the second line follows it" {
  chart = svg("1.M.\n1.M.\n....\n--\n{"1MM.\n".repeat(4)}", shorten: true)
  expect chart.contains(box(18, card_top + 9, 12, track_height, ink).xml())
  expect chart.contains(box(30, card_top + 9, 12, track_height, given_color).xml())

  lines = chart.lines().filter(line => line.starts_with("<polyline"))
  expect lines[0].contains(" 42,18 ") and lines[1].contains(" 42,0 ")
}
