import ./books
import ./cranks { Crank }
import ./organ_file

const organ_text = """
  reader tracks=4 rows_per_turn=10
  bellows pump=2000 reservoir=500
  pipes tone=flute track=1 notes=C3,C4,C5 air=700
  figure name=<Punch&Judy> track=4 air=1
  """

fn svg(book: Str) -> Text {
  organ = organ_file.parse(organ_text)
  var file = List<u8>()
  draw(
    organ,
    Review.of(organ, Crank.of(organ, 60), books.parse(book, 4)),
    piece => file.extend(piece),
  )
  file.into_text() else panic("a chart is text")
}

test "a short bar shows its sag, its cut and the pressure afterward" {
  chart = svg("1.M.\n1.M.\n....\n--\n11M1\n11M1\n11M.\n11M.\n")
  expect chart.contains(box(18, 0, 24, plot_height, short_color).xml())
  expect chart.contains(box(18, card_top + 6, 24, track_height, given_color).xml())
  expect chart.contains(box(18, card_top + 3, 24, track_height, melody_color).xml())
  expect chart.contains(box(18, card_top + 19, 12, 6, ink).xml())

  // The line as given ends at 86%, and the one with the cut ends at 100%.
  lines = chart.lines().filter(line => line.starts_with("<polyline"))
  expect lines.size == 2
  expect lines[0].contains(given_color) and lines[0].contains(" 42,18 ")
  expect lines[1].contains(thinned_color) and lines[1].contains(" 42,0 ")
}

test "a long book wraps into strips" {
  (rows, strips) = each((1, 1), (192, 1), (193, 2))
  expect svg("1...\n".repeat(rows)).count("<g ") == strips
}

test "a figure's name is escaped" { expect svg("....").contains(">&lt;Punch&amp;Judy&gt;<") }

expect Span { start: 2, end: 8 }.runs(row => row % 4 != 0)
  == [Span { start: 2, end: 4 }, Span { start: 5, end: 8 }]
