import ./cranks { Crank }
import ./organ_file
import ./wind

const organ_text = """
  reader tracks=8 rows_per_turn=4
  bellows pump=1000 reservoir=1000
  pipes tone=flute track=1 notes=C3,C4,E4,C5,E5,C6 air=1
  pipes tone=flute track=4 notes=G6 air=1 stop=7 cancel=8
  drum sound=block track=6 air=1
  """

// Tries each loose note in turn, with the given pressure in each row. Returns the tracks and first
// rows of those that were cut.
fn cuts(lines: [Str], pressures: [wind.Pressure], extra_part: Str = "") -> List<(Int, Int)> {
  organ = organ_file.parse("{organ_text}\n{extra_part}")
  book = books.parse(lines.join("\n"), 8)
  var readings = chests.perform(organ, Crank.of(organ, 60), book).readings
  for i, pressure in pressures { readings[i].pressure = pressure }

  voicings = Voicings.of(organ, readings)
  var draft = Draft.new(organ, book, readings, Passage.whole(book)), made = List<(Int, Int)>()
  for row in 0..book.size {
    for note in notes.beginning_in(book, row, draft.rows[row].loose) {
      if draft.try_cut(organ, readings, voicings, note) { made.push((note.track, note.start)) }
    }
  }

  made
}

test "octaves go, but the bass and one of each note name stay" {
  expect cuts(["11111..."], [899]) == [(1, 0), (2, 0), (3, 0)]
}

test "a bar with just enough air is left alone" { expect cuts(["11111..."], [900]).is_empty() }

test "one short row frees its whole bar" {
  expect cuts(["11......", "........", "-", "1..1...."], [1000, 0, 1000]) == [(1, 0)]
}

test "a note that's melody in any of its rows stays" {
  expect cuts(each(["1M......", "11......"], ["11......", "1M......"]), [0, 0]).is_empty()
  expect cuts(["1.1.M..."], [0]) == [(2, 0)]
}

test "a note that's tied over a bar line goes only if both bars ran short" {
  tied = ["11......", "-", "11......"]
  expect cuts(tied, each([0, 1000], [1000, 0])).is_empty()
  expect cuts(tied, [0, 0]) == [(1, 0)]
}

test "a note that outlasts its double stays" {
  expect cuts(["11......", ".1......"], [0, 0]).is_empty()
}

test "a hole stays if another set of pipes makes it the only one of its name" {
  expect cuts(["1..1..1."], [0]).is_empty()
}

test "a hole that also works a drum stays" { expect cuts(["1....1.."], [0]).is_empty() }

test "a doubled note stays if its track also works a stop, a cancel, a drum or a figure" {
  part = each(
    "pipes tone=flute track=5 notes=D4 air=1 stop=2 cancel=8",
    "pipes tone=flute track=5 notes=D4 air=1 stop=7 cancel=2",
    "drum sound=bass track=2 air=1",
    "figure name=monkey track=2 air=1",
  )
  expect cuts(["11.1...."], [0]) == [(1, 0), (3, 0)]
  expect cuts(["11.1...."], [0], part) == [(3, 0)]
}
