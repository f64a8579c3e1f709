import ./cranks { Crank }
import ./organ_file

const organ_text = """
  reader tracks=3 rows_per_turn=4
  bellows pump=1000 reservoir=1000
  pipes tone=flute track=1 notes=C3 air=1
  """

// `column` is the first track, from the top down, with a - for a bar line. The bars in `good_bars`
// had enough air, and the rest ran short.
fn tails_of(column: Str, good_bars: [Int] = [], extra_part: Str = "") -> Tails {
  organ = organ_file.parse("{organ_text}\n{extra_part}")
  lines = column.bytes.map(mark => if mark == '-' { "-\n" } else { "{Char(mark)}..\n" })
  book = books.parse(lines.join(""), 3)
  var readings = chests.perform(organ, Crank.of(organ, 60), book).readings
  for i, row in book {
    readings[i].pressure = if good_bars.has(row.bar) { 900 } else { 899 }
  }

  Tails.of(organ, book, readings, Passage.whole(book))
}

fn Tails.loose_rows(self) -> List<Int> {
  List.filled_by(@rows.size, i => i).filter(i => @rows[i].loose.has(0))
}

test "a note keeps half of its holes, rounded up" {
  expect tails_of("1.11.111.1111").loose_rows() == [3, 7, 11, 12]
}

test "holes that were taped before don't count toward the half" {
  expect tails_of("1111xxxx").loose_rows() == [2, 3]
}

test "a note that's melody in any of its rows has no tail" {
  expect tails_of(each("M111", "1M11", "11M1", "111M")).loose_rows().is_empty()
  expect tails_of("M.11.M").loose_rows() == [3]
}

test "a tail stops short of a bar that had enough air" {
  expect tails_of("11111-1", good_bars: [0]).loose_rows() == [5]
  expect tails_of("11111-1", good_bars: [1]).loose_rows().is_empty()
  expect tails_of("111111-1-1", good_bars: [1]).loose_rows() == [7]
}

test "a note has no tail if its track also works a stop, a cancel, a drum or a figure" {
  part = each(
    "pipes tone=flute track=2 notes=D4 air=1 stop=1 cancel=3",
    "pipes tone=flute track=2 notes=D4 air=1 stop=3 cancel=1",
    "drum sound=bass track=1 air=1",
    "figure name=monkey track=1 air=1",
  )
  expect tails_of("11", extra_part: part).loose_rows().is_empty()
}

// Tries tape from each of some rows and tracks in turn, on three Cs in a bar that ran short. Each x
// in `book` is one of this run's cuts.
fn tails_after(book: Str, tries: [(Size, Bit)]) -> Tails {
  organ = organ_file.parse(organ_text.replace("C3", "C3,C4,C5"))
  (given, after_cuts) = (books.parse(book.replace("x", "1"), 3), books.parse(book, 3))
  var readings = chests.perform(organ, Crank.of(organ, 60), given).readings
  readings[0].pressure = 899

  var tails = Tails.of(organ, after_cuts, readings, Passage.whole(given))
  doubles = Doubles.of(organ, given, readings, after_cuts)
  for (row, track) in tries { _ = tails.try_tape_from(doubles, row, track) }
  tails
}

// Returns the rows that are then taped on the first track.
fn taped_rows(book: Str, tries: [(Size, Bit)]) -> List<Int> {
  tails = tails_after(book, tries)
  tails.loose_rows().filter(i => tails.rows[i].taped.has(0))
}

test "tape runs to the end of its own note, and can be made longer as far as the half" {
  book = "{"1..\n".repeat(6)}...\n1..\n1..\n"
  expect taped_rows(book, [(5, 0)]) == [5]
  expect taped_rows(book, [(5, 0), (2, 0)]) == [5]
  expect taped_rows(book, [(5, 0), (2, 0), (3, 0)]) == [3, 4, 5]
}

test "tape is refused until the first half of a cut note is over, even if that's yet to begin" {
  book = "{"1..\n".repeat(5)}{"1.x\n".repeat(3)}"
  expect taped_rows(book, [(4, 0), (5, 0), (6, 0)]).is_empty()
  expect taped_rows(book, [(4, 0), (7, 0), (6, 0)]) == [7]
}

test "a refusal covers its tail up to the hole that has to stay, and no other note" {
  tails = tails_after("1..\n1..\n...\n{"1..\n".repeat(5)}{"1.x\n".repeat(3)}", [(8, 0)])
  expect tails.loose_rows() == [1, 7, 8, 9, 10]
  expect tails.loose_rows().filter(row => tails.is_refused(row, 0)) == [7, 8]

  later = tails_after("{"1..\n".repeat(7)}1.x\n", [(4, 0)])
  expect later.loose_rows().filter(row => later.is_refused(row, 0)) == [4, 5, 6, 7]
}

test "of a cut note's two doubles, only one can be taped" {
  book = "11.\n11x\n"
  expect taped_rows(book, [(1, 0), (1, 1)]) == [1]
  expect taped_rows(book, [(1, 1), (1, 0)]).is_empty()
}
