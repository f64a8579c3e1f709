import ./setups { Setup }

// A row lasts 100 ticks. The bellows deliver 1,500 a tick, and the pipes ask for 801, 400, 318,
// 200, 159 and 100. The figure asks for more than there is.
const organ_text = """
  reader tracks=7 rows_per_turn=10
  bellows pump=1500 reservoir=600
  pipes tone=flute track=1 notes=C3,C4,E4,C5,E5,C6 air=400
  figure name=hog track=7 air=3000
  """

fn Setup.after_cuts(self) -> List<Row> {
  cut_notes(@organ, @crank, @given, @given_readings(), @passage)
}

// Plays passages, each of which is a line and how many times it comes. Returns the tracks that are
// cut from each one's first row, and whether any row is still short.
fn cuts_in(passages: [(Str, Size)]) -> (List<List<bits.Bit>>, Bool) {
  setup = Setup.read(organ_text, passages.map(((line, count)) => "{line}\n".repeat(count)).join(""))
  after_cuts = setup.after_cuts()

  var cuts = List<List<bits.Bit>>(), row = 0
  for (line, count) in passages {
    if line == "-" { continue }
    cuts.push(setup.given[row].holes.difference(after_cuts[row].holes).list())
    row += count
  }

  readings_after_cuts = chests.perform(setup.organ, setup.crank, after_cuts).readings
  (cuts, readings_after_cuts.any(reading => reading.is_short()))
}

test "the greediest double goes first, and the cutting stops when there's enough air" {
  expect cuts_in([("11111M.", 20)]) == ([[1]], false)
}

test "a thick chord that the reservoir can carry is left alone" {
  expect cuts_in([("11111M.", 3)]) == ([[]], false)
}

test "a note just before a shortage is cut to save air for it" {
  expect cuts_in([("11111M.", 5), ("......1", 1)]) == ([[1], []], false)
}

test "a note isn't cut if the reservoir filled up again after it" {
  expect cuts_in([("11111M.", 3), (".......", 5), ("......1", 5)]) == ([[], [], []], true)
}

test "a bar that had enough air isn't cut to help the next one" {
  expect cuts_in([("11111M.", 5), ("-", 1), ("......1", 1)]) == ([[], []], true)
}

test "when nothing is enough, every double goes and the chord stays" {
  expect cuts_in([("11111M1", 10)]) == ([[1, 2, 3]], true)
}

test "a note is blamed for a shortage in the two turns after it ends, and no later" {
  // The melody takes nearly all that's pumped, so the reservoir doesn't fill up in between.
  expect cuts_in([("11111M.", 5), ("M.MMM..", 19), ("......1", 1)]) == ([[1], [], []], false)
  expect cuts_in([("11111M.", 5), ("M.MMM..", 20), ("......1", 1)]) == ([[], [], []], true)
}

test "of two doubles that are as greedy, the later one goes" {
  passages: List<(Str, Size)> = [("M1MMMM.", 2), ("M.MMM..", 1), ("M1MMMM.", 2), ("......1", 1)]
  expect cuts_in(passages) == ([[], [], [1], []], false)
}

test "a hole isn't cut while its set of pipes is off, since that saves no air" {
  organ = """
    reader tracks=4 rows_per_turn=10
    bellows pump=1 reservoir=1
    pipes tone=flute track=1 notes=C3 air=400
    pipes tone=flute track=2 notes=C4 air=400 stop=3 cancel=4
    """
  expect Setup.read(organ, "11..\n1.1.\n11..").after_cuts() == books.parse("11..\n1.1.\n1x..", 4)
}

test "a note isn't cut if the reservoir was full as it ended" {
  expect cuts_in([("M..1...", 3), ("......1", 5)]) == ([[], []], true)
}

test "a held note isn't cut for a shortage that's over before its set of pipes comes on" {
  organ = """
    reader tracks=5 rows_per_turn=2
    bellows pump=1000 reservoir=600
    pipes tone=flute track=1 notes=C3 air=1
    pipes tone=flute track=2 notes=C4 air=1 stop=3 cancel=4
    figure name=hog track=5 air=3000
    """
  setup = Setup.read(organ, "M1..1\nM1...\nM1...\nM11..")
  expect setup.given_readings().map(reading => reading.is_short()) == [true, true, false, false]
  expect setup.after_cuts() == setup.given
}

// Returns the suggested text. There's next to no pump, so each C4 hole takes 100 ml for good, and
// the drum leaves the reservoir short if more than 50 ml has gone.
fn cut_without_wind(text: Str) -> Text {
  organ = """
    reader tracks=4 rows_per_turn=10
    bellows pump=1 reservoir=1000
    pipes tone=flute track=1 notes=C4,C4 air=1000
    pipes tone=flute track=3 notes=C3 air=1
    drum sound=bass track=4 air=500
    """
  setup = Setup.read(organ, text)
  books.tape_over(text, setup.given, setup.after_cuts()).utf8_lossy()
}

test "the two turns are the same wherever the crank is" {
  rest = "....\n".repeat(each(0..10))
  (gap, symbol) = each((19, "x"), (20, "1"))
  ending = "{"....\n".repeat(gap)}...1"
  expect cut_without_wind("{rest}1.M.\n{ending}") == "{rest}{symbol}.M.\n{ending}"
}

test "of two doubles that begin together and are as greedy, the lower track goes" {
  expect cut_without_wind("11..\n...1") == "x1..\n...1"
}
