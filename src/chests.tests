import ./organ_file

// At 60 turns a minute, a row lasts 100 ticks, and 1,000 units are pumped in an average tick.
const organ_text = """
  reader tracks=6 rows_per_turn=10
  bellows pump=1000 reservoir=2000
  pipes tone=flute track=1 notes=C4 air=100
  pipes tone=trumpet track=1 notes=C4 air=2000 stop=2 cancel=4
  pipes tone=violin track=1 notes=C4 air=300 stop=3 cancel=4
  drum sound=bass track=5 air=7
  figure name=monkey track=6 air=20
  """

fn play_book(lines: [Str]) -> Performance {
  organ = organ_file.parse(organ_text)
  perform(organ, Crank.of(organ, 60), books.parse(lines.join("\n"), 6))
}

test "a stop stays on until its cancel, and wins if they come together" {
  played =
    play_book(["......", ".1....", "......", "..1...", "..11..", "......", "...1..", "......"])
  expect played.readings.map(reading => reading.ranks_on.list())
    == [[0], [0, 1], [0, 1], [0, 1, 2], [0, 2], [0, 2], [0], [0]]
}

test "only the sets of pipes that are on take air" {
  expect play_book(["1....."]).reservoir.played == 100 * 100
  expect play_book(["..1...", "M....."]).reservoir.played == 100 * (100 + 300)
  expect play_book(["..1...", "x....."]).reservoir.played == 0
}

test "a drum takes air once for each hole, and a figure for as long as its hole lasts" {
  expect play_book(["....1.", "....1.", "......", "....1."]).reservoir.played == 2 * 7000
  expect play_book([".....1", ".....1", "......"]).reservoir.played == 200 * 20
}

test "with nothing playing, all that's pumped is spilled" {
  reservoir = play_book(List.filled(10, "......")).reservoir
  expect (reservoir.pumped, reservoir.stored, reservoir.spilled)
    == (3_000_000, 2_000_000, 1_000_000)
}

test "a greedy chord lives on the reservoir, sags, and recovers in a rest" {
  readings = play_book(List.filled(30, "11....") + List.filled(20, "......")).readings
  expect readings[5].pressure == wind.full_pressure
  expect readings[29].is_short() and 440 < readings[29].pressure < 1000 * 1000 / 2100
  expect readings[49].pressure == wind.full_pressure
}

test "a row's shortage begins when it first falls below 90%" {
  // A row is a whole turn, so a steady demand sags at each end of a stroke and spills in between.
  crank = Crank { speed: 60, rows_per_turn: 1, pump: 1000 }
  var reservoir = Reservoir.primed(10)
  ebb = blow_row(edit reservoir, crank, 0, Demand { steady: 500, gulp: 0 }, _ => {})
  expect ebb.spilled_when_short == 0 and reservoir.spilled > 0

  // This leaves just 90% pressure, or a microliter less.
  (gulp, spilled_when_short) = each((550_000, none), (550_001, some(0)))
  reservoir = Reservoir.primed(1000)
  expect blow_row(
    edit reservoir,
    Crank { ..crank, pump: 1 },
    0,
    Demand { steady: 0, gulp },
    _ => {},
  ).spilled_when_short == spilled_when_short
}

type Capacity = Int where 1 <= it <= 5000
type Ratio = Int where 1 <= it <= 200

// A row is an eighth of a turn, and the feeders puff hardest in the middle two of every four.
test "on any organ that's accepted, a pipe with enough air got nine tenths of what it asked for" (
  reservoir: Capacity,
  times: Ratio,
  speed: cranks.Speed,
  air: wind.Milliliters,
  holes: [Bool; 4],
) {
  organ = organ_file.parse("""
    reader tracks=1 rows_per_turn=8
    bellows pump={times * reservoir} reservoir={reservoir}
    pipes tone=flute track=1 notes=C4 air={air}
    """) catch _ {
    expect times > 50
    return
  }

  crank = Crank.of(organ, speed)
  book = books.parse(holes.map(is_hole => if is_hole { "1" } else { "." }).join("\n"), 1)
  played = perform(organ, crank, book)
  var ticks = 0
  for row, is_hole in holes {
    if is_hole { ticks += crank.row_start(row + 1) - crank.row_start(row) }
  }

  expect played.readings.any(reading => reading.is_short())
    or played.reservoir.played >= ticks * (air * 9 / 10)
}
