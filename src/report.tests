import ./plain { Model, PlainOrgan, Tune }
import ./setups { Outcome, Setup }

fn lowest_in_bar(model: Model, pressures: [Int], bar: Int) -> Int {
  var lowest = 1000
  for row, pressure in pressures {
    if model.bars[row] == bar { lowest = min(lowest, pressure) }
  }

  lowest
}

// A run of xs is listed in the bar where it begins. Its note is shortened if it has holes left.
fn notes_listed(given: Model, suggested: Model, bar: Int) -> List<Text> {
  var lines = List<Text>()
  for row, line in suggested.card {
    for track, symbol in line.bytes {
      is_tied = row > 0 and suggested.card[row - 1][track] == 'x'
      if suggested.bars[row] != bar or symbol != 'x' or is_tied { continue }
      note = given.note_rows(row, track)
      kept = note.count(other => suggested.has_hole(other, track))
      row_in_bar = suggested.bars[..row + 1].count(other => other == bar)
      action = match (note.size, kept) {
        (1, 0) => "cut 1 hole"
        (_, 0) => "cut {note.size} holes"
        else => "shorten from {note.size} holes to {kept}"
      }

      lines.push("  Row {row_in_bar}, track {plain.in_file(track)}: {action}")
    }
  }

  lines
}

fn plain_advice(suggested: Model) -> Text {
  for speed in suggested.speed + 1..=300 {
    if (Model { ..suggested, speed }).short_bars().is_empty() {
      return "The suggested book has enough air at crank speed {speed}."
    }
  }

  "No faster crank gives the suggested book enough air."
}

fn plain_summary(given: Model, suggested: Model, detail: Detail) -> Text {
  (run, ticks) = given.run_with_ticks()
  suggested_pressures = suggested.run().pressures
  bars = Set.of(given.bars).size
  seconds = (F64(ticks.size) / 1000.0).to_fixed(3)

  var lines: List<Text> = [
    "Book: {bars.with_noun("bar", "bars")}, {seconds} s at crank speed {given.speed}",
    "Air in microliters: {run.stored + run.played + run.spilled} pumped = {run.stored} stored + {run.played} played + {run.spilled} spilled",
  ]
  for bar in 0..bars {
    before = lowest_in_bar(given, run.pressures, bar)
    if before >= 900 { continue }
    after = lowest_in_bar(suggested, suggested_pressures, bar)
    listed = notes_listed(given, suggested, bar)
    shortened = listed.count(line => line.contains("shorten"))
    cuts = (listed.size - shortened).with_noun("note", "notes")
    tape = if detail.shorten { "{cuts} cut and {shortened} shortened" } else { "{cuts} cut" }
    verdict = if after >= 900 { "holds" } else { "still sags to" }
    lines.push("Bar {bar + 1} sags to {before / 10}%. With {tape}, it {verdict} {after / 10}%.")
    if detail.list { lines.append(listed) }
  }

  if lines.size == 2 { lines.push("Every bar has enough air.") }
  if detail.shorten and not suggested.short_bars().is_empty() {
    lines.push(plain_advice(suggested))
  }

  "{lines.join("\n")}\n"
}

fn expect_plain_summary(given: Model) {
  for shorten in [false, true] {
    Outcome { setup, review, suggested, .. } = Outcome.of(given, shorten)
    for detail in [Detail { shorten }, Detail { shorten, list: true }] {
      expect summary(setup.organ, review, setup.crank, detail)
        == plain_summary(given, suggested, detail)
    }
  }
}

test "the summary is the plain model's" (organ: PlainOrgan, tune: Tune) {
  expect_plain_summary(Model.of(organ, tune))
}

test "a passage's summary is of the whole book" (organ: PlainOrgan, tune: Tune, ends: (u8, u8)) {
  expect_plain_summary(Model.of(organ, tune).confined(ends))
}

fn verdict_on(before: Pressure, after: Pressure) -> Text {
  var review =
    Setup.read("reader tracks=1 rows_per_turn=1\nbellows pump=1 reservoir=1", ".").review()
  review.as_given.readings[0].pressure = before
  review.as_suggested.readings[0].pressure = after
  short_bars(review, Detail {})
}

test verdict_on {
  900, 900 => "Every bar has enough air.\n"
  899, 900 => "Bar 1 sags to 89%. With 0 notes cut, it holds 90%.\n"
  899, 899 => "Bar 1 sags to 89%. With 0 notes cut, it still sags to 89%.\n"
}

test "counts of 1,000 or more have commas, and a row's number doesn't" {
  organ = """
    reader tracks=3 rows_per_turn=200
    bellows pump=1 reservoir=1
    pipes tone=flute track=1 notes=C3,C4,E4 air=100000
    """
  review = Setup.read(organ, "111\n111\n11.\n".repeat(1000), speed: 300).review(shorten: true)
  lines = short_bars(review, Detail { shorten: true, list: true }).lines().map(line => "{line}")
  expect lines[0].contains("With 1 note cut and 1,001 shortened")
  expect lines[1] == "  Row 1, track 2: cut 3,000 holes"
  expect lines.has("  Row 1501, track 1: shorten from 3,000 holes to 1,500")
}
