// Chooses the notes to shorten, once the cuts are made.
//
// It plays the book a row at a time. When a row runs short, it tapes over the greediest last breath
// that could be to blame, and the rest of that note. Then it winds back to that hole and plays the
// row again. It moves on once the row has enough air, or no note qualifies.
import ./bits { Bits }
import ./books { Row }
import ./breaths { Breath, Breaths }
import ./chests { Reading }
import ./cranks { Crank }
import ./doubles { Doubles }
import ./organs { Organ }
import ./passages { Passage }
import ./rules
import ./tails { Tails }
import ./trials { Trial, turns_to_blame }
import ./wind { Air }

// Returns `book`, which has its cuts, with notes shortened too. `readings` are from playing it, and
// `as_given` from playing `given`, which is the book before the cuts.
pub fn suggest(
  organ: Organ,
  crank: Crank,
  book: [Row],
  readings: [Reading],
  given: [Row],
  as_given: [Reading],
  passage: Passage,
) -> List<Row> {
  require readings.size == book.size, as_given.size == book.size
  proved require rules.cuts_whole_notes(given, book),
    rules.keeps_chords(organ, given, as_given, book)
  claim rules.cuts_are_allowed(organ, book, as_given, result)
  claim rules.stays_in_passage(passage, book, result)
  claim rules.only_shortens(book, result)
  claim rules.keeps_cut_names(organ, given, as_given, book, result)

  var tails = Tails.of(organ, book, as_given, passage)
  doubles = Doubles.of(organ, given, as_given, book)
  shorten(edit tails, doubles, organ, crank, readings, passage.end_row(book))
  shortened = List.filled_by(book.size, i => Row {
    ..book[i],
    holes: book[i].holes.difference(tails.rows[i].taped),
  })

  proof rules.cuts_keep_names(organ, given, as_given, book)
  prove every i in 0..book.size {
    if tails.rows[i].taped == Bits.empty() {
      shortened[i].holes == book[i].holes
    } else {
      doubles.are_heard(i, shortened[i].holes)
    }
  }

  shortened
}

// The rows from `end` on call for no tape, even if they're short.
fn shorten(
  edit tails: Tails,
  doubles: Doubles,
  organ: Organ,
  crank: Crank,
  readings: [Reading],
  end: Size,
) {
  proved require tails.spare(doubles)
  claim tails.has_tails_of(old tails) and tails.spare(doubles)

  var trial = Trial.new(organ, crank, readings)
  var breaths = Breaths.new(organ, readings, tails, reach: turns_to_blame * crank.rows_per_turn)
  for row in 0..end {
    if row % crank.rows_per_turn == 0 { breaths.forget_old(row) }

    // Tape that reaches ahead of a short row is counted here, as each later row arrives.
    for track in tails.rows[row].taped.members() { trial.save_air(row, breaths.air(row, track)) }
    for track in tails.rows[row].untaped().members() { breaths.add(row, track) }
    mend_row(edit tails, doubles, edit breaths, edit trial, row)
  }
}

// Plays a row, and tapes over breaths until it has enough air or none qualifies.
//
// Winding back for each of thousands of breaths would be slower than the tune, so it tries them in
// batches. Tape only ever adds air and spills. So if each breath of a batch would still help once
// they're all gone, then one at a time would have chosen the same, even if some of them are
// refused. If not, they're put back.
fn mend_row(
  edit tails: Tails,
  doubles: Doubles,
  edit breaths: Breaths,
  edit trial: Trial,
  row: Size,
) {
  proved require tails.spare(doubles)
  claim tails.has_tails_of(old tails) and tails.spare(doubles)

  var shortage = trial.play(row, row), count = 1, is_narrowing = false
  while shortage is some(spilled) {
    batch = take_batch(edit breaths, edit trial, row, spilled, count)
    first = batch.map(breath => breath.row).min() else break
    shortage = trial.play(first, row)
    var refusals = 0
    if batch.size == 1
        or (shortage is some(after)
          and batch.all(breath => trial.would_help(breath.row, row, after))) {
      for breath in batch {
        if tails.try_tape_from(doubles, breath.row, breath.track) { continue }

        // The note keeps this breath, and isn't tried again until it has a later one.
        breaths.pass_over_earlier(breath.row, breath.track)
        trial.spend_air(breath.row, breath.air)
        refusals += 1
      }

      if refusals > 0 { shortage = trial.play(first, row) }
      if batch.size == 1 { is_narrowing = false }
    } else {
      for breath in reverse batch {
        breaths.add(breath.row, breath.track)
        trial.spend_air(breath.row, breath.air)
      }

      shortage = trial.play(first, row)
      is_narrowing = true
    }

    count = if is_narrowing { batch.size / 2 } else { max(2 * (batch.size - refusals), 1) }
  }
}

// Takes up to `count` breaths that would help a row, as it was last played.
fn take_batch(
  edit breaths: Breaths,
  edit trial: Trial,
  row: Size,
  spilled: Air,
  count: Size,
) -> List<Breath> {
  var batch = List<Breath>()
  while batch.size < count {
    // One that wouldn't help now never will.
    breath = breaths.pop(row) else break
    if not trial.would_help(breath.row, row, spilled) { continue }

    breaths.remove(breath)
    trial.save_air(breath.row, breath.air)
    batch.push(breath)
  }

  batch
}
