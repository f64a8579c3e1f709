// Chooses the notes to shorten, once the cuts are made.
//
// It plays the book a row at a time. When a row runs short, it tapes over the greediest last breath
// that could be to blame, and the rest of that note. Then it winds back to that hole and plays the
// row again. It moves on once the row has enough air, or no note qualifies.
import ./bits { Bits }
import ./books { Row }
import ./breaths { Breath, Breaths }
import ./chests { Reading }
import ./cranks { Crank }
import ./doubles { Doubles }
import ./organs { Organ }
import ./passages { Passage }
import ./rules
import ./tails { Tails }
import ./trials { Shortage, Trial }

// Returns the whole suggestion, which has the cuts and the shortened notes too.
pub fn shorten_notes(
  organ: Organ,
  crank: Crank,
  given: [Row],
  given_readings: [Reading],
  after_cuts: [Row],
  readings_after_cuts: [Reading],
  passage: Passage,
) -> List<Row> {
  require readings_after_cuts.size == after_cuts.size, given_readings.size == after_cuts.size
  proved require rules.cuts_whole_notes(given, after_cuts),
    rules.keeps_chords(organ, given, given_readings, after_cuts)
  claim rules.tape_is_allowed(organ, after_cuts, given_readings, result)
  claim rules.stays_in_passage(passage, after_cuts, result)
  claim rules.only_shortens(after_cuts, result)
  claim rules.keeps_cut_names(organ, given, given_readings, after_cuts, result)

  var tails = Tails.of(organ, after_cuts, given_readings, passage)
  doubles = Doubles.of(organ, given, given_readings, after_cuts)
  tape_tails(edit tails, doubles, organ, crank, readings_after_cuts, passage.end_row(after_cuts))
  suggested = List.filled_by(after_cuts.size, i => Row {
    ..after_cuts[i],
    holes: after_cuts[i].holes.difference(tails.rows[i].taped),
  })

  proof rules.cuts_keep_names(organ, given, given_readings, after_cuts)
  prove every i in 0..after_cuts.size {
    if tails.rows[i].taped == Bits.empty() {
      suggested[i].holes == after_cuts[i].holes
    } else {
      doubles.are_heard(i, suggested[i].holes)
    }
  }

  suggested
}

// The rows from `end` on call for no tape, even if they're short.
fn tape_tails(
  edit tails: Tails,
  doubles: Doubles,
  organ: Organ,
  crank: Crank,
  readings_after_cuts: [Reading],
  end: Size,
) {
  proved require tails.spare(doubles)
  claim tails.has_tails_of(old tails) and tails.spare(doubles)

  var trial = Trial.new(organ, crank, readings_after_cuts)
  var breaths = Breaths.new(organ, readings_after_cuts, tails, trial.reach())
  for row in 0..end {
    if row % crank.rows_per_turn == 0 { breaths.forget_old(row) }

    // Tape that reaches ahead of a short row is counted here, as each later row arrives.
    for track in tails.rows[row].taped.members() { trial.save_air(row, breaths.air(row, track)) }
    for track in tails.rows[row].untaped().members() { breaths.add(row, track) }
    mend_row(edit tails, doubles, edit breaths, edit trial, row)
  }
}

// Plays a row, and tapes over breaths until it has enough air or none qualifies.
//
// Winding back for each of thousands of breaths would be slower than the tune, so it tries them in
// batches. Tape only ever adds air and spills. So if each breath of a batch would still help once
// they're all gone, then one at a time would have chosen the same, even if some of them are
// refused. If not, they're put back.
fn mend_row(
  edit tails: Tails,
  doubles: Doubles,
  edit breaths: Breaths,
  edit trial: Trial,
  row: Size,
) {
  proved require tails.spare(doubles)
  claim tails.has_tails_of(old tails) and tails.spare(doubles)

  var count = 1, is_narrowing = false
  while trial.shortage_in(row) is some(shortage) {
    batch = take_batch(edit breaths, edit trial, shortage, count)
    if batch.is_empty() { break }
    var refusals = 0
    if batch.size == 1
        or (trial.shortage_in(row) is some(after)
          and batch.all(breath => trial.is_to_blame(breath.row, after))) {
      for breath in batch {
        if tails.try_tape_from(doubles, breath.row, breath.track) { continue }

        // The note keeps this breath, and isn't tried again until it has a later one.
        breaths.pass_over_earlier(breath.row, breath.track)
        trial.spend_air(breath.row, breath.air)
        refusals += 1
      }

      if batch.size == 1 { is_narrowing = false }
    } else {
      for breath in reverse batch {
        breaths.add(breath.row, breath.track)
        trial.spend_air(breath.row, breath.air)
      }

      is_narrowing = true
    }

    count = if is_narrowing { batch.size / 2 } else { max(2 * (batch.size - refusals), 1) }
  }
}

// Takes up to `count` breaths that are to blame for a shortage.
fn take_batch(
  edit breaths: Breaths,
  edit trial: Trial,
  shortage: Shortage,
  count: Size,
) -> List<Breath> {
  var batch = List<Breath>()
  while batch.size < count {
    // One that isn't to blame now never will be.
    breath = breaths.pop() else break
    if not trial.is_to_blame(breath.row, shortage) { continue }

    breaths.remove(breath)
    trial.save_air(breath.row, breath.air)
    batch.push(breath)
  }

  batch
}
