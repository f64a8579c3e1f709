// Chooses the notes to shorten, once the cuts are made.
//
// It plays the book a row at a time. When a row runs short, it tapes over the greediest last breath
// that could be to blame, and the rest of that note. Then it winds back to that hole and plays the
// row again. It moves on once the row has enough air, or no note qualifies.
import ./batches { Batch, Pace }
import ./bits { Bits }
import ./books { Row }
import ./breaths { Breaths }
import ./chests { Reading }
import ./cranks { Crank }
import ./doubles { Doubles }
import ./lemmas
import ./organs { Organ }
import ./passages { Passage }
import ./rules
import ./tails { Tails }
import ./trials { Trial }

// Returns the whole suggestion, which has the cuts and the shortened notes too.
pub fn shorten_notes(
  organ: Organ,
  crank: Crank,
  given: [Row],
  given_readings: [Reading],
  after_cuts: [Row],
  readings_after_cuts: [Reading],
  passage: Passage,
) -> List<Row> {
  require readings_after_cuts.size == after_cuts.size, given_readings.size == after_cuts.size
  proved require rules.cuts_whole_notes(given, after_cuts),
    rules.keeps_chords(organ, given, given_readings, after_cuts)
  claim rules.tape_is_allowed(organ, after_cuts, given_readings, result)
  claim rules.stays_in_passage(passage, after_cuts, result)
  claim rules.only_shortens(after_cuts, result)
  claim rules.keeps_cut_names(organ, given, given_readings, after_cuts, result)

  var tails = Tails.of(organ, after_cuts, given_readings, passage)
  doubles = Doubles.of(organ, given, given_readings, after_cuts)
  tape_tails(edit tails, doubles, organ, crank, readings_after_cuts, passage.end_row(after_cuts))
  suggested = List.filled_by(after_cuts.size, i => Row {
    ..after_cuts[i],
    holes: after_cuts[i].holes.difference(tails.rows[i].taped),
  })

  proof lemmas.cuts_keep_names(organ, given, given_readings, after_cuts)
  prove every i in 0..after_cuts.size {
    if tails.rows[i].taped == Bits.empty() {
      suggested[i].holes == after_cuts[i].holes
    } else {
      doubles.are_heard(i, suggested[i].holes)
    }
  }

  suggested
}

// The rows from `end` on call for no tape, even if they're short.
fn tape_tails(
  edit tails: Tails,
  doubles: Doubles,
  organ: Organ,
  crank: Crank,
  readings_after_cuts: [Reading],
  end: Size,
) {
  proved require tails.spare(doubles)
  claim tails.has_tails_of(old tails) and tails.spare(doubles)

  var trial = Trial.new(organ, crank, readings_after_cuts)
  var breaths = Breaths.new(organ, readings_after_cuts, tails, trial.reach())
  for row in 0..end {
    if row % crank.rows_per_turn == 0 { breaths.forget_old(row) }

    // Tape that reaches ahead of a short row is counted here, as each later row arrives.
    for track in tails.rows[row].taped.members() { trial.save_air(row, breaths.air(row, track)) }
    for track in tails.rows[row].untaped().members() { breaths.add(row, track) }
    mend_row(edit tails, doubles, edit breaths, edit trial, row)
  }
}

// Tapes over breaths until a row has enough air, or none qualifies.
fn mend_row(
  edit tails: Tails,
  doubles: Doubles,
  edit breaths: Breaths,
  edit trial: Trial,
  row: Size,
) {
  proved require tails.spare(doubles)
  claim tails.has_tails_of(old tails) and tails.spare(doubles)

  var pace = Pace.growing(1)
  while trial.shortage_in(row) is some(shortage) {
    batch = batches.take_next(edit breaths, edit trial, tails, shortage, pace.count()) else break
    if batch.is_all_needed(edit trial) {
      taped = tape_batch(edit tails, doubles, edit trial, batch)
      pace = pace.after_taping(batch, taped)
    } else {
      batch.put_back(edit breaths, edit trial)
      pace = Pace.after_putting_back(batch)
    }
  }
}

// Returns how many of the breaths were taped. One that's refused takes its air again.
fn tape_batch(edit tails: Tails, doubles: Doubles, edit trial: Trial, batch: Batch) -> Size {
  proved require tails.spare(doubles)
  claim tails.has_tails_of(old tails) and tails.spare(doubles)

  var taped = 0
  for breath in batch.breaths {
    if tails.try_tape_from(doubles, breath.row, breath.track) {
      taped += 1
    } else {
      trial.spend_air(breath.row, breath.air)
    }
  }

  taped
}
