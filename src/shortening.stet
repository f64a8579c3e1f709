// Chooses the notes to shorten, once the cuts are made.
//
// It plays the book a row at a time. When a row runs short, it tapes over the greediest last breath
// that could be to blame, and the rest of that note. Then it winds back to that hole and plays the
// row again. It moves on once the row has enough air, or no note qualifies.
import ./books { Row }
import ./breaths { Breaths }
import ./chests { Reading }
import ./cranks { Crank }
import ./organs { Organ }
import ./tails { Tails }
import ./trials { Trial, turns_to_blame }

// Returns `book`, which has its cuts, with notes shortened too. `readings` are from playing it, and
// `as_given` from playing it before the cuts.
pub fn suggest(
  organ: Organ,
  crank: Crank,
  book: [Row],
  readings: [Reading],
  as_given: [Reading],
) -> List<Row> {
  require readings.size == book.size, as_given.size == book.size

  var tails = Tails.of(organ, book, as_given)
  shorten(edit tails, organ, crank, readings)
  List.filled_by(book.size, i => Row {
    ..book[i],
    holes: book[i].holes.difference(tails.rows[i].taped),
  })
}

fn shorten(edit tails: Tails, organ: Organ, crank: Crank, readings: [Reading]) {
  var trial = Trial.new(organ, crank, readings)
  var breaths = Breaths.new(organ, readings, tails, reach: turns_to_blame * crank.rows_per_turn)
  for row in 0..readings.size {
    if row % crank.rows_per_turn == 0 { breaths.forget_old(row) }

    // Tape that reaches ahead of a short row is counted here, as each later row arrives.
    for track in tails.rows[row].taped.members() { trial.save_air(row, breaths.air(row, track)) }
    for track in tails.rows[row].untaped().members() { breaths.add(row, track) }

    var shortage = trial.play(row, row)
    while shortage is some(spilled) {
      // One that wouldn't help now never will, since more tape only makes for more spills.
      breath = breaths.pop(row) else break
      if not trial.would_help(breath.row, row, spilled) { continue }

      tails.tape_from(breath.row, breath.track)
      breaths.remove(breath)
      trial.save_air(breath.row, breath.air)
      shortage = trial.play(breath.row, row)
    }
  }
}
