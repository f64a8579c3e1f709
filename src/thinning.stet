// Chooses the notes to cut.
//
// It plays the book a row at a time. When a row runs short, it cuts the greediest doubled note that
// could be to blame, winds back to where that note began, and plays the row again. It moves on once
// the row has enough air, or there's nothing left to cut. Cutting a note never leaves less air for
// any row, so the rows that it has passed don't need another look.
import ./bits { Bits }
import ./books { Row }
import ./chests { Chest, Reading }
import ./cranks { Crank }
import ./drafts { Draft, Note }
import ./organs { Organ }
import ./rules
import ./wind { Air }

// A note that ended more turns of the crank ago than this isn't blamed for a shortage. That keeps
// each cut near the sag that it mends, and the time in proportion to the book's length.
const turns_to_blame = 2

// `air` is what the note asks for in a tick, added up over its rows.
type Suspect { note: Note, air: Air }

// Returns the book with its cuts made. `readings` are from playing it as it was given.
pub fn suggest(organ: Organ, crank: Crank, book: [Row], readings: [Reading]) -> List<Row> {
  require readings.size == book.size
  claim rules.cuts_are_allowed(organ, book, readings, result)
  claim rules.cuts_whole_notes(book, result)
  claim rules.keeps_chords(organ, book, readings, result)

  var draft = Draft.new(organ, book, readings)
  thin(edit draft, organ, crank, readings)
  List.filled_by(book.size, i => Row { ..book[i], holes: draft.rows[i].holes })
}

fn thin(edit draft: Draft, organ: Organ, crank: Crank, readings: [Reading]) {
  proved require draft.keeps_chords(organ, readings)
  claim draft.is_draft_of(old draft) and draft.keeps_chords(organ, readings)

  // chest_at[i] is the chest as row i arrives, with the cuts so far.
  var chest_at = List.filled(draft.rows.size + 1, Chest.new(organ)), suspects = List<Suspect>()
  for row in 0..readings.size {
    invariant draft.is_draft_of(old draft) and draft.keeps_chords(organ, readings)
    invariant every suspect in suspects { (old draft).is_whole(suspect.note) }

    for note in draft.loose_notes_from(row) {
      air = note_air(organ, readings, note)
      if air > 0 { suspects.push(Suspect { note, air }) }
    }

    var reading = replay(edit chest_at, organ, crank, draft, row, row)
    loop {
      suspects.retain(suspect => could_be_to_blame(suspect.note, row, chest_at, crank))
      if not reading.is_short() { break }

      // Of two that are as greedy, the later one is nearer to the shortage. One that can't be cut
      // now never can be, since cuts only take its doubles away.
      at = suspects.find_max_by(suspect => (suspect.air, suspect.note.start)) else break
      note = suspects.remove(at).note
      if draft.try_cut(organ, readings, note) {
        reading = replay(edit chest_at, organ, crank, draft, note.start, row)
      }
    }
  }
}

// Plays the draft from row `first` through row `last`, and returns the reading for that one.
fn replay(
  edit chest_at: [Chest],
  organ: Organ,
  crank: Crank,
  draft: Draft,
  first: Size,
  last: Size,
) -> Reading {
  var chest = chest_at[first], row = first
  loop {
    reading = chest.play(organ, crank, draft.rows[row].holes)
    chest_at[row + 1] = chest
    if row == last { return reading }
    row += 1
  }
}

// If the reservoir has spilled since a note ended, any air that cutting it saved would be spilled
// too.
fn could_be_to_blame(note: Note, row: Size, chest_at: [Chest], crank: Crank) -> Bool {
  note.end > row
    or (row - note.end < turns_to_blame * crank.rows_per_turn
      and chest_at[note.end].reservoir.spilled == chest_at[row].reservoir.spilled)
}

fn note_air(organ: Organ, readings: [Reading], note: Note) -> Air {
  hole = Bits.of([note.track])
  readings[note.start..note.end].sum(reading => chests.pipe_demand(organ, reading.ranks_on, hole))
}
