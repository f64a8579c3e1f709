// Chooses the notes to cut.
//
// It plays the book a row at a time. When a row runs short, it cuts the greediest doubled note that
// could be to blame, winds back to where that note began, and plays the row again. It moves on once
// the row has enough air, or there's nothing left to cut. Cutting a note never leaves less air for
// any row, so the rows that it has passed don't need another look.
import ./bits { Bits }
import ./books { Row }
import ./chests { Chest, Reading }
import ./cranks { Crank }
import ./drafts { Draft, Note }
import ./organs { Organ }
import ./rules
import ./wind { Air, Reservoir }

// A note that last sounded more turns of the crank ago than this isn't blamed for a shortage. That
// keeps each cut near the sag that it mends, and the time in proportion to the book's length.
const turns_to_blame = 2

type Suspect {
  note: Note,
  ranks: Bits,  // The sets that have a pipe on its track.
  air: Air,     // What it asks for in a tick, added up over its rows.
}

// Returns the book with its cuts made. `readings` are from playing it as it was given.
pub fn suggest(organ: Organ, crank: Crank, book: [Row], readings: [Reading]) -> List<Row> {
  require readings.size == book.size
  claim rules.cuts_are_allowed(organ, book, readings, result)
  claim rules.cuts_whole_notes(book, result)
  claim rules.keeps_chords(organ, book, readings, result)

  var draft = Draft.new(organ, book, readings)
  thin(edit draft, organ, crank, readings)
  List.filled_by(book.size, i => Row { ..book[i], holes: draft.rows[i].holes })
}

fn thin(edit draft: Draft, organ: Organ, crank: Crank, readings: [Reading]) {
  proved require draft.keeps_chords(organ, readings)
  claim draft.is_draft_of(old draft) and draft.keeps_chords(organ, readings)

  // chest_at[i] is the chest as row i arrives, with the cuts so far.
  var chest_at = List.filled(draft.rows.size + 1, Chest.new(organ)), suspects = List<Suspect>()
  for row in 0..readings.size {
    invariant draft.is_draft_of(old draft) and draft.keeps_chords(organ, readings)
    invariant every suspect in suspects { (old draft).is_whole(suspect.note) }

    suspects.retain(suspect => suspect.note.end > first_to_blame(row, crank))
    for note in draft.loose_notes_from(row) {
      suspect = Suspect.of(organ, readings, note)
      if suspect.air > 0 { suspects.push(suspect) }
    }

    var reading = replay(edit chest_at, organ, crank, draft, row, row), held_over = List<Suspect>()
    while reading.is_short() {
      // Of two that are as greedy, the later one is nearer to the shortage. One that can't be cut
      // now never can be, since cuts only take its doubles away.
      at = suspects.find_max_by(suspect => (suspect.air, suspect.note.start)) else break
      suspect = suspects.remove(at)
      last = suspect.last_sounded(readings, first_to_blame(row, crank), row)
      if last is some(sounded)
          and (sounded == row or could_save(chest_at[sounded + 1].reservoir, reading)) {
        if draft.try_cut(organ, readings, suspect.note) {
          reading = replay(edit chest_at, organ, crank, draft, suspect.note.start, row)
        }
      } else if suspect.note.end > row + 1 {
        held_over.push(suspect)  // A stop may yet bring its pipes on.
      }
    }

    suspects.append(held_over)
  }
}

// Plays the draft from row `first` through row `last`, and returns the reading for that one.
fn replay(
  edit chest_at: [Chest],
  organ: Organ,
  crank: Crank,
  draft: Draft,
  first: Size,
  last: Size,
) -> Reading {
  var chest = chest_at[first], row = first
  loop {
    reading = chest.play(organ, crank, draft.rows[row].holes)
    chest_at[row + 1] = chest
    if row == last { return reading }
    row += 1
  }
}

fn first_to_blame(row: Size, crank: Crank) -> Int { row - turns_to_blame * crank.rows_per_turn }

// Whether any air that was added to the reservoir would last until a later row ran short, or would
// all be spilled first.
fn could_save(reservoir: Reservoir, shortage: Reading) -> Bool {
  reservoir.stored < reservoir.capacity() and reservoir.spilled == shortage.spilled
}

fn Suspect.of(organ: Organ, readings: [Reading], note: Note) -> Suspect {
  var ranks = Bits.empty()
  for k, rank in organ.ranks {
    if rank.keys.has(note.track) { ranks.add(k) }
  }

  hole = Bits.of([note.track])
  air = readings[note.start..note.end].sum(
    reading => chests.pipe_demand(organ, reading.ranks_on, hole)
  )
  Suspect { note, ranks, air }
}

// Returns the latest of the rows from `first` through `last` in which the note takes air.
fn Suspect.last_sounded(self, readings: [Reading], first: Int, last: Size) -> Size? {
  for row in reverse max(first, @note.start)..min(last + 1, @note.end) {
    if not readings[row].ranks_on.intersection(@ranks).is_empty() { return row }
  }

  none
}
