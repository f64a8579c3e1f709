// Chooses the notes to cut.
//
// It plays the book a row at a time. When a row runs short, it cuts the greediest doubled note that
// could be to blame, winds back to where that note began, and plays the row again. It moves on once
// the row has enough air, or there's nothing left to cut. Cutting a note never leaves less air for
// any row, so the rows that it has passed don't need another look.
import ./bits { Bits }
import ./books { Row }
import ./chests { Reading }
import ./chords { Voicings }
import ./cranks { Crank }
import ./drafts { Draft }
import ./notes { Note }
import ./organs { Organ }
import ./passages { Passage }
import ./rules
import ./trials { Trial }
import ./wind { Air }

type Suspect {
  note: Note,
  ranks: Bits,  // The sets that have a pipe on its track.
  air: Air,     // What it asks for in a tick, added up over its rows.
}

// Returns the book with its cuts made.
pub fn cut_notes(
  organ: Organ,
  crank: Crank,
  given: [Row],
  given_readings: [Reading],
  passage: Passage,
) -> List<Row> {
  require given_readings.size == given.size
  claim rules.tape_is_allowed(organ, given, given_readings, result)
  claim rules.stays_in_passage(passage, given, result)
  claim rules.cuts_whole_notes(given, result)
  claim rules.keeps_chords(organ, given, given_readings, result)

  var draft = Draft.new(organ, given, given_readings, passage)
  make_cuts(edit draft, organ, crank, given_readings, passage.end_row(given))
  List.filled_by(given.size, i => Row { ..given[i], holes: draft.rows[i].holes })
}

// The rows from `end` on call for no cuts, even if they're short.
fn make_cuts(edit draft: Draft, organ: Organ, crank: Crank, given_readings: [Reading], end: Size) {
  proved require draft.keeps_chords(organ, given_readings)
  claim draft.is_draft_of(old draft) and draft.keeps_chords(organ, given_readings)

  voicings = Voicings.of(organ, given_readings)
  var trial = Trial.new(organ, crank, given_readings), suspects = Heap<Suspect>()
  for row in 0..end {
    invariant draft.is_draft_of(old draft) and draft.keeps_chords(organ, given_readings)
    invariant every suspect in suspects.items() { suspect.note.is_in((old draft).given) }

    // Old suspects are passed over when they come up, so this only has to keep them from piling up.
    first = row - trial.reach()
    if row % crank.rows_per_turn == 0 {
      suspects.retain(suspect => suspect.note.end > first, goes_before)
    }

    for note in notes.beginning_in(draft.given, row, draft.rows[row].loose) {
      suspect = Suspect.of(organ, given_readings, note)
      if suspect.air > 0 { suspects.push(suspect, goes_before) }
    }

    var held_over = List<Suspect>()
    while trial.shortage_in(row) is some(shortage) {
      invariant every suspect in suspects.items() { suspect.note.is_in((old draft).given) }
      invariant every suspect in held_over { suspect.note.is_in((old draft).given) }

      // One that can't be cut now never can be, since cuts only take its doubles away.
      suspect = suspects.pop(goes_before) else break
      note = suspect.note
      if suspect.last_sounded(given_readings, first, row) is some(sounded)
          and trial.is_to_blame(sounded, shortage) {
        if draft.try_cut(organ, given_readings, voicings, note) {
          for i in note.start..note.end {
            trial.save_air(i, air_in_row(organ, given_readings[i], note))
          }
        }
      } else if note.end > row + 1 {
        held_over.push(suspect)  // A stop may yet bring its pipes on.
      }
    }

    for held in held_over { suspects.push(held, goes_before) }
  }
}

// Of two that are as greedy, the later one is nearer to the shortage. Then the lower track goes.
fn goes_before(one: Suspect, other: Suspect) -> Bool {
  (one.air, one.note.start, other.note.track) > (other.air, other.note.start, one.note.track)
}

fn Suspect.of(organ: Organ, given_readings: [Reading], note: Note) -> Suspect {
  claim result.note == note

  var ranks = Bits.empty()
  for k, rank in organ.ranks {
    if rank.keys.has(note.track) { ranks.add(k) }
  }

  air = given_readings[note.start..note.end].sum(reading => air_in_row(organ, reading, note))
  Suspect { note, ranks, air }
}

fn air_in_row(organ: Organ, reading: Reading, note: Note) -> Air {
  chests.pipe_demand(organ, reading.ranks_on, Bits.of([note.track]))
}

// Returns the latest of the rows from `first` through `last` in which the note takes air.
fn Suspect.last_sounded(self, given_readings: [Reading], first: Int, last: Size) -> Size? {
  for row in reverse max(first, @note.start)..min(last + 1, @note.end) {
    if not given_readings[row].ranks_on.intersection(@ranks).is_empty() { return row }
  }

  none
}
