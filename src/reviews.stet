// A book and its suggestion, and how each of them played.
//
// There are three books, which have the same names all through the program:
//
//   given        the arranger's book
//   after_cuts   that book with whole notes cut
//   suggested    the whole suggestion, which is `after_cuts` with any notes shortened too
//
// To tape is to cover a hole in either way, by cutting its note or by shortening it.
import ./bits { Bit, Bits }
import ./books { Row }
import ./chests { Performance }
import ./cranks { Crank }
import ./cutting
import ./lemmas
import ./notation
import ./notes { Note }
import ./organs { Organ }
import ./passages { Passage }
import ./rules
import ./savings
import ./shortening
import ./taping

pub data Review {
  given: List<Row>,
  as_given: Performance,
  passage: Passage,  // The bars that the suggestion is confined to.
  suggested: List<Row>,
  as_suggested: Performance,
}

// Returns the review whose suggestion has only cuts.
pub fn Review.of(organ: Organ, crank: Crank, take given: List<Row>, passage: Passage) -> Review {
  // The readings are those of the book as it was given, and of the suggestion.
  claim result.given == old given and result.passage == passage
  claim result.as_given == chests.perform(organ, crank, result.given)
  claim result.as_suggested == chests.perform(organ, crank, result.suggested)
  claim chests.are_readings_of(organ, crank, result.suggested, result.as_suggested.readings)

  claim rules.tape_is_allowed(organ, result.given, result.as_given.readings, result.suggested)
  claim rules.stays_in_passage(result.passage, result.given, result.suggested)
  claim rules.cuts_whole_notes(result.given, result.suggested)
  claim rules.keeps_chords(organ, result.given, result.as_given.readings, result.suggested)

  // In every row, the cuts leave the same sets of pipes on.
  claim every i in 0..result.given.size {
    every k in 0..organ.ranks.size {
      result.as_suggested.readings[i].ranks_on.has(k) == result.as_given.readings[i].ranks_on.has(k)
    }
  }

  // And they leave no less air, and no less pressure.
  claim every i, before in result.as_given.readings {
    after = result.as_suggested.readings[i]
    after.stored >= before.stored and after.pressure >= before.pressure
  }

  as_given = chests.perform(organ, crank, given)
  after_cuts = cutting.cut_notes(organ, crank, given, as_given.readings, passage)
  as_suggested = chests.perform(organ, crank, after_cuts)
  proof lemmas.stops_are_kept(organ, given, as_given.readings, after_cuts)
  proof savings.tape_never_costs_air(organ, crank, given, as_given.readings, after_cuts)
  Review { given, as_given, passage, suggested: after_cuts, as_suggested }
}

// Returns the review with notes shortened, in the rows that its cuts left short.
pub fn Review.shortened(take self, organ: Organ, crank: Crank) -> Review {
  // No note has been shortened yet, so each one that's left has all the holes that it was given.
  proved require rules.cuts_whole_notes(@given, @suggested)
  proved require rules.tape_is_allowed(organ, @given, @as_given.readings, @suggested)
  proved require rules.stays_in_passage(@passage, @given, @suggested)
  proved require rules.keeps_chords(organ, @given, @as_given.readings, @suggested)
  proved require chests.are_readings_of(organ, crank, @suggested, @as_suggested.readings)
  claim result.given == old @given
    and result.as_given == old @as_given
    and result.passage == old @passage
  claim result.as_suggested == chests.perform(organ, crank, result.suggested)
  claim chests.are_readings_of(organ, crank, result.suggested, result.as_suggested.readings)

  claim rules.tape_is_allowed(organ, result.given, result.as_given.readings, result.suggested)
  claim rules.stays_in_passage(result.passage, result.given, result.suggested)
  claim rules.only_shortens(old @suggested, result.suggested)
  claim rules.keeps_notes(result.given, old @suggested, result.suggested)
  claim rules.keeps_cut_names(
    organ,
    result.given,
    result.as_given.readings,
    old @suggested,
    result.suggested,
  )

  // Every row has the same sets of pipes on as with the cuts alone, and no less air or pressure.
  claim every i, before in old @as_suggested.readings {
    after = result.as_suggested.readings[i]
    after.stored >= before.stored
      and after.pressure >= before.pressure
      and every k in 0..organ.ranks.size { after.ranks_on.has(k) == before.ranks_on.has(k) }
  }

  after_cuts = @suggested
  readings_after_cuts = @as_suggested.readings
  suggested = shortening.shorten_notes(
    organ, crank, @given, @as_given.readings, after_cuts, readings_after_cuts, @passage,
  )
  as_suggested = chests.perform(organ, crank, suggested)
  proof lemmas.notes_are_kept(@given, after_cuts, suggested)
  proof lemmas.stops_are_kept(organ, after_cuts, @as_given.readings, suggested)
  proof savings.tape_never_costs_air(organ, crank, after_cuts, @as_given.readings, suggested)
  Review { ..self, suggested, as_suggested }
}

// Returns suggested.book, from the text that the given rows were read from.
pub fn Review.suggested_text(self, text: [u8]) -> List<u8> {
  proved require notation.has_rows(text, text.size + 1, @given),
    rules.spares_melody(@given, @suggested)
  claim notation.is_taped(text, @given, @suggested, @given.size, result)
  claim notation.has_rows(result, result.size + 1, @suggested)

  taped_text = books.tape_over(text, @given, @suggested)
  proof taping.reads_back(text, @given, @suggested, taped_text)
  taped_text
}

pub fn Review.taped_holes(self, row: Size) -> Bits {
  @given[row].holes.difference(@suggested[row].holes)
}

// The tape over one note. It was given with `holes`, and has `kept` of them, or 0 if it's cut.
pub data Tape { track: Bit, holes: Size, kept: Size }

// Returns the tapes that begin in a row, from the lowest track up.
pub fn Review.tapes_from(self, row: Size) -> List<Tape> {
  notes.first_holes(row, i => @taped_holes(i)).members().map(track => {
    note = Note.around(@given, row, track)
    Tape { track, holes: note.size(), kept: row - note.start }
  })
}
