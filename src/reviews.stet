// A book and its suggested thinning, and how each of them played.
import ./bits { Bit, Bits }
import ./books { Row }
import ./chests { Performance }
import ./cranks { Crank }
import ./notation
import ./organs { Organ }
import ./passages { Passage }
import ./rules
import ./savings
import ./shortening
import ./taping
import ./thinning

pub data Review {
  given: List<Row>,
  played: Performance,
  passage: Passage,  // The bars that the suggestion is confined to.
  suggested: List<Row>,
  replayed: Performance,
}

pub fn Review.of(organ: Organ, crank: Crank, take given: List<Row>, passage: Passage) -> Review {
  // The readings are those of the book as it was given, and of the suggestion.
  claim result.given == old given and result.passage == passage
  claim result.played == chests.perform(organ, crank, result.given)
  claim result.replayed == chests.perform(organ, crank, result.suggested)
  claim chests.are_readings_of(organ, crank, result.suggested, result.replayed.readings)

  claim rules.cuts_are_allowed(organ, result.given, result.played.readings, result.suggested)
  claim rules.stays_in_passage(result.passage, result.given, result.suggested)
  claim rules.cuts_whole_notes(result.given, result.suggested)
  claim rules.keeps_chords(organ, result.given, result.played.readings, result.suggested)

  // In every row, the cuts leave the same sets of pipes on.
  claim every i in 0..result.given.size {
    every k in 0..organ.ranks.size {
      result.replayed.readings[i].ranks_on.has(k) == result.played.readings[i].ranks_on.has(k)
    }
  }

  // And they leave no less air, and no less pressure.
  claim every i, before in result.played.readings {
    after = result.replayed.readings[i]
    after.stored >= before.stored and after.pressure >= before.pressure
  }

  played = chests.perform(organ, crank, given)
  suggested = thinning.suggest(organ, crank, given, played.readings, passage)
  replayed = chests.perform(organ, crank, suggested)
  proof rules.stops_are_kept(organ, given, played.readings, suggested)
  proof savings.cuts_never_cost_air(organ, crank, given, played.readings, suggested)
  Review { given, played, passage, suggested, replayed }
}

// Returns the review with notes shortened, in the rows that its cuts left short.
pub fn Review.shortened(take self, organ: Organ, crank: Crank) -> Review {
  // No note has been shortened yet, so each one that's left has all the holes that it was given.
  proved require rules.cuts_whole_notes(@given, @suggested)
  proved require rules.cuts_are_allowed(organ, @given, @played.readings, @suggested)
  proved require rules.stays_in_passage(@passage, @given, @suggested)
  proved require rules.keeps_chords(organ, @given, @played.readings, @suggested)
  proved require chests.are_readings_of(organ, crank, @suggested, @replayed.readings)
  claim result.given == old @given
    and result.played == old @played
    and result.passage == old @passage
  claim result.replayed == chests.perform(organ, crank, result.suggested)
  claim chests.are_readings_of(organ, crank, result.suggested, result.replayed.readings)

  claim rules.cuts_are_allowed(organ, result.given, result.played.readings, result.suggested)
  claim rules.stays_in_passage(result.passage, result.given, result.suggested)
  claim rules.only_shortens(old @suggested, result.suggested)
  claim rules.keeps_notes(result.given, old @suggested, result.suggested)
  claim rules.keeps_cut_names(
    organ,
    result.given,
    result.played.readings,
    old @suggested,
    result.suggested,
  )

  // Every row has the same sets of pipes on as with the cuts alone, and no less air or pressure.
  claim every i, before in old @replayed.readings {
    after = result.replayed.readings[i]
    after.stored >= before.stored
      and after.pressure >= before.pressure
      and every k in 0..organ.ranks.size { after.ranks_on.has(k) == before.ranks_on.has(k) }
  }

  suggested = shortening.suggest(
    organ, crank, @suggested, @replayed.readings, @given, @played.readings, @passage,
  )
  replayed = chests.perform(organ, crank, suggested)
  proof rules.notes_are_kept(@given, @suggested, suggested)
  proof rules.stops_are_kept(organ, @suggested, @played.readings, suggested)
  proof savings.cuts_never_cost_air(organ, crank, @suggested, @played.readings, suggested)
  Review { ..self, suggested, replayed }
}

// Returns suggested.book, from the text that the given rows were read from.
pub fn Review.suggested_text(self, text: [u8]) -> List<u8> {
  proved require notation.has_rows(text, text.size + 1, @given),
    rules.spares_melody(@given, @suggested)
  claim notation.is_taped(text, @given, @suggested, @given.size, result)
  claim notation.has_rows(result, result.size + 1, @suggested)

  taped = books.tape_over(text, @given, @suggested)
  proof taping.reads_back(text, @given, @suggested, taped)
  taped
}

pub fn Review.cut_holes(self, row: Size) -> Bits {
  @given[row].holes.difference(@suggested[row].holes)
}

// The tape over one note. It was given with `holes`, and has `kept` of them, or 0 if it's cut.
pub data Tape { track: Bit, holes: Size, kept: Size }

// Returns the tapes that begin in a row, from the lowest track up.
pub fn Review.tapes_from(self, row: Size) -> List<Tape> {
  before = if row == 0 { Bits.empty() } else { @cut_holes(row - 1) }
  @cut_holes(row).difference(before).members().map(track => {
    var start = row
    while start > 0 and @given[start - 1].holes.has(track) { start -= 1 }
    Tape { track, holes: books.note_end(@given, row, track) - start, kept: row - start }
  })
}
