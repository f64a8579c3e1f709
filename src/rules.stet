// What a suggestion promises the arranger. None of this is compiled, and the code that chooses the
// tape shares none of it. The words that it uses are in terms.stet, and reviews.stet, main.stet and
// faster.stet claim that it holds.
//
// The books are named as in reviews.stet. A promise about `book` and `taped` is for both kinds of
// tape, so it fits any of those books and a later one.
import ./airflow
import ./bits { Bit }
import ./books { Row }
import ./chests { Reading }
import ./cranks { Crank }
import ./notation
import ./organs { Organ }
import ./passages { Passage }
import ./terms {
  is_cut_name, is_in_passage, is_in_tail, is_note, is_same_chord, ran_short, sounds_name,
  works_only_pipes,
}
import ./wind

// ---- Any tape

// Tape only takes holes away, and never one of the melody.
pub spec fn spares_melody(book: [Row], taped: [Row]) -> Bool {
  taped.size == book.size and every i, row in book {
    taped[i] == Row { ..row, holes: taped[i].holes } and every track in 0..bits.width {
      if taped[i].holes.has(track) != row.holes.has(track) {
        row.holes.has(track) and not row.melody.has(track)
      }
    }
  }
}

// It also spares the bars that had enough air, and every track that works more than pipes.
pub spec fn tape_is_allowed(
  organ: Organ,
  book: [Row],
  given_readings: [Reading],
  taped: [Row],
) -> Bool {
  spares_melody(book, taped) and given_readings.size == book.size and every i, row in book {
    every track in 0..bits.width {
      if taped[i].holes.has(track) != row.holes.has(track) {
        works_only_pipes(organ, track) and ran_short(book, given_readings, row.bar)
      }
    }
  }
}

// Every row outside the passage has just the holes that it had.
pub spec fn stays_in_passage(passage: Passage, book: [Row], taped: [Row]) -> Bool {
  taped.size == book.size and every i, row in book {
    every track in 0..bits.width {
      if taped[i].holes.has(track) != row.holes.has(track) { is_in_passage(passage, row.bar) }
    }
  }
}

// ---- Cuts

// A note is cut whole: of two holes in line, both are cut or neither is.
pub spec fn cuts_whole_notes(given: [Row], after_cuts: [Row]) -> Bool {
  after_cuts.size == given.size and every i in 1..given.size {
    every track in 0..bits.width {
      if given[i - 1].holes.has(track) and given[i].holes.has(track) {
        after_cuts[i - 1].holes.has(track) == after_cuts[i].holes.has(track)
      }
    }
  }
}

// Only doubled notes are cut, so every row keeps its note names and its lowest pitch.
pub spec fn keeps_chords(
  organ: Organ,
  given: [Row],
  given_readings: [Reading],
  after_cuts: [Row],
) -> Bool {
  given_readings.size == given.size and after_cuts.size == given.size and every i in 0..given.size {
    is_same_chord(organ, given_readings[i].ranks_on, given[i].holes, after_cuts[i].holes)
  }
}

// ---- Shortening

// Shortening takes only the end of a note: each hole that's missing is in its note's tail, and the
// rest of that note is missing too.
pub spec fn only_shortens(after_cuts: [Row], suggested: [Row]) -> Bool {
  suggested.size == after_cuts.size and every i in 0..after_cuts.size {
    every track in 0..bits.width {
      if suggested[i].holes.has(track) != after_cuts[i].holes.has(track) {
        is_in_tail(after_cuts, i, track)
          and not (i + 1 < after_cuts.size and suggested[i + 1].holes.has(track))
      }
    }
  }
}

// So each of the given notes that wasn't cut still has its first half and no gap, and has all of
// its holes if any of them is melody.
pub spec fn keeps_notes(given: [Row], after_cuts: [Row], suggested: [Row]) -> Bool {
  after_cuts.size == given.size and suggested.size == given.size and every track in 0..bits.width {
    every start in 0..given.size {
      every end in start + 1..given.size + 1 {
        if is_note(given, track, start, end) and after_cuts[start].holes.has(track) {
          keeps_note(given, suggested, track, start, end)
        }
      }
    }
  }
}

pub spec fn keeps_note(given: [Row], suggested: [Row], track: Bit, start: Int, end: Int) -> Bool {
  require 0 <= start < end <= given.size, suggested.size == given.size

  is_melody = any i in start..end { given[i].melody.has(track) }
  every i in start..end {
    is_kept = suggested[i].holes.has(track)
    (is_kept or (2 * (i - start) >= end - start and not is_melody))
      and (not is_kept or i == start or suggested[i - 1].holes.has(track))
  }
}

// Each name that a cut note would have sounded in its first half still sounds in that row.
pub spec fn keeps_cut_names(
  organ: Organ,
  given: [Row],
  given_readings: [Reading],
  after_cuts: [Row],
  suggested: [Row],
) -> Bool {
  given_readings.size == given.size
    and after_cuts.size == given.size
    and suggested.size == given.size
    and every i in 0..given.size {
      every name in 0..12 {
        if is_cut_name(organ, given, given_readings, after_cuts, i, name) {
          sounds_name(organ, given_readings[i].ranks_on, suggested[i].holes, name)
        }
      }
    }
}

// ---- The saved text

// Each byte that differs is on the line of a row whose bar ran short.
pub spec fn edits_only_short_bars(
  text: [u8],
  given: [Row],
  given_readings: [Reading],
  saved: [u8],
) -> Bool {
  given_readings.size == given.size and saved.size == text.size and every at in 0..text.size {
    if saved[at] != text[at] {
      any row in given {
        row.offset <= at < notation.line_end(text, row.offset)
          and ran_short(given, given_readings, row.bar)
      }
    }
  }
}

// Each byte that differs is on the line of a row in the passage.
pub spec fn edits_only_passage(text: [u8], given: [Row], passage: Passage, saved: [u8]) -> Bool {
  saved.size == text.size and every at in 0..text.size {
    if saved[at] != text[at] {
      any row in given {
        row.offset <= at < notation.line_end(text, row.offset) and is_in_passage(passage, row.bar)
      }
    }
  }
}

// ---- The faster crank

// At the speed that's advised, the pressure stays at 90% or more all through the book.
pub spec fn has_enough_air(organ: Organ, crank: Crank, book: [Row]) -> Bool {
  every row in 0..book.size {
    wind.pressure_at(airflow.capacity_of(organ), airflow.lowest_level(organ, crank, book, row))
      >= 900
  }
}
