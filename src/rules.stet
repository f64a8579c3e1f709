// What a suggestion promises the arranger, as terms for claims. None of this is compiled, and the
// code that chooses the tape shares none of it.
//
// The books are named as in reviews.stet. A rule on `book` and `taped` is for both kinds of tape,
// so it fits any of those books and a later one.
import ./airflow
import ./bits { Bit, Bits }
import ./books { Row }
import ./chests { Reading }
import ./cranks { Crank }
import ./notation
import ./organs { Organ, Rank }
import ./passages { Passage }
import ./wind

// Whether the pressure fell below 90% in a bar. The number is repeated here so that a slip in the
// code's own test can't change the claims with it.
pub spec fn ran_short(book: [Row], given_readings: [Reading], bar: Int) -> Bool {
  any i in 0..book.size { book[i].bar == bar and given_readings[i].pressure < 900 }
}

// Whether the pressure stays at 90% or more all through a book, at this speed.
pub spec fn has_enough_air(organ: Organ, crank: Crank, book: [Row]) -> Bool {
  every row in 0..book.size {
    wind.pressure_at(airflow.capacity_of(organ), airflow.lowest_level(organ, crank, book, row))
      >= 900
  }
}

// Whether a track works no stop, no cancel, no drum and no figure.
pub spec fn works_only_pipes(organ: Organ, track: Int) -> Bool {
  (every rank in organ.ranks {
    if rank.stop is some(stop) { stop.on != track and stop.cancel != track }
  })
    and (every drum in organ.drums { drum.track != track })
    and every figure in organ.figures { figure.track != track }
}

// Whether `taped` is `book` but for some missing holes, none of which is melody.
pub spec fn spares_melody(book: [Row], taped: [Row]) -> Bool {
  taped.size == book.size and every i, row in book {
    taped[i] == Row { ..row, holes: taped[i].holes } and every track in 0..bits.width {
      if taped[i].holes.has(track) != row.holes.has(track) {
        row.holes.has(track) and not row.melody.has(track)
      }
    }
  }
}

// Whether the tape spares the melody, the bars that had enough air, and all that isn't a pipe.
pub spec fn tape_is_allowed(
  organ: Organ,
  book: [Row],
  given_readings: [Reading],
  taped: [Row],
) -> Bool {
  spares_melody(book, taped) and given_readings.size == book.size and every i, row in book {
    every track in 0..bits.width {
      if taped[i].holes.has(track) != row.holes.has(track) {
        works_only_pipes(organ, track) and ran_short(book, given_readings, row.bar)
      }
    }
  }
}

// A Row counts its bar from 0, and a passage from 1.
pub spec fn is_in_passage(passage: Passage, bar: Int) -> Bool {
  passage.first - 1 <= bar < passage.last
}

// Whether every row outside the passage has just the holes that it had.
pub spec fn stays_in_passage(passage: Passage, book: [Row], taped: [Row]) -> Bool {
  taped.size == book.size and every i, row in book {
    every track in 0..bits.width {
      if taped[i].holes.has(track) != row.holes.has(track) { is_in_passage(passage, row.bar) }
    }
  }
}

// Of two holes in line, both are cut or neither is.
pub spec fn cuts_whole_notes(given: [Row], after_cuts: [Row]) -> Bool {
  after_cuts.size == given.size and every i in 1..given.size {
    every track in 0..bits.width {
      if given[i - 1].holes.has(track) and given[i].holes.has(track) {
        after_cuts[i - 1].holes.has(track) == after_cuts[i].holes.has(track)
      }
    }
  }
}

// Whether a track has one whole note from row `start` up to but not including row `end`.
pub spec fn is_note(book: [Row], track: Bit, start: Int, end: Int) -> Bool {
  0 <= start < end <= book.size
    and (every i in start..end { book[i].holes.has(track) })
    and (start == 0 or not book[start - 1].holes.has(track))
    and (end == book.size or not book[end].holes.has(track))
}

// Whether a hole has at least half of its note before it, and none of that note is melody.
pub spec fn is_in_tail(book: [Row], row: Int, track: Bit) -> Bool {
  any start in 0..row + 1 {
    any end in row + 1..book.size + 1 {
      is_note(book, track, start, end)
        and 2 * (row - start) >= end - start
        and every i in start..end { not book[i].melody.has(track) }
    }
  }
}

// Each hole that's missing is in its note's tail, and the rest of that note is missing too. So the
// note begins where it did, stays in one piece and keeps at least half its length.
pub spec fn only_shortens(after_cuts: [Row], suggested: [Row]) -> Bool {
  suggested.size == after_cuts.size and every i in 0..after_cuts.size {
    every track in 0..bits.width {
      if suggested[i].holes.has(track) != after_cuts[i].holes.has(track) {
        is_in_tail(after_cuts, i, track)
          and not (i + 1 < after_cuts.size and suggested[i + 1].holes.has(track))
      }
    }
  }
}

// What the arranger would hear: each of the given notes that wasn't cut still has its first half
// and no gap, and has all of its holes if any of them is melody.
pub spec fn keeps_notes(given: [Row], after_cuts: [Row], suggested: [Row]) -> Bool {
  after_cuts.size == given.size and suggested.size == given.size and every track in 0..bits.width {
    every start in 0..given.size {
      every end in start + 1..given.size + 1 {
        if is_note(given, track, start, end) and after_cuts[start].holes.has(track) {
          keeps_note(given, suggested, track, start, end)
        }
      }
    }
  }
}

spec fn keeps_note(given: [Row], suggested: [Row], track: Bit, start: Int, end: Int) -> Bool {
  require 0 <= start < end <= given.size, suggested.size == given.size

  is_melody = any i in start..end { given[i].melody.has(track) }
  every i in start..end {
    is_kept = suggested[i].holes.has(track)
    (is_kept or (2 * (i - start) >= end - start and not is_melody))
      and (not is_kept or i == start or suggested[i - 1].holes.has(track))
  }
}

pub proof fn notes_are_kept(given: [Row], after_cuts: [Row], suggested: [Row]) {
  require spares_melody(given, after_cuts), cuts_whole_notes(given, after_cuts)
  require only_shortens(after_cuts, suggested)
  claim keeps_notes(given, after_cuts, suggested)

  prove every track in 0..bits.width {
    every start in 0..given.size {
      every end in start + 1..given.size + 1 {
        if is_note(given, track, start, end) and after_cuts[start].holes.has(track) {
          keeps_note(given, suggested, track, start, end)
        }
      }
    }
  } by {
    note_is_kept(given, after_cuts, suggested, track, start, end)
  }
}

proof fn note_is_kept(
  given: [Row],
  after_cuts: [Row],
  suggested: [Row],
  track: Bit,
  start: Int,
  end: Int,
) {
  require spares_melody(given, after_cuts), cuts_whole_notes(given, after_cuts)
  require only_shortens(after_cuts, suggested)
  require is_note(given, track, start, end), after_cuts[start].holes.has(track)
  claim keeps_note(given, suggested, track, start, end)

  prove every i in start..end { after_cuts[i].holes.has(track) }
}

pub spec fn rank_sounds(rank: Rank, holes: Bits, pitch: Int) -> Bool {
  any track in 0..bits.width {
    rank.is_keyed(holes, track) and rank.pipes[track - rank.first_track].pitch == pitch
  }
}

// Whether a row with these holes sounds a pipe of this pitch.
pub spec fn sounds(organ: Organ, ranks_on: Bits, holes: Bits, pitch: Int) -> Bool {
  any k in 0..organ.ranks.size {
    ranks_on.has(k) and rank_sounds(organ.ranks[k], holes, pitch)
  }
}

// `name` is 0 for a C in any octave, 1 for a C#, and so on.
pub spec fn sounds_name(organ: Organ, ranks_on: Bits, holes: Bits, name: Int) -> Bool {
  any pitch in 0..bits.width { pitch % 12 == name and sounds(organ, ranks_on, holes, pitch) }
}

pub spec fn sounds_below(organ: Organ, ranks_on: Bits, holes: Bits, limit: Int) -> Bool {
  any pitch in 0..bits.width { pitch < limit and sounds(organ, ranks_on, holes, pitch) }
}

// Whether two rows sound the same note names, and go down to the same lowest pitch.
pub spec fn is_same_chord(organ: Organ, ranks_on: Bits, one: Bits, other: Bits) -> Bool {
  opaque

  (every name in 0..12 {
    sounds_name(organ, ranks_on, one, name) == sounds_name(organ, ranks_on, other, name)
  })
    and every limit in 0..bits.width {
      sounds_below(organ, ranks_on, one, limit) == sounds_below(organ, ranks_on, other, limit)
    }
}

pub proof fn same_chords_chain(
  organ: Organ,
  ranks_on: Bits,
  first: Bits,
  second: Bits,
  third: Bits,
) {
  about is_same_chord(organ, ranks_on, first, second), is_same_chord(organ, ranks_on, second, third)
  claim if is_same_chord(organ, ranks_on, first, second)
      and is_same_chord(organ, ranks_on, second, third) {
    is_same_chord(organ, ranks_on, first, third)
  }
}

// Only doubled notes are cut.
pub spec fn keeps_chords(
  organ: Organ,
  given: [Row],
  given_readings: [Reading],
  after_cuts: [Row],
) -> Bool {
  given_readings.size == given.size and after_cuts.size == given.size and every i in 0..given.size {
    is_same_chord(organ, given_readings[i].ranks_on, given[i].holes, after_cuts[i].holes)
  }
}

// Whether a hole is in the first half of its note, rounded up.
pub spec fn is_in_first_half(book: [Row], row: Int, track: Bit) -> Bool {
  any start in 0..row + 1 {
    any end in row + 1..book.size + 1 {
      is_note(book, track, start, end) and row - start < (end - start).ceil_div(2)
    }
  }
}

// Whether a hole on this track would sound a note name, in any octave.
pub spec fn track_sounds_name(organ: Organ, ranks_on: Bits, track: Bit, name: Int) -> Bool {
  any k, rank in organ.ranks {
    ranks_on.has(k)
      and rank.keys.has(track)
      and rank.pipes[track - rank.first_track].pitch % 12 == name
  }
}

pub proof fn hole_sounds_name(organ: Organ, ranks_on: Bits, holes: Bits, track: Bit, name: Int) {
  claim if holes.has(track) and track_sounds_name(organ, ranks_on, track, name) {
    sounds_name(organ, ranks_on, holes, name)
  }

  prove every k, rank in organ.ranks {
    if holes.has(track) and ranks_on.has(k) and rank.keys.has(track) {
      sounds(organ, ranks_on, holes, rank.pipes[track - rank.first_track].pitch)
    }
  }
}

// Whether a note that was cut would have sounded this name, in a row of its first half.
pub spec fn is_cut_name(
  organ: Organ,
  given: [Row],
  given_readings: [Reading],
  after_cuts: [Row],
  row: Int,
  name: Int,
) -> Bool {
  0 <= row < min(given_readings.size, after_cuts.size) and any track in 0..bits.width {
    is_in_first_half(given, row, track)
      and not after_cuts[row].holes.has(track)
      and track_sounds_name(organ, given_readings[row].ranks_on, track, name)
  }
}

// Whether each such name still sounds in its row.
pub spec fn keeps_cut_names(
  organ: Organ,
  given: [Row],
  given_readings: [Reading],
  after_cuts: [Row],
  suggested: [Row],
) -> Bool {
  given_readings.size == given.size
    and after_cuts.size == given.size
    and suggested.size == given.size
    and every i in 0..given.size {
      every name in 0..12 {
        if is_cut_name(organ, given, given_readings, after_cuts, i, name) {
          sounds_name(organ, given_readings[i].ranks_on, suggested[i].holes, name)
        }
      }
    }
}

// The cuts alone lose none of them.
pub proof fn cuts_keep_names(
  organ: Organ,
  given: [Row],
  given_readings: [Reading],
  after_cuts: [Row],
) {
  require keeps_chords(organ, given, given_readings, after_cuts)
  claim keeps_cut_names(organ, given, given_readings, after_cuts, after_cuts)

  prove every i in 0..given.size {
    every name in 0..12 {
      every track in 0..bits.width {
        if given[i].holes.has(track)
            and track_sounds_name(organ, given_readings[i].ranks_on, track, name) {
          sounds_name(organ, given_readings[i].ranks_on, after_cuts[i].holes, name)
        }
      }
    }
  } by {
    hole_sounds_name(organ, given_readings[i].ranks_on, given[i].holes, track, name)
  }
}

// Whether each byte that differs is on the line of a row whose bar ran short.
pub spec fn edits_only_short_bars(
  text: [u8],
  given: [Row],
  given_readings: [Reading],
  saved: [u8],
) -> Bool {
  given_readings.size == given.size and saved.size == text.size and every at in 0..text.size {
    if saved[at] != text[at] {
      any row in given {
        row.offset <= at < notation.line_end(text, row.offset)
          and ran_short(given, given_readings, row.bar)
      }
    }
  }
}

// Whether each byte that differs is on the line of a row in the passage.
pub spec fn edits_only_passage(text: [u8], given: [Row], passage: Passage, saved: [u8]) -> Bool {
  saved.size == text.size and every at in 0..text.size {
    if saved[at] != text[at] {
      any row in given {
        row.offset <= at < notation.line_end(text, row.offset) and is_in_passage(passage, row.bar)
      }
    }
  }
}

// Allowed tape turns no set of pipes on or off.
pub proof fn stops_are_kept(organ: Organ, book: [Row], given_readings: [Reading], taped: [Row]) {
  require tape_is_allowed(organ, book, given_readings, taped)
  claim every rank in organ.ranks {
    every count in 0..book.size + 1 {
      chests.is_on_after(rank, taped, count) == chests.is_on_after(rank, book, count)
    }
  }
}
