// The rules for shortening a note. All of that tape goes through Tails.try_tape_from, so whatever
// chooses the notes can't break them.
import ./bits { Bit, Bits }
import ./books { Row }
import ./chests { Reading }
import ./doubles { Doubles }
import ./drafts { Note }
import ./organs { Organ }
import ./passages { Passage }
import ./rules { is_in_passage, ran_short, works_only_pipes }

// A note's tail is the holes at its end that may be taped over. This has a row's holes that are in
// a tail, those of them that have been taped, and those from which tape has been refused.
pub data TailRow { loose: Bits, taped: Bits, refused: Bits }

pub type Tails { pub readonly rows: List<TailRow> }
  claim every row in @rows {
    every track in 0..bits.width {
      if row.taped.has(track) { row.loose.has(track) }
    }
  }

  // Tape runs to the end of its tail.
  claim every i in 1..@rows.size {
    every track in 0..bits.width {
      if @rows[i - 1].taped.has(track) and @rows[i].loose.has(track) { @rows[i].taped.has(track) }
    }
  }

// Whether each loose hole may be taped over, and so may the rest of its note.
pub spec fn are_tails(rows: [TailRow], organ: Organ, book: [Row], readings: [Reading]) -> Bool {
  rows.size == book.size and readings.size == book.size and every i in 0..book.size {
    every track in 0..bits.width {
      if rows[i].loose.has(track) {
        may_tape(organ, book, readings, i, track)
          and (i + 1 == book.size
            or rows[i + 1].loose.has(track)
            or not book[i + 1].holes.has(track))
      }
    }
  }
}

spec fn may_tape(organ: Organ, book: [Row], readings: [Reading], row: Int, track: Bit) -> Bool {
  require 0 <= row < book.size, readings.size == book.size

  rules.is_in_tail(book, row, track)
    and works_only_pipes(organ, track)
    and ran_short(book, readings, book[row].bar)
}

pub spec fn are_in_passage(rows: [TailRow], book: [Row], passage: Passage) -> Bool {
  rows.size == book.size and every i in 0..book.size {
    every track in 0..bits.width {
      if rows[i].loose.has(track) { is_in_passage(passage, book[i].bar) }
    }
  }
}

// `readings` are from playing the book as it was given, before any cuts.
pub fn Tails.of(organ: Organ, book: [Row], readings: [Reading], passage: Passage) -> Tails {
  require readings.size == book.size
  claim are_tails(result.rows, organ, book, readings)
  claim are_in_passage(result.rows, book, passage)
  claim every row in result.rows { row.taped == Bits.empty() }

  short_bars = drafts.find_short_bars(book, readings, passage)
  keys = drafts.pipe_only_tracks(organ)
  blank = TailRow { loose: Bits.empty(), taped: Bits.empty(), refused: Bits.empty() }
  var rows = List.filled(book.size, blank)
  for start, row in book {
    before = if start == 0 { Bits.empty() } else { book[start - 1].holes }
    starts = row.holes.difference(before).intersection(keys)
    for track in starts.members() {
      invariant are_tails(rows, organ, book, readings)
      invariant are_in_passage(rows, book, passage)
      invariant every left in 0..bits.width {
        if _rest.unvisited.has(left) { starts.has(left) }
      }

      note = Note { track, start, end: books.note_end(book, start, track) }
      first = tail_start(book, short_bars, note)
      prove rules.is_note(book, track, start, note.end)
      prove every i in first..note.end { may_tape(organ, book, readings, i, track) }
      for i in first..note.end { rows[i].loose.add(track) }
    }
  }

  Tails { rows }
}

// Returns the first row from which a note may be taped over, or its end if it's spared.
fn tail_start(book: [Row], short_bars: Set<Int>, note: Note) -> Size {
  require note.start < note.end <= book.size
  claim result <= note.end and 2 * (result - note.start) >= note.end - note.start
  claim every i in result..note.end { short_bars.has(book[i].bar) }
  claim result == note.end or every i in note.start..note.end { not book[i].melody.has(note.track) }

  for i in note.start..note.end {
    if book[i].melody.has(note.track) { return note.end }
  }

  half_kept = note.start + (note.end - note.start).ceil_div(2)
  var first = note.end
  while first > half_kept and short_bars.has(book[first - 1].bar) { first -= 1 }
  first
}

// Tapes over a note from this row to its end, unless that would lose a cut note's name, and then
// this returns false. A hole that isn't in a tail is left alone.
pub fn Tails.try_tape_from(edit self, doubles: Doubles, row: Size, track: Bit) -> Bool {
  claim @has_tails_of(old self)
  claim if (old self).spare(doubles) { @spare(doubles) }

  var end = row
  while end < @rows.size and @rows[end].untaped().has(track) {
    invariant self == old self and every i in row..end {
      doubles.are_heard(i, doubles.thinned[i].holes.difference(@rows[i].taped.including(track)))
    }

    taped = @rows[end].taped.including(track)
    if @rows[end].refused.has(track) or not doubles.survive(end, taped) {
      // More tape can't change that. Without a record, a long note would be searched from each row.
      for i in row..end + 1 { @rows[i].refused.add(track) }
      return false
    }

    end += 1
  }

  for i in row..end { @rows[i].taped = @rows[i].taped.including(track) }
  true
}

pub fn TailRow.untaped(self) -> Bits { @loose.difference(@taped) }

// Whether two sets of tails differ only in what's been taped.
pub spec fn Tails.has_tails_of(self, other: Tails) -> Bool {
  @rows.size == other.rows.size
    and every i in 0..@rows.size { @rows[i].loose == other.rows[i].loose }
}

// Whether each row that has tape still has the names that it must.
pub spec fn Tails.spare(self, doubles: Doubles) -> Bool {
  @rows.size == doubles.thinned.size and every i, row in @rows {
    row.taped == Bits.empty()
      or doubles.are_heard(i, doubles.thinned[i].holes.difference(row.taped))
  }
}
