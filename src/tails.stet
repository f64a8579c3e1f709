// The rules for shortening a note. All of that tape goes through Tails.tape_from, so whatever
// chooses the notes can't break them.
import ./bits { Bit, Bits }
import ./books { Row }
import ./chests { Reading }
import ./drafts { Note }
import ./organs { Organ }

// A note's tail is the holes at its end that may be taped over. This has a row's holes that are in
// a tail, and those of them that have been taped.
pub data TailRow { loose: Bits, taped: Bits }

pub type Tails { pub readonly rows: List<TailRow> }

// `readings` are from playing the book as it was given, before any cuts.
pub fn Tails.of(organ: Organ, book: [Row], readings: [Reading]) -> Tails {
  require readings.size == book.size

  short_bars = drafts.find_short_bars(book, readings)
  keys = drafts.pipe_only_tracks(organ)
  var rows = List.filled(book.size, TailRow { loose: Bits.empty(), taped: Bits.empty() })
  for start, row in book {
    before = if start == 0 { Bits.empty() } else { book[start - 1].holes }
    for track in row.holes.difference(before).intersection(keys).members() {
      note = Note { track, start, end: books.note_end(book, start, track) }
      for i in tail_start(book, short_bars, note)..note.end { rows[i].loose.add(track) }
    }
  }

  Tails { rows }
}

// Returns the first row from which a note may be taped over, or its end if it's spared.
fn tail_start(book: [Row], short_bars: Set<Int>, note: Note) -> Size {
  for i in note.start..note.end {
    if book[i].melody.has(note.track) { return note.end }
  }

  half_kept = note.start + (note.end - note.start).ceil_div(2)
  var first = note.end
  while first > half_kept and short_bars.has(book[first - 1].bar) { first -= 1 }
  first
}

// Tapes over a note from this row to its end. A hole that isn't in a tail is left alone.
pub fn Tails.tape_from(edit self, row: Size, track: Bit) {
  var i = row
  while i < @rows.size and @rows[i].untaped().has(track) {
    @rows[i].taped.add(track)
    i += 1
  }
}

pub fn TailRow.untaped(self) -> Bits { @loose.difference(@taped) }
