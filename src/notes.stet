// Finds the notes in a book, for both kinds of tape.
import ./bits { Bit, Bits }
import ./books { Row }
import ./terms

// A run of holes in one track, from row `start` up to but not including row `end`.
pub data Note { track: Bit, start: Size, end: Size }

// Whether the book has a hole in each of a note's rows, and none just before it or just after it.
pub spec fn Note.is_in(self, book: [Row]) -> Bool { terms.is_note(book, @track, @start, @end) }

// Returns the whole note that a hole is part of.
pub fn Note.around(book: [Row], row: Size, track: Bit) -> Note {
  require book[row].holes.has(track)
  claim result.is_in(book) and result.track == track and result.start <= row < result.end

  var start = row, end = row + 1
  while start > 0 and book[start - 1].holes.has(track) { start -= 1 }
  while end < book.size and book[end].holes.has(track) { end += 1 }
  Note { track, start, end }
}

pub fn Note.size(self) -> Size { @end - @start }

// Returns the row after a note's first half, which has the middle hole if there is one.
pub fn Note.first_half_end(self) -> Size { @start + @size().ceil_div(2) }

// Returns the tracks on which a run of holes begins in a row. `holes_in` gives any row's holes.
pub fn first_holes(row: Size, holes_in: fn(Size) -> Bits) -> Bits {
  if row == 0 { holes_in(row) } else { holes_in(row).difference(holes_in(row - 1)) }
}

// Returns the notes that begin in a row on any of these tracks, from the lowest track up.
pub fn beginning_in(book: [Row], row: Size, tracks: Bits) -> List<Note> {
  claim every note in result {
    note.is_in(book) and note.start == row and tracks.has(note.track)
  }

  claim every track in 0..bits.width {
    every end in row + 1..book.size + 1 {
      if tracks.has(track) and terms.is_note(book, track, row, end) {
        any note in result { note.track == track and note.end == end }
      }
    }
  }

  starts = first_holes(row, i => book[i].holes).intersection(tracks)
  var found = List<Note>()
  for track in starts.members() {
    invariant every left in 0..bits.width {
      if _rest.unvisited.has(left) { starts.has(left) }
    }

    invariant every done in 0..bits.width {
      if starts.has(done) and not _rest.unvisited.has(done) {
        any note in found { note.track == done }
      }
    }

    found.push(Note.around(book, row, track))
  }

  found
}
