// What a suggestion promises the arranger, as terms for claims. None of this is compiled, and the
// code that chooses the cuts shares none of it.
import ./bits
import ./books { Row }
import ./chests { Reading }
import ./organs { Organ }

// Whether the pressure fell below 90% in a bar. The number is repeated here so that a slip in the
// code's own test can't change the claims with it.
pub spec fn ran_short(book: [Row], readings: [Reading], bar: Int) -> Bool {
  any i in 0..book.size { book[i].bar == bar and readings[i].pressure < 900 }
}

// Whether a track works no stop, no cancel, no drum and no figure.
pub spec fn works_only_pipes(organ: Organ, track: Int) -> Bool {
  (every rank in organ.ranks {
    if rank.stop is some(stop) { stop.on != track and stop.cancel != track }
  })
    and (every drum in organ.drums { drum.track != track })
    and every figure in organ.figures { figure.track != track }
}

// Wherever `thinned` differs from `book`, it lacks a hole that isn't melody, that works nothing but
// pipes, and that's in a bar which ran short.
pub spec fn cuts_are_allowed(
  organ: Organ,
  book: [Row],
  readings: [Reading],
  thinned: [Row],
) -> Bool {
  readings.size == book.size and thinned.size == book.size and every i in 0..book.size {
    every track in 0..bits.width {
      if thinned[i].holes.has(track) != book[i].holes.has(track) {
        book[i].holes.has(track)
          and not book[i].melody.has(track)
          and works_only_pipes(organ, track)
          and ran_short(book, readings, book[i].bar)
      }
    }
  }
}

// Of two holes in line, both are cut or neither is.
pub spec fn cuts_whole_notes(book: [Row], thinned: [Row]) -> Bool {
  thinned.size == book.size and every i in 1..book.size {
    every track in 0..bits.width {
      if book[i - 1].holes.has(track) and book[i].holes.has(track) {
        thinned[i - 1].holes.has(track) == thinned[i].holes.has(track)
      }
    }
  }
}

// Allowed cuts turn no set of pipes on or off.
pub proof fn stops_are_kept(organ: Organ, book: [Row], readings: [Reading], thinned: [Row]) {
  require cuts_are_allowed(organ, book, readings, thinned)
  claim every rank in organ.ranks {
    every count in 0..book.size + 1 {
      chests.is_on_after(rank, thinned, count) == chests.is_on_after(rank, book, count)
    }
  }
}
