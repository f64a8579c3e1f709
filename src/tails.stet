// The rules for shortening a note. All of that tape goes through Tails.try_tape_from, so whatever
// chooses the notes can't break them.
import ./bits { Bit, Bits }
import ./books { Row }
import ./chests { Reading }
import ./doubles { Doubles }
import ./drafts
import ./notes { Note }
import ./organs { Organ }
import ./passages { Passage }
import ./tape_limits
import ./terms { is_in_passage, ran_short, works_only_pipes }

// A note's tail is the holes at its end that may be taped over. This has a row's holes that are in
// a tail, those of them that have been taped, and those that are known to have to stay.
pub data TailRow { loose: Bits, taped: Bits, refused: Bits }

pub type Tails { pub readonly rows: List<TailRow> }
  claim every row in @rows {
    every track in 0..bits.width {
      if row.taped.has(track) { row.loose.has(track) }
    }
  }

  // Tape runs to the end of its tail.
  claim every i in 1..@rows.size {
    every track in 0..bits.width {
      if @rows[i - 1].taped.has(track) and @rows[i].loose.has(track) { @rows[i].taped.has(track) }
    }
  }

// Whether each loose hole may be taped over, and so may the rest of its note.
pub spec fn are_tails(
  rows: [TailRow],
  organ: Organ,
  after_cuts: [Row],
  given_readings: [Reading],
) -> Bool {
  rows.size == after_cuts.size
    and given_readings.size == after_cuts.size
    and every i in 0..after_cuts.size {
      every track in 0..bits.width {
        if rows[i].loose.has(track) {
          may_tape(organ, after_cuts, given_readings, i, track)
            and (i + 1 == after_cuts.size
              or rows[i + 1].loose.has(track)
              or not after_cuts[i + 1].holes.has(track))
        }
      }
    }
}

spec fn may_tape(
  organ: Organ,
  after_cuts: [Row],
  given_readings: [Reading],
  row: Int,
  track: Bit,
) -> Bool {
  require 0 <= row < after_cuts.size, given_readings.size == after_cuts.size

  terms.is_in_tail(after_cuts, row, track)
    and works_only_pipes(organ, track)
    and ran_short(after_cuts, given_readings, after_cuts[row].bar)
}

pub spec fn are_in_passage(rows: [TailRow], after_cuts: [Row], passage: Passage) -> Bool {
  rows.size == after_cuts.size and every i in 0..after_cuts.size {
    every track in 0..bits.width {
      if rows[i].loose.has(track) { is_in_passage(passage, after_cuts[i].bar) }
    }
  }
}

// The notes are those that the cuts left, but the short bars are those of the book as it was given.
pub fn Tails.of(
  organ: Organ,
  after_cuts: [Row],
  given_readings: [Reading],
  passage: Passage,
) -> Tails {
  require given_readings.size == after_cuts.size
  claim are_tails(result.rows, organ, after_cuts, given_readings)
  claim are_in_passage(result.rows, after_cuts, passage)
  claim every row in result.rows { row.taped == Bits.empty() }

  short_bars = tape_limits.find_short_bars(after_cuts, given_readings, passage)
  keys = tape_limits.pipe_only_tracks(organ)
  blank = TailRow { loose: Bits.empty(), taped: Bits.empty(), refused: Bits.empty() }
  var rows = List.filled(after_cuts.size, blank)
  for start in 0..after_cuts.size {
    for note in notes.beginning_in(after_cuts, start, keys) {
      invariant are_tails(rows, organ, after_cuts, given_readings)
      invariant are_in_passage(rows, after_cuts, passage)

      first = tail_start(after_cuts, short_bars, note)
      prove every i in first..note.end {
        may_tape(organ, after_cuts, given_readings, i, note.track)
      }

      for i in first..note.end { rows[i].loose.add(note.track) }
    }
  }

  Tails { rows }
}

// Returns the first row from which a note may be taped over, or its end if it's spared.
fn tail_start(after_cuts: [Row], short_bars: Set<Int>, note: Note) -> Size {
  require note.start < note.end <= after_cuts.size
  claim result <= note.end and 2 * (result - note.start) >= note.end - note.start
  claim every i in result..note.end { short_bars.has(after_cuts[i].bar) }
  claim result == note.end
    or every i in note.start..note.end { not after_cuts[i].melody.has(note.track) }

  for i in note.start..note.end {
    if after_cuts[i].melody.has(note.track) { return note.end }
  }

  half_kept = note.first_half_end()
  var first = note.end
  while first > half_kept and short_bars.has(after_cuts[first - 1].bar) { first -= 1 }
  first
}

// Tapes over a note from this row to its end, unless that would lose a cut note's name, and then
// this returns false. A hole that isn't in a tail is left alone.
pub fn Tails.try_tape_from(edit self, doubles: Doubles, row: Size, track: Bit) -> Bool {
  claim @has_tails_of(old self)
  claim if (old self).spare(doubles) { @spare(doubles) }

  if @is_refused(row, track) { return false }

  var end = row
  while end < @rows.size and @rows[end].untaped().has(track) {
    invariant self == old self and every i in row..end {
      doubles.are_heard(i, doubles.after_cuts[i].holes.difference(@rows[i].taped.including(track)))
    }

    if not doubles.survive(end, @rows[end].taped.including(track)) {
      @refuse_through(end, track)
      return false
    }

    end += 1
  }

  for i in row..end { @rows[i].taped = @rows[i].taped.including(track) }
  true
}

// Whether tape from this hole is already known to lose a cut note's name. This only saves time,
// since otherwise a long note would be searched again from each of its rows.
pub fn Tails.is_refused(self, row: Size, track: Bit) -> Bool { @rows[row].refused.has(track) }

// Records that a hole has to stay, which more tape can't change. So do the earlier holes of its
// tail, since tape from any of them would cover it.
fn Tails.refuse_through(edit self, last: Size, track: Bit) {
  for i in reverse 0..last + 1 {
    if not @rows[i].loose.has(track) or @is_refused(i, track) { break }
    @rows[i].refused.add(track)
  }
}

pub fn TailRow.untaped(self) -> Bits { @loose.difference(@taped) }

// Whether two sets of tails differ only in what's been taped.
pub spec fn Tails.has_tails_of(self, other: Tails) -> Bool {
  @rows.size == other.rows.size
    and every i in 0..@rows.size { @rows[i].loose == other.rows[i].loose }
}

// Whether each row that has tape still has the names that it must.
pub spec fn Tails.spare(self, doubles: Doubles) -> Bool {
  @rows.size == doubles.after_cuts.size and every i, row in @rows {
    row.taped == Bits.empty()
      or doubles.are_heard(i, doubles.after_cuts[i].holes.difference(row.taped))
  }
}
