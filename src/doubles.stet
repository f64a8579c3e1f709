// The note names that shortening has to leave in each row. A note was cut because others doubled
// it, so its names have to go on sounding for the first half of its length.
import ./bits { Bit, Bits }
import ./books { Row }
import ./chests { Reading }
import ./chords { Voicings }
import ./lemmas
import ./notes
import ./organs { Organ }
import ./rules
import ./terms { is_in_first_half, sounds_name }

pub type Doubles {
  pub readonly organ: read Organ,
  pub readonly after_cuts: [Row],
  pub readonly given_readings: [Reading],
  pub readonly names: List<Bits>,
  voicings: Voicings,
}
  claim @given_readings.size == @after_cuts.size and @names.size == @after_cuts.size
  claim @voicings.is_of(@organ)

// Only this run's cuts count, and not the tape that the given book came with.
pub fn Doubles.of(
  organ: Organ,
  given: [Row],
  given_readings: [Reading],
  after_cuts: [Row],
) -> Doubles {
  require given_readings.size == given.size, after_cuts.size == given.size
  proved require rules.cuts_whole_notes(given, after_cuts)
  claim result.organ == organ
    and result.after_cuts == after_cuts
    and result.given_readings == given_readings
  claim every i in 0..given.size {
    every name in 0..12 {
      if terms.is_cut_name(organ, given, given_readings, after_cuts, i, name) {
        result.names[i].has(name)
      }
    }
  }

  voicings = Voicings.of(organ, given_readings)
  halves = cut_halves(given, after_cuts)
  names =
    List.filled_by(given.size, i => voicings.names(organ, given_readings[i].ranks_on, halves[i]))
  prove every i in 0..given.size {
    every track in 0..bits.width {
      every name in 0..12 {
        if halves[i].has(track)
            and terms.track_sounds_name(organ, given_readings[i].ranks_on, track, name) {
          names[i].has(name)
        }
      }
    }
  } by {
    lemmas.hole_sounds_name(organ, given_readings[i].ranks_on, halves[i], track, name)
  }

  Doubles { organ, after_cuts, given_readings, names, voicings }
}

// Returns each row's holes that are in the first half of a cut note.
fn cut_halves(given: [Row], after_cuts: [Row]) -> List<Bits> {
  proved require rules.cuts_whole_notes(given, after_cuts)
  claim result.size == given.size and every i in 0..given.size {
    every track in 0..bits.width {
      if is_in_first_half(given, i, track) and not after_cuts[i].holes.has(track) {
        result[i].has(track)
      }
    }
  }

  var halves = List.filled(given.size, Bits.empty())
  for start, row in given {
    // The notes that began in the rows before are done.
    invariant halves.size == given.size and every earlier in 0..start {
      every track in 0..bits.width { has_half(given, after_cuts, halves, track, earlier) }
    }

    cut = notes.beginning_in(given, start, row.holes.difference(after_cuts[start].holes))
    for done, note in cut {
      invariant halves.size == given.size and every earlier in 0..start {
        every track in 0..bits.width { has_half(given, after_cuts, halves, track, earlier) }
      }

      invariant every other in cut[..done] {
        every i in start..start + (other.end - start).ceil_div(2) { halves[i].has(other.track) }
      }

      add_holes(edit halves, note.track, start, note.first_half_end())
    }
  }

  prove every i in 0..given.size {
    every track in 0..bits.width {
      every start in 0..i + 1 {
        every end in i + 1..given.size + 1 {
          if terms.is_note(given, track, start, end) {
            after_cuts[i].holes.has(track) == after_cuts[start].holes.has(track)
          }
        }
      }
    }
  } by {
    if terms.is_note(given, track, start, end) { cut_alike(given, after_cuts, track, start, end) }
  }

  halves
}

fn add_holes(edit rows: [Bits], track: Bit, start: Size, end: Size) {
  claim every i in 0..rows.size {
    every other in 0..bits.width {
      rows[i].has(other) == ((old rows)[i].has(other) or (other == track and start <= i < end))
    }
  }

  for i in start..end { rows[i].add(track) }
}

// If a cut note begins in this row, whether its first half is in `halves`.
spec fn has_half(given: [Row], after_cuts: [Row], halves: [Bits], track: Bit, start: Int) -> Bool {
  require after_cuts.size == given.size, halves.size == given.size

  every end in start + 1..given.size + 1 {
    if terms.is_note(given, track, start, end) and not after_cuts[start].holes.has(track) {
      every i in start..start + (end - start).ceil_div(2) { halves[i].has(track) }
    }
  }
}

proof fn cut_alike(given: [Row], after_cuts: [Row], track: Bit, start: Int, end: Int) {
  require rules.cuts_whole_notes(given, after_cuts), terms.is_note(given, track, start, end)
  claim every i in start..end {
    after_cuts[i].holes.has(track) == after_cuts[start].holes.has(track)
  }
}

// Whether these holes sound every name that a row has to keep.
pub spec fn Doubles.are_heard(self, row: Int, holes: Bits) -> Bool {
  opaque

  0 <= row < @after_cuts.size and every name in 0..12 {
    if @names[row].has(name) {
      sounds_name(@organ, @given_readings[row].ranks_on, holes, name)
    }
  }
}

// Whether a row still has the names that it must, with these holes taped over.
pub fn Doubles.survive(self, row: Size, taped: Bits) -> Bool {
  claim if result { @are_heard(row, @after_cuts[row].holes.difference(taped)) }

  if @names[row].is_empty() { return true }
  left =
    @voicings.names(@organ, @given_readings[row].ranks_on, @after_cuts[row].holes.difference(taped))
  @names[row].difference(left).is_empty()
}
