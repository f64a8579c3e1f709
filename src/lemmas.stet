// Proves that some of the promises in rules.stet follow from others, and facts about their terms.
import ./bits { Bit, Bits }
import ./books { Row }
import ./chests { Reading }
import ./organs { Organ }
import ./rules {
  cuts_whole_notes, keeps_chords, keeps_cut_names, keeps_note, keeps_notes, only_shortens,
  spares_melody, tape_is_allowed,
}
import ./terms { is_note, sounds, sounds_name, track_sounds_name }

// Allowed tape turns no set of pipes on or off.
pub proof fn stops_are_kept(organ: Organ, book: [Row], given_readings: [Reading], taped: [Row]) {
  require tape_is_allowed(organ, book, given_readings, taped)
  claim every rank in organ.ranks {
    every count in 0..book.size + 1 {
      chests.is_on_after(rank, taped, count) == chests.is_on_after(rank, book, count)
    }
  }
}

// A whole cut leaves the other notes as they were given, so their tails are those of the given
// book.
pub proof fn notes_are_kept(given: [Row], after_cuts: [Row], suggested: [Row]) {
  require spares_melody(given, after_cuts), cuts_whole_notes(given, after_cuts)
  require only_shortens(after_cuts, suggested)
  claim keeps_notes(given, after_cuts, suggested)

  prove every track in 0..bits.width {
    every start in 0..given.size {
      every end in start + 1..given.size + 1 {
        if is_note(given, track, start, end) and after_cuts[start].holes.has(track) {
          keeps_note(given, suggested, track, start, end)
        }
      }
    }
  } by {
    note_is_kept(given, after_cuts, suggested, track, start, end)
  }
}

proof fn note_is_kept(
  given: [Row],
  after_cuts: [Row],
  suggested: [Row],
  track: Bit,
  start: Int,
  end: Int,
) {
  require spares_melody(given, after_cuts), cuts_whole_notes(given, after_cuts)
  require only_shortens(after_cuts, suggested)
  require is_note(given, track, start, end), after_cuts[start].holes.has(track)
  claim keeps_note(given, suggested, track, start, end)

  prove every i in start..end { after_cuts[i].holes.has(track) }
}

// The cuts alone lose none of a cut note's names.
pub proof fn cuts_keep_names(
  organ: Organ,
  given: [Row],
  given_readings: [Reading],
  after_cuts: [Row],
) {
  require keeps_chords(organ, given, given_readings, after_cuts)
  claim keeps_cut_names(organ, given, given_readings, after_cuts, after_cuts)

  prove every i in 0..given.size {
    every name in 0..12 {
      every track in 0..bits.width {
        if given[i].holes.has(track)
            and track_sounds_name(organ, given_readings[i].ranks_on, track, name) {
          sounds_name(organ, given_readings[i].ranks_on, after_cuts[i].holes, name)
        }
      }
    }
  } by {
    hole_sounds_name(organ, given_readings[i].ranks_on, given[i].holes, track, name)
  }
}

pub proof fn hole_sounds_name(organ: Organ, ranks_on: Bits, holes: Bits, track: Bit, name: Int) {
  claim if holes.has(track) and track_sounds_name(organ, ranks_on, track, name) {
    sounds_name(organ, ranks_on, holes, name)
  }

  prove every k, rank in organ.ranks {
    if holes.has(track) and ranks_on.has(k) and rank.keys.has(track) {
      sounds(organ, ranks_on, holes, rank.pipes[track - rank.first_track].pitch)
    }
  }
}
