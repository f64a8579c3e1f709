// The words that the promises in rules.stet are written in. None of this is compiled.
import ./bits { Bit, Bits }
import ./books { Row }
import ./chests { Reading }
import ./organs { Organ, Rank }
import ./passages { Passage }

// Whether the pressure fell below 90% in a bar. The number is repeated here so that a slip in the
// code's own test can't change the claims with it.
pub spec fn ran_short(book: [Row], given_readings: [Reading], bar: Int) -> Bool {
  any i in 0..book.size { book[i].bar == bar and given_readings[i].pressure < 900 }
}

// A Row counts its bar from 0, and a passage from 1.
pub spec fn is_in_passage(passage: Passage, bar: Int) -> Bool {
  passage.first - 1 <= bar < passage.last
}

// Whether a track works no stop, no cancel, no drum and no figure.
pub spec fn works_only_pipes(organ: Organ, track: Int) -> Bool {
  (every rank in organ.ranks {
    if rank.stop is some(stop) { stop.on != track and stop.cancel != track }
  })
    and (every drum in organ.drums { drum.track != track })
    and every figure in organ.figures { figure.track != track }
}

// Whether a track has one whole note from row `start` up to but not including row `end`.
pub spec fn is_note(book: [Row], track: Bit, start: Int, end: Int) -> Bool {
  0 <= start < end <= book.size
    and (every i in start..end { book[i].holes.has(track) })
    and (start == 0 or not book[start - 1].holes.has(track))
    and (end == book.size or not book[end].holes.has(track))
}

// Whether a hole is in the first half of its note, rounded up.
pub spec fn is_in_first_half(book: [Row], row: Int, track: Bit) -> Bool {
  any start in 0..row + 1 {
    any end in row + 1..book.size + 1 {
      is_note(book, track, start, end) and row - start < (end - start).ceil_div(2)
    }
  }
}

// Whether a hole has at least half of its note before it, and none of that note is melody.
pub spec fn is_in_tail(book: [Row], row: Int, track: Bit) -> Bool {
  any start in 0..row + 1 {
    any end in row + 1..book.size + 1 {
      is_note(book, track, start, end)
        and 2 * (row - start) >= end - start
        and every i in start..end { not book[i].melody.has(track) }
    }
  }
}

pub spec fn rank_sounds(rank: Rank, holes: Bits, pitch: Int) -> Bool {
  any track in 0..bits.width {
    rank.is_keyed(holes, track) and rank.pipes[track - rank.first_track].pitch == pitch
  }
}

// Whether a row with these holes sounds a pipe of this pitch.
pub spec fn sounds(organ: Organ, ranks_on: Bits, holes: Bits, pitch: Int) -> Bool {
  any k in 0..organ.ranks.size {
    ranks_on.has(k) and rank_sounds(organ.ranks[k], holes, pitch)
  }
}

// `name` is 0 for a C in any octave, 1 for a C#, and so on.
pub spec fn sounds_name(organ: Organ, ranks_on: Bits, holes: Bits, name: Int) -> Bool {
  any pitch in 0..bits.width { pitch % 12 == name and sounds(organ, ranks_on, holes, pitch) }
}

pub spec fn sounds_below(organ: Organ, ranks_on: Bits, holes: Bits, limit: Int) -> Bool {
  any pitch in 0..bits.width { pitch < limit and sounds(organ, ranks_on, holes, pitch) }
}

// Whether a hole on this track would sound a note name, in any octave.
pub spec fn track_sounds_name(organ: Organ, ranks_on: Bits, track: Bit, name: Int) -> Bool {
  any k, rank in organ.ranks {
    ranks_on.has(k)
      and rank.keys.has(track)
      and rank.pipes[track - rank.first_track].pitch % 12 == name
  }
}

// Whether two rows sound the same note names, and go down to the same lowest pitch.
pub spec fn is_same_chord(organ: Organ, ranks_on: Bits, one: Bits, other: Bits) -> Bool {
  opaque

  (every name in 0..12 {
    sounds_name(organ, ranks_on, one, name) == sounds_name(organ, ranks_on, other, name)
  })
    and every limit in 0..bits.width {
      sounds_below(organ, ranks_on, one, limit) == sounds_below(organ, ranks_on, other, limit)
    }
}

// So one cut after another keeps a chord. An `about` has to be in the module of its term.
pub proof fn same_chords_chain(
  organ: Organ,
  ranks_on: Bits,
  first: Bits,
  second: Bits,
  third: Bits,
) {
  about is_same_chord(organ, ranks_on, first, second), is_same_chord(organ, ranks_on, second, third)
  claim if is_same_chord(organ, ranks_on, first, second)
      and is_same_chord(organ, ranks_on, second, third) {
    is_same_chord(organ, ranks_on, first, third)
  }
}

// Whether a note that was cut would have sounded this name, in a row of its first half.
pub spec fn is_cut_name(
  organ: Organ,
  given: [Row],
  given_readings: [Reading],
  after_cuts: [Row],
  row: Int,
  name: Int,
) -> Bool {
  0 <= row < min(given_readings.size, after_cuts.size) and any track in 0..bits.width {
    is_in_first_half(given, row, track)
      and not after_cuts[row].holes.has(track)
      and track_sounds_name(organ, given_readings[row].ranks_on, track, name)
  }
}
