// Which pitches a row sounds, and so whether a hole only doubles the others.
import ./bits { Bit, Bits }
import ./chests { Reading }
import ./organs { Organ }
import ./terms

// The pitches that each track sounds, for each choice of sets that's ever on. They're worked out
// once, so that trying a cut takes no longer with many sets than with one.
pub type Voicings { by_ranks_on: Map<Bits, List<Bits>> }

pub spec fn Voicings.is_of(self, organ: Organ) -> Bool {
  every ranks_on, voicing in @by_ranks_on { is_voicing(organ, ranks_on, voicing) }
}

spec fn is_voicing(organ: Organ, ranks_on: Bits, voicing: [Bits]) -> Bool {
  voicing.size <= bits.width and every track, pitches in voicing {
    every pitch in 0..bits.width {
      pitches.has(pitch) == track_sounds(organ, ranks_on, track, pitch)
    }
  }
}

spec fn track_sounds(organ: Organ, ranks_on: Bits, track: Bit, pitch: Int) -> Bool {
  any k, rank in organ.ranks { ranks_on.has(k) and has_pipe(rank, track, pitch) }
}

spec fn has_pipe(rank: organs.Rank, track: Bit, pitch: Int) -> Bool {
  rank.keys.has(track) and rank.pipes[track - rank.first_track].pitch == pitch
}

pub fn Voicings.of(organ: Organ, readings: [Reading]) -> Voicings {
  claim result.is_of(organ)

  var by_ranks_on = Map<Bits, List<Bits>>()
  for reading in readings {
    if by_ranks_on.has(reading.ranks_on) { continue }
    by_ranks_on[reading.ranks_on] =
      List.filled_by(organ.reader.tracks, track => track_pitches(organ, reading.ranks_on, track))
  }

  Voicings { by_ranks_on }
}

fn track_pitches(organ: Organ, ranks_on: Bits, track: Bit) -> Bits {
  claim every pitch in 0..bits.width {
    result.has(pitch) == track_sounds(organ, ranks_on, track, pitch)
  }

  var pitches = Bits.empty()
  for k, rank in organ.ranks {
    if ranks_on.has(k) and rank.keys.has(track) { pitches.add(rank.pipe(track).pitch) }
  }

  pitches
}

pub fn Voicings.is_doubled(self, organ: Organ, ranks_on: Bits, holes: Bits, track: Bit) -> Bool {
  proved require @is_of(organ)
  claim if result {
    terms.is_same_chord(organ, ranks_on, holes, holes.without(track))
  }

  voicing = @by_ranks_on.get(ranks_on) else panic("these sets are on in some row")
  harmony(organ, ranks_on, voicing, holes.without(track))
    == harmony(organ, ranks_on, voicing, holes)
}

// Returns the note names that these holes sound, with 0 for a C in any octave.
pub fn Voicings.names(self, organ: Organ, ranks_on: Bits, holes: Bits) -> Bits {
  proved require @is_of(organ)
  claim every name in 0..12 {
    result.has(name) == terms.sounds_name(organ, ranks_on, holes, name)
  }

  voicing = @by_ranks_on.get(ranks_on) else panic("these sets are on in some row")
  harmony(organ, ranks_on, voicing, holes).names
}

// What has to survive in a row: which of the twelve note names sound, and the lowest pitch.
data Harmony { names: Bits, bass: Bit? }

fn harmony(organ: Organ, ranks_on: Bits, voicing: [Bits], holes: Bits) -> Harmony {
  proved require is_voicing(organ, ranks_on, voicing)
  claim every name in 0..12 {
    result.names.has(name) == terms.sounds_name(organ, ranks_on, holes, name)
  }

  claim every limit in 0..bits.width {
    (result.bass is some(bass) and bass < limit)
      == terms.sounds_below(organ, ranks_on, holes, limit)
  }

  pitches = sounding_pitches(voicing, holes)
  prove every pitch in 0..bits.width {
    pitches.has(pitch) == terms.sounds(organ, ranks_on, holes, pitch)
  }

  var names = Bits.empty()
  for pitch in pitches.members() {
    invariant every left in 0..bits.width {
      if _rest.unvisited.has(left) { pitches.has(left) }
    }

    invariant every name in 0..12 {
      names.has(name) == any done in 0..bits.width {
        done % 12 == name and pitches.has(done) and not _rest.unvisited.has(done)
      }
    }

    names.add(pitch % 12)
  }

  Harmony { names, bass: pitches.members().first() }
}

fn sounding_pitches(voicing: [Bits], holes: Bits) -> Bits {
  claim every track in 0..bits.width {
    if holes.has(track) { track < voicing.size }
  }

  claim every pitch in 0..bits.width {
    result.has(pitch)
      == any track in 0..bits.width { holes.has(track) and voicing[track].has(pitch) }
  }

  var pitches = Bits.empty()
  for track in holes.members() {
    invariant every left in 0..bits.width {
      if _rest.unvisited.has(left) {
        holes.has(left)
      } else if holes.has(left) {
        left < voicing.size
      }
    }

    invariant every pitch in 0..bits.width {
      pitches.has(pitch) == any done in 0..bits.width {
        holes.has(done) and not _rest.unvisited.has(done) and voicing[done].has(pitch)
      }
    }

    pitches = pitches.union(voicing[track])
  }

  pitches
}
