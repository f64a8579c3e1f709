// The rules for cutting a note. Every cut goes through Draft.try_cut, so whatever chooses the notes
// can't break them.
import ./bits { Bit, Bits }
import ./books { Row }
import ./chests { Reading }
import ./chords { Voicings }
import ./notes { Note }
import ./organs { Organ }
import ./passages { Passage }
import ./tape_limits
import ./terms { is_in_passage, ran_short, works_only_pipes }

// The holes in a row that may be cut, and the holes that it has left.
pub data DraftRow { loose: Bits, holes: Bits }

pub type Draft { pub readonly given: [Row], pub readonly rows: List<DraftRow> }
  claim @rows.size == @given.size
  claim every i, row in @rows {
    every track in 0..bits.width {
      if row.holes.has(track) != @given[i].holes.has(track) {
        @given[i].holes.has(track) and row.loose.has(track)
      }
    }
  }

  // Of two holes in line, both are cut or neither is.
  claim every i in 1..@rows.size {
    every track in 0..bits.width {
      if @given[i - 1].holes.has(track) and @given[i].holes.has(track) {
        @rows[i - 1].holes.has(track) == @rows[i].holes.has(track)
      }
    }
  }

pub fn Draft.new(organ: Organ, given: [Row], given_readings: [Reading], passage: Passage) -> Draft {
  require given_readings.size == given.size
  claim result.given == given
  claim result.keeps_chords(organ, given_readings)
  claim every i in 0..given.size {
    every track in 0..bits.width {
      if result.rows[i].loose.has(track) {
        not given[i].melody.has(track)
          and works_only_pipes(organ, track)
          and ran_short(given, given_readings, given[i].bar)
          and is_in_passage(passage, given[i].bar)
      }
    }
  }

  short_bars = tape_limits.find_short_bars(given, given_readings, passage)
  keys = tape_limits.pipe_only_tracks(organ)
  rows = given.map(row => {
    loose = if short_bars.has(row.bar) { keys.difference(row.melody) } else { Bits.empty() }
    DraftRow { loose, holes: row.holes }
  })

  Draft { given, rows }
}

// Cuts the note if it's loose and doubled in every row that it lasts. Returns whether it did.
pub fn Draft.try_cut(
  edit self,
  organ: Organ,
  given_readings: [Reading],
  voicings: Voicings,
  note: Note,
) -> Bool {
  proved require note.is_in(@given), voicings.is_of(organ)
  claim @is_draft_of(old self)
  claim if (old self).keeps_chords(organ, given_readings) { @keeps_chords(organ, given_readings) }

  for i in note.start..note.end {
    invariant every j in note.start..i {
      @rows[j].loose.has(note.track)
        and terms.is_same_chord(
          organ,
          given_readings[j].ranks_on,
          @rows[j].holes,
          @rows[j].holes.without(note.track),
        )
    }

    row = @rows[i]
    if not row.loose.has(note.track) { return false }
    if not voicings.is_doubled(organ, given_readings[i].ranks_on, row.holes, note.track) {
      return false
    }
  }

  for i in note.start..note.end { @rows[i].holes = @rows[i].holes.without(note.track) }

  true
}

// Whether two drafts differ only in what's been cut.
pub spec fn Draft.is_draft_of(self, other: Draft) -> Bool {
  @given == other.given and every i in 0..@rows.size { @rows[i].loose == other.rows[i].loose }
}

pub spec fn Draft.keeps_chords(self, organ: Organ, given_readings: [Reading]) -> Bool {
  given_readings.size == @rows.size and every i, row in @rows {
    terms.is_same_chord(organ, given_readings[i].ranks_on, @given[i].holes, row.holes)
  }
}
