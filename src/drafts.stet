// The rules for cutting a note. Every cut goes through Draft.try_cut, so whatever chooses the notes
// can't break them.
import ./bits { Bit, Bits }
import ./books { Row }
import ./chests { Reading }
import ./chords { Voicings }
import ./organs { Organ }
import ./passages { Passage }
import ./rules { is_in_passage, ran_short, works_only_pipes }

// A run of holes in one track, from row `start` up to but not including row `end`.
pub data Note { track: Bit, start: Size, end: Size }

// A row as it was given, the holes in it that may be cut, and the holes that it has left.
pub type DraftRow { pub readonly given: Bits, pub readonly loose: Bits, pub readonly holes: Bits }
  claim every track in 0..bits.width {
    if @holes.has(track) != @given.has(track) { @given.has(track) and @loose.has(track) }
  }

pub type Draft { pub readonly rows: List<DraftRow> }
  // Of two holes in line, both are cut or neither is.
  claim every i in 1..@rows.size {
    every track in 0..bits.width {
      if @rows[i - 1].given.has(track) and @rows[i].given.has(track) {
        @rows[i - 1].holes.has(track) == @rows[i].holes.has(track)
      }
    }
  }

pub fn Draft.new(organ: Organ, given: [Row], given_readings: [Reading], passage: Passage) -> Draft {
  require given_readings.size == given.size
  claim result.rows.size == given.size
  claim every i in 0..given.size { result.rows[i].given == given[i].holes }
  claim result.keeps_chords(organ, given_readings)
  claim every i in 0..given.size {
    every track in 0..bits.width {
      if result.rows[i].loose.has(track) {
        not given[i].melody.has(track)
          and works_only_pipes(organ, track)
          and ran_short(given, given_readings, given[i].bar)
          and is_in_passage(passage, given[i].bar)
      }
    }
  }

  short_bars = find_short_bars(given, given_readings, passage)
  keys = pipe_only_tracks(organ)
  rows = given.map(row => {
    loose = if short_bars.has(row.bar) { keys.difference(row.melody) } else { Bits.empty() }
    DraftRow { given: row.holes, loose, holes: row.holes }
  })

  Draft { rows }
}

// Returns the bars that may have tape, which are the passage's short ones.
pub fn find_short_bars(given: [Row], given_readings: [Reading], passage: Passage) -> Set<Int> {
  require given_readings.size == given.size
  claim every bar in result {
    ran_short(given, given_readings, bar) and is_in_passage(passage, bar)
  }

  var bars = Set<Int>()
  for i, row in given {
    if passage.has(row) and given_readings[i].is_short() { bars.add(row.bar) }
  }

  bars
}

// A track that also works a stop, a drum or a figure is left alone.
pub fn pipe_only_tracks(organ: Organ) -> Bits {
  claim every track in 0..bits.width {
    if result.has(track) { works_only_pipes(organ, track) }
  }

  var tracks = Bits.empty()
  for rank in organ.ranks {
    for track in rank.keys.members() { tracks.add(track) }
  }

  for rank in organ.ranks {
    if rank.stop is some(stop) {
      tracks.remove(stop.on)
      tracks.remove(stop.cancel)
    }
  }

  for drum in organ.drums { tracks.remove(drum.track) }
  for figure in organ.figures { tracks.remove(figure.track) }
  tracks
}

// Returns the notes that begin in a row, and may be cut as far as that row goes.
pub fn Draft.loose_notes_from(self, start: Size) -> List<Note> {
  claim every note in result { @is_whole(note) }

  before = if start == 0 { Bits.empty() } else { @rows[start - 1].given }
  var notes = List<Note>()
  starts = @rows[start].given.difference(before).intersection(@rows[start].loose)
  for track in starts.members() {
    invariant every left in 0..bits.width {
      if _rest.unvisited.has(left) { starts.has(left) }
    }

    var end = start + 1
    while end < @rows.size and @rows[end].given.has(track) { end += 1 }
    notes.push(Note { track, start, end })
  }

  notes
}

// Whether the given book has no hole just before a note, or just after it.
pub spec fn Draft.is_whole(self, note: Note) -> Bool {
  note.start < note.end <= @rows.size
    and (note.start == 0 or not @rows[note.start - 1].given.has(note.track))
    and (note.end == @rows.size or not @rows[note.end].given.has(note.track))
}

// Cuts the note if it's loose and doubled in every row that it lasts. Returns whether it did.
pub fn Draft.try_cut(
  edit self,
  organ: Organ,
  given_readings: [Reading],
  voicings: Voicings,
  note: Note,
) -> Bool {
  proved require @is_whole(note), voicings.is_of(organ)
  claim @is_draft_of(old self)
  claim if (old self).keeps_chords(organ, given_readings) { @keeps_chords(organ, given_readings) }

  for i in note.start..note.end {
    invariant every j in note.start..i {
      @rows[j].loose.has(note.track)
        and rules.is_same_chord(
          organ,
          given_readings[j].ranks_on,
          @rows[j].holes,
          @rows[j].holes.without(note.track),
        )
    }

    row = @rows[i]
    if not row.loose.has(note.track) { return false }
    if not voicings.is_doubled(organ, given_readings[i].ranks_on, row.holes, note.track) {
      return false
    }
  }

  for i in note.start..note.end { @rows[i].holes = @rows[i].holes.without(note.track) }

  true
}

// Whether two drafts differ only in what's been cut.
pub spec fn Draft.is_draft_of(self, other: Draft) -> Bool {
  @rows.size == other.rows.size and every i in 0..@rows.size {
    @rows[i].given == other.rows[i].given and @rows[i].loose == other.rows[i].loose
  }
}

pub spec fn Draft.keeps_chords(self, organ: Organ, given_readings: [Reading]) -> Bool {
  given_readings.size == @rows.size and every i, row in @rows {
    rules.is_same_chord(organ, given_readings[i].ranks_on, row.given, row.holes)
  }
}
