// The rules for cutting a note. Every cut goes through Draft.try_cut, so whatever chooses the notes
// can't break them.
import ./bits { Bit, Bits }
import ./books { Row }
import ./chests { Reading }
import ./organs { Organ, Rank }
import ./rules { ran_short, works_only_pipes }

// A run of holes in one track, from row `start` up to but not including row `end`.
pub data Note { track: Bit, start: Size, end: Size }

fn is_doubled(organ: Organ, ranks_on: Bits, holes: Bits, track: Bit) -> Bool {
  claim if result {
    rules.is_same_chord(organ, ranks_on, holes, holes.without(track))
  }

  harmony(organ, ranks_on, holes.without(track)) == harmony(organ, ranks_on, holes)
}

// What has to survive in a row: which of the twelve note names sound, and the lowest pitch.
data Harmony { names: Bits, bass: Bit? }

fn harmony(organ: Organ, ranks_on: Bits, holes: Bits) -> Harmony {
  claim every name in 0..12 {
    result.names.has(name) == rules.sounds_name(organ, ranks_on, holes, name)
  }

  claim every limit in 0..bits.width {
    (result.bass is some(bass) and bass < limit)
      == rules.sounds_below(organ, ranks_on, holes, limit)
  }

  pitches = sounding_pitches(organ, ranks_on, holes)
  var names = Bits.empty()
  for pitch in pitches.members() {
    invariant every left in 0..bits.width {
      if _rest.unvisited.has(left) { pitches.has(left) }
    }

    invariant every name in 0..12 {
      names.has(name) == any done in 0..bits.width {
        done % 12 == name and pitches.has(done) and not _rest.unvisited.has(done)
      }
    }

    names.add(pitch % 12)
  }

  Harmony { names, bass: pitches.members().first() }
}

fn sounding_pitches(organ: Organ, ranks_on: Bits, holes: Bits) -> Bits {
  claim every pitch in 0..bits.width {
    result.has(pitch) == rules.sounds(organ, ranks_on, holes, pitch)
  }

  var pitches = Bits.empty()
  for k in ranks_on.members() {
    invariant every left in 0..bits.width {
      if _rest.unvisited.has(left) { ranks_on.has(left) }
    }

    invariant every pitch in 0..bits.width {
      pitches.has(pitch) == any done in 0..organ.ranks.size {
        ranks_on.has(done)
          and not _rest.unvisited.has(done)
          and rules.rank_sounds(organ.ranks[done], holes, pitch)
      }
    }

    pitches = pitches.union(rank_pitches(organ.ranks[k], holes))
  }

  pitches
}

fn rank_pitches(rank: Rank, holes: Bits) -> Bits {
  claim every pitch in 0..bits.width { result.has(pitch) == rules.rank_sounds(rank, holes, pitch) }

  var pitches = Bits.empty()
  for track in holes.intersection(rank.keys).members() {
    invariant every left in 0..bits.width {
      if _rest.unvisited.has(left) { rank.is_keyed(holes, left) }
    }

    invariant every pitch in 0..bits.width {
      pitches.has(pitch) == any done in 0..bits.width {
        rank.is_keyed(holes, done)
          and not _rest.unvisited.has(done)
          and rank.pipes[done - rank.first_track].pitch == pitch
      }
    }

    pitches.add(rank.pipe(track).pitch)
  }

  pitches
}

// A row as it was given, the holes in it that may be cut, and the holes that it has left.
pub type DraftRow { pub readonly given: Bits, pub readonly loose: Bits, pub readonly holes: Bits }
  claim every track in 0..bits.width {
    if @holes.has(track) != @given.has(track) { @given.has(track) and @loose.has(track) }
  }

pub type Draft { pub readonly rows: List<DraftRow> }
  // Of two holes in line, both are cut or neither is.
  claim every i in 1..@rows.size {
    every track in 0..bits.width {
      if @rows[i - 1].given.has(track) and @rows[i].given.has(track) {
        @rows[i - 1].holes.has(track) == @rows[i].holes.has(track)
      }
    }
  }

// `readings` are from playing the book as it was given.
pub fn Draft.new(organ: Organ, book: [Row], readings: [Reading]) -> Draft {
  require readings.size == book.size
  claim result.rows.size == book.size
  claim every i in 0..book.size { result.rows[i].given == book[i].holes }
  claim result.keeps_chords(organ, readings)
  claim every i in 0..book.size {
    every track in 0..bits.width {
      if result.rows[i].loose.has(track) {
        not book[i].melody.has(track)
          and works_only_pipes(organ, track)
          and ran_short(book, readings, book[i].bar)
      }
    }
  }

  short_bars = find_short_bars(book, readings)
  keys = pipe_only_tracks(organ)
  rows = book.map(row => {
    loose = if short_bars.has(row.bar) { keys.difference(row.melody) } else { Bits.empty() }
    DraftRow { given: row.holes, loose, holes: row.holes }
  })

  Draft { rows }
}

fn find_short_bars(book: [Row], readings: [Reading]) -> Set<Int> {
  require readings.size == book.size
  claim every bar in result { ran_short(book, readings, bar) }

  var bars = Set<Int>()
  for i, row in book {
    if readings[i].is_short() { bars.add(row.bar) }
  }

  bars
}

// A track that also works a stop, a drum or a figure is left alone.
fn pipe_only_tracks(organ: Organ) -> Bits {
  claim every track in 0..bits.width {
    if result.has(track) { works_only_pipes(organ, track) }
  }

  var tracks = Bits.empty()
  for rank in organ.ranks {
    for track in rank.keys.members() { tracks.add(track) }
  }

  for rank in organ.ranks {
    if rank.stop is some(stop) {
      tracks.remove(stop.on)
      tracks.remove(stop.cancel)
    }
  }

  for drum in organ.drums { tracks.remove(drum.track) }
  for figure in organ.figures { tracks.remove(figure.track) }
  tracks
}

// Returns the notes that begin in a row, and may be cut as far as that row goes.
pub fn Draft.loose_notes_from(self, start: Size) -> List<Note> {
  claim every note in result { @is_whole(note) }

  before = if start == 0 { Bits.empty() } else { @rows[start - 1].given }
  var notes = List<Note>()
  starts = @rows[start].given.difference(before).intersection(@rows[start].loose)
  for track in starts.members() {
    invariant every left in 0..bits.width {
      if _rest.unvisited.has(left) { starts.has(left) }
    }

    var end = start + 1
    while end < @rows.size and @rows[end].given.has(track) { end += 1 }
    notes.push(Note { track, start, end })
  }

  notes
}

// Whether the given book has no hole just before a note, or just after it.
pub spec fn Draft.is_whole(self, note: Note) -> Bool {
  note.start < note.end <= @rows.size
    and (note.start == 0 or not @rows[note.start - 1].given.has(note.track))
    and (note.end == @rows.size or not @rows[note.end].given.has(note.track))
}

// Cuts the note if it's loose and doubled in every row that it lasts. Returns whether it did.
pub fn Draft.try_cut(edit self, organ: Organ, readings: [Reading], note: Note) -> Bool {
  proved require @is_whole(note)
  claim @is_draft_of(old self)
  claim if (old self).keeps_chords(organ, readings) { @keeps_chords(organ, readings) }

  for i in note.start..note.end {
    invariant every j in note.start..i {
      @rows[j].loose.has(note.track)
        and rules.is_same_chord(
          organ,
          readings[j].ranks_on,
          @rows[j].holes,
          @rows[j].holes.without(note.track),
        )
    }

    row = @rows[i]
    if not row.loose.has(note.track) { return false }
    if not is_doubled(organ, readings[i].ranks_on, row.holes, note.track) { return false }
  }

  for i in note.start..note.end { @rows[i].holes = @rows[i].holes.without(note.track) }

  true
}

// Whether two drafts differ only in what's been cut.
pub spec fn Draft.is_draft_of(self, other: Draft) -> Bool {
  @rows.size == other.rows.size and every i in 0..@rows.size {
    @rows[i].given == other.rows[i].given and @rows[i].loose == other.rows[i].loose
  }
}

pub spec fn Draft.keeps_chords(self, organ: Organ, readings: [Reading]) -> Bool {
  readings.size == @rows.size and every i, row in @rows {
    rules.is_same_chord(organ, readings[i].ranks_on, row.given, row.holes)
  }
}
