// Where tape of either kind may go: in which bars, and on which tracks.
import ./bits { Bits }
import ./books { Row }
import ./chests { Reading }
import ./organs { Organ }
import ./passages { Passage }
import ./terms

// Returns the bars that may have tape, which are the passage's short ones. `book` can be any of
// the three, since tape moves no bar line.
pub fn find_short_bars(book: [Row], given_readings: [Reading], passage: Passage) -> Set<Int> {
  require given_readings.size == book.size
  claim every bar in result {
    terms.ran_short(book, given_readings, bar) and terms.is_in_passage(passage, bar)
  }

  var bars = Set<Int>()
  for i, row in book {
    if passage.has(row) and given_readings[i].is_short() { bars.add(row.bar) }
  }

  bars
}

// A track that also works a stop, a drum or a figure is left alone.
pub fn pipe_only_tracks(organ: Organ) -> Bits {
  claim every track in 0..bits.width {
    if result.has(track) { terms.works_only_pipes(organ, track) }
  }

  var tracks = Bits.empty()
  for rank in organ.ranks {
    for track in rank.keys.members() { tracks.add(track) }
  }

  for rank in organ.ranks {
    if rank.stop is some(stop) {
      tracks.remove(stop.on)
      tracks.remove(stop.cancel)
    }
  }

  for drum in organ.drums { tracks.remove(drum.track) }
  for figure in organ.figures { tracks.remove(figure.track) }
  tracks
}
