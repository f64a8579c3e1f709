// What an organ is built of, and which track of the book works each part.
import ./bits { Bit, Bits }
import ./books { TrackCount }
import ./pitches { Pitch }
import ./wind { Air, Milliliters }

pub type Tone = flute | bourdon | violin | trumpet
pub type DrumSound = bass | snare | cymbal | block

pub const max_rows_per_turn = 200
pub type RowsPerTurn = Int where 1 <= it <= max_rows_per_turn
pub type Volume = Int where 1 <= it <= 100
pub const max_cents = 50
pub type Cents = Int where -max_cents <= it <= max_cents

// `air` is what the pipe takes in each tick, at full pressure.
pub data Pipe { pitch: Pitch, air: Air }

// The tracks that turn a set of pipes on and off.
pub data Stop { on: Bit, cancel: Bit }

// A set of pipes, on consecutive tracks. One with no stop is always on.
pub data Rank {
  tone: Tone,
  first_track: Bit,
  pipes: List<Pipe>,
  keys: Bits,  // The tracks that have a pipe.
  stop: Stop?,
  volume: Volume,
  cents: Cents,
}
  where every track in 0..bits.width {
    keys.has(track) == (first_track <= track < first_track + pipes.size)
  }

pub fn Rank.pipe(self, track: Bit) -> Pipe { @pipes[track - @first_track] }

// Whether a set has a pipe on a track, and there's a hole for it.
pub spec fn Rank.is_keyed(self, holes: Bits, track: Int) -> Bool {
  @first_track <= track < min(@first_track + @pipes.size, bits.width) and holes.has(track)
}

// A drum's beater takes `air` in one gulp, as a hole begins.
pub data Drum { sound: DrumSound, track: Bit, air: Air, volume: Volume }

// A figure moves, and takes `air` in each tick, for as long as its hole lasts.
pub data Figure { name: Text, track: Bit, air: Air }

pub data Reader { tracks: TrackCount, rows_per_turn: RowsPerTurn }

// Pipes can't take more than the reservoir holds in a tick. So if the feeders could refill it to
// 90% pressure in that time, starved pipes would seem to have enough air. At this, they reach 75%.
pub const max_pump_ratio = 50

// `pump` is what the feeders deliver in one turn of the crank.
pub data Bellows { pump: Milliliters, reservoir: Milliliters }
  where pump <= max_pump_ratio * reservoir

pub data Organ {
  reader: Reader,
  bellows: Bellows,
  ranks: List<Rank>,
  drums: List<Drum>,
  figures: List<Figure>,
} where ranks.size <= bits.width
