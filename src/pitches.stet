// Note names and their frequencies, in equal temperament with A4 at 440 Hz.

// Semitones as MIDI numbers them, from C0 to B8.
pub const pitch_limit = 120
pub type Pitch = Int where 12 <= it < pitch_limit

pub const middle_c: Pitch = 60

// Reads a name such as C4, F#5 or Bb2.
pub fn parse(name: Str) -> Pitch? {
  (letter, accidental, octave) = match name.bytes {
    [first, last] => (first, 0, last)
    [first, '#', last] => (first, 1, last)
    [first, 'b', last] => (first, -1, last)
    else => return none
  }

  if not letter.is_letter() { return none }
  semitone = try "C.D.EF.G.A.B".find(letter)
  Pitch.of(12 * (Int(try octave.to_digit(10)) + 1) + semitone + accidental)
}

// C8 to B8. Each lower octave is half of the one above.
const top_octave_millihertz: [Int; 12] = [
  4_186_009, 4_434_922, 4_698_636, 4_978_032, 5_274_041, 5_587_652,
  5_919_911, 6_271_927, 6_644_875, 7_040_000, 7_458_620, 7_902_133,
]

pub fn millihertz(pitch: Pitch) -> Int { top_octave_millihertz[pitch % 12] >> (9 - pitch / 12) }

expect ["C4", "F#5", "Bb2", "Cb4", "C0", "B8"].map(name => parse(name)) == [60, 78, 46, 59, 12, 119]
expect parse(each("", "C", "H4", "c4", ".4", "C#", "C44", "Cb0", "C9", "C##4")) is none

test "each frequency is within a millihertz" {
  for pitch in 12..120 {
    exact = 440_000.0 * F64(2).pow(F64(pitch - 69) / 12.0)
    expect (F64(millihertz(pitch)) - exact).abs() < 1.0
  }
}
