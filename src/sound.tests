import math { tau }
import ./organs { Cents, DrumSound, Tone, Volume }
import ./pitches { Pitch }
import ./plain { Key, Model, PlainOrgan, PlainRank, PlainTick, Tune }
import ./setups { Setup }

const second = waves.sample_rate

pub fn recording(setup: Setup) -> List<u8> {
  var file = List<u8>()
  record(setup.organ, setup.crank, setup.given, piece => file.extend(piece))
  file
}

fn samples_of(setup: Setup) -> List<Int> {
  recording(setup)[header_size..].chunks(2).map(pair => Int(i16.wrap(pair.load_le16(0))))
}

// The bellows deliver 1,000 ml a second, and by default each row lasts a quarter of a second.
fn small_organ(parts: Str, reader: Str = "tracks=3 rows_per_turn=4") -> Text {
  "reader {reader}\nbellows pump=1000 reservoir=400\n{parts}"
}

fn samples(parts: Str, book: Str) -> List<Int> { samples_of(Setup.read(small_organ(parts), book)) }

// A flute's wave rises through zero once in each cycle, however loud it is.
fn cycle_count(sound: [Int]) -> Int {
  var count = 0
  for i in 1..sound.size { count += Int(sound[i - 1] < 0 <= sound[i]) }
  count
}

fn loudest_sample(sound: [Int]) -> Int { sound.map(sample => sample.abs()).max() else 0 }

test "a blank book is a WAV file of silence" {
  file = recording(Setup.read(small_organ(""), "..."))
  expect file[..header_size] == concat([
    "RIFF",
    u32(48_036).le_bytes(),
    "WAVEfmt ",
    [16, 0, 0, 0, 1, 0, 1, 0],
    u32(32_000).le_bytes(),
    u32(64_000).le_bytes(),
    [2, 0, 16, 0],
    "data",
    u32(48_000).le_bytes(),
  ])
  expect file[header_size..] == List.filled(48_000, u8(0))
}

test "the longest book's size fits in the header" {
  expect header(max_book_ticks + ring_out_ticks).load_le32(4) > u32.max_value() - 128
}

test "at full pressure, a pipe is in tune" {
  (settings, hertz) = each(("notes=A4", 440), ("notes=A2", 110), ("notes=A6 cents=20", 1780))
  sound = samples("pipes tone=flute track=1 air=100 {settings}", "1..\n".repeat(5))
  expect (cycle_count(sound[second / 4..second * 5 / 4]) - hertz).abs() <= 1
}

test "a greedy part makes another pipe sag" {
  // Together they ask for twice the air, so the pressure halves and the pitch falls by a sixteenth.
  parts = "pipes tone=flute track=1 notes=A5 air=100\nfigure name=hog track=2 air=1970"
  sound = samples(parts, "11.\n".repeat(8))
  expect (cycle_count(sound[second..2 * second]) - 825).abs() <= 1
}

test "a set of pipes is heard from its stop hole to its cancel hole" {
  sound =
    samples("pipes tone=violin track=1 notes=A4 air=9 stop=2 cancel=3", "1..\n11.\n1..\n1.1\n1..")

  // The first 20 ms of each row are left out, since a valve takes time to move.
  expect [0, 1, 2, 3, 4].map(
    row => loudest_sample(sound[row * 8000 + 640..(row + 1) * 8000]) / 30_000
  ) == [0, 1, 1, 0, 0]
  expect loudest_sample(sound[..8000]) == 0 and loudest_sample(sound[25_000..]) == 0
}

test "a drum is struck once for each hole, as it begins" {
  sound = samples(
    "drum sound={each("bass", "snare", "cymbal", "block")} track=2 air=1",
    "...\n.1.\n.1.\n.1.\n...\n.1.",
  )
  expect loudest_sample(sound[..8000]) == 0 and loudest_sample(sound[24_000..40_000]) == 0
  expect loudest_sample(sound[8000..16_000]) > 32_000
  expect sound[8000..24_000] == sound[40_000..56_000]
}

test "a note begins and ends without a click" {
  sound = samples("pipes tone=flute track=1 notes=A2 air=9", "1..\n...\n1..")
  for i in 1..sound.size { expect (sound[i] - sound[i - 1]).abs() < 1500 }
  expect sound.last() == 0
}

test "many pipes in unison are no louder than one" {
  rank = "pipes tone=trumpet track=1 notes=C4 air=1 volume=100\n"
  expect 32_000 < loudest_sample(samples(rank.repeat(16), "1..")) <= waves.peak
}

test "a roll on many drums isn't silent" {
  organ = """
    reader tracks=1 rows_per_turn=200
    bellows pump=1000000 reservoir=1000000
    {"drum sound=bass track=1 air=1\n".repeat(200)}
    """
  expect loudest_sample(samples_of(Setup.read(organ, "1\n.\n".repeat(250), speed: 300))) > 100
}

// The amplitude at one frequency, in a row's last 200 ms. By then the valves have finished moving,
// and a multiple of 5 Hz makes whole cycles, so no other multiple leaks into it.
fn strength(sound: [Int], row: Int, hertz: Int) -> F64 {
  var real = 0.0, imaginary = 0.0
  for i, sample in sound[row * 8000 + 1600..(row + 1) * 8000] {
    angle = tau * F64(hertz * i) / F64(second)
    real += F64(sample) * angle.cos()
    imaginary += F64(sample) * angle.sin()
  }

  (real * real + imaginary * imaginary).sqrt() / 3200.0
}

// These are within 3 Hz of A4, E5, B5 and G6, and no harmonic of one is near another.
const test_hertz: List<Int> = [440, 660, 990, 1570]

fn heard(sound: [Int], row: Int) -> List<Int> {
  test_hertz.filter(hertz => strength(sound, row, hertz) > 1000.0)
}

test "each hole sounds its own pipe" {
  sound = samples("pipes tone=flute track=1 notes=E5,A4,B5 air=9", "1..\n.1.\n..1\n1.1\n111\n...")
  expect [0, 1, 2, 3, 4, 5].map(row => heard(sound, row))
    == [[660], [440], [990], [660, 990], [440, 660, 990], []]
}

test "each set of pipes follows its own stop, while a note is held" {
  parts = """
    pipes tone=flute track=1 notes=A4 air=9 stop=2 cancel=3
    pipes tone=flute track=1 notes=E5 air=9 stop=3 cancel=2
    pipes tone=flute track=1 notes=G6 air=9
    """
  sound = samples(parts, "1..\n11.\n1..\n1.1\n1..\n111\n1..")
  expect [0, 1, 2, 3, 4, 5, 6].map(row => heard(sound, row)) == [
    [1570],
    [440, 1570],
    [440, 1570],
    [660, 1570],
    [660, 1570],
    [440, 660, 1570],
    [440, 660, 1570],
  ]
}

test "each set of pipes has its own tone" {
  parts = "pipes tone=bourdon track=1 notes=A4 air=9\npipes tone=trumpet track=2 notes=A4 air=9"
  sound = samples(parts, "1..\n.1.")
  expect strength(sound, 0, 880) < strength(sound, 0, 440) / 10.0
  expect strength(sound, 1, 880) > strength(sound, 1, 440)
}

// How loud one stretch of sound is beside another, to the nearest percent.
fn percent_as_loud(one: [Int], other: [Int]) -> Int {
  (100 * loudest_sample(one) + loudest_sample(other) / 2) / loudest_sample(other)
}

test "a part is as loud as its volume" {
  part = each("pipes tone=flute notes=A4", "drum sound=block")
  parts = "{part} track=1 air=1 volume=80\n{part} track=2 air=1 volume=20"
  sound = samples(parts, "1..\n...\n.1.\n...")
  expect percent_as_loud(sound[16_000..], sound[..16_000]) == 25
}

test "a part is as loud as the pressure" {
  // The bellows barely move and the reservoir holds 1,000 ml, so a drum that takes three quarters
  // of that leaves half pressure for the rest of the book.
  organ = """
    reader tracks=2 rows_per_turn=1
    bellows pump=1 reservoir=1000
    {each("pipes tone=flute notes=A4", "drum sound=block")} track=1 air=1
    drum sound=bass track=2 air=750
    """
  sound = samples_of(Setup.read(organ, "1.\n.1\n1."))
  expect percent_as_loud(sound[2 * second..], sound[..second]) == 50
}

// The root of the mean square.
fn level(sound: [Int]) -> F64 {
  (F64(sound.sum(sample => sample * sample)) / F64(sound.size)).sqrt()
}

test "a pipe that joins another like it, by a hole or a stop, doubles the level" {
  bourdon = "pipes tone=bourdon track=1 air=100 notes=A3"
  parts = each("{bourdon},A3", "{bourdon}\n{bourdon} stop=2 cancel=3")
  rows_alone = each(1, 2)
  organ = "reader tracks=3 rows_per_turn=8\nbellows pump=1000 reservoir=1000\n{parts}"
  sound = samples_of(Setup.read(organ, "M..\n".repeat(rows_alone) + "M1.\n".repeat(8 - rows_alone)))

  // Each stretch is 100 ms, or 22 cycles.
  expect 1.96 < level(sound[16_000..19_200]) / level(sound[640..3840]) < 2.04
}

// Plays a book of four tracks, whose rows last 5 ms.
fn fine_samples(parts: Str, book: Str) -> List<Int> {
  samples_of(Setup.read(small_organ(parts, reader: "tracks=4 rows_per_turn=200"), book))
}

data Voice { tone: Tone, volume: Volume }

// One pipe is held, and another joins it at row `joins`. Before, after or across that, a figure
// that asks for `hunger` can drain the reservoir for `sag_rows` from row `sags`.
data Doubling {
  pitch: Pitch,
  cents: Cents,
  by_stop: Bool,
  joins: u8,
  sags: u8,
  sag_rows: u8,
  hunger: wind.Milliliters,
}

// Returns the level of the two at full pressure, over that of the held one once the other has left.
fn Doubling.gain(self, held: Voice, joining: Voice) -> F64 {
  name = "C C# D D# E F F# G G# A A# B".words().list()[@pitch % 12]
  tuning = "notes={name}{@pitch / 12 - 1} cents={@cents} air=1"
  valve = if @by_stop { "track=1 stop=2 cancel=3" } else { "track=2" }
  parts = """
    pipes tone={held.tone.name} volume={held.volume} {tuning} track=1
    pipes tone={joining.tone.name} volume={joining.volume} {tuning} {valve}
    figure name=hog track=4 air={@hunger}
    """
  var book = ""
  for row in 0..720 {
    doubling = if row < @joins { ".." } else if row < 660 { "1." } else { ".1" }
    book.add("1{doubling}{if 0 <= row - @sags < @sag_rows { "1" } else { "." }}\n")
  }

  // Each stretch is as many whole cycles as there are in 50 rows.
  sound = fine_samples(parts, book)
  millihertz = pitches.millihertz(@pitch) * (1_000_000 + 578 * @cents) / 1_000_000
  size = millihertz / 4000 * second * 1000 / millihertz
  level(sound[610 * 160..][..size]) / level(sound[670 * 160..][..size])
}

test "a pipe that joins one of its note and tuning adds to it, whenever it does" (
  doubling: Doubling,
  held: Voice,
  joining: Voice,
) {
  expect doubling.gain(held, joining) > 1.0
  expect 1.96 < doubling.gain(held, held) < 2.04
}

test "two pipes in unison don't click as one joins or leaves" {
  (alone, ending) = ("1...\n".repeat(each(1..12)), each("1...\n", ".1..\n").repeat(9))
  sound =
    fine_samples("pipes tone=flute track=1 notes=A2,A2 air=9", alone + "11..\n".repeat(9) + ending)
  for i in 1..sound.size { expect (sound[i] - sound[i - 1]).abs() < 1500 }
}

test "pipes that are tuned apart beat" {
  // They're 5 Hz apart, so each second has five lulls. Each piece is 11 whole cycles.
  flute = "pipes tone=flute notes=A4 air=9"
  sound = samples("{flute} track=1\n{flute} track=2 cents=20", "1..\n{"11.\n".repeat(5)}")
  is_lull = sound[second / 2..second * 3 / 2].chunks(800).map(piece => level(piece) < 10_000.0)
  expect List.filled_by(40, i => i).count(i => is_lull[i] and not is_lull[(i + 1) % 40]) == 5
}

// The rest of this file is a plain synthesizer. It has no list of what's sounding: it works out
// each pipe's whole part, one pipe after another. It shares only the tables in waves.stet.

// What a pipe or a drum plays in one tick, and how loud it is as that tick begins and ends.
data Snippet { tick: Int, wave: List<i16>, from: Int, to: Int }

// How far a pipe's valve is open, after each tick.
fn openings(model: Model, ticks: [PlainTick], rank: PlainRank, track: Int) -> List<Int> {
  var found = List<Int>(), opening = 0
  for tick in ticks {
    is_open =
      tick.row < model.card.size and model.is_on(tick.row, rank) and model.has_hole(tick.row, track)
    opening = if is_open { min(opening + 1, 16) } else { max(opening - 1, 0) }
    found.push(opening)
  }

  found
}

fn pipe_part(
  model: Model,
  ticks: [PlainTick],
  rank: PlainRank,
  key: Key,
  track: Int,
) -> List<Snippet> {
  cycle = waves.cycle(rank.tone, key.pitch)
  microhertz = key.millihertz * (1_000_000 + 578 * rank.cents) / 1000
  tuned_step = microhertz * (1 << 21) / 15_625_000  // This is 2^32 for each 32,000 Hz.

  // Pipes of one note and tuning share a wave, which begins afresh only once they've all shut.
  var unison = List<List<Int>>()
  for other in model.organ.ranks.filter(other => other.cents == rank.cents) {
    for i, other_key in other.keys {
      if other_key == key { unison.push(openings(model, ticks, other, other.first + i)) }
    }
  }

  var part = List<Snippet>(), phase = 0, from = 0
  for at, opening in openings(model, ticks, rank, track) {
    tick = ticks[at]
    if at > 0 and tick.begins_row and unison.all(valve => valve[at - 1] == 0) { phase = 0 }
    to = rank.volume * tick.pressure * opening
    step = tuned_step * (7000 + tick.pressure) / 8000
    if from > 0 or to > 0 {
      wave = List.filled_by(32, i => cycle[((phase + i * step) >> 21) % 2048])
      part.push(Snippet { tick: at, wave, from, to })
    }

    (phase, from) = (phase + 32 * step, to)
  }

  part
}

fn plain_samples(model: Model) -> List<Int> {
  (_, played) = model.run_with_ticks()
  rest = PlainTick {
    row: model.card.size,
    begins_row: false,
    pressure: played[played.size - 1].pressure,
  }

  ticks = played + List.filled(500, rest)

  var snippets = List<Snippet>()
  for rank in model.organ.ranks {
    for i, key in rank.keys {
      snippets.append(pipe_part(model, ticks, rank, key, rank.first + i))
    }
  }

  for sound in DrumSound.all {
    for at, tick in played {
      struck = model.organ.drums.filter(
        drum => drum.sound == sound and tick.begins_row and model.hole_begins(tick.row, drum.track)
      )
      if struck.is_empty() { continue }
      loudness = 48 * struck.sum(drum => Int(drum.volume)) * tick.pressure
      for age, wave in waves.stroke(sound).chunks(32) {
        snippets.push(Snippet { tick: at + age, wave, from: loudness, to: loudness })
      }
    }
  }

  var totals = List.filled(ticks.size, 0)
  for snippet in snippets { totals[snippet.tick] += max(snippet.from, snippet.to) }
  gain = (1 << 62) / max(totals.max() else 0, 1)

  var sums = List.filled(32 * ticks.size, 0)
  for snippet in snippets {
    (from, to) = ((snippet.from * gain) >> 32, (snippet.to * gain) >> 32)
    for i, sample in snippet.wave {
      sums[32 * snippet.tick + i] += Int(sample) * (from + ((to - from) * i).floor_div(32))
    }
  }

  sums.map(sum => sum >> 30)
}

test "every sample is the plain synthesizer's" (plain_organ: PlainOrgan, tune: Tune) {
  model = Model.of(plain_organ, tune)
  expect samples_of(Setup.of(model)) == plain_samples(model)
}
