import ./organ_file

const second = waves.sample_rate

// Each row lasts a quarter of a second, and the bellows deliver 1,000 ml a second.
fn recording(parts: Str, book: Str) -> List<u8> {
  organ =
    organ_file.parse("reader tracks=3 rows_per_turn=4\nbellows pump=1000 reservoir=400\n{parts}")
  var file = List<u8>()
  record(organ, Crank.of(organ, 60), books.parse(book, 3), piece => file.extend(piece))
  file
}

fn samples(parts: Str, book: Str) -> List<Int> {
  recording(parts, book)[header_size..].chunks(2).map(pair => Int(i16.wrap(pair.load_le16(0))))
}

// A flute's wave rises through zero once in each cycle, however loud it is.
fn cycle_count(sound: [Int]) -> Int {
  var count = 0
  for i in 1..sound.size { count += Int(sound[i - 1] < 0 <= sound[i]) }
  count
}

fn loudest_sample(sound: [Int]) -> Int { sound.map(sample => sample.abs()).max() else 0 }

test "a blank book is a WAV file of silence" {
  file = recording("", "...")
  expect file[..header_size] == concat([
    "RIFF",
    u32(48_036).le_bytes(),
    "WAVEfmt ",
    [16, 0, 0, 0, 1, 0, 1, 0],
    u32(32_000).le_bytes(),
    u32(64_000).le_bytes(),
    [2, 0, 16, 0],
    "data",
    u32(48_000).le_bytes(),
  ])
  expect file[header_size..] == List.filled(48_000, u8(0))
}

test "the longest book's size fits in the header" {
  expect header(max_book_ticks + ring_out_ticks).load_le32(4) > u32.max_value() - 128
}

test "at full pressure, a pipe is in tune" {
  (settings, hertz) = each(("notes=A4", 440), ("notes=A2", 110), ("notes=A6 cents=20", 1780))
  sound = samples("pipes tone=flute track=1 air=100 {settings}", "1..\n".repeat(5))
  expect (cycle_count(sound[second / 4..second * 5 / 4]) - hertz).abs() <= 1
}

test "a greedy part makes another pipe sag" {
  // Together they ask for twice the air, so the pressure halves and the pitch falls by a sixteenth.
  parts = "pipes tone=flute track=1 notes=A5 air=100\nfigure name=hog track=2 air=1970"
  sound = samples(parts, "11.\n".repeat(8))
  expect (cycle_count(sound[second..2 * second]) - 825).abs() <= 1
}

test "a set of pipes is heard from its stop hole to its cancel hole" {
  sound =
    samples("pipes tone=violin track=1 notes=A4 air=9 stop=2 cancel=3", "1..\n11.\n1..\n1.1\n1..")

  // The first 20 ms of each row are left out, since a valve takes time to move.
  expect [0, 1, 2, 3, 4].map(
    row => loudest_sample(sound[row * 8000 + 640..(row + 1) * 8000]) / 30_000
  ) == [0, 1, 1, 0, 0]
  expect loudest_sample(sound[..8000]) == 0 and loudest_sample(sound[25_000..]) == 0
}

test "a drum is struck once for each hole, as it begins" {
  sound = samples(
    "drum sound={each("bass", "snare", "cymbal", "block")} track=2 air=1",
    "...\n.1.\n.1.\n.1.\n...\n.1.",
  )
  expect loudest_sample(sound[..8000]) == 0 and loudest_sample(sound[24_000..40_000]) == 0
  expect loudest_sample(sound[8000..16_000]) > 32_000
  expect sound[8000..24_000] == sound[40_000..56_000]
}

test "a note begins and ends without a click" {
  sound = samples("pipes tone=flute track=1 notes=A2 air=9", "1..\n...\n1..")
  for i in 1..sound.size { expect (sound[i] - sound[i - 1]).abs() < 1500 }
  expect sound.last() == 0
}

test "many pipes in unison are no louder than one" {
  rank = "pipes tone=trumpet track=1 notes=C4 air=1 volume=100\n"
  expect 32_000 < loudest_sample(samples(rank.repeat(16), "1..")) <= waves.peak
}
