// Reads an organ's description. Each line is a part and its settings, and // begins a comment:
//
//   reader tracks=24 rows_per_turn=12
//   pipes tone=violin track=9 notes=C5,D5,E5 air=200 stop=23 cancel=24
//
// README.md lists them all. The file numbers tracks from 1, and the program from 0.
import ./bits { Bit, Bits }
import ./books { TrackCount }
import ./organs { Bellows, Drum, DrumSound, Figure, Organ, Pipe, Rank, Reader, Stop, Tone }
import ./pitches
import ./wind { Air, Milliliters }

pub type BadOrgan = at_line(Int, problem: Text) | lacks(part: Text)

BadOrgan is Shown {
  fn text(self) -> Text {
    match self {
      :at_line(line, problem) => "line {line}: {problem}"
      :lacks(part) => "the organ has no {part} line"
    }
  }
}

// A line of the file. Each setting is removed as it's read, so any that are left are unknown.
type Line { number: Int, part: Text, settings: Map<Text, Text> }

const default_volume = 50

pub fn parse(text: Str) -> Organ fails BadOrgan {
  var lines = split_lines(text)
  reader = read_reader(take_only(edit lines, "reader"))
  bellows = read_bellows(take_only(edit lines, "bellows"))

  var ranks = List<Rank>(), drums = List<Drum>(), figures = List<Figure>()
  for line in lines {
    match line.part {
      "pipes" if ranks.size < bits.width => ranks.push(read_rank(line, reader.tracks))
      "pipes" => fail line.error("an organ can have at most {bits.width} sets of pipes")
      "drum" => drums.push(read_drum(line, reader.tracks))
      "figure" => figures.push(read_figure(line, reader.tracks))
      else => fail line.error("expected reader, bellows, pipes, drum or figure")
    }
  }

  Organ { reader, bellows, ranks, drums, figures }
}

fn split_lines(text: Str) -> List<Line> {
  var lines = List<Line>()
  for index, source in text.trim_prefix("\u{feff}").lines() {
    if books.has_lone_cr(source) {
      fail BadOrgan.at_line(index + 1, "a line ends in CR alone, so save the file with LF or CR LF")
    }

    words = source.cut_text("//").0.words().list()
    part = words.first() else continue
    var line = Line { number: index + 1, part, settings: Map() }
    for word in words[1..] {
      (name, some(value)) = word.cut('=') else fail line.error("expected NAME=VALUE, not {word}")
      if line.settings.has(name) { fail line.error("{name} is set twice") }
      line.settings[name] = value
    }

    lines.push(line)
  }

  lines
}

// Removes the line for a part that an organ has exactly one of.
fn take_only(edit lines: List<Line>, part: Str) -> Line {
  at = lines.find_where(line => line.part == part) else fail BadOrgan.lacks(part)
  found = lines.remove(at)
  if lines.first_where(line => line.part == part) is some(second) {
    fail second.error("the organ already has a {part} line")
  }

  found
}

fn read_reader(take line: Line) -> Reader {
  tracks = line.integer("tracks", 1, bits.width)
  rows_per_turn = line.integer("rows_per_turn", 1, organs.max_rows_per_turn)
  line.finish()
  Reader { tracks, rows_per_turn }
}

fn read_bellows(take line: Line) -> Bellows {
  pump = line.milliliters("pump")
  reservoir = line.milliliters("reservoir")
  line.finish()
  if pump > organs.max_pump_ratio * reservoir {
    fail line.error(
      "pump can be at most {organs.max_pump_ratio} times reservoir, and both are in milliliters"
    )
  }

  Bellows { pump, reservoir }
}

fn read_rank(take line: Line, tracks: TrackCount) -> Rank {
  tone = Tone.from_name(line.word("tone"))
    else fail line.error("tone must be flute, bourdon, violin or trumpet")
  first_track = line.track("track", tracks)
  air = line.milliliters("air")

  var pipes = List<Pipe>(), keys = Bits.empty()
  notes = line.word("notes")
  for name in notes.split(',') {
    pitch = pitches.parse(name) else fail line.error("expected a note from C0 to B8, not '{name}'")
    track = first_track + pipes.size
    if track >= tracks {
      fail line.error("the notes run past the reader's last track")
    }

    keys.add(track)
    pipes.push(Pipe { pitch, air: pipe_air(air, pitch) })
  }

  stop = read_stop(edit line, tracks)
  volume = line.volume()
  cents = if line.settings.has("cents") { line.integer("cents", -50, 50) } else { 0 }
  line.finish()
  Rank { tone, first_track, pipes, keys, stop, volume, cents }
}

// A pipe that's an octave lower is twice as long, and takes twice the air.
fn pipe_air(at_middle_c: Milliliters, pitch: pitches.Pitch) -> Air {
  (at_middle_c * pitches.millihertz(pitches.middle_c)).ceil_div(pitches.millihertz(pitch))
}

fn read_stop(edit line: Line, tracks: TrackCount) -> Stop? {
  if not line.settings.has("stop") and not line.settings.has("cancel") { return none }
  on = line.track("stop", tracks)
  cancel = line.track("cancel", tracks)
  if on == cancel { fail line.error("stop and cancel must be different tracks") }
  Stop { on, cancel }
}

fn read_drum(take line: Line, tracks: TrackCount) -> Drum {
  sound = DrumSound.from_name(line.word("sound"))
    else fail line.error("sound must be bass, snare, cymbal or block")
  track = line.track("track", tracks)
  air = line.milliliters("air") * wind.units_per_milliliter
  volume = line.volume()
  line.finish()
  Drum { sound, track, air, volume }
}

fn read_figure(take line: Line, tracks: TrackCount) -> Figure {
  name = line.word("name")
  track = line.track("track", tracks)
  air = line.milliliters("air")
  line.finish()
  Figure { name, track, air }
}

fn Line.error(self, problem: Str) -> BadOrgan { :at_line(@number, problem) }

fn Line.word(edit self, name: Str) -> Text {
  @settings.swap_remove(name) else fail @error("{name} is missing")
}

fn Line.integer(edit self, name: Str, low: Int, high: Int) -> Int {
  claim if succeeds { low <= result <= high }

  if @word(name).to_int() is some(number) and low <= number <= high { return number }
  fail @error("{name} must be a whole number from {low} to {high}")
}

fn Line.track(edit self, name: Str, tracks: TrackCount) -> Bit { @integer(name, 1, tracks) - 1 }

fn Line.milliliters(edit self, name: Str) -> Milliliters { @integer(name, 1, wind.max_milliliters) }

fn Line.volume(edit self) -> organs.Volume {
  if @settings.has("volume") { @integer("volume", 1, 100) } else { default_volume }
}

fn Line.finish(self) {
  if @settings.keys().first() is some(name) { fail @error("{@part} has no setting {name}") }
}
