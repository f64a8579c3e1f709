import ./line_ends { Ending }

const frame = "reader tracks=8 rows_per_turn=4\nbellows pump=900 reservoir=700\n"

const every_part = """
  // The lines can come in any order.
  pipes tone=violin track=2 notes=C3,C4,F#5 air=100 stop=7 cancel=8 volume=80 cents=-9
  pipes tone=flute track=1 notes=C5 air=100  // always on

  drum sound=snare track=5 air=30
  figure name=conductor track=6 air=20
  {frame}
  """

test "an organ with every kind of part" {
  organ = parse(every_part)
  expect organ.reader == Reader { tracks: 8, rows_per_turn: 4 }
  expect organ.bellows == Bellows { pump: 900, reservoir: 700 }
  expect organ.ranks[0] == Rank {
    tone: :violin,
    first_track: 1,
    pipes: [
      Pipe { pitch: 48, air: 201 },
      Pipe { pitch: 60, air: 100 },
      Pipe { pitch: 78, air: 36 },
    ],
    keys: Bits.of([1, 2, 3]),
    stop: Stop { on: 6, cancel: 7 },
    volume: 80,
    cents: -9,
  }

  expect organ.ranks[1].stop is none and organ.ranks[1].pipes[0].air == 50
  expect organ.drums == [Drum { sound: :snare, track: 4, air: 30_000, volume: 50 }]
  expect organ.figures == [Figure { name: "conductor", track: 5, air: 20 }]
}

fn refusal(text: Str) -> Text {
  _ = parse(text) catch problem { return "{problem}" }
  "accepted"
}

test "a mistake says what's wrong, and where" {
  pipes = "pipes tone=flute air=9 track=7"
  for (line, problem) in [
    ("horn track=1", "expected reader, bellows, pipes, drum or figure"),
    ("reader tracks=2", "the organ already has a reader line"),
    ("drum bass", "expected NAME=VALUE, not bass"),
    ("drum air=1 air=2", "air is set twice"),
    ("drum sound=gong", "sound must be bass, snare, cymbal or block"),
    ("drum sound=bass track=9", "track must be a whole number from 1 to 8"),
    ("drum sound=bass track=1 air=0", "air must be a whole number from 1 to 1000000"),
    ("figure name=a track=1 air=1 hat=tall", "figure has no setting hat"),
    ("pipes tone=kazoo", "tone must be flute, bourdon, violin or trumpet"),
    ("{pipes} notes=C4,H4", "expected a note from C0 to B8, not 'H4'"),
    ("{pipes} notes=C4,D4,E4", "the notes run past the reader's last track"),
    ("{pipes} notes=C4 stop=1", "cancel is missing"),
    ("{pipes} notes=C4 stop=1 cancel=1", "stop and cancel must be different tracks"),
  ] {
    expect refusal("{frame}{line}") == "line 3: {problem}"
  }

  expect refusal("") == "the organ has no reader line"
}

test "no part is lost, however the lines end" (endings: List<Ending>) {
  part = "figure name=monkey track=1 air=1"
  organ = parse("{frame}{line_ends.repeated(part, endings)}{part}") catch _ {
    expect endings.any(ending => not ending.end.is_allowed)
    return
  }

  expect organ.figures.size == endings.size + 1
}

test "the most sets of pipes" {
  rank = "pipes tone=flute air=9 track=1 notes=C4\n"
  expect parse(frame + rank.repeat(128)).ranks.size == 128
  expect refusal(frame + rank.repeat(129))
    == "line 131: an organ can have at most 128 sets of pipes"
}

test "an organ with any one byte changed is either read or refused" (position: u16, byte: u8) {
  var text = copy every_part.bytes
  text[Int(position) % text.size] = byte
  organ = parse(text.utf8_lossy()) catch _ { return }
  expect organ.ranks.all(rank => rank.first_track + rank.pipes.size <= organ.reader.tracks)
}
