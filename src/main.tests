// These tests run the real main on a simulated machine. This file has plain runs, and the helpers
// for main_shorten.tests, main_bars.tests and main_refusals.tests.
import server/scenarios { CommandResult, read_file, read_file_bytes, run_command, write_file }
import ./setups { Setup }

// At 60 turns a minute a row lasts 100 ms, and the bellows can feed any two of these pipes.
pub const organ_text = """
  reader tracks=3 rows_per_turn=10
  bellows pump=2000 reservoir=500
  pipes tone=flute track=1 notes=C3,C4,C5 air=700
  """

pub const book_text = "1.M\n1.M\n...\n--\n11M  // too thick\n11M\n11M\n11M\n"

pub const five_flutes = """
  reader tracks=5 rows_per_turn=8
  bellows pump=1000 reservoir=1000
  pipes tone=flute track=1 notes=C3,E4,G4,E5,C5 air=500
  """

pub const thick_bar = "{"1111M\n".repeat(6)}....M\n.....\n"
pub const thin_bar = "{"....M\n".repeat(7)}.....\n"
pub const held_chord = "{thick_bar}---\n....M\n....M\n"
pub const two_climaxes = [thick_bar, thin_bar, thin_bar, thick_bar, thin_bar].join("---\n")

pub const output_names: List<Text> = ["suggested.book", "pressure.svg", "sound.wav"]

pub fn with_tool(scene: fn()) {
  scenarios.run(main, autostart: false, files: [("organ", organ_text), ("book", book_text)], scene)
}

pub fn write_inputs(organ: Str, book: Str) {
  write_file("a.organ", organ)
  write_file("a.book", book)
}

// Plays a book on an organ, and returns what's printed.
pub fn printed(organ: Str, book: Str, flags: Str) -> Text {
  write_inputs(organ, book)
  ran = run_command("a.organ a.book --out out {flags}")
  expect ran.exit_code == 0 and ran.stderr == ""
  ran.stdout
}

// Returns each of the three files in a folder, or none for one that isn't there.
pub fn outputs_in(folder: Str) -> List<List<u8>?> {
  output_names.map(name => read_file_bytes("{folder}/{name}"))
}

// ---- The three files

test "a greedy bar gets a cut and all three files, and the suggestion has enough air"
    with scenarios {
  with_tool(() => {
    stdout = """
      Book: 2 bars, 0.700 s at crank speed 60
      Air in microliters: 1852000 pumped = 244316 stored + 1296192 played + 311492 spilled
      Bar 2 sags to 86%. With 1 note cut, it holds 100%.

      """
    expect run_command("organ book -o out") == CommandResult { stdout }
    expect read_file_bytes("out/sound.wav")?.size == 44 + (700 + 500) * 64
    expect read_file("out/pressure.svg")?.ends_with("</svg>\n") == true
    expect read_file("out/suggested.book") == book_text.replace("11M", "1xM")

    again = run_command("organ out/suggested.book -o again")
    expect again.stdout.ends_with("Every bar has enough air.\n")
    expect read_file("again/suggested.book") == read_file("out/suggested.book")
  })
}

test "the sound and the chart are of the book as it was given, at its speed" with scenarios {
  speed = each(50, 60)
  setup = Setup.read(organ_text, book_text, speed)
  review = setup.review()
  expect review.suggested != setup.given

  wav = sound.recording(setup)
  var svg = List<u8>()
  chart.draw(setup.organ, review, piece => svg.extend(piece))
  with_tool(() => {
    expect run_command("organ book -o out --crank {speed}").exit_code == 0
    expect read_file_bytes("out/sound.wav") == wav
    expect read_file_bytes("out/pressure.svg") == svg

    // The cuts can be heard, so a recording of the suggestion wouldn't pass for this one.
    expect run_command("organ out/suggested.book -o again --crank {speed}").exit_code == 0
    expect read_file_bytes("again/sound.wav") != wav
  })
}

test "the chart's legend is of the whole suggestion, with any options" with scenarios {
  flags = each("", "--shorten", "--shorten --list --bars 1")
  with_tool(() => {
    _ = printed(five_flutes, held_chord, flags)
    chart = read_file("out/pressure.svg") else panic("a run that succeeds writes it")
    labels = chart.cut_text("<g ").0.lines().filter_map(line => line.strip_suffix("</text>"))
    expect labels.filter_map(label => label.cut('>').1) == [
      "Wind pressure",
      "pressure as given",
      "pressure as suggested",
      "air in the reservoir",
      "bar that ran short",
      "melody hole",
      "hole to tape over",
    ]
  })
}

test "spaces, comments, old tape, spare bar lines and CR LF are read as they're meant"
    with scenarios {
  organ = "{five_flutes}  // always on\n".replace("\n", "\r\n")
  opening = "\u{feff}// 1111M\n---\n{"1 111 M\n".repeat(6)}"
  book = "{opening}0 x0x M  // taped before\n\n0 000 0\n---\n-\n. ... M\n---".replace("\n", "\r\n")
  with_tool(() => {
    expect printed(organ, book, "--list -c 50") == """
      Book: 2 bars, 1.350 s at crank speed 50
      Air in microliters: 2078125 pumped = 506437 stored + 1571688 played + 0 spilled
      Bar 1 sags to 42%. With 1 note cut, it still sags to 62%.
        Row 1, track 2: cut 6 holes

      """
    expect read_file("out/suggested.book") == book.replace("1 111 M", "1 x11 M")
  })
}

// ---- The air

test "a faster crank pumps more air" with scenarios {
  with_tool(() => {
    expect run_command("organ book -o out --crank 90").stdout
      .ends_with("Every bar has enough air.\n")
  })
}

test "a set of pipes takes air from its stop hole to its cancel hole, beside a drum"
    with scenarios {
  organ = """
    reader tracks=4 rows_per_turn=4
    bellows pump=1000 reservoir=600
    pipes tone=flute track=1 notes=C4 air=200
    pipes tone=trumpet track=1 notes=C4 air=1200 stop=2 cancel=3 cents=8
    drum sound=snare track=4 air=40
    """
  bars = [
    "M..1\nM..1\nM...\nM..1\n",
    "M1..\nM...\nM...\nM...\n",
    "M11.\nM...\nM...\nM...\n",
    "..1.\n....\n....\n....\n",
    "M...\nM...\nM...\nM...\n",
  ]
  with_tool(() => {
    expect printed(organ, bars.join("---\n"), "") == """
      Book: 5 bars, 5.000 s at crank speed 60
      Air in microliters: 5600000 pumped = 598295 stored + 2880986 played + 2120719 spilled
      Bar 2 sags to 73%. With 0 notes cut, it still sags to 73%.
      Bar 3 sags to 55%. With 0 notes cut, it still sags to 55%.
      Bar 4 sags to 65%. With 0 notes cut, it still sags to 65%.

      """
  })
}

test "two pipes in unison each take their own air" with scenarios {
  organ = """
    reader tracks=2 rows_per_turn=8
    bellows pump=1000 reservoir=1000
    pipes tone=bourdon track=1 notes=A3,A3 air=100
    """
  with_tool(() => {
    expect printed(organ, "M.\n{"M1\n".repeat(7)}", "") == """
      Book: 1 bar, 1.000 s at crank speed 60
      Air in microliters: 2000000 pumped = 997574 stored + 223125 played + 779301 spilled
      Every bar has enough air.

      """
  })
}

pub fn starved_flute(bellows: Str) -> Text {
  "reader tracks=1 rows_per_turn=8\nbellows {bellows}\npipes tone=flute track=1 notes=C4 air=100000\n"
}

test "a pump of just 50 times the reservoir is accepted, and a starved pipe sags" with scenarios {
  with_tool(() => {
    expect printed(starved_flute("pump=1000 reservoir=20"), ".\n1\n1\n.\n", "") == """
      Book: 1 bar, 0.500 s at crank speed 60
      Air in microliters: 520000 pumped = 20000 stored + 362622 played + 137378 spilled
      Bar 1 sags to 11%. With 0 notes cut, it still sags to 11%.

      """
  })
}

// ---- The cuts, and --list

test "--list says which holes to tape" with scenarios {
  with_tool(() => {
    expect printed(five_flutes, held_chord, "--list") == """
      Book: 2 bars, 1.250 s at crank speed 60
      Air in microliters: 2250000 pumped = 725369 stored + 1524631 played + 0 spilled
      Bar 1 sags to 60%. With 1 note cut, it still sags to 87%.
        Row 1, track 2: cut 6 holes

      """
  })
}

test "a bar with no doubled notes is reported, and left as it is" with scenarios {
  with_tool(() => {
    write_file("all-melody", "MMM\n".repeat(10))
    expect run_command("organ all-melody -o out").stdout.lines()[2]
      == "Bar 1 sags to 67%. With 0 notes cut, it still sags to 67%."
    expect read_file("out/suggested.book") == read_file("all-melody")
  })
}

test "a double that's tied from a bar with enough air stays, and another is cut" with scenarios {
  with_tool(() => {
    expect printed(five_flutes, "....M\n.1..M\n---\n{thick_bar}", "--list") == """
      Book: 2 bars, 1.250 s at crank speed 60
      Air in microliters: 2250000 pumped = 507158 stored + 1604967 played + 137875 spilled
      Bar 2 sags to 54%. With 1 note cut, it still sags to 65%.
        Row 1, track 4: cut 6 holes

      """
  })
}

test "a flag can be repeated" with scenarios {
  with_tool(() => {
    expect printed(five_flutes, held_chord, "--list --shorten --list --shorten")
      == printed(five_flutes, held_chord, "--shorten --list")
  })
}
