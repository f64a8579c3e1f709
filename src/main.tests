// These tests run the real main on a simulated machine.
import server/scenarios { CommandResult, read_file, read_file_bytes, run_command, write_file }

// At 60 turns a minute a row lasts 100 ms, and the bellows can feed any two of these pipes.
const organ_text = """
  reader tracks=3 rows_per_turn=10
  bellows pump=2000 reservoir=500
  pipes tone=flute track=1 notes=C3,C4,C5 air=700
  """

const book_text = "1.M\n1.M\n...\n--\n11M  // too thick\n11M\n11M\n11M\n"

fn with_tool(scene: fn()) {
  scenarios.run(main, autostart: false, files: [("organ", organ_text), ("book", book_text)], scene)
}

test "a book with one greedy bar" with scenarios {
  with_tool(() => {
    stdout = """
      Book: 2 bars, 0.700 s at crank speed 60
      Air in microliters: 1852000 pumped = 244316 stored + 1296192 played + 311492 spilled
      Bar 2 sags to 86%. With 1 note cut, it holds 100%.

      """
    expect run_command("organ book -o out") == CommandResult { stdout }
    expect read_file_bytes("out/sound.wav")?.size == 44 + (700 + 500) * 64
    expect read_file("out/pressure.svg")?.ends_with("</svg>\n") == true
    expect read_file("out/suggested.book") == book_text.replace("11M", "1xM")

    again = run_command("organ out/suggested.book -o again")
    expect again.stdout.ends_with("Every bar has enough air.\n")
    expect read_file("again/suggested.book") == read_file("out/suggested.book")
  })
}

test "the sound and the chart are of the book as it was given, at its speed" with scenarios {
  speed = each(50, 60)
  organ = organ_file.parse(organ_text)
  crank = Crank.of(organ, speed)
  given = books.parse(book_text, 3)
  review = Review.of(organ, crank, given, Passage.whole(given))
  expect review.suggested != given

  var wav = List<u8>(), svg = List<u8>()
  sound.record(organ, crank, given, piece => wav.extend(piece))
  chart.draw(organ, review, piece => svg.extend(piece))
  with_tool(() => {
    expect run_command("organ book -o out --crank {speed}").exit_code == 0
    expect read_file_bytes("out/sound.wav") == wav
    expect read_file_bytes("out/pressure.svg") == svg

    // The cuts can be heard, so a recording of the suggestion wouldn't pass for this one.
    expect run_command("organ out/suggested.book -o again --crank {speed}").exit_code == 0
    expect read_file_bytes("again/sound.wav") != wav
  })
}

test "a faster crank pumps more air" with scenarios {
  with_tool(() => {
    expect run_command("organ book -o out --crank 90").stdout
      .ends_with("Every bar has enough air.\n")
  })
}

test "a bar with no doubled notes is reported, and left as it is" with scenarios {
  with_tool(() => {
    write_file("all-melody", "MMM\n".repeat(10))
    expect run_command("organ all-melody -o out").stdout.lines()[2]
      == "Bar 1 sags to 67%. With 0 notes cut, it still sags to 67%."
    expect read_file("out/suggested.book") == read_file("all-melody")
  })
}

fn refusal(exit_code: Int, message: Str) -> CommandResult {
  CommandResult { exit_code, stderr: "windchest: {message}\n" }
}

test "each way that the input can be wrong" with scenarios {
  with_tool(() => {
    write_file("narrow", "1.M\n1.\n")
    expect run_command("organ narrow -o out")
      == refusal(1, "narrow: line 2: the row's width is 2, but the reader's is 3")
    expect run_command("book organ -o out") == refusal(1, "book: the organ has no reader line")
    expect run_command("organ lost -o out") == refusal(2, "lost: no such file or folder")
    expect run_command("organ book -o out --crank {each(0, 301)}").exit_code == 2
  })
}

test "a book that's too long for a WAV file is refused" with scenarios {
  with_tool(() => {
    write_file("long", "...\n".repeat(11_185))  // At one turn a minute, a row lasts 6 s.
    expect run_command("organ long -o out --crank 1")
      == refusal(1, "at this speed the book is too long for a WAV file, which holds 18 hours")
  })
}

test "an input is never overwritten" with scenarios {
  name = each("sound.wav", "pressure.svg", "suggested.book")
  (text, operands) = each((book_text, "organ {name}"), (organ_text, "{name} book"))
  with_tool(() => {
    write_file(name, text)
    expect run_command("{operands} -o .")
      == refusal(2, "{name} would replace an input, so choose another --out")
    expect read_file(name) == text
  })
}

test "a folder that can't be made" with scenarios {
  with_tool(() => { expect run_command("organ book -o book").exit_code == 3 })
}

test "a comment doesn't swallow the lines after it, if they end in CR alone" with scenarios {
  problem = "a line ends in CR alone, so save the file with LF or CR LF"
  with_tool(() => {
    write_file("old.book", "1.M  // the first of three\r11M\r11M\r")
    expect run_command("organ old.book -o out") == refusal(1, "old.book: line 1: {problem}")

    write_file("old.organ", organ_text.replace("500\n", "500  // leaky\r"))
    expect run_command("old.organ book -o out") == refusal(1, "old.organ: line 2: {problem}")
  })
}

// Plays a book on an organ, and returns what's printed.
fn printed(organ: Str, book: Str, flags: Str) -> Text {
  write_file("a.organ", organ)
  write_file("a.book", book)
  ran = run_command("a.organ a.book --out out {flags}")
  expect ran.exit_code == 0 and ran.stderr == ""
  ran.stdout
}

const five_flutes = """
  reader tracks=5 rows_per_turn=8
  bellows pump=1000 reservoir=1000
  pipes tone=flute track=1 notes=C3,E4,G4,E5,C5 air=500
  """

const held_chord = "{"1111M\n".repeat(6)}....M\n.....\n---\n....M\n....M\n"

test "--list says which holes to tape" with scenarios {
  with_tool(() => {
    expect printed(five_flutes, held_chord, "--list") == """
      Book: 2 bars, 1.250 s at crank speed 60
      Air in microliters: 2250000 pumped = 725369 stored + 1524631 played + 0 spilled
      Bar 1 sags to 60%. With 1 note cut, it still sags to 87%.
        Row 1, track 2: cut 6 holes

      """
  })
}

test "--shorten makes the cuts, and then tapes over the end of a note" with scenarios {
  with_tool(() => {
    _ = printed(five_flutes, held_chord, "")
    (sound_before, chart_before) = (read_file_bytes("out/sound.wav"), read_file("out/pressure.svg"))

    expect printed(five_flutes, held_chord, "--shorten --list") == """
      Book: 2 bars, 1.250 s at crank speed 60
      Air in microliters: 2250000 pumped = 725369 stored + 1524631 played + 0 spilled
      Bar 1 sags to 60%. With 1 note cut and 1 shortened, it holds 93%.
        Row 1, track 2: cut 6 holes
        Row 6, track 1: shorten from 6 holes to 5

      """
    expect read_file("out/suggested.book")
      == held_chord.replace("1111M\n.", "xx11M\n.").replace("1111M", "1x11M")
    expect read_file_bytes("out/sound.wav") == sound_before
    expect read_file("out/pressure.svg") != chart_before
  })
}

test "a note that begins in a good bar can be shortened, but not one that ends in one"
    with scenarios {
  organ = """
    reader tracks=3 rows_per_turn=4
    bellows pump=1000 reservoir=1000
    pipes tone=flute track=1 notes=C4,E4 air=500
    figure name=dancer track=3 air=1150
    """
  book = "{"11.\n".repeat(8)}---\n111\n111\n{"1..\n".repeat(4)}---\n1..\n...\n"
  with_tool(() => {
    expect printed(organ, book, "--shorten --list") == """
      Book: 3 bars, 4.000 s at crank speed 60
      Air in microliters: 5000000 pumped = 1000000 stored + 3430586 played + 569414 spilled
      Bar 2 sags to 86%. With 0 notes cut and 1 shortened, it holds 100%.
        Row 2, track 2: shorten from 10 holes to 9

      """
  })
}

test "a note is shortened to save air for a later row" with scenarios {
  organ = """
    reader tracks=4 rows_per_turn=8
    bellows pump=1000 reservoir=1000
    pipes tone=flute track=1 notes=C4 air=440
    pipes tone=flute track=2 notes=A4 air=739
    pipes tone=flute track=3 notes=E4 air=554
    figure name=dancer track=4 air=2950
    """
  book = "111.\n111.\n111.\n.11.\n...1\n...1\n....\n....\n"
  with_tool(() => {
    expect printed(organ, book, "--shorten --list") == """
      Book: 1 bar, 1.000 s at crank speed 60
      Air in microliters: 2000000 pumped = 672613 stored + 1327387 played + 0 spilled
      Bar 1 sags to 84%. With 0 notes cut and 1 shortened, it holds 93%.
        Row 4, track 2: shorten from 4 holes to 3

      """
  })
}

test "the suggested book has enough air at the speed that the summary gives" with scenarios {
  organ = """
    reader tracks=4 rows_per_turn=8
    bellows pump=1000 reservoir=1000
    pipes tone=flute track=1 notes=C3,E4,G4,C5 air=600
    """
  book = "{"111M\n".repeat(7)}.1.M\n"
  with_tool(() => {
    expect printed(organ, book, "--shorten --list") == """
      Book: 1 bar, 1.000 s at crank speed 60
      Air in microliters: 2000000 pumped = 297883 stored + 1702117 played + 0 spilled
      Bar 1 sags to 50%. With 0 notes cut and 3 shortened, it still sags to 68%.
        Row 5, track 1: shorten from 7 holes to 4
        Row 5, track 2: shorten from 8 holes to 4
        Row 5, track 3: shorten from 7 holes to 4
      The suggested book has enough air at crank speed 69.

      """
    expect run_command("a.organ out/suggested.book --out again --crank 69 --shorten --list").stdout
      == """
        Book: 1 bar, 0.870 s at crank speed 69
        Air in microliters: 2000001 pumped = 837312 stored + 1162689 played + 0 spilled
        Every bar has enough air.

        """
  })
}

test "a book may have nothing to shorten, and no speed that's enough" with scenarios {
  organ = """
    reader tracks=5 rows_per_turn=4
    bellows pump=500 reservoir=500
    pipes tone=flute track=1 notes=C4,D4,E4,F4 air=2000
    figure name=dancer track=2 air=100
    drum sound=bass track=3 air=50
    pipes tone=violin track=1 notes=C4 air=100 stop=4 cancel=5
    """
  book = "M111.\n1111.\n1111.\n1111.\n"
  with_tool(() => {
    expect printed(organ, book, "--shorten --list") == """
      Book: 1 bar, 1.000 s at crank speed 60
      Air in microliters: 1000000 pumped = 6385 stored + 993615 played + 0 spilled
      Bar 1 sags to 1%. With 0 notes cut and 0 shortened, it still sags to 1%.
      No faster crank gives the suggested book enough air.

      """
  })
}

test "a note isn't shortened if the reservoir spilled after it" with scenarios {
  organ = """
    reader tracks=2 rows_per_turn=4
    bellows pump=1000 reservoir=400
    pipes tone=flute track=1 notes=C4 air=300
    figure name=dancer track=2 air=1600
    """
  book = "1.\n1.\n1.\n1.\n..\n..\n.1\n.1\n"
  with_tool(() => {
    expect printed(organ, book, "--shorten") == """
      Book: 1 bar, 2.000 s at crank speed 60
      Air in microliters: 2400000 pumped = 124859 stored + 1075141 played + 1200000 spilled
      Bar 1 sags to 62%. With 0 notes cut and 0 shortened, it still sags to 62%.
      The suggested book has enough air at crank speed 67.

      """
  })
}

fn four_flutes(air: Int) -> Text {
  """
    reader tracks=4 rows_per_turn=8
    bellows pump=1000 reservoir=1000
    pipes tone=flute track=1 notes=C4,E4,G4,E5 air={air}
    """
}

const late_double = "{"M11.\n".repeat(4)}{"M111\n".repeat(3)}M11.\n"

test "a cut note's double isn't taped in the first half of that note" with scenarios {
  with_tool(() => {
    expect printed(four_flutes(air: 750), late_double, "--shorten --list") == """
      Book: 1 bar, 1.000 s at crank speed 60
      Air in microliters: 2000000 pumped = 278189 stored + 1721811 played + 0 spilled
      Bar 1 sags to 55%. With 1 note cut and 2 shortened, it holds 96%.
        Row 5, track 3: shorten from 8 holes to 4
        Row 5, track 4: cut 3 holes
        Row 8, track 2: shorten from 8 holes to 7

      """
  })
}

test "not even if that leaves the bar short" with scenarios {
  with_tool(() => {
    expect printed(four_flutes(air: 800), late_double, "--shorten --list --shorten") == """
      Book: 1 bar, 1.000 s at crank speed 60
      Air in microliters: 2000000 pumped = 251053 stored + 1748947 played + 0 spilled
      Bar 1 sags to 50%. With 1 note cut and 2 shortened, it still sags to 85%.
        Row 5, track 3: shorten from 8 holes to 4
        Row 5, track 4: cut 3 holes
        Row 7, track 2: shorten from 8 holes to 6
      The suggested book has enough air at crank speed 62.

      """
  })
}

test "a note that an earlier run cut holds nothing back" with scenarios {
  with_tool(() => {
    expect printed(four_flutes(air: 750), late_double.replace("M111", "M11x"), "--shorten --list")
      .ends_with("it holds 90%.\n  Row 5, track 2: shorten from 8 holes to 4\n")
  })
}

test "two pipes in unison each take their own air" with scenarios {
  organ = """
    reader tracks=2 rows_per_turn=8
    bellows pump=1000 reservoir=1000
    pipes tone=bourdon track=1 notes=A3,A3 air=100
    """
  with_tool(() => {
    expect printed(organ, "M.\n{"M1\n".repeat(7)}", "") == """
      Book: 1 bar, 1.000 s at crank speed 60
      Air in microliters: 2000000 pumped = 997574 stored + 223125 played + 779301 spilled
      Every bar has enough air.

      """
  })
}

fn starved_flute(bellows: Str) -> Text {
  "reader tracks=1 rows_per_turn=8\nbellows {bellows}\npipes tone=flute track=1 notes=C4 air=100000\n"
}

test "a pump of more than 50 times the reservoir is a mistake in the organ" with scenarios {
  bellows = each("pump=1000 reservoir=1", "pump=1001 reservoir=20")
  with_tool(() => {
    write_file("a.organ", starved_flute(bellows))
    write_file("a.book", ".\n1\n1\n.\n")
    expect run_command("a.organ a.book --out out") == refusal(
      1,
      "a.organ: line 2: pump can be at most 50 times reservoir, and both are in milliliters",
    )
    for name in ["suggested.book", "pressure.svg", "sound.wav"] {
      expect read_file_bytes("out/{name}") is none
    }
  })
}

test "just 50 times is accepted, and a starved pipe sags" with scenarios {
  with_tool(() => {
    expect printed(starved_flute("pump=1000 reservoir=20"), ".\n1\n1\n.\n", "") == """
      Book: 1 bar, 0.500 s at crank speed 60
      Air in microliters: 520000 pumped = 20000 stored + 362622 played + 137378 spilled
      Bar 1 sags to 11%. With 0 notes cut, it still sags to 11%.

      """
  })
}

const thick_bar = "{"1111M\n".repeat(6)}....M\n.....\n"
const thin_bar = "{"....M\n".repeat(7)}.....\n"
const two_climaxes = [thick_bar, thin_bar, thin_bar, thick_bar, thin_bar].join("---\n")

const two_climaxes_heading = """
  Book: 5 bars, 5.000 s at crank speed 60
  Air in microliters: 6000000 pumped = 1000000 stored + 3580512 played + 1419488 spilled
  """

test "--bars tapes its own bars, and leaves the rest of the text and the sound" with scenarios {
  with_tool(() => {
    _ = printed(five_flutes, two_climaxes, "")
    (sound_before, chart_before) = (read_file_bytes("out/sound.wav"), read_file("out/pressure.svg"))

    expect printed(five_flutes, two_climaxes, "--bars {each("4-5", "4")}") == """
      {two_climaxes_heading}
      Bar 1 sags to 60%. With 0 notes cut, it still sags to 60%.
      Bar 4 sags to 60%. With 1 note cut, it still sags to 87%.

      """
    cut_bar = thick_bar.replace("1111M", "1x11M")
    expect read_file("out/suggested.book")
      == [thick_bar, thin_bar, thin_bar, cut_bar, thin_bar].join("---\n")
    expect read_file_bytes("out/sound.wav") == sound_before
    expect read_file("out/pressure.svg") != chart_before
  })
}

test "a passage begins with the air that the given bars leave" with scenarios {
  book = [thick_bar, thick_bar, thick_bar, thin_bar].join("---\n")
  with_tool(() => {
    expect printed(five_flutes, book, "--bars 2-3 --shorten --list") == """
      Book: 4 bars, 4.000 s at crank speed 60
      Air in microliters: 5000000 pumped = 1000000 stored + 3735090 played + 264910 spilled
      Bar 1 sags to 60%. With 0 notes cut and 0 shortened, it still sags to 60%.
      Bar 2 sags to 41%. With 1 note cut and 3 shortened, it still sags to 79%.
        Row 1, track 2: cut 6 holes
        Row 4, track 1: shorten from 6 holes to 3
        Row 4, track 3: shorten from 6 holes to 3
        Row 4, track 4: shorten from 6 holes to 3
      Bar 3 sags to 40%. With 1 note cut and 1 shortened, it holds 100%.
        Row 1, track 2: cut 6 holes
        Row 4, track 1: shorten from 6 holes to 3
      The suggested book has enough air at crank speed 75.

      """
  })
}

test "a later bar calls for no tape, but gains from the air that's saved" with scenarios {
  book = "{"1111M\n".repeat(3)}.....\n.111M\n.111M\n.1.1M\n.....\n---\n{thick_bar}"
  with_tool(() => {
    expect printed(five_flutes.replace("air=500", "air=600"), book, "--bars 1 --list") == """
      Book: 2 bars, 2.000 s at crank speed 60
      Air in microliters: 3000000 pumped = 443389 stored + 2556611 played + 0 spilled
      Bar 1 sags to 87%. With 1 note cut, it holds 100%.
        Row 1, track 2: cut 3 holes
      Bar 2 sags to 32%. With 0 notes cut, it still sags to 34%.

      """
  })
}

test "a passage that has enough air gets no tape" with scenarios {
  with_tool(() => {
    expect printed(five_flutes, two_climaxes, "--bars 2-3 --list") == """
      {two_climaxes_heading}
      Bar 1 sags to 60%. With 0 notes cut, it still sags to 60%.
      Bar 4 sags to 60%. With 0 notes cut, it still sags to 60%.

      """
    expect read_file("out/suggested.book") == two_climaxes
  })
}

test "a passage can be the whole book" with scenarios {
  with_tool(() => {
    expect printed(five_flutes, two_climaxes, "--bars 1-5 --shorten") == """
      {two_climaxes_heading}
      Bar 1 sags to 60%. With 1 note cut and 1 shortened, it holds 93%.
      Bar 4 sags to 60%. With 1 note cut and 1 shortened, it holds 93%.

      """
  })
}

test "and then the summary and the files are those of a run without --bars" with scenarios {
  flags = each("", "--list", "--shorten", "--shorten --list")
  book = [thick_bar, thin_bar, thick_bar, thick_bar].join("---\n")
  with_tool(() => {
    summary = printed(five_flutes, book, flags)
    expect run_command("a.organ a.book --out all --bars 1-4 {flags}").stdout == summary
    for name in ["suggested.book", "pressure.svg", "sound.wav"] {
      expect read_file_bytes("all/{name}") == read_file_bytes("out/{name}")
    }
  })
}

test "the chart's legend is of the whole suggestion, with any options" with scenarios {
  flags = each("", "--shorten", "--shorten --list --bars 1")
  with_tool(() => {
    _ = printed(five_flutes, held_chord, flags)
    chart = read_file("out/pressure.svg") else panic("a run that succeeds writes it")
    labels = chart.cut_text("<g ").0.lines().filter_map(line => line.strip_suffix("</text>"))
    expect labels.filter_map(label => label.cut('>').1) == [
      "Wind pressure",
      "pressure as given",
      "pressure as suggested",
      "air in the reservoir",
      "bar that ran short",
      "melody hole",
      "hole to tape over",
    ]
  })
}

// Runs with options that have to be refused, and returns the message.
fn options_refusal(book: Str, options: Str) -> Text {
  write_file("a.organ", five_flutes)
  write_file("a.book", book)
  ran = run_command("a.organ a.book {options}")
  expect ran.exit_code == 2 and ran.stdout == ""
  for name in ["suggested.book", "pressure.svg", "sound.wav"] {
    expect read_file_bytes("out/{name}") is none
  }

  ran.stderr
}

fn bars_refusal(book: Str, value: Str) -> Text { options_refusal(book, "--out out --bars {value}") }

test "a value that isn't a passage is a bad command line" with scenarios {
  value = each("4-2", "0-2", "0", "two", "2-", "-2", "1-2-3", "1,2", "")
  with_tool(() => { expect bars_refusal(two_climaxes, value).contains("--bars") })
}

test "so is a passage that runs past the end of the book, by however much" with scenarios {
  value = each("4-6", "6", "1-{"9".repeat(30)}")
  opening = "windchest: --bars runs past the end: the book has only"
  with_tool(() => {
    expect bars_refusal(two_climaxes, value) == "{opening} 5 bars\n"
    expect bars_refusal("{thick_bar}---\n", value) == "{opening} 1 bar\n"
  })
}

test "so is an option that's given two values, however they're spelled" with scenarios {
  (name, uses_of_it, others) = each(
    ("--bars", ["--bars 1", "--bars 2", "--bars=1"], "--out out"),
    ("--crank", ["-c 45", "-c60", "--crank 60", "--crank=45"], "--out out"),
    ("--out", ["-o out", "--out out", "--out=other"], "--list"),
  )
  options = "{each(uses_of_it)} {others} {each(uses_of_it)}"
  with_tool(() => {
    expect options_refusal(two_climaxes, options)
      == "windchest: {name} was given twice (see --help)\n"
    expect read_file("other/suggested.book") is none
  })
}

test "a flag can be repeated" with scenarios {
  with_tool(() => {
    expect printed(five_flutes, held_chord, "--list --shorten --list --shorten")
      == printed(five_flutes, held_chord, "--shorten --list")
  })
}

// Returns the suggested text, with notes shortened. There's next to no pump, so each hole of the
// first three tracks takes 100 ml for good, and a row is short once more than 550 ml has gone. The
// first two double each other.
fn suggested_for(bars: Str, book: Str) -> Text {
  organ = """
    reader tracks=4 rows_per_turn=10
    bellows pump=1 reservoir=1000
    pipes tone=flute track=1 notes=C4,C4 air=1000
    pipes tone=flute track=3 notes=G4 air=1498
    drum sound=bass track=4 air=300
    """
  _ = printed(organ, book, "--shorten --bars {bars}")
  read_file("out/suggested.book") else panic("a run that succeeds writes it")
}

test "a passage isn't cut for a short row that comes after it" with scenarios {
  book = "1M..\n.M..\n1M..\n.M..\n--\n.M..\n"
  with_tool(() => {
    expect suggested_for("1", book) == "1M..\n.M..\nxM..\n.M..\n--\n.M..\n"
    expect suggested_for("1-2", book) == "xM..\n.M..\nxM..\n.M..\n--\n.M..\n"
  })
}

test "nor is it shortened for one" with scenarios {
  held = "..1.\n".repeat(4)
  book = "{held}..1.\n..1.\n--\nM...\n"
  with_tool(() => {
    expect suggested_for("1", book) == "{held}..1.\n..x.\n--\nM...\n"
    expect suggested_for("1-2", book) == "{held}..x.\n..x.\n--\nM...\n"
  })
}

test "a note that's tied into the passage isn't cut, and is shortened only within it"
    with scenarios {
  opening = ".MM1\n.MM.\n1M..\n1M..\n1M..\n1M..\n--\n"
  with_tool(() => {
    expect suggested_for("2", "{opening}1M..\n") == "{opening}xM..\n"
    expect suggested_for("1-2", "{opening}1M..\n").count("x") == 5
  })
}

test "a note that's tied out of the passage is neither cut nor shortened" with scenarios {
  book = "{"1M..\n".repeat(6)}--\n1M..\n"
  with_tool(() => {
    expect suggested_for("1", book) == book
    expect suggested_for("1-2", book).count("x") == 7
  })
}

test "a set of pipes takes air from its stop hole to its cancel hole, beside a drum"
    with scenarios {
  organ = """
    reader tracks=4 rows_per_turn=4
    bellows pump=1000 reservoir=600
    pipes tone=flute track=1 notes=C4 air=200
    pipes tone=trumpet track=1 notes=C4 air=1200 stop=2 cancel=3 cents=8
    drum sound=snare track=4 air=40
    """
  bars = [
    "M..1\nM..1\nM...\nM..1\n",
    "M1..\nM...\nM...\nM...\n",
    "M11.\nM...\nM...\nM...\n",
    "..1.\n....\n....\n....\n",
    "M...\nM...\nM...\nM...\n",
  ]
  with_tool(() => {
    expect printed(organ, bars.join("---\n"), "") == """
      Book: 5 bars, 5.000 s at crank speed 60
      Air in microliters: 5600000 pumped = 598295 stored + 2880986 played + 2120719 spilled
      Bar 2 sags to 73%. With 0 notes cut, it still sags to 73%.
      Bar 3 sags to 55%. With 0 notes cut, it still sags to 55%.
      Bar 4 sags to 65%. With 0 notes cut, it still sags to 65%.

      """
  })
}

test "spaces, comments, old tape, spare bar lines and CR LF are read as they're meant"
    with scenarios {
  organ = "{five_flutes}  // always on\n".replace("\n", "\r\n")
  opening = "\u{feff}// 1111M\n---\n{"1 111 M\n".repeat(6)}"
  book = "{opening}0 x0x M  // taped before\n\n0 000 0\n---\n-\n. ... M\n---".replace("\n", "\r\n")
  with_tool(() => {
    expect printed(organ, book, "--list -c 50") == """
      Book: 2 bars, 1.350 s at crank speed 50
      Air in microliters: 2078125 pumped = 506437 stored + 1571688 played + 0 spilled
      Bar 1 sags to 42%. With 1 note cut, it still sags to 62%.
        Row 1, track 2: cut 6 holes

      """
    expect read_file("out/suggested.book") == book.replace("1 111 M", "1 x11 M")
  })
}

test "a double that's tied from a bar with enough air stays, and another is cut" with scenarios {
  with_tool(() => {
    expect printed(five_flutes, "....M\n.1..M\n---\n{thick_bar}", "--list") == """
      Book: 2 bars, 1.250 s at crank speed 60
      Air in microliters: 2250000 pumped = 507158 stored + 1604967 played + 137875 spilled
      Bar 2 sags to 54%. With 1 note cut, it still sags to 65%.
        Row 1, track 4: cut 6 holes

      """
  })
}

test "a chord that's tied into the passage is shortened as far back as its first row"
    with scenarios {
  book = "{"1111M\n".repeat(8)}---\n{"1111M\n".repeat(4)}....M\n.....\n"
  with_tool(() => {
    expect printed(five_flutes, book, "--bars 2 --shorten --list") == """
      Book: 2 bars, 1.750 s at crank speed 60
      Air in microliters: 2750000 pumped = 450889 stored + 2299111 played + 0 spilled
      Bar 1 sags to 47%. With 0 notes cut and 0 shortened, it still sags to 47%.
      Bar 2 sags to 39%. With 0 notes cut and 4 shortened, it still sags to 47%.
        Row 1, track 1: shorten from 12 holes to 8
        Row 1, track 2: shorten from 12 holes to 8
        Row 1, track 3: shorten from 12 holes to 8
        Row 1, track 4: shorten from 12 holes to 8
      The suggested book has enough air at crank speed 85.

      """
  })
}

test "of a cut note's two doubles, one sounds through its first half" with scenarios {
  organ = """
    reader tracks=5 rows_per_turn=8
    bellows pump=1000 reservoir=1000
    pipes tone=flute track=1 notes=C4,E4,E5,E6 air=400
    figure name=dancer track=5 air=2200
    """
  book = "{"M11..\n".repeat(4)}---\n{"M1111\n".repeat(4)}"
  with_tool(() => {
    expect printed(organ, book, "--shorten --list") == """
      Book: 2 bars, 1.000 s at crank speed 60
      Air in microliters: 2000000 pumped = 189891 stored + 1712443 played + 97666 spilled
      Bar 2 sags to 37%. With 1 note cut and 2 shortened, it still sags to 51%.
        Row 1, track 2: shorten from 8 holes to 4
        Row 1, track 4: cut 4 holes
        Row 3, track 3: shorten from 8 holes to 6
      The suggested book has enough air at crank speed 78.

      """
  })
}

test "an unknown symbol is refused, with its line and column" with scenarios {
  with_tool(() => {
    write_file("a.organ", five_flutes)
    write_file("a.book", "1111M\n// a rest\n1. o.M\n")
    expect run_command("a.organ a.book --out out")
      == refusal(1, "a.book: line 3, column 4: a row can only have the symbols 0 . 1 M x")
  })
}

test "a stop with no cancel is refused" with scenarios {
  with_tool(() => {
    write_file("a.organ", "{five_flutes} stop=5\n")
    write_file("a.book", "1111M\n")
    expect run_command("a.organ a.book --out out")
      == refusal(1, "a.organ: line 3: cancel is missing")
  })
}

test "a suggested book can't be played into its own folder" with scenarios {
  with_tool(() => {
    write_file("a.organ", five_flutes)
    write_file("out/suggested.book", "1111M\n".repeat(6))
    expect run_command("a.organ out/suggested.book --out out")
      == refusal(2, "suggested.book would replace an input, so choose another --out")
    expect read_file("out/suggested.book") == "1111M\n".repeat(6)
  })
}
