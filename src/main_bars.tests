// Runs the real main with --bars.
import server/scenarios { read_file, read_file_bytes, run_command }
import ./main { five_flutes, outputs_in, printed, thick_bar, thin_bar, two_climaxes, with_tool }

const two_climaxes_heading = """
  Book: 5 bars, 5.000 s at crank speed 60
  Air in microliters: 6000000 pumped = 1000000 stored + 3580512 played + 1419488 spilled
  """

// ---- The passage, and the rest of the book

test "--bars tapes its own bars, and leaves the rest of the text and the sound" with scenarios {
  with_tool(() => {
    _ = printed(five_flutes, two_climaxes, "")
    (sound_before, chart_before) = (read_file_bytes("out/sound.wav"), read_file("out/pressure.svg"))

    expect printed(five_flutes, two_climaxes, "--bars {each("4-5", "4")}") == """
      {two_climaxes_heading}
      Bar 1 sags to 60%. With 0 notes cut, it still sags to 60%.
      Bar 4 sags to 60%. With 1 note cut, it still sags to 87%.

      """
    cut_bar = thick_bar.replace("1111M", "1x11M")
    expect read_file("out/suggested.book")
      == [thick_bar, thin_bar, thin_bar, cut_bar, thin_bar].join("---\n")
    expect read_file_bytes("out/sound.wav") == sound_before
    expect read_file("out/pressure.svg") != chart_before
  })
}

test "a passage begins with the air that the given bars leave" with scenarios {
  book = [thick_bar, thick_bar, thick_bar, thin_bar].join("---\n")
  with_tool(() => {
    expect printed(five_flutes, book, "--bars 2-3 --shorten --list") == """
      Book: 4 bars, 4.000 s at crank speed 60
      Air in microliters: 5000000 pumped = 1000000 stored + 3735090 played + 264910 spilled
      Bar 1 sags to 60%. With 0 notes cut and 0 shortened, it still sags to 60%.
      Bar 2 sags to 41%. With 1 note cut and 3 shortened, it still sags to 79%.
        Row 1, track 2: cut 6 holes
        Row 4, track 1: shorten from 6 holes to 3
        Row 4, track 3: shorten from 6 holes to 3
        Row 4, track 4: shorten from 6 holes to 3
      Bar 3 sags to 40%. With 1 note cut and 1 shortened, it holds 100%.
        Row 1, track 2: cut 6 holes
        Row 4, track 1: shorten from 6 holes to 3
      The suggested book has enough air at crank speed 75.

      """
  })
}

test "a later bar calls for no tape, but gains from the air that's saved" with scenarios {
  book = "{"1111M\n".repeat(3)}.....\n.111M\n.111M\n.1.1M\n.....\n---\n{thick_bar}"
  with_tool(() => {
    expect printed(five_flutes.replace("air=500", "air=600"), book, "--bars 1 --list") == """
      Book: 2 bars, 2.000 s at crank speed 60
      Air in microliters: 3000000 pumped = 443389 stored + 2556611 played + 0 spilled
      Bar 1 sags to 87%. With 1 note cut, it holds 100%.
        Row 1, track 2: cut 3 holes
      Bar 2 sags to 32%. With 0 notes cut, it still sags to 34%.

      """
  })
}

test "a passage that has enough air gets no tape" with scenarios {
  with_tool(() => {
    expect printed(five_flutes, two_climaxes, "--bars 2-3 --list") == """
      {two_climaxes_heading}
      Bar 1 sags to 60%. With 0 notes cut, it still sags to 60%.
      Bar 4 sags to 60%. With 0 notes cut, it still sags to 60%.

      """
    expect read_file("out/suggested.book") == two_climaxes
  })
}

test "a passage can be the whole book" with scenarios {
  with_tool(() => {
    expect printed(five_flutes, two_climaxes, "--bars 1-5 --shorten") == """
      {two_climaxes_heading}
      Bar 1 sags to 60%. With 1 note cut and 1 shortened, it holds 93%.
      Bar 4 sags to 60%. With 1 note cut and 1 shortened, it holds 93%.

      """
  })
}

test "a passage of every bar gives the summary and files of a run without --bars" with scenarios {
  flags = each("", "--list", "--shorten", "--shorten --list")
  book = [thick_bar, thin_bar, thick_bar, thick_bar].join("---\n")
  with_tool(() => {
    summary = printed(five_flutes, book, flags)
    expect run_command("a.organ a.book --out all --bars 1-4 {flags}").stdout == summary
    expect outputs_in("all") == outputs_in("out")
  })
}

// ---- The passage's edges

// Returns the suggested text, with notes shortened. There's next to no pump, so each hole of the
// first three tracks takes 100 ml for good, and a row is short once more than 550 ml has gone. The
// first two double each other.
fn suggested_for(bars: Str, book: Str) -> Text {
  organ = """
    reader tracks=4 rows_per_turn=10
    bellows pump=1 reservoir=1000
    pipes tone=flute track=1 notes=C4,C4 air=1000
    pipes tone=flute track=3 notes=G4 air=1498
    drum sound=bass track=4 air=300
    """
  _ = printed(organ, book, "--shorten --bars {bars}")
  read_file("out/suggested.book") else panic("a run that succeeds writes it")
}

test "a passage isn't cut for a short row that comes after it" with scenarios {
  book = "1M..\n.M..\n1M..\n.M..\n--\n.M..\n"
  with_tool(() => {
    expect suggested_for("1", book) == "1M..\n.M..\nxM..\n.M..\n--\n.M..\n"
    expect suggested_for("1-2", book) == "xM..\n.M..\nxM..\n.M..\n--\n.M..\n"
  })
}

test "a passage isn't shortened for a short row that comes after it" with scenarios {
  held = "..1.\n".repeat(4)
  book = "{held}..1.\n..1.\n--\nM...\n"
  with_tool(() => {
    expect suggested_for("1", book) == "{held}..1.\n..x.\n--\nM...\n"
    expect suggested_for("1-2", book) == "{held}..x.\n..x.\n--\nM...\n"
  })
}

test "a note that's tied into the passage isn't cut, and is shortened only within it"
    with scenarios {
  opening = ".MM1\n.MM.\n1M..\n1M..\n1M..\n1M..\n--\n"
  with_tool(() => {
    expect suggested_for("2", "{opening}1M..\n") == "{opening}xM..\n"
    expect suggested_for("1-2", "{opening}1M..\n").count("x") == 5
  })
}

test "a chord that's tied into the passage is shortened as far back as its first row"
    with scenarios {
  book = "{"1111M\n".repeat(8)}---\n{"1111M\n".repeat(4)}....M\n.....\n"
  with_tool(() => {
    expect printed(five_flutes, book, "--bars 2 --shorten --list") == """
      Book: 2 bars, 1.750 s at crank speed 60
      Air in microliters: 2750000 pumped = 450889 stored + 2299111 played + 0 spilled
      Bar 1 sags to 47%. With 0 notes cut and 0 shortened, it still sags to 47%.
      Bar 2 sags to 39%. With 0 notes cut and 4 shortened, it still sags to 47%.
        Row 1, track 1: shorten from 12 holes to 8
        Row 1, track 2: shorten from 12 holes to 8
        Row 1, track 3: shorten from 12 holes to 8
        Row 1, track 4: shorten from 12 holes to 8
      The suggested book has enough air at crank speed 85.

      """
  })
}

test "a note that's tied out of the passage is neither cut nor shortened" with scenarios {
  book = "{"1M..\n".repeat(6)}--\n1M..\n"
  with_tool(() => {
    expect suggested_for("1", book) == book
    expect suggested_for("1-2", book).count("x") == 7
  })
}
