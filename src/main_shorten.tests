// Runs the real main with --shorten.
import server/scenarios { read_file, read_file_bytes, run_command }
import ./main { five_flutes, held_chord, printed, with_tool }

// ---- Which notes are shortened

test "--shorten makes the cuts, and then tapes over the end of a note" with scenarios {
  with_tool(() => {
    _ = printed(five_flutes, held_chord, "")
    (sound_before, chart_before) = (read_file_bytes("out/sound.wav"), read_file("out/pressure.svg"))

    expect printed(five_flutes, held_chord, "--shorten --list") == """
      Book: 2 bars, 1.250 s at crank speed 60
      Air in microliters: 2250000 pumped = 725369 stored + 1524631 played + 0 spilled
      Bar 1 sags to 60%. With 1 note cut and 1 shortened, it holds 93%.
        Row 1, track 2: cut 6 holes
        Row 6, track 1: shorten from 6 holes to 5

      """
    expect read_file("out/suggested.book")
      == held_chord.replace("1111M\n.", "xx11M\n.").replace("1111M", "1x11M")
    expect read_file_bytes("out/sound.wav") == sound_before
    expect read_file("out/pressure.svg") != chart_before
  })
}

test "a note that begins in a good bar can be shortened, but not one that ends in one"
    with scenarios {
  organ = """
    reader tracks=3 rows_per_turn=4
    bellows pump=1000 reservoir=1000
    pipes tone=flute track=1 notes=C4,E4 air=500
    figure name=dancer track=3 air=1150
    """
  book = "{"11.\n".repeat(8)}---\n111\n111\n{"1..\n".repeat(4)}---\n1..\n...\n"
  with_tool(() => {
    expect printed(organ, book, "--shorten --list") == """
      Book: 3 bars, 4.000 s at crank speed 60
      Air in microliters: 5000000 pumped = 1000000 stored + 3430586 played + 569414 spilled
      Bar 2 sags to 86%. With 0 notes cut and 1 shortened, it holds 100%.
        Row 2, track 2: shorten from 10 holes to 9

      """
  })
}

test "a note is shortened to save air for a later row" with scenarios {
  organ = """
    reader tracks=4 rows_per_turn=8
    bellows pump=1000 reservoir=1000
    pipes tone=flute track=1 notes=C4 air=440
    pipes tone=flute track=2 notes=A4 air=739
    pipes tone=flute track=3 notes=E4 air=554
    figure name=dancer track=4 air=2950
    """
  book = "111.\n111.\n111.\n.11.\n...1\n...1\n....\n....\n"
  with_tool(() => {
    expect printed(organ, book, "--shorten --list") == """
      Book: 1 bar, 1.000 s at crank speed 60
      Air in microliters: 2000000 pumped = 672613 stored + 1327387 played + 0 spilled
      Bar 1 sags to 84%. With 0 notes cut and 1 shortened, it holds 93%.
        Row 4, track 2: shorten from 4 holes to 3

      """
  })
}

test "a note isn't shortened if the reservoir spilled after it" with scenarios {
  organ = """
    reader tracks=2 rows_per_turn=4
    bellows pump=1000 reservoir=400
    pipes tone=flute track=1 notes=C4 air=300
    figure name=dancer track=2 air=1600
    """
  book = "1.\n1.\n1.\n1.\n..\n..\n.1\n.1\n"
  with_tool(() => {
    expect printed(organ, book, "--shorten") == """
      Book: 1 bar, 2.000 s at crank speed 60
      Air in microliters: 2400000 pumped = 124859 stored + 1075141 played + 1200000 spilled
      Bar 1 sags to 62%. With 0 notes cut and 0 shortened, it still sags to 62%.
      The suggested book has enough air at crank speed 67.

      """
  })
}

// ---- A cut note's doubles

fn four_flutes(air: Int) -> Text {
  """
    reader tracks=4 rows_per_turn=8
    bellows pump=1000 reservoir=1000
    pipes tone=flute track=1 notes=C4,E4,G4,E5 air={air}
    """
}

const late_double = "{"M11.\n".repeat(4)}{"M111\n".repeat(3)}M11.\n"

test "a cut note's double isn't taped in the first half of that note" with scenarios {
  with_tool(() => {
    expect printed(four_flutes(air: 750), late_double, "--shorten --list") == """
      Book: 1 bar, 1.000 s at crank speed 60
      Air in microliters: 2000000 pumped = 278189 stored + 1721811 played + 0 spilled
      Bar 1 sags to 55%. With 1 note cut and 2 shortened, it holds 96%.
        Row 5, track 3: shorten from 8 holes to 4
        Row 5, track 4: cut 3 holes
        Row 8, track 2: shorten from 8 holes to 7

      """
  })
}

test "a cut note's double is spared even if that leaves the bar short" with scenarios {
  with_tool(() => {
    expect printed(four_flutes(air: 800), late_double, "--shorten --list --shorten") == """
      Book: 1 bar, 1.000 s at crank speed 60
      Air in microliters: 2000000 pumped = 251053 stored + 1748947 played + 0 spilled
      Bar 1 sags to 50%. With 1 note cut and 2 shortened, it still sags to 85%.
        Row 5, track 3: shorten from 8 holes to 4
        Row 5, track 4: cut 3 holes
        Row 7, track 2: shorten from 8 holes to 6
      The suggested book has enough air at crank speed 62.

      """
  })
}

test "of a cut note's two doubles, one sounds through its first half" with scenarios {
  organ = """
    reader tracks=5 rows_per_turn=8
    bellows pump=1000 reservoir=1000
    pipes tone=flute track=1 notes=C4,E4,E5,E6 air=400
    figure name=dancer track=5 air=2200
    """
  book = "{"M11..\n".repeat(4)}---\n{"M1111\n".repeat(4)}"
  with_tool(() => {
    expect printed(organ, book, "--shorten --list") == """
      Book: 2 bars, 1.000 s at crank speed 60
      Air in microliters: 2000000 pumped = 189891 stored + 1712443 played + 97666 spilled
      Bar 2 sags to 37%. With 1 note cut and 2 shortened, it still sags to 51%.
        Row 1, track 2: shorten from 8 holes to 4
        Row 1, track 4: cut 4 holes
        Row 3, track 3: shorten from 8 holes to 6
      The suggested book has enough air at crank speed 78.

      """
  })
}

test "a note that an earlier run cut doesn't keep its double from being shortened" with scenarios {
  with_tool(() => {
    expect printed(four_flutes(air: 750), late_double.replace("M111", "M11x"), "--shorten --list")
      .ends_with("it holds 90%.\n  Row 5, track 2: shorten from 8 holes to 4\n")
  })
}

// ---- The faster crank

test "the suggested book has enough air at the speed that the summary gives" with scenarios {
  organ = """
    reader tracks=4 rows_per_turn=8
    bellows pump=1000 reservoir=1000
    pipes tone=flute track=1 notes=C3,E4,G4,C5 air=600
    """
  book = "{"111M\n".repeat(7)}.1.M\n"
  with_tool(() => {
    expect printed(organ, book, "--shorten --list") == """
      Book: 1 bar, 1.000 s at crank speed 60
      Air in microliters: 2000000 pumped = 297883 stored + 1702117 played + 0 spilled
      Bar 1 sags to 50%. With 0 notes cut and 3 shortened, it still sags to 68%.
        Row 5, track 1: shorten from 7 holes to 4
        Row 5, track 2: shorten from 8 holes to 4
        Row 5, track 3: shorten from 7 holes to 4
      The suggested book has enough air at crank speed 69.

      """
    expect run_command("a.organ out/suggested.book --out again --crank 69 --shorten --list").stdout
      == """
        Book: 1 bar, 0.870 s at crank speed 69
        Air in microliters: 2000001 pumped = 837312 stored + 1162689 played + 0 spilled
        Every bar has enough air.

        """
  })
}

test "a book may have nothing to shorten, and no speed that's enough" with scenarios {
  organ = """
    reader tracks=5 rows_per_turn=4
    bellows pump=500 reservoir=500
    pipes tone=flute track=1 notes=C4,D4,E4,F4 air=2000
    figure name=dancer track=2 air=100
    drum sound=bass track=3 air=50
    pipes tone=violin track=1 notes=C4 air=100 stop=4 cancel=5
    """
  book = "M111.\n1111.\n1111.\n1111.\n"
  with_tool(() => {
    expect printed(organ, book, "--shorten --list") == """
      Book: 1 bar, 1.000 s at crank speed 60
      Air in microliters: 1000000 pumped = 6385 stored + 993615 played + 0 spilled
      Bar 1 sags to 1%. With 0 notes cut and 0 shortened, it still sags to 1%.
      No faster crank gives the suggested book enough air.

      """
  })
}
