// Runs the real main on what it has to refuse.
import server/scenarios { CommandResult, read_file, run_command, write_file }
import ./main {
  book_text, five_flutes, organ_text, output_names, outputs_in, starved_flute, thick_bar,
  two_climaxes, with_tool, write_inputs,
}

// Runs a command, and expects it to print only a message and to leave the folder `out` as it was.
// Returns the exit code and the message.
fn refusal(arguments: Str) -> (Int, Text) {
  before = outputs_in("out")
  ran = run_command(arguments)
  message = ran.stderr.trim_prefix("windchest: ").trim_suffix("\n")
  expect ran == CommandResult { exit_code: ran.exit_code, stderr: "windchest: {message}\n" }
  expect outputs_in("out") == before
  (ran.exit_code, message)
}

// ---- A mistake in the book or the organ

test "a row of the wrong width is refused" with scenarios {
  with_tool(() => {
    write_file("narrow", "1.M\n1.\n")
    expect refusal("organ narrow -o out")
      == (1, "narrow: line 2: the row's width is 2, but the reader's is 3")
  })
}

test "an unknown symbol is refused, with its line and column" with scenarios {
  with_tool(() => {
    write_inputs(five_flutes, "1111M\n// a rest\n1. o.M\n")
    expect refusal("a.organ a.book --out out")
      == (1, "a.book: line 3, column 4: a row can only have the symbols 0 . 1 M x")
  })
}

test "a book that's too long for a WAV file is refused" with scenarios {
  with_tool(() => {
    write_file("long", "...\n".repeat(11_185))  // At one turn a minute, a row lasts 6 s.
    expect refusal("organ long -o out --crank 1")
      == (1, "at this speed the book is too long for a WAV file, which holds 18 hours")
  })
}

test "lines that end in CR alone are refused, so a comment can't swallow them" with scenarios {
  problem = "a line ends in CR alone, so save the file with LF or CR LF"
  with_tool(() => {
    write_file("old.book", "1.M  // the first of three\r11M\r11M\r")
    expect refusal("organ old.book -o out") == (1, "old.book: line 1: {problem}")

    write_file("old.organ", organ_text.replace("500\n", "500  // leaky\r"))
    expect refusal("old.organ book -o out") == (1, "old.organ: line 2: {problem}")
  })
}

test "a book that's given in place of the organ is refused" with scenarios {
  with_tool(() => {
    expect refusal("book organ -o out") == (1, "book: the organ has no reader line")
  })
}

test "a stop with no cancel is refused" with scenarios {
  with_tool(() => {
    write_inputs("{five_flutes} stop=5\n", "1111M\n")
    expect refusal("a.organ a.book --out out") == (1, "a.organ: line 3: cancel is missing")
  })
}

test "a pump of more than 50 times the reservoir is a mistake in the organ" with scenarios {
  bellows = each("pump=1000 reservoir=1", "pump=1001 reservoir=20")
  with_tool(() => {
    write_inputs(starved_flute(bellows), ".\n1\n1\n.\n")
    expect refusal("a.organ a.book --out out")
      == (1, "a.organ: line 2: pump can be at most 50 times reservoir, and both are in milliliters")
  })
}

// ---- A bad command line

test "a crank speed that's out of range is a bad command line" with scenarios {
  with_tool(() => {
    expect refusal("organ book -o out --crank {each(0, 301)}").0 == 2
  })
}

test "a value of --bars that isn't a passage is a bad command line" with scenarios {
  value = each("4-2", "0-2", "0", "two", "2-", "-2", "1-2-3", "1,2", "")
  with_tool(() => {
    write_inputs(five_flutes, two_climaxes)
    (exit_code, message) = refusal("a.organ a.book --out out --bars {value}")
    expect exit_code == 2 and message.contains("--bars")
  })
}

test "a passage that runs past the book's end, by however much, is a bad command line"
    with scenarios {
  value = each("4-6", "6", "1-{"9".repeat(30)}")
  (book, length) = each((two_climaxes, "5 bars"), ("{thick_bar}---\n", "1 bar"))
  with_tool(() => {
    write_inputs(five_flutes, book)
    expect refusal("a.organ a.book --out out --bars {value}")
      == (2, "--bars runs past the end: the book has only {length}")
  })
}

test "an option that's given two values, however they're spelled, is a bad command line"
    with scenarios {
  (name, uses_of_it, others) = each(
    ("--bars", ["--bars 1", "--bars 2", "--bars=1"], "--out out"),
    ("--crank", ["-c 45", "-c60", "--crank 60", "--crank=45"], "--out out"),
    ("--out", ["-o out", "--out out", "--out=other"], "--list"),
  )
  options = "{each(uses_of_it)} {others} {each(uses_of_it)}"
  with_tool(() => {
    write_inputs(five_flutes, two_climaxes)
    expect refusal("a.organ a.book {options}") == (2, "{name} was given twice (see --help)")
    expect read_file("other/suggested.book") is none
  })
}

// ---- A file that can't be read or written

test "a missing input is reported by its name" with scenarios {
  with_tool(() => {
    expect refusal("organ lost -o out") == (2, "lost: no such file or folder")
  })
}

test "an input is never overwritten" with scenarios {
  name = each(output_names)
  (text, operands) = each((book_text, "organ {name}"), (organ_text, "{name} book"))
  with_tool(() => {
    write_file(name, text)
    expect refusal("{operands} -o .")
      == (2, "{name} would replace an input, so choose another --out")
    expect read_file(name) == text
  })
}

test "a suggested book can't be played into its own folder" with scenarios {
  with_tool(() => {
    write_file("a.organ", five_flutes)
    write_file("out/suggested.book", "1111M\n".repeat(6))
    expect refusal("a.organ out/suggested.book --out out")
      == (2, "suggested.book would replace an input, so choose another --out")
  })
}

test "a folder that can't be made is a failure to write" with scenarios {
  with_tool(() => { expect refusal("organ book -o book").0 == 3 })
}
