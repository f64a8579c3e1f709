// windchest ORGAN BOOK --out FOLDER [--crank TURNS] [--shorten] [--list] [--bars FIRST-LAST]
//
// Plays a punched book on a street organ, and suggests cuts where the air runs short.
import cli
import io
import system
import ./books { Row }
import ./chart
import ./cranks { Crank }
import ./notation
import ./organ_file
import ./organs { Organ }
import ./passages { Passage }
import ./report
import ./reviews { Review }
import ./rules
import ./sound

// Plays a punched book on a street organ, and suggests cuts where the air runs short.
data Options {
  organ: cli.File,
  book: cli.File,
  out: cli.File,             // the folder to write the results in
  crank: cranks.Speed = 60,  // turns of the crank in a minute
  shorten: Bool,             // tape over the ends of notes too, where cuts aren't enough
  list: Bool,                // list the holes to tape, under each short bar
  bars: Passage?,            // confine the suggestion to these bars, such as 13-16 or 13
}

Options is cli.Cli {
  organ as "ORGAN"
  book as "BOOK"
  out as "-o --out FOLDER"
  crank as "-c --crank TURNS"
  bars as "--bars FIRST-LAST"
}

// The ways that a run can fail. Each one holds the message for the user.
type Failure =
  | bad_input(Text)
  | bad_option(Text)
  | read_failed(Text)
  | would_overwrite(Text)
  | write_failed(Text)

fn read_organ(options: Options) -> Organ {
  text = io.read_text(options.organ.path()) catch e { fail Failure.read_failed(e.unquoted()) }
  organ_file.parse(text) catch e { fail Failure.bad_input("{options.organ.text()}: {e}") }
}

// Without --bars, the passage is the one that covers every bar.
fn choose_passage(options: Options, rows: [Row]) -> Passage {
  whole = Passage.whole(rows)
  passage = options.bars else whole
  if passage.last > whole.last {
    length = whole.last.with_noun("bar", "bars")
    fail Failure.bad_option("--bars runs past the end: the book has only {length}")
  }

  passage
}

// Fails if writing there would replace one of the inputs.
fn output_path(options: Options, name: Str) -> Path {
  path: Path = "{options.out.path()}/{name}"
  if io.is_same_file(path, options.organ.path()) or io.is_same_file(path, options.book.path()) {
    fail Failure.would_overwrite("{name} would replace an input, so choose another --out")
  }

  path
}

// Nothing is written unless the system has said that it's neither of the inputs.
claim never uses files except [files.read, io.make_folders, io.save, io.save_with]
claim before io.save(path, _, _) { is_no_input(path) }
claim before io.save_with(path, _, _) { is_no_input(path) }

spec fn is_no_input(path: Path) -> Bool {
  any cli.read<Options>(_, _, _, _, _) returned options {
    io.is_same_file(path, options.organ.path()) returned false
      and io.is_same_file(path, options.book.path()) returned false
  }
}

// What's saved reads back as the suggestion. It has the given text for each bar that had air, and
// for all that's outside the passage that was asked for.
spec fn is_text_of(options: Options, review: Review, saved: [u8]) -> Bool {
  notation.has_rows(saved, saved.size + 1, review.suggested)
    and any io.read(path, _) returned text {
      path == options.book.path()
        and notation.is_taped(text, review.given, review.suggested, review.given.size, saved)
        and rules.edits_only_short_bars(text, review.given, review.as_given.readings, saved)
        and if options.bars is some(asked) {
          rules.edits_only_passage(text, review.given, asked, saved)
        }
    }
}

fn run(options: Options) {
  claim before Review.of(organ, crank, rows, _) {
    (any read_organ(_) returned built { built == organ })
      and crank == Crank.of(organ, options.crank)
      and any io.read(path, _) returned text {
        path == options.book.path() and notation.has_rows(text, text.size + 1, rows)
      }
  }

  // The passage is the one that was asked for, or else every bar, and it's never past the end.
  claim before Review.of(_, _, rows, passage) {
    rows.last() is some(last_row) and match options.bars {
      some(asked) => passage == asked and passage.last <= last_row.bar + 1
      none => passage.first == 1 and passage.last == last_row.bar + 1
    }
  }

  // What's shortened is the review of the cuts, and that's the suggestion if it was asked for.
  claim before Review.shortened(review, organ, crank) {
    any Review.of(played_on, played_at, _, _) returned with_cuts {
      review == with_cuts and organ == played_on and crank == played_at
    }
  }

  claim before io.save(_, saved, _) {
    if options.shorten {
      any Review.shortened(_, _, _) returned review { is_text_of(options, review, saved) }
    } else {
      any Review.of(_, _, _, _) returned review { is_text_of(options, review, saved) }
    }
  }

  // The sound is of the book as it was given.
  claim before sound.record(organ, crank, rows, _) {
    any Review.of(played_on, played_at, given, _) returned _ {
      organ == played_on and crank == played_at and rows == given
    }
  }

  organ = read_organ(options)
  text = io.read(options.book.path()) catch e { fail Failure.read_failed(e.unquoted()) }
  rows = books.parse(text, organ.reader.tracks) catch e {
    fail Failure.bad_input("{options.book.text()}: {e}")
  }

  passage = choose_passage(options, rows)
  crank = Crank.of(organ, options.crank)
  if crank.row_start(rows.size) > sound.max_book_ticks {
    fail Failure.bad_input(
      "at this speed the book is too long for a WAV file, which holds 18 hours"
    )
  }

  var review = Review.of(organ, crank, rows, passage)
  if options.shorten { review = review.shortened(organ, crank) }
  detail = report.Detail { shorten: options.shorten, list: options.list }
  {
    io.make_folders(options.out.path())

    // Each name is checked before anything is written.
    book_path = output_path(options, "suggested.book")
    chart_path = output_path(options, "pressure.svg")
    sound_path = output_path(options, "sound.wav")

    taped_text = review.suggested_text(text)
    prove rules.edits_only_short_bars(text, review.given, review.as_given.readings, taped_text)
    prove rules.edits_only_passage(text, review.given, passage, taped_text)
    io.save(book_path, taped_text)
    io.save_with(chart_path, add => chart.draw(organ, review, add))
    io.save_with(sound_path, add => sound.record(organ, crank, review.given, add))
    io.write_stdout(report.summary(organ, review, crank, detail))
  } catch io.Error(e) {
    fail Failure.write_failed(e.unquoted())
  }
}

// Prints the message on standard error, with any control characters escaped, and returns the code.
fn report_error(exit_code: u8, message: Str) -> u8 {
  io.report(exit_code, "windchest: {system.unquoted_line(message)}")
}

fn main() -> u8 {
  options = cli.read<Options>("windchest", reject_repeats: true) catch e { return cli.report(e) }
  run(options) catch failure {
    return match failure {
      :bad_input(message) => report_error(1, message)
      :bad_option(message) | :read_failed(message) | :would_overwrite(message) =>
        report_error(2, message)
      :write_failed(message) => report_error(3, message)
    }
  }

  0
}
