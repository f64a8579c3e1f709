// windchest ORGAN BOOK [--crank TURNS]
//
// Plays a punched book on a street organ, and says where the air runs short.
import cli
import io
import system
import ./books { Row }
import ./chests
import ./cranks { Crank }
import ./organ_file
import ./organs { Organ }
import ./report

// Plays a punched book on a street organ, and says where the air runs short.
data Options {
  organ: cli.File,
  book: cli.File,
  crank: cranks.Speed = 60,  // turns of the crank in a minute
}

Options is cli.Cli {
  organ as "ORGAN", book as "BOOK", crank as "-c --crank TURNS"
}

// The ways that a run can fail. Each one holds the message for the user.
type Failure = bad_input(Text) | read_failed(Text) | write_failed(Text)

fn read_organ(file: cli.File) -> Organ {
  text = io.read_text(file.path()) catch e { fail Failure.read_failed(e.unquoted()) }
  organ_file.parse(text) catch e { fail Failure.bad_input("{file.text()}: {e}") }
}

fn run(options: Options) {
  organ = read_organ(options.organ)
  text = io.read(options.book.path()) catch e { fail Failure.read_failed(e.unquoted()) }
  rows = books.parse(text, organ.reader.tracks) catch e {
    fail Failure.bad_input("{options.book.text()}: {e}")
  }

  crank = Crank.of(organ, options.crank)
  played = chests.perform(organ, crank, rows)
  io.write_stdout(report.summary(rows, crank, played)) catch e {
    fail Failure.write_failed(e.unquoted())
  }
}

// Prints the message on standard error, with any control characters escaped, and returns the code.
fn report_error(exit_code: u8, message: Str) -> u8 {
  io.report(exit_code, "windchest: {system.unquoted_line(message)}")
}

fn main() -> u8 {
  options = cli.read<Options>("windchest") catch e { return cli.report(e) }
  run(options) catch failure {
    return match failure {
      :bad_input(message) => report_error(1, message)
      :read_failed(message) => report_error(2, message)
      :write_failed(message) => report_error(3, message)
    }
  }

  0
}
