// ratings [--exact] [--top N] [FILE]
//
// Reads a league's scores from the named file, or from standard input, and prints its report.
import big { Nat }
import cli
import io
import system
import ./playoffs { Places }
import ./report
import ./scores

// Rates a league's teams from their score margins. FILE, or standard input, has a line for each
// game: home team, home score, away team, away score. Add ", neutral" if neither was at home.
// Leave both scores blank for a fixture that's still to play, as in "Ash,,Elm,". It gets a
// predicted margin, and never counts as a game. A line with Bye on either side is skipped,
// with or without scores.
// --top also names any team that ties for the last playoff place. If the league is in separate
// groups, it names nobody, unless there's a place for every rated team.
data Options {
  file: cli.FileOrDash?,
  exact: Bool,  // print exact fractions in place of two decimal places
  top: Top?,    // name the teams in the N playoff places, best first
}

Options is cli.Cli { file as "FILE", top as "--top N" }

data Top { places: Places }

Top is Shown {
  fn text(self) -> Text { "{@places}" }
}

Top is FromText {
  misfit = "must be a whole number, 1 or more"

  fn read(text: Str) -> Top? {
    number = try Nat.parse_decimal(text, system.no_limit)

    // Any larger number means the same as the largest Int: there's a place for every team.
    Top { places: try Places.of(number.to_integer().to_int() else Int.max_value()) }
  }
}

// The ways that a run can fail. Each one holds what the user is told.
type Failure = bad_scores(scores.InvalidLine) | read_failed(Text) | write_failed(Text)

fn read_sheet(file: cli.FileOrDash?) -> scores.Sheet {
  input = io.reader_or_stdin(file?.path()).read_all() catch e { fail Failure.read_failed("{e}") }
  scores.parse(scores.decode(input)) catch e { fail Failure.bad_scores(e) }
}

fn run(options: Options) {
  // A run that succeeds has printed the whole report for the sheet that it read, and no more.
  claim if succeeds {
    any read_sheet(_) returned sheet {
      io.printed()
        == report.text(
          sheet,
          if options.exact { :exact } else { :rounded },
          options.top?.places,
        ).bytes
    }
  }

  // Nothing is printed unless all of the scores could be read.
  claim before io.with_stdout(_) { read_sheet returned _ }

  sheet = read_sheet(options.file)
  output = report.text(sheet, if options.exact { :exact } else { :rounded }, options.top?.places)
  io.with_stdout(printer => printer(output)) catch e {
    fail Failure.write_failed("the output is incomplete: {e.text()}")
  }
}

// Prints the message on standard error, with any control characters escaped, and returns the code.
fn report_error(exit_code: u8, message: Str) -> u8 {
  io.report(exit_code, "ratings: {system.unquoted_line(message)}")
}

fn main() -> u8 {
  options = cli.read<Options>("ratings") catch e { return cli.report(e) }
  run(options) catch failure {
    return match failure {
      :bad_scores(mistake) => report_error(1, "line {mistake.line}: {mistake.message}")
      :read_failed(message) => report_error(2, message)
      :write_failed(message) => report_error(3, message)
    }
  }

  0
}
