// Ways for tests to see what the program prints. They all take a sheet as `sheet_in` does.
import server/scenarios { CommandResult, run_command }
import ./main
import ./playoffs { Places }
import ./report { Precision }
import ./samples { sheet_in, with_line_breaks }

pub fn report_of(lines: Str, precision: Precision = :rounded, top: Places? = none) -> Text {
  report.text(sheet_in(lines), precision, top)
}

pub fn sections_of(printed: Str) -> List<Text> {
  printed.split_text("\n\n").map(section => copy section)
}

// Returns the lines with no indent, and with " | " between a table's cells.
pub fn unpadded(printed: Str) -> List<Text> {
  printed.lines().map(line => {
    line.split_text("  ").map(cell => cell.trim()).filter(cell => not cell.is_empty()).join(" | ")
  })
}

pub const one_game = "Ash,3,Elm,1\n"

// Runs the real main on a simulated machine, which has one game in scores.csv.
pub fn with_tool(scene: fn()) {
  scenarios.run(main.main, autostart: false, files: [("scores.csv", one_game)], scene)
}

// The command prints this whole report, and nothing else.
pub fn expect_report(arguments: Str, lines: Str, stdout: Str) {
  with_tool(() => {
    expect run_command(arguments, input: with_line_breaks(lines)) == CommandResult { stdout }
  })
}

// The command exits with 1 and this message, and prints no report.
pub fn expect_mistake(lines: Str, message: Str) {
  with_tool(() => {
    expect run_command("", input: with_line_breaks(lines))
      == CommandResult { exit_code: 1, stderr: "ratings: {message}\n" }
  })
}
