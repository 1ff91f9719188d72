// These tests run the real main on a simulated machine.
import server/scenarios { CommandResult, run_command, start_command, write_file }
import ./outputs { expect_report, one_game, report_of, with_tool }

test "reads a file or standard input" with scenarios {
  with_tool(() => {
    expected = CommandResult { stdout: report_of(one_game) }
    expect run_command("scores.csv") == expected
    expect run_command("", input: one_game) == expected
    expect run_command("-", input: one_game) == expected
  })
}

test "--exact prints fractions" with scenarios {
  with_tool(() => {
    expect run_command("", input: "Ash,1,Elm,0").stdout.contains(" +0.50 ")
    expect run_command("--exact", input: "Ash,1,Elm,0").stdout.contains(" +1/2 ")
  })
}

test "a mistake in the scores exits with 1, and prints no table" with scenarios {
  with_tool(() => {
    expect run_command("", input: "Ash,3,Elm,1\nAsh,1,ash,0\n")
      == CommandResult { exit_code: 1, stderr: "ratings: line 2: a team can't play itself\n" }

    latin1: List<u8> = [0xc9, ',', '1', ',', 'A', ',', '0']
    write_file("latin1.csv", latin1)
    expect run_command("latin1.csv")
      == CommandResult { exit_code: 1, stderr: "ratings: line 1: the scores aren't UTF-8 text\n" }
  })
}

test "a missing file or an unknown option exits with 2" with scenarios {
  with_tool(() => {
    expect run_command("missing.csv") == CommandResult {
      exit_code: 2,
      stderr: "ratings: \"missing.csv\": no such file or folder\n",
    }

    expect run_command("--nonsense").exit_code == 2
    expect run_command("--help").stdout.contains("home team, home score")
  })
}

test "the help explains fixtures and byes" with scenarios {
  with_tool(() => {
    help = run_command("--help").stdout
    expect help.contains("both scores blank for a fixture") and help.contains("Bye")
  })
}

test "the help explains the playoff places" with scenarios {
  with_tool(() => {
    help = run_command("--help").stdout
    expect help.contains("--top N") and help.contains("playoff places")
  })
}

test "--top takes only a whole number, 1 or more" with scenarios {
  with_tool(() => {
    for value in ["0", "00", "-1", "+2", "1.5", "2.0", "1e3", "0x2", "1,000", "two", ""] {
      ran = run_command("scores.csv --top={value}")
      expect ran.exit_code == 2 and ran.stdout == ""
      expect ran.stderr.contains("must be a whole number, 1 or more")
    }

    for arguments in ["--top 0", "--top -1", "--top", "--top --exact"] {
      ran = run_command(arguments, input: "Ash,1,Elm,0\n")
      expect ran.exit_code == 2 and ran.stdout == ""
    }
  })
}

test "no number of places is too large" with scenarios {
  with_tool(() => {
    for value in ["02", "9223372036854775807", "9223372036854775808", "9".repeat(6000)] {
      expect run_command("--top {value} scores.csv")
        == CommandResult { stdout: report_of(one_game, top: 2) }
    }
  })
}

test "a reader that goes away ends the tool with 141" with scenarios {
  with_tool(() => {
    process = start_command("scores.csv")
    process.close_output()
    expect process.wait_for_exit(1m) == 141
  })
}

test "a character that was saved as Windows-1252 has a line number" with scenarios {
  with_tool(() => {
    write_file("windows.csv", concat(["Ash,3,Elm,0\nSt Mary", [0x92], "s,1,Oak,0\n"]))
    expect run_command("windows.csv")
      == CommandResult { exit_code: 1, stderr: "ratings: line 2: the scores aren't UTF-8 text\n" }
  })
}

table Piece      | typed: Str {
  game           | "Élan,3,Elm,1"
  mistake        | "Ash,x,TBD,0"
  quote          | "\""
  lf             | "\n"
  cr             | "\r"
  cr_lf          | "\r\n"
  direction_mark | "\u{200e}"
  byte_order     | "\u{feff}"
}

type Pieces = List<Piece> where it.size <= 12

// An LF that follows a CR ends no further line, even with ignored marks between them.
fn line_after(pieces: [Piece]) -> Int {
  var line = 1, is_after_cr = false
  for piece in pieces.filter(piece => piece is not :direction_mark | :byte_order) {
    if piece is :cr | :cr_lf or (piece is :lf and not is_after_cr) { line += 1 }
    is_after_cr = piece is :cr
  }

  line
}

test "the first bad byte's line is named, ahead of any other mistake" (
  before: Pieces,
  after: Pieces,
) with scenarios {
  // A stray byte, a cut-off character, an overlong LF, a surrogate and the start of UTF-16.
  damages: List<List<u8>> = [[0x92], [0xe2, 0x80], [0xc0, 0x8a], [0xed, 0xa0, 0x80], [0xff, 0xfe]]
  start = before.map(piece => piece.typed).join("")
  rest = after.map(piece => piece.typed).join("")
  stderr = "ratings: line {line_after(before)}: the scores aren't UTF-8 text\n"
  with_tool(() => {
    for damage in damages {
      write_file("damaged.csv", concat([start, damage, rest, damage]))
      expect run_command("damaged.csv") == CommandResult { exit_code: 1, stderr }
    }
  })
}

test "a game that would change two groups' leaders has a line for each" with scenarios {
  lines = "Ash,2,Elm,0; Elm,2,Ash,1; Fir,1,Oak,0; Fir,2,Oak,1"
  expect_report("--exact", lines, """
    4 teams, 4 games, in 2 groups.
    No chain of games links the groups, so teams in different groups can't be compared.
    Home advantage: +3/2 a game, which is taken out of the results.

    Group 1: 2 teams, 2 games
    Rank  Team  Games  Rating  = Results  + Opposition
       1  Ash       2    +1/4       +1/2          -1/4
       2  Elm       2    -1/4       -1/2          +1/4

    Group 2: 2 teams, 2 games
    Rank  Team  Games  Rating  = Results  + Opposition
       1  Oak       2    +1/4       +1/2          -1/4
       2  Fir       2    -1/4       -1/2          +1/4

    Removing any one of these games would change a group's leader:
      Ash 2, Elm 0  in group 1, Elm would lead
                    in group 2, Fir would lead
      Elm 2, Ash 1  in group 2, Fir would lead

    Best match to add: Ash v Fir
      It joins groups 1 and 2, so 4 more pairs of teams could be compared.

    """)
}

test "joined files are rated, with names that are only near a bye or a heading" with scenarios {
  lines = "\u{feff}\"Elm, Old\",3,(Bye),0\r\n,,,\r\n"
    + "\u{feff}Bye week,1,\"Elm, Old\",1,Neutral\rWeek 1,,12 Sept,\r"
  expect_report("", lines, """
    3 teams, 2 games.
    Home advantage: this schedule can't reveal one, so none is counted.

    Rank  Team      Games  Rating  = Results  + Opposition
      =1  Bye week      1   +1.00       0.00         +1.00
      =1  Elm, Old      2   +1.00      +1.50         -0.50
       3  (Bye)         1   -2.00      -3.00         +1.00

    Removing any one of these games would change the leader:
      Bye week 1, Elm, Old 1 (neutral)  Bye week would have no games, and Elm, Old would lead

    Best match to add: (Bye) v Bye week
      Of the teams that haven't met, no two are more weakly linked.

    No games yet, so not rated: 12 Sept and Week 1

    Still to play: 1 fixture
      Week 1 v 12 Sept  no prediction
    Once these are played, the league will be in 2 groups.

    Best fixture to play next: Week 1 v 12 Sept
      It lets 1 more pair of teams be compared.

    """)
}
