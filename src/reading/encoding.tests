// Scores that aren't UTF-8 are refused, with the line of the first bad byte.
import server/scenarios { CommandResult, run_command, write_file }
import ../outputs { with_tool }

table Piece      | typed: Str {
  game           | "Élan,3,Elm,1"
  mistake        | "Ash,x,TBD,0"
  quote          | "\""
  lf             | "\n"
  cr             | "\r"
  cr_lf          | "\r\n"
  direction_mark | "\u{200e}"
  byte_order     | "\u{feff}"
}

type Pieces = List<Piece> where it.size <= 12

// An LF that follows a CR ends no further line, even with ignored marks between them.
fn line_after(pieces: [Piece]) -> Int {
  var line = 1, is_after_cr = false
  for piece in pieces.filter(piece => piece is not :direction_mark | :byte_order) {
    if piece is :cr | :cr_lf or (piece is :lf and not is_after_cr) { line += 1 }
    is_after_cr = piece is :cr
  }

  line
}

test "a character that was saved as Windows-1252 has a line number" with scenarios {
  with_tool(() => {
    write_file("windows.csv", concat(["Ash,3,Elm,0\nSt Mary", [0x92], "s,1,Oak,0\n"]))
    expect run_command("windows.csv")
      == CommandResult { exit_code: 1, stderr: "ratings: line 2: the scores aren't UTF-8 text\n" }
  })
}

test "the first bad byte's line is named, ahead of any other mistake" (
  before: Pieces,
  after: Pieces,
) with scenarios {
  // A stray byte, a cut-off character, an overlong LF, a surrogate and the start of UTF-16.
  damages: List<List<u8>> = [[0x92], [0xe2, 0x80], [0xc0, 0x8a], [0xed, 0xa0, 0x80], [0xff, 0xfe]]
  start = before.map(piece => piece.typed).join("")
  rest = after.map(piece => piece.typed).join("")
  stderr = "ratings: line {line_after(before)}: the scores aren't UTF-8 text\n"
  with_tool(() => {
    for damage in damages {
      write_file("damaged.csv", concat([start, damage, rest, damage]))
      expect run_command("damaged.csv") == CommandResult { exit_code: 1, stderr }
    }
  })
}
