// Any mistake is refused, and the first one is named with its line.
import tasks
import ./helpers { LineEnd, reading_of, refused }

table SoundRow | typed: Str {
  game         | "Ash,3,Elm,0"
  fixture      | `Ash,"",Elm,,neutral`
  empty        | ""
  spaces       | "  "
  heading      | "Home,,Away,"
  quoted       | `"Fir, K",1,Ash,0`
  quoted_away  | `Ash,1, "Fir ""K""" ,0`
  three_lines  | "\"Fir\n\nK\",1,Ash,0"
}

type SoundRows = List<SoundRow> where it.size <= 5

// Each has one mistake. A test puts a space or line breaks in place of the underscore.
table WrongRow    | typed: Str {
  unclosed_home   | `"Oak_J,1,Ash,0`
  unclosed_away   | `"Oak_J",1,"Ash,0`
  unclosed_score  | `"Oak_J",1,Ash,"0`
  unopened_home   | `Oak_J",1,Ash,0`
  unopened_away   | `"Oak_J",1,Ash",0`
  text_after      | `"Oak_J"x,1,Ash,0`
  straight_ditto  | `",1,"Oak_J",0`
  runaway         | "\"Oak_J,1,Ash,0\nYew\",1,Ash,0"
  too_few_cells   | `"Oak_J",1,Ash`
  blank_name      | `"Oak_J",1,,0`
  curly_ditto     | `"Oak_J",1,”,0`
  undecided       | `"Oak_J",,TBD,`
  unsafe_name     | "\"Oak_J\",1,A\u{1b},0"
  plays_itself    | `"Oak_J",1,Oak J,0`
  one_blank_score | `"Oak_J",1,Ash,`
  bad_score       | `"Oak_J",1,Ash,x`
  huge_score      | `"Oak_J",1,Ash,9223372036854775808`
  bad_venue       | `"Oak_J",1,Ash,0,away`
}

test "names the line of the first mistake" {
  expect reading_of("Ash,1,Elm,0\n\nAsh,1,Elm\nx") == refused(3, :wrong_cell_count)
  expect reading_of("Ash,1,Elm,0,neutral,x") == refused(1, :wrong_cell_count)
  expect reading_of("Ash,1,{each("", " ", "\u{200b}")},0") == refused(1, :blank_name)
  expect reading_of("A\u{1b}[2J,1,Elm,0") == refused(1, :unsafe_name)
  expect reading_of("Ash,1, ASH,0") == refused(1, :plays_itself)
  expect reading_of("Ash,{each("-1", "+1", "1.5", "Elm")},Elm,0") == refused(1, :bad_score)
  expect reading_of("Ash,1,Elm,9223372036854775808") == refused(1, :huge_score)
  expect reading_of("Ash,1,Elm,9223372036854775807") is :read(_)
  expect reading_of("Ash,1,Elm,0,away") == refused(1, :bad_venue)
  expect reading_of("Ash,1,Elm,0\n\"Ash,1,Elm,0") == :refused(2, "a quote isn't closed")
}

test "a team can't play itself under another apostrophe" {
  expect reading_of("Ash,1,Elm,0\nSt Mary's,1,St Mary’s,0\n") == refused(2, :plays_itself)
}

// Each row mends the mistake that was named in the row above, and keeps those that are checked
// later.
test "of several mistakes in a row, the first to be checked is named" {
  expect reading_of("\",\n,\",x,TBD,,away,x") == refused(1, :runaway_quote)
  expect reading_of(",x,TBD,,away,x") == refused(1, :wrong_cell_count)
  expect reading_of(",x,TBD,,away") == refused(1, :blank_name)
  expect reading_of("”,x,TBD,,away") == refused(1, :ditto_mark)
  expect reading_of("A\u{1b},x,TBD,,away") == refused(1, :unsafe_name)
  expect reading_of("Ash,x,TBD,,away") == refused(1, :undecided_team)
  expect reading_of("Ash,x,ASH,,away") == refused(1, :plays_itself)

  (home, away) = each(("Ash", "Elm"), ("Ash", "Bye"), ("Bye", "Elm"), ("Bye", "Bye"))
  huge = "9223372036854775808"
  expect reading_of("{home},x,{away},,away") == refused(1, :one_blank_score)
  expect reading_of("{home},x,{away},{huge},away") == refused(1, :bad_score)
  expect reading_of("{home},{huge},{away},x,away") == refused(1, :huge_score)
  expect reading_of("{home},1,{away},x,away") == refused(1, :bad_score)
  expect reading_of("{home},1,{away},0,away") == refused(1, :bad_venue)
}

test "among sound rows, any mistake names the first line of its own row" (
  above: SoundRows,
  below: SoundRows,
  line_end: LineEnd,
) {
  before = above.map(row => "{row.typed}\n").join("")
  after = below.map(row => "\n{row.typed}").join("")
  expect reading_of(before + after) is :read(_)
  for wrong in WrongRow.all {
    for gap in [" ", "\n", "\n\n"] {
      text = before + wrong.typed.replace("_", gap) + after
      expect reading_of(text.replace("\n", line_end.typed)) is :refused(line, _)
        and line == before.count("\n") + 1
    }
  }
}

test "damaged input is read or refused, with no panic or hang" (position: u16, new_byte: u8?) {
  var input =
    copy "home,home score,away,away score\nAsh,3,\"Elm, Old\",1,neutral\r\nÉ,0,Ash,2\n".bytes
  index = Int(position) % input.size
  if new_byte is some(byte) { input[index] = byte } else { input.truncate(index) }
  _ = tasks.isolated(
    limits: tasks.Limits { cpu: :total(1s), memory: 1 << 28 },
    () => reading_of(input.utf8_lossy()),
  )
}
