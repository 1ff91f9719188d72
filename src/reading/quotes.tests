// Quotes let a name have commas, and a stray one never loses a game.
import server/scenarios
import ../outputs { expect_mistake }
import ../samples { game }
import ../scores { parse }
import ./helpers { reading_of }

// Ways to type a name, with its quotes right or wrong.
table Quoting | typed: Str {
  bare        | "Ash"
  quoted      | "\"Ash, Old\""
  unclosed    | "\"Ash, Old"
  unopened    | "Ash, Old\""
  ditto       | "\""
  spaced      | " \" "
}

test "a name may have a comma and a line break, or many commas" {
  expect parse("\"Elm,\nOld\",1,\"Ash, Oak, Yew, Fir\",0").results
    == [game("Elm, Old", 1, "Ash, Oak, Yew, Fir", 0)]
}

test "ditto marks are refused, and don't swallow the games between them" {
  expect reading_of("Ash,1,Elm,0\n\",2,Oak,0\n\",3,Yew,1")
    == :refused(2, "a quote runs on into another game's line")
  expect reading_of("Ash,1,Elm,0\nOak,2,\",0\nFir,1,Ash,1\nYew,3,\",1")
    == :refused(2, "a quote runs on into another game's line")
}

test "whatever the quotes, each line's game is read or the scores are refused" {
  line_end = each("\n", "\r\n", "\r")
  score = each("1", "")
  var lines = List<Text>()
  for home in Quoting.all {
    for away in Quoting.all {
      lines.push("{home.typed},{score},{away.typed.replace("Ash", "Elm")},{score}")
    }
  }

  for first in lines {
    for last in lines {
      for between in ["", "Oak,2,Yew,2,neutral{line_end}"] {
        sheet = parse("{first}{line_end}{between}{last}") catch _ { continue }
        expect sheet.results.size + sheet.fixtures.size == if between.is_empty() { 2 } else { 3 }
      }
    }
  }
}

test "a missing closing quote is blamed on its own line" with scenarios {
  lines = `"Oak, J,1,Ash,0; Ash,3,Elm,0; Elm,2,Yew,1; "Fir, K",1,Ash,0`
  expect_mistake(lines, "line 1: there's text after a cell's closing quote")
}

test "a mistake in a row of two lines names the first" with scenarios {
  lines = `Ash,1,Elm,0; "Oak; Juniors"x,1,Ash,0`
  expect_mistake(lines, "line 2: there's text after a cell's closing quote")
}
