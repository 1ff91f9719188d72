// Helpers for the tests of reading a sheet. Each other file in this folder tests one rule, from the
// reader to the printed report.
import random
import unicode
import ../samples { RandomGames, results_of }
import ../scores { Problem, Sheet, parse }

pub type Reading = read(Sheet) | refused(Int, Text)

pub fn reading_of(text: Str) -> Reading {
  sheet = parse(text) catch e { return :refused(e.line, e.message) }
  :read(sheet)
}

pub fn refused(line: Int, problem: Problem) -> Reading { :refused(line, problem.message) }

pub fn quoted(cell: Str) -> Text { "\"{cell.replace("\"", "\"\"")}\"" }

// Types the words in any mix of cases, with any spacing, and with invisible characters among them.
pub fn respelled(words: Str, edit generator: random.Rng) -> Text {
  spaces = [" ", "  ", "\t", "\u{a0}"]
  unseen = ["", "", "", "\u{ad}", "\u{200b}", "\u{200e}"]
  var typed = ""
  for character in " {words} ".chars {
    typed += if character == ' ' {
      spaces[generator.below(spaces.size)]
    } else if generator.below(2) == 0 {
      "{character}".upper_ascii()
    } else {
      "{character}".lower_ascii()
    }

    typed += unseen[generator.below(unseen.size)]
  }

  if generator.below(2) == 0 { typed } else { unicode.trim(typed) }
}

pub table LineEnd | typed: Str {
  lf              | "\n"
  cr_lf           | "\r\n"
  cr              | "\r"
}

pub table Opening | typed: Str {
  game            | ""
  empty_line      | " "
  empty_cells     | ",,,"
}

// The ways that programs differ when they save the same scores.
pub data Export {
  games: RandomGames,
  has_mark: Bool,
  opening: Opening,
  has_heading: Bool,
  is_quoted: Bool,
  line_end: LineEnd,
}

pub fn Export.saved(self) -> Text {
  var rows = results_of(@games).map(played => {
    venue = if played.is_neutral { "neutral" } else { "" }
    "{played.home},{played.home_score},{played.away},{played.away_score},{venue}"
  })

  if @has_heading { rows.insert(0, "Home,Home score,Away,Away score,Venue") }
  if @is_quoted { rows = rows.map(row => "\"{row.replace(",", "\",\"")}\"") }
  if @opening != :game { rows.insert(0, @opening.typed) }
  mark = if @has_mark { "\u{feff}" } else { "" }
  mark + rows.map(row => row + @line_end.typed).join("")
}
