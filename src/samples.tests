// Leagues for tests, written out or generated.
import ./analysis { Analysis }
import ./groups { Group }
import ./scores { Fixture, Result, Sheet }

// With few teams and low scores, ties, repeated games and separate groups all come up often.
pub type TeamNumber = Int where 0 <= it <= 6
pub type LowScore = Int where 0 <= it <= 3

pub data Draw {
  home: TeamNumber,
  away: TeamNumber,
  home_score: LowScore,
  away_score: LowScore,
  is_neutral: Bool,
}

pub type Draws = List<Draw> where it.size <= 14

// Leaves out the draws in which a team would play itself, which the program refuses to read.
pub fn results_of(draws: [Draw]) -> List<Result> {
  draws.filter(draw => draw.home != draw.away).map(draw => Result {
    home: "T{draw.home}",
    away: "T{draw.away}",
    home_score: draw.home_score,
    away_score: draw.away_score,
    is_neutral: draw.is_neutral,
  })
}

pub fn fixtures_of(draws: [Draw]) -> List<Fixture> {
  results_of(draws)
    .map(game => Fixture { home: game.home, away: game.away, is_neutral: game.is_neutral })
}

pub fn game(home: Str, home_score: Int, away: Str, away_score: Int) -> Result {
  Result { home, away, home_score, away_score, is_neutral: false }
}

// Reads lines that are separated by semicolons.
pub fn sheet_in(text: Str) -> Sheet {
  scores.parse(text.replace(";", "\n")) catch e { panic("a test's scores are wrong: {e.message}") }
}

pub fn results_in(text: Str) -> List<Result> { sheet_in(text).results }

pub fn groups_in(text: Str) -> List<Group> { groups.split(results_in(text)) }

pub fn analysis_in(text: Str) -> Analysis { Analysis.of(results_in(text)) }

// Ways to type the start of a team's name, and how each is read.
pub table Spelling | typed: Str       | spelled: Str {
  usual            | "Café's"         | "Café's"
  spaced           | " Café's \u{a0}" | "Café's"
  upper            | "CAFÉ'S"         | "CAFÉ'S"
  lower            | "café's"         | "café's"
  loose_accent     | "Cafe\u{301}'s"  | "Cafe\u{301}'s"
  invisible        | "Ca\u{200b}fé's" | "Ca\u{200b}fé's"
  left_quote       | "Café\u{2018}s"  | "Café\u{2018}s"
  right_quote      | "Café\u{2019}s"  | "Café\u{2019}s"
  modifier_letter  | "Café\u{2bc}s"   | "Café\u{2bc}s"
}

pub data TypedDraw { draw: Draw, home: Spelling, away: Spelling }
pub type TypedDraws = List<TypedDraw> where it.size <= 14

// Writes the scores as an organizer might, with team T3 as "Café's 3" in any of its spellings.
pub fn csv_of(draws: [TypedDraw], is_played: Bool = true) -> Text {
  var csv = ""
  for typed in draws.filter(typed => typed.draw.home != typed.draw.away) {
    draw = typed.draw
    points = [draw.home_score, draw.away_score].map(score => if is_played { "{score}" } else { "" })
    csv += "{typed.home.typed} {draw.home},{points[0]},"
    csv += "{typed.away.typed} {draw.away},{points[1]}"
    csv += if draw.is_neutral { ",neutral\n" } else { "\n" }
  }

  csv
}

// Returns the spelling that a team such as T3 should be shown by.
pub fn shown_name(draws: [TypedDraw], team: Str) -> Text {
  var used = List<Text>()
  for typed in draws.filter(typed => typed.draw.home != typed.draw.away) {
    if team == "T{typed.draw.home}" { used.push("{typed.home.spelled} {typed.draw.home}") }
    if team == "T{typed.draw.away}" { used.push("{typed.away.spelled} {typed.draw.away}") }
  }

  most = used.map(name => used.count(other => other == name)).max()
  used.filter(name => used.count(other => other == name) == most).sorted()[0]
}
