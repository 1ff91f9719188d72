// Leagues for tests, written out or generated.
import ./analysis { Analysis }
import ./groups { Group }
import ./scores { Fixture, Result, Sheet }

// With few teams and low scores, ties, repeated games and separate groups all come up often.
pub type TeamNumber = Int where 0 <= it <= 6
pub type LowScore = Int where 0 <= it <= 3

pub data RandomGame {
  home: TeamNumber,
  away: TeamNumber,
  home_score: LowScore,
  away_score: LowScore,
  is_neutral: Bool,
}

pub type RandomGames = List<RandomGame> where it.size <= 14

// Generated leagues have up to 7 teams, so this reaches more places than teams.
pub type FewPlaces = Int where 1 <= it <= 8

// Leaves out the games in which a team would play itself, which the program refuses to read.
pub fn results_of(games: [RandomGame]) -> List<Result> {
  games.filter(meant => meant.home != meant.away).map(meant => Result {
    home: "T{meant.home}",
    away: "T{meant.away}",
    home_score: meant.home_score,
    away_score: meant.away_score,
    is_neutral: meant.is_neutral,
  })
}

pub fn fixtures_of(games: [RandomGame]) -> List<Fixture> {
  results_of(games)
    .map(game => Fixture { home: game.home, away: game.away, is_neutral: game.is_neutral })
}

pub fn game(home: Str, home_score: Int, away: Str, away_score: Int) -> Result {
  Result { home, away, home_score, away_score, is_neutral: false }
}

// The tests write a short sheet on one line, with "; " between its rows.
pub fn with_line_breaks(lines: Str) -> Text { lines.replace("; ", "\n") }

pub fn sheet_in(lines: Str) -> Sheet {
  scores.parse(with_line_breaks(lines)) catch e { panic("a test's scores are wrong: {e.message}") }
}

pub fn results_in(text: Str) -> List<Result> { sheet_in(text).results }

pub fn groups_in(text: Str) -> List<Group> { groups.split(results_in(text)) }

pub fn analysis_in(text: Str) -> Analysis { Analysis.of(results_in(text)) }

// Ways to type the start of a team's name, and how each is read.
pub table Spelling | typed: Str       | spelled: Str {
  usual            | "Café's"         | "Café's"
  spaced           | " Café's \u{a0}" | "Café's"
  upper            | "CAFÉ'S"         | "CAFÉ'S"
  lower            | "café's"         | "café's"
  loose_accent     | "Cafe\u{301}'s"  | "Cafe\u{301}'s"
  invisible        | "Ca\u{200b}fé's" | "Ca\u{200b}fé's"
  left_quote       | "Café\u{2018}s"  | "Café\u{2018}s"
  right_quote      | "Café\u{2019}s"  | "Café\u{2019}s"
  modifier_letter  | "Café\u{2bc}s"   | "Café\u{2bc}s"
}

pub data TypedGame { meant: RandomGame, home: Spelling, away: Spelling }
pub type TypedGames = List<TypedGame> where it.size <= 14

// Returns the cells as an organizer might type them, with team T3 as "Café's 3" in any of its
// spellings. A fixture's scores are blank.
pub fn TypedGame.cells(self, has_scores: Bool) -> List<Text> {
  points =
    [@meant.home_score, @meant.away_score].map(score => if has_scores { "{score}" } else { "" })
  var cells: List<Text> = [
    "{@home.typed} {@meant.home}",
    points[0],
    "{@away.typed} {@meant.away}",
    points[1],
  ]
  if @meant.is_neutral { cells.push("neutral") }
  cells
}

fn rows_of(games: [TypedGame], has_scores: Bool) -> Text {
  games
    .filter(typed => typed.meant.home != typed.meant.away)
    .map(typed => "{typed.cells(has_scores).join(",")}\n")
    .join("")
}

// Writes a sheet with these games, and with those still to play as its fixtures.
pub fn csv_of(
  games: [TypedGame],
  to_play: [TypedGame] = [],
  are_fixtures_first: Bool = false,
) -> Text {
  (played, fixtures) = (rows_of(games, has_scores: true), rows_of(to_play, has_scores: false))
  if are_fixtures_first { fixtures + played } else { played + fixtures }
}

// Returns the spelling that a team such as T3 should be shown by.
pub fn shown_name(games: [TypedGame], team: Str) -> Text {
  var used = List<Text>()
  for typed in games.filter(typed => typed.meant.home != typed.meant.away) {
    if team == "T{typed.meant.home}" { used.push("{typed.home.spelled} {typed.meant.home}") }
    if team == "T{typed.meant.away}" { used.push("{typed.away.spelled} {typed.meant.away}") }
  }

  most = used.map(name => used.count(other => other == name)).max()
  used.filter(name => used.count(other => other == name) == most).sorted()[0]
}
