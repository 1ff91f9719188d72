// Leagues for tests, written out or generated.
import ./groups { Group }
import ./scores { Result }

// With few teams and low scores, ties, repeated games and separate groups all come up often.
pub type TeamNumber = Int where 0 <= it <= 6
pub type LowScore = Int where 0 <= it <= 3

pub data Draw {
  home: TeamNumber,
  away: TeamNumber,
  home_score: LowScore,
  away_score: LowScore,
  is_neutral: Bool,
}

pub type Draws = List<Draw> where it.size <= 14

// Leaves out the draws in which a team would play itself, which the program refuses to read.
pub fn results_of(draws: [Draw]) -> List<Result> {
  draws.filter(draw => draw.home != draw.away).map(draw => Result {
    home: "T{draw.home}",
    away: "T{draw.away}",
    home_score: draw.home_score,
    away_score: draw.away_score,
    is_neutral: draw.is_neutral,
  })
}

// Reads games that are separated by semicolons.
pub fn results_in(text: Str) -> List<Result> {
  scores.parse(text.replace(";", "\n")) catch e { panic("a test's scores are wrong: {e.message}") }
}

pub fn groups_in(text: Str) -> List<Group> { groups.split(results_in(text)) }
