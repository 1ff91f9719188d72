// Puts the league's report into words.
import unicode
import ./exact { Fraction }
import ./fit { Fit }
import ./groups { Group }
import ./scores { Result }
import ./solver { Solution }
import ./standings { Standing }

pub type Precision = rounded | exact

fn Precision.show(self, number: Fraction) -> Text {
  match self {
    :rounded => number.rounded_text()
    :exact => number.exact_text()
  }
}

fn counts(team_count: Int, game_count: Int) -> Text {
  "{team_count.with_noun("team", "teams")}, {game_count.with_noun("game", "games")}"
}

fn summary(league: [Group]) -> Text {
  totals = counts(league.sum(group => group.teams.size), league.sum(group => group.games.size))
  if league.size == 1 { return "{totals}.\n" }
  "{totals}, in {league.size} groups.\n"
    + "No chain of games links the groups, so teams in different groups can't be compared.\n"
}

fn home_advantage(ratings: solver.Ratings, precision: Precision) -> Text {
  numerator = ratings.home_advantage
    else return "Home advantage: this schedule can't reveal one, so none is counted.\n"
  points = precision.show(Fraction { numerator, denominator: ratings.denominator })
  "Home advantage: {points} a game, which is taken out of the results.\n"
}

// Whether two ratings print the same although their ranks differ.
fn has_hidden_gap(rows: [Standing], precision: Precision) -> Bool {
  for i in 1..rows.size {
    if rows[i - 1].rank == rows[i].rank { continue }
    if precision.show(rows[i - 1].rating) == precision.show(rows[i].rating) { return true }
  }

  false
}

fn group_table(solved: Fit, at: Size, precision: Precision) -> Text {
  group = solved.league[at]
  rows = standings.of_group(solved, at)
  var cells: List<List<Text>> = [["Rank", "Team", "Games", "Rating", "= Results", "+ Opposition"]]
  for row in rows {
    is_tied = rows.count(other => other.rank == row.rank) > 1
    cells.push([
      if is_tied { "={row.rank}" } else { "{row.rank}" },
      group.teams[row.team],
      "{row.games}",
      precision.show(row.rating),
      precision.show(row.results),
      precision.show(row.opposition),
    ])
  }

  var output = ""
  if solved.league.size > 1 {
    output += "Group {at + 1}: {counts(group.teams.size, group.games.size)}\n"
  }

  output += unicode.format_table(cells, [:right, :left, :right, :right, :right, :right])
  if has_hidden_gap(rows, precision) {
    output += "Some of these ratings differ by too little to show. Use --exact to see them.\n"
  }

  output
}

fn describe(results: [Result], precision: Precision) -> Text {
  if results.is_empty() {
    return "No games have been played, so there's nothing to rate.\n"
  }

  league = groups.split(scores.unify_spellings(results))
  solutions = league.map(group => Solution(group, solver.invert_schedule(group)))
  solved =
    Fit.checked(league, solver.combine(solutions)) else panic("the solver finds the best fit")

  var sections: List<Text> = [summary(league) + home_advantage(solved.ratings, precision)]
  for at in 0..league.size { sections.push(group_table(solved, at, precision)) }
  sections.join("\n")
}

// Returns everything that the command prints. The results are sorted first, so that nothing after
// that can depend on their order.
pub fn text(results: [Result], precision: Precision) -> Text {
  describe(results.sorted(), precision)
}

pub proof fn order_is_ignored(results: [Result], shuffled: [Result], precision: Precision) {
  require is_permutation(results, shuffled)
  claim text(results, precision) == text(shuffled, precision)
}
