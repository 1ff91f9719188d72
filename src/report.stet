// Puts the league's report into words.
import ./groups { Group }
import ./scores { Result }

fn counts(team_count: Int, game_count: Int) -> Text {
  "{team_count.with_noun("team", "teams")}, {game_count.with_noun("game", "games")}"
}

fn summary(league: [Group]) -> Text {
  totals = counts(league.sum(group => group.teams.size), league.sum(group => group.games.size))
  if league.size == 1 { return "{totals}.\n" }
  "{totals}, in {league.size} groups.\n"
    + "No chain of games links the groups, so teams in different groups can't be compared.\n"
}

pub fn text(results: [Result]) -> Text {
  if results.is_empty() {
    return "No games have been played, so there's nothing to rate.\n"
  }

  summary(groups.split(scores.unify_spellings(results)))
}
