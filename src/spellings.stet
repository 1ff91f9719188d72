// Chooses the one spelling that each team is shown by.
import ./repeats
import ./scores { Fixture, Result }
import ./team_names { team_key }

// Returns, by key, the spelling that was used most often, or the first in byte order if they tie.
fn commonest(uses: [(Str, Int)]) -> Map<Text, Text> {
  claim every key, name in result {
    team_key(name) == key and any (used, _) in uses { used == name }
  }

  var chosen = Map<Text, Text>()
  for (used, _) in uses.sorted_by(((name, count)) => (-count, name)) {
    key = team_key(used)
    if not chosen.has(key) { chosen[key] = used }
  }

  chosen
}

// Returns each team's commonest spelling in the fixtures, by its key.
pub fn in_fixtures(fixtures: [Fixture]) -> Map<Text, Text> {
  commonest(repeats.tally(fixtures.flat_map(fixture => [fixture.home[..], fixture.away[..]])))
}

// The two differ at most in how their teams are spelled.
pub spec fn is_same_game(a: Result, b: Result) -> Bool {
  team_key(a.home) == team_key(b.home)
    and team_key(a.away) == team_key(b.away)
    and a.home_score == b.home_score
    and a.away_score == b.away_score
    and a.is_neutral == b.is_neutral
}

pub spec fn is_named(results: [Result], name: Text) -> Bool {
  any game in results { game.home == name or game.away == name }
}

// Gives each team its commonest spelling.
pub fn unify(results: [Result]) -> List<Result> {
  // No game is lost or added, and each keeps its teams, its scores and its venue.
  claim result.size == results.size
  claim every at in 0..results.size { is_same_game(result[at], results[at]) }

  // Each team is left with one spelling, which is one that the organizer used.
  claim every a: Text {
    every b: Text {
      if is_named(result, a) and is_named(result, b) and team_key(a) == team_key(b) { a == b }
    }
  }

  claim every game in result {
    is_named(results, game.home) and is_named(results, game.away)
  }

  uses = repeats.tally(results.flat_map(game => [game.home[..], game.away[..]]))
  chosen = commonest(uses)
  var respelled = Map<Text, Text>()
  for (used, _) in uses {
    invariant every name, spelling in respelled { chosen.get(team_key(name)) == spelling }

    respelled[used] = chosen.get(team_key(used)) else panic("every team has a spelling")
  }

  results.map(game => Result {
    ..game,
    home: respelled.get(game.home) else panic("every name was counted"),
    away: respelled.get(game.away) else panic("every name was counted"),
  })
}
