// What the report says about fixtures, from the ticket's words and with none of the program's code.
import ./model { ratio }
import ./model_report
import ./scores { Fixture, Result }

fn counted(count: Int, noun: Str) -> Text { "{count} {noun}{if count == 1 { "" } else { "s" }}" }

fn label(fixture: Fixture) -> Text {
  "{fixture.home} v {fixture.away}{if fixture.is_neutral { " (neutral)" } else { "" }}"
}

fn as_played(fixture: Fixture) -> Result {
  Result { home: fixture.home, away: fixture.away, home_score: 0, away_score: 0, is_neutral: true }
}

fn prediction(fixture: Fixture, results: [Result], is_exact: Bool) -> Text {
  if not model.linked_to(results, fixture.home).has(fixture.away) { return "no prediction" }
  solved = model.solve(results)
  bonus = if fixture.is_neutral { ratio(0, 1) } else { solved.home_advantage else ratio(0, 1) }
  (home, away) = (solved.rating(fixture.home).plus(bonus), solved.rating(fixture.away))
  if home == away { return "level" }

  (winner, lead) = if home.exceeds(away) {
    (fixture.home, home.minus(away))
  } else {
    (fixture.away, away.minus(home))
  }

  if not is_exact and ratio(1, 200).exceeds(lead) { return "{winner} by less than 0.01" }
  "{winner} by {model_report.figure(lead, is_exact)[1..]}"
}

// Returns the lines that follow the report of the played games.
pub fn lines_for(results: [Result], fixtures: [Fixture], is_exact: Bool) -> List<Text> {
  if fixtures.is_empty() { return [] }
  listed =
    Set.of(fixtures).keys().sorted_by(each => (each.home[..], each.away[..], each.is_neutral))

  suggested = model.best_match(results)
  var lines = List<Text>()
  if fixtures.any(fixture => model.teams([as_played(fixture)]) == suggested) {
    lines.push("It's already a fixture.")
  }

  season = results + fixtures.map(fixture => as_played(fixture))
  unrated = model.teams(season).filter(team => not model.teams(results).has(team))
  if unrated.size > 0 {
    lines.extend(["", "No games yet, so not rated: {model_report.in_words(unrated)}"])
  }

  lines.extend(["", "Still to play: {counted(fixtures.size, "fixture")}"])
  for fixture in listed {
    times = fixtures.count(other => other == fixture)
    repeats = if times == 1 { "" } else { " ({times} times)" }
    lines.push("{label(fixture)}{repeats} | {prediction(fixture, results, is_exact)}")
  }

  group_count = model_report.groups_of(season).size
  lines.push("Once these are played, the league will be in {counted(group_count, "group")}.")
  lines
}
