// What the report says about fixtures, written from the model's answers with none of the program's
// code.
import ./model { Ratio, ratio }
import ./model_report
import ./scores { Fixture, Result }

fn counted(count: Int, noun: Str) -> Text { "{count} {noun}{if count == 1 { "" } else { "s" }}" }

fn label(fixture: Fixture) -> Text {
  "{fixture.home} v {fixture.away}{if fixture.is_neutral { " (neutral)" } else { "" }}"
}

fn as_played(fixture: Fixture) -> Result {
  Result { home: fixture.home, away: fixture.away, home_score: 0, away_score: 0, is_neutral: true }
}

fn prediction(fixture: Fixture, results: [Result], is_exact: Bool) -> Text {
  if not model.linked_to(results, fixture.home).has(fixture.away) { return "no prediction" }
  solved = model.solve(results)
  bonus = if fixture.is_neutral { ratio(0, 1) } else { solved.home_advantage else ratio(0, 1) }
  (home, away) = (solved.rating(fixture.home).plus(bonus), solved.rating(fixture.away))
  if home == away { return "level" }

  (winner, lead) = if home.exceeds(away) {
    (fixture.home, home.minus(away))
  } else {
    (fixture.away, away.minus(home))
  }

  if not is_exact and ratio(1, 200).exceeds(lead) { return "{winner} by less than 0.01" }
  "{winner} by {model_report.figure(lead, is_exact)[1..]}"
}

// Returns the gaps that playing the fixture would leave between teams that aren't linked now.
fn new_gaps(fixture: Fixture, results: [Result]) -> List<Ratio> {
  (near, far) = (model.linked_to(results, fixture.home), model.linked_to(results, fixture.away))
  if near == far { return [] }
  near.flat_map(a => far.map(b => model.gap(results + [as_played(fixture)], a, b)))
}

fn total(gaps: [Ratio]) -> Ratio {
  if gaps.is_empty() { ratio(0, 1) } else { gaps[0].plus(total(gaps[1..])) }
}

fn advice(listed: [Fixture], results: [Result]) -> List<Text> {
  most =
    listed.map(fixture => new_gaps(fixture, results).size).max() else panic("there's a fixture")
  if most == 0 {
    gaps = listed.map(fixture => model.gap(results, fixture.home, fixture.away))
    widest =
      gaps.find_where(gap => not gaps.any(other => other.exceeds(gap))) else panic("one is widest")
    return [
      "Best fixture to play next: {label(listed[widest])}",
      "No fixture's teams are more weakly linked.",
    ]
  }

  equals = listed.filter(fixture => new_gaps(fixture, results).size == most)
  totals = equals.map(fixture => total(new_gaps(fixture, results)))
  least =
    totals.find_where(sum => not totals.any(other => sum.exceeds(other))) else panic("one is least")
  [
    "Best fixture to play next: {label(equals[least])}",
    "It lets {counted(most, "more pair")} of teams be compared.",
  ]
}

// Returns the lines that follow the report of the played games.
pub fn lines_for(results: [Result], fixtures: [Fixture], is_exact: Bool) -> List<Text> {
  if fixtures.is_empty() { return [] }
  listed =
    Set.of(fixtures).keys().sorted_by(each => (each.home[..], each.away[..], each.is_neutral))

  suggested = model.best_match(results)
  var lines = List<Text>()
  if fixtures.any(fixture => model.teams([as_played(fixture)]) == suggested) {
    lines.push("It's already a fixture.")
  }

  season = results + fixtures.map(fixture => as_played(fixture))
  unrated = model.teams(season).filter(team => not model.teams(results).has(team))
  if unrated.size > 0 {
    lines.extend(["", "No games yet, so not rated: {model_report.in_words(unrated)}"])
  }

  lines.extend(["", "Still to play: {counted(fixtures.size, "fixture")}"])
  for fixture in listed {
    times = fixtures.count(other => other == fixture)
    repeats = if times == 1 { "" } else { " ({times} times)" }
    lines.push("{label(fixture)}{repeats} | {prediction(fixture, results, is_exact)}")
  }

  group_count = model_report.groups_of(season).size
  lines.push("Once these are played, the league will be in {counted(group_count, "group")}.")
  lines.push("")
  lines + advice(listed, results)
}
