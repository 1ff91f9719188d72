// What the report says about fixtures, from the ticket's words and with none of the program's code.
import ./model { ratio }
import ./model_report
import ./scores { Fixture, Result }

fn counted(count: Int, noun: Str) -> Text { "{count} {noun}{if count == 1 { "" } else { "s" }}" }

fn label(fixture: Fixture) -> Text {
  "{fixture.home} v {fixture.away}{if fixture.is_neutral { " (neutral)" } else { "" }}"
}

fn prediction(fixture: Fixture, results: [Result], is_exact: Bool) -> Text {
  if not model.linked_to(results, fixture.home).has(fixture.away) { return "no prediction" }
  solved = model.solve(results)
  bonus = if fixture.is_neutral { ratio(0, 1) } else { solved.home_advantage else ratio(0, 1) }
  (home, away) = (solved.rating(fixture.home).plus(bonus), solved.rating(fixture.away))
  if home == away { return "level" }

  (winner, lead) = if home.exceeds(away) {
    (fixture.home, home.minus(away))
  } else {
    (fixture.away, away.minus(home))
  }

  if not is_exact and ratio(1, 200).exceeds(lead) { return "{winner} by less than 0.01" }
  "{winner} by {model_report.figure(lead, is_exact)[1..]}"
}

// Returns the lines that follow the report of the played games.
pub fn lines_for(results: [Result], fixtures: [Fixture], is_exact: Bool) -> List<Text> {
  if fixtures.is_empty() { return [] }
  listed =
    Set.of(fixtures).keys().sorted_by(each => (each.home[..], each.away[..], each.is_neutral))

  var lines = List<Text>()
  lines.extend(["", "Still to play: {counted(fixtures.size, "fixture")}"])
  for fixture in listed {
    times = fixtures.count(other => other == fixture)
    repeats = if times == 1 { "" } else { " ({times} times)" }
    lines.push("{label(fixture)}{repeats} | {prediction(fixture, results, is_exact)}")
  }

  lines
}
