import ./analysis { Analysis }
import ./model { Ratio, big_ratio, ratio }
import ./samples { RandomGames, analysis_in, results_of }

fn ranks(text: Str) -> Text {
  solved = analysis_in(text).solved
  of_group(solved, 0).map(row => "{row.rank} {solved.league[0].teams[row.team]}").join(", ")
}

fn small(fraction: Fraction) -> Ratio { big_ratio(fraction.numerator, fraction.denominator) }

test "teams that tie share a rank, in order of their names" {
  expect ranks("B,1,C,0; a,1,C,0; C,1,D,0") == "1 a, 1 B, 3 C, 4 D"
}

test "a difference that a float would lose still decides the rank" {
  expect ranks("A,9223372036854775806,C,0; B,9223372036854775807,C,0") == "1 B, 2 A, 3 C"
}

test "each row agrees with the model" (games: RandomGames) {
  results = results_of(games)
  expected = model.solve(results)
  solved = Analysis.of(results).solved
  for at, group in solved.league {
    rows = of_group(solved, at)
    expect rows.map(row => group.teams[row.team]).sorted() == group.teams.sorted()
    for row in rows {
      name = group.teams[row.team]
      parts = expected.parts(results, name)
      expect row.games == parts.games
      expect small(row.rating) == expected.rating(name)
      expect small(row.results) == parts.results
      expect small(row.opposition) == parts.opposition
      expect row.rank
        == 1 + group.teams.count(other => expected.rating(other).exceeds(expected.rating(name)))
    }
  }
}
