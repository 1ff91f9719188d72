import ./model
import ./samples { RandomGames, results_in, results_of }
import ./scores { Result }

fn suggested(results: [Result]) -> List<Text>? {
  analysis = Analysis.of(results)
  found = try suggest(analysis)
  [found.first, found.second]
    .map(member => analysis.solved.league[member.group].teams[member.team])
    .sorted()
}

fn match_for(text: Str) -> Text? {
  results = results_in(text)
  expect suggested(results) == model.best_match(results)
  suggested(results)?.join(" ")
}

test "a chain's ends should meet" { expect match_for("B,1,A,0; A,1,D,0; D,1,C,0") == "B C" }

test "a pair that has met isn't suggested, even if its gap is the widest" {
  expect match_for("A,0,B,0; " + "A,0,C,0; ".repeat(3) + "C,0,D,0; ".repeat(3) + "B,0,C,0; B,0,D,0")
    == "A D"
  expect match_for("A,1,B,0; C,1,B,0; C,1,A,0") is none
}

test "the two largest groups are joined at their middles" {
  expect match_for("A,1,B,0; C,1,E,0; E,1,D,0; F,1,H,0; H,1,G,0") == "E H"
}

test "of two groups of one size, the more tightly linked is joined first" {
  expect match_for("A,1,B,0; C,1,D,0; C,1,D,0; E,1,F,0; F,1,G,0") == "C F"
}

test "agrees with trying every unplayed match" (games: RandomGames) {
  set_time_limit(120s)
  results = results_of(games)
  if results.is_empty() { return }
  expect suggested(results) == model.best_match(results)
}
