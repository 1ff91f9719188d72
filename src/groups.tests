import ./model
import ./samples { RandomGames, groups_in, results_of }

fn rosters(text: Str) -> List<Text> {
  groups_in(text).map(group => group.alphabetical().map(team => group.teams[team]).join(" "))
}

test "a late game joins two groups" {
  expect rosters("A,1,B,0; C,1,D,0; E,1,F,0; F,0,C,0") == ["C D E F", "A B"]
  expect rosters("A,1,B,0; C,1,D,0; E,1,F,0; F,0,C,0; E,0,B,0") == ["A B C D E F"]
  expect rosters("").is_empty()
}

test "groups of one size are in order of their names, whatever their case and scores" {
  expect rosters("B,9,C,0; Z,0,a,1") == ["a Z", "B C"]
}

test "two spellings of one team link its opponents" {
  league = league_of(samples.results_in("Ash,1,Elm,0; ELM,1,Oak,0; Elm,1,Yew,0"))
  expect league.map(group => group.teams.join(" ")) == ["Ash Elm Oak Yew"]
}

test "a team's group is just the teams that chains of games link it to" (games: RandomGames) {
  results = results_of(games)
  groups = split(results)
  for team in model.teams(results) {
    expect groups.filter(group => group.teams.has(team)).map(group => group.teams.sorted())
      == [model.linked_to(results, team)]
  }

  kept = groups.flat_map(group => group.games.map(game => game.entered))
  expect kept.sorted() == results.sorted()
}
