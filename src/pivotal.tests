import ./model
import ./samples { RandomGames, results_in, results_of }

// Deletes each game in turn, and has the model solve what's left from the start.
fn expect_matches_model(results: [Result]) {
  analysis = Analysis.of(results)
  found = find(analysis)
  before = model.leaders(results)
  expect found.all(game => results.has(game.entered))
  for i, entered in results {
    rest = results[..i] + results[i + 1..]
    after = model.leaders(rest)
    listed = found.filter(game => game.entered == entered)
    expect listed.size == if after == before { 0 } else { 1 }
    game = listed.first() else continue
    expect game.copies == results.count(other => other == entered)

    var told = copy before
    for change in game.changes {
      teams = analysis.solved.league[change.group].teams
      expect before.filter(team => teams.has(team)) != after.filter(team => teams.has(team))
      expect change.dropped.sorted()
        == teams.filter(team => not model.teams(rest).has(team)).sorted()
      told.retain(team => not teams.has(team))
      for leaders in change.leaders {
        expect leaders == model.linked_to(rest, leaders[0]).filter(team => after.has(team))
        told.extend(leaders)
      }
    }

    expect told.sorted() == after
  }
}

fn changes_in(text: Str) -> List<Text> {
  results = results_in(text)
  expect_matches_model(results)
  find(Analysis.of(results)).flat_map(game => {
    game.changes.map(change => {
      "{game.entered.home}{game.entered.away}: {change.leaders.map(names => names.join("=")).join("/")}"
    })
  })
}

test "a trailing team's only game doesn't matter, and the leader's does" {
  expect changes_in("A,2,B,0; B,1,C,0") == ["AB: B"]
}

test "a split isn't listed if its two parts' leaders already share the lead" {
  expect changes_in("A,1,B,0; A,0,C,0; C,1,D,0") == []
}

test "a removal can leave the home advantage unknown" {
  expect changes_in("A,5,B,0; B,3,A,0") == ["AB: B"]
}

test "a game can change another group's leader, through the home advantage" {
  expect changes_in("A,9,B,0; A,9,B,0; B,0,A,3; C,1,D,0") == ["BA: C", "CD: "]
}

test "lists just the games whose deletion changes the leaders" (games: RandomGames) {
  set_time_limit(120s)
  expect_matches_model(results_of(games))
}

// Every league of up to three games among three teams, where a margin is 0 or 1.
test "agrees with the model on every small league" {
  set_time_limit(120s)
  var games = List<Result>()
  for pair in ["AB", "BA", "AC", "CA", "BC", "CB"] {
    for score in 0..2 {
      line = "{pair[..1]},{score},{pair[1..]},0"
      games.append(results_in("{line}; {line},neutral"))
    }
  }

  for i, first in games {
    expect_matches_model([first])
    for j in i..games.size {
      expect_matches_model([first, games[j]])
      for third in games[j..] { expect_matches_model([first, games[j], third]) }
    }
  }
}

// Each group has a return match, so either one reveals a home advantage without the other.
test "agrees with the model when two groups both have a say in the home advantage" {
  first = "A,{each(0..4)},B,0; B,0,A,{each(0..4)}"
  second = "C,{each(0..4)},D,1; D,1,C,0; {each("", "C,0,D,0")}"
  expect_matches_model(results_in("{first}; {second}"))
}
