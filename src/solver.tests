import ./analysis { Analysis }
import ./model { Ratio, Solved, big_ratio, ratio }
import ./samples { RandomGames, results_in, results_of }
import ./scores { Result }

fn solve(results: [Result]) -> Solved {
  solved = Analysis.of(results).solved
  by_name(solved.league, solved.ratings)
}

fn by_name(league: [Group], found: Ratings) -> Solved {
  var ratings = Map<Text, Ratio>()
  for at, group in league {
    for team, name in group.teams {
      ratings[name] = big_ratio(found.by_group[at][team], found.denominator)
    }
  }

  Solved {
    ratings,
    home_advantage: found.home_advantage.map(top => big_ratio(top, found.denominator)),
  }
}

fn advantage_in(text: Str) -> Ratio? { solve(results_in(text)).home_advantage }

test "one game splits its margin between the two teams" {
  expect solve(results_in("A,3,B,0")) == Solved {
    ratings: Map.of_pairs([("A", ratio(3, 2)), ("B", ratio(-3, 2))]),
    home_advantage: none,
  }
}

test "a return match tells strength from home advantage" {
  expect solve(results_in("A,5,B,0; B,0,A,1")) == Solved {
    ratings: Map.of_pairs([("A", ratio(3, 2)), ("B", ratio(-3, 2))]),
    home_advantage: ratio(2, 1),
  }
}

test "a home advantage needs a loop of games whose venues don't cancel out" {
  expect advantage_in("A,1,B,0; A,3,B,0") is none
  expect advantage_in("A,1,C,0; A,2,D,0; B,3,C,0; B,9,D,0") is none
  expect advantage_in("A,1,B,0,neutral; B,3,A,0,neutral") is none
  expect advantage_in("A,1,B,0; B,1,C,0; C,1,A,0") == ratio(1, 1)
  expect advantage_in("A,0,B,1; A,2,B,0,neutral") == ratio(-3, 1)
  expect advantage_in("A,1,B,0; B,0,A,1") == ratio(0, 1)
}

test "a home advantage that one group reveals applies to the others" {
  expect solve(results_in("A,2,B,0; B,2,A,0; C,1,D,0")).ratings.get("D") == ratio(1, 2)
}

test "agrees with the textbook's equations" (games: RandomGames) {
  results = results_of(games)
  expect solve(results) == model.solve(results)
}

test "taking a game out gives the exact ratings that solving without it does" (games: RandomGames) {
  set_time_limit(120s)
  results = results_of(games)
  analysis = Analysis.of(results)
  league = analysis.solved.league
  for at, group in league {
    for game in group.games {
      var rest = copy results
      rest.remove(results.find(game.entered) else panic("it was entered"))
      home_side = model.linked_to(rest, game.entered.home)
      pull = pull_of(game, analysis.inverses[at], group.teams.size)
      shortcut = analysis.solutions[at].without(game, pull)
      expect (shortcut is not none) == home_side.has(game.entered.away)

      if shortcut is some(reduced) {
        var updated = copy analysis.solutions
        updated[at] = reduced
        expect by_name(league, combine(updated)) == model.solve(rest)
      } else {
        for team, name in group.teams {
          expect (pull[team] == pull[game.home]) == home_side.has(name)
        }
      }
    }
  }
}
