import random
import ./samples { Draws, results_in, results_of }

test "one group, with a home advantage" {
  expect text(results_in("Ash,5,Elm,0; Elm,0,Ash,1; Oak,1,Elm,1,neutral"), :exact) == """
    3 teams, 3 games.
    Home advantage: +2 a game, which is taken out of the results.

    Rank  Team  Games  Rating  = Results  + Opposition
       1  Ash       2      +2         +3            -1
      =2  Elm       3      -1         -2            +1
      =2  Oak       1      -1          0            -1

    """
}

test "separate groups get separate tables" {
  expect text(results_in("Ash,9,Elm,0; Fir,1,Oak,0; Oak,2,Yew,2"), :rounded) == """
    5 teams, 3 games, in 2 groups.
    No chain of games links the groups, so teams in different groups can't be compared.
    Home advantage: this schedule can't reveal one, so none is counted.

    Group 1: 3 teams, 2 games
    Rank  Team  Games  Rating  = Results  + Opposition
       1  Fir       1   +0.67      +1.00         -0.33
      =2  Oak       2   -0.33      -0.50         +0.17
      =2  Yew       1   -0.33       0.00         -0.33

    Group 2: 2 teams, 1 game
    Rank  Team  Games  Rating  = Results  + Opposition
       1  Ash       1   +4.50      +9.00         -4.50
       2  Elm       1   -4.50      -9.00         +4.50

    """
}

test "says when rounding hides what decided a rank" {
  results = results_in("Ash,0,Elm,0;".repeat(200) + "Ash,0,Elm,1")
  expect text(results, :rounded).contains("1  Elm     201    0.00")
  expect text(results, :rounded).contains("Use --exact")
  expect not text(results, :exact).contains("Use --exact")
}

expect text([], :rounded) == "No games have been played, so there's nothing to rate.\n"

test "shuffling the results changes nothing" (draws: Draws, seed: u32) {
  results = results_of(draws)
  var shuffled = copy results, generator = random.new(seed)
  generator.shuffle(edit shuffled)
  expect text(shuffled, :exact) == text(results, :exact)
}
