import server/scenarios
import ./outputs { expect_report }
import ./samples { TypedGames, csv_of, game, results_of, shown_name }
import ./scores { parse }

test "a team's spellings become its commonest one" {
  sheet = parse("CAFÉ,1,ash,0\nCafé,2,Ash,0\nCafé,3,Cafe,0\nCafe\u{301}\u{200b},4,Oak,0")
  expect unify(sheet.results) == [
    game("Café", 1, "Ash", 0),
    game("Café", 2, "Ash", 0),
    game("Café", 3, "Cafe", 0),
    game("Café", 4, "Oak", 0),
  ]
}

test "however the teams are spelled, each game is read as it was meant" (games: TypedGames) {
  expected = results_of(games.map(typed => typed.meant)).map(meant => Result {
    ..meant,
    home: shown_name(games, meant.home),
    away: shown_name(games, meant.away),
  })

  expect unify(parse(csv_of(games)).results) == expected
}

test "fixtures only decide the spelling of a team with no games" with scenarios {
  lines =
    "St Mary's,2,Oak,1; ST MARY’S,,fir,; Fir,,ST MARY’S,; oak,,ST MARY’S,; " + "Yew,,Elm,,neutral"
  expect_report("", lines, """
    2 teams, 1 game.
    Home advantage: this schedule can't reveal one, so none is counted.

    Rank  Team       Games  Rating  = Results  + Opposition
       1  St Mary's      1   +0.50      +1.00         -0.50
       2  Oak            1   -0.50      -1.00         +0.50

    Removing any one of these games would change the leader:
      St Mary's 2, Oak 1  St Mary's and Oak would have no games

    There's no unplayed match to suggest, since every two teams have met.

    No games yet, so not rated: Elm, Fir and Yew

    Still to play: 4 fixtures
      Fir v St Mary's      no prediction
      Oak v St Mary's      St Mary's by 1.00
      St Mary's v Fir      no prediction
      Yew v Elm (neutral)  no prediction
    Once these are played, the league will be in 2 groups.

    Best fixture to play next: Fir v St Mary's
      It lets 2 more pairs of teams be compared.

    """)
}

test "repeats are counted under any spelling, in games and in fixtures" with scenarios {
  lines = "Ash,1,Elm,0; ASH,1,Elm,0; Ash,0,Elm,1; elm,,Ash,; Elm,,ASH,"
  expect_report("", lines, """
    2 teams, 3 games.
    Home advantage: this schedule can't reveal one, so none is counted.

    Rank  Team  Games  Rating  = Results  + Opposition
       1  Ash       3   +0.17      +0.33         -0.17
       2  Elm       3   -0.17      -0.33         +0.17

    Removing any one of these games would change the leader:
      Ash 1, Elm 0 (any one of 2)  Ash and Elm would share the lead

    There's no unplayed match to suggest, since every two teams have met.

    Still to play: 2 fixtures
      Elm v Ash (2 times)  Ash by 0.33
    Once these are played, the league will be in 1 group.

    Best fixture to play next: Elm v Ash
      No fixture's teams are more weakly linked.

    """)
}
