import server/scenarios
import ./outputs { expect_report, report_of }
import ./samples { TypedGames, csv_of }

// The list of fixtures

test "a season's sheet, with a bye and a repeat" with scenarios {
  lines = "home, home score, away, away score, venue; Ash, 3, Elm, 0; Elm, 1, Ash, 2; "
    + "Oak, , Ash, ; Elm, 2, Oak, 0; Oak, , Elm, ,; Ash, , Oak, , neutral; Ash, , Oak,; "
    + "Elm, , BYE,; Oak, , Elm,"
  expect_report("", lines, """
    3 teams, 3 games.
    Home advantage: +1.00 a game, which is taken out of the results.

    Rank  Team  Games  Rating  = Results  + Opposition
       1  Ash       2   +1.67      +2.00         -0.33
       2  Elm       3   -0.33      -1.00         +0.67
       3  Oak       1   -1.33      -1.00         -0.33

    No single game's removal would change the leader.

    Best match to add: Ash v Oak
      Of the teams that haven't met, no two are more weakly linked.
      It's already a fixture.

    Still to play: 5 fixtures
      Ash v Oak            Ash by 4.00
      Ash v Oak (neutral)  Ash by 3.00
      Oak v Ash            Ash by 2.00
      Oak v Elm (2 times)  level
    Once these are played, the league will be in 1 group.

    Best fixture to play next: Ash v Oak
      No fixture's teams are more weakly linked.

    """)
}

test "a season that hasn't begun" with scenarios {
  lines = "Oak,,Elm,; Ash,,Oak,; bye,,Yew,"
  expect_report("", lines, """
    No games have been played, so there's nothing to rate.

    No games yet, so not rated: Ash, Elm and Oak

    Still to play: 2 fixtures
      Ash v Oak  no prediction
      Oak v Elm  no prediction
    Once these are played, the league will be in 1 group.

    Best fixture to play next: Ash v Oak
      It lets 1 more pair of teams be compared.

    """)
}

test "repeats are counted under any spelling, with commas" {
  expect report_of("O'Neil,,Oak,; O’NEIL,,oak,; ".repeat(500))
    .contains("Still to play: 1,000 fixtures\n  O'Neil v Oak (1,000 times)  no prediction\n")
}

test "the best match is already a fixture either way round, at any venue" {
  fixture = each("A,,C,", "c,,a,", "C,,A,,neutral")
  games = each("A,1,B,0; B,1,C,0", "A,1,B,0; C,1,D,0")
  expect report_of("{games}; {fixture}").contains(".\n  It's already a fixture.\n\nStill to play")
  expect not report_of("{games}; A,,B,; B,,C,; A,,E,").contains("already")
}

test "the groups to come include unrated teams, and groups with no fixture" {
  pairs = List.filled_by(999, number => "H{number},,V{number},").join("; ")
  expect report_of("A,1,B,0; {pairs}").contains("the league will be in 1,000 groups.\n")
  expect report_of("A,1,B,0; C,1,D,0; A,,E,; E,,C,; B,,D,").contains("will be in 1 group.\n")
}

test "fixtures only add to the end of the report" (games: TypedGames, to_play: TypedGames) {
  whole = report_of(csv_of(games, to_play, are_fixtures_first: true), :exact)
  expect whole.starts_with(report_of(csv_of(games), :exact))
}

// Predictions

test "fixtures between groups and unrated teams have no prediction" with scenarios {
  lines = "Ash,2,Elm,0; Elm,1,Oak,0; Fir,1,Yew,1; Ash,,Fir,; Yew,,Elm,; Oak,,Ash,; Cedar,,Elm,; "
    + "Hazel,,birch,"
  expect_report("--exact", lines, """
    5 teams, 3 games, in 2 groups.
    No chain of games links the groups, so teams in different groups can't be compared.
    Home advantage: this schedule can't reveal one, so none is counted.

    Group 1: 3 teams, 2 games
    Rank  Team  Games  Rating  = Results  + Opposition
       1  Ash       1    +5/3         +2          -1/3
       2  Elm       2    -1/3       -1/2          +1/6
       3  Oak       1    -4/3         -1          -1/3

    Group 2: 2 teams, 1 game
    Rank  Team  Games  Rating  = Results  + Opposition
      =1  Fir       1       0          0             0
      =1  Yew       1       0          0             0

    Removing any one of these games would change a group's leader:
      Ash 2, Elm 0  in group 1, Ash would have no games, and Elm would lead
      Fir 1, Yew 1  in group 2, Fir and Yew would have no games

    Best match to add: Elm v Fir
      It joins groups 1 and 2, so 6 more pairs of teams could be compared.

    No games yet, so not rated: birch, Cedar and Hazel

    Still to play: 5 fixtures
      Ash v Fir      no prediction
      Cedar v Elm    no prediction
      Hazel v birch  no prediction
      Oak v Ash      Ash by 3
      Yew v Elm      no prediction
    Once these are played, the league will be in 2 groups.

    Best fixture to play next: Yew v Elm
      It lets 6 more pairs of teams be compared.

    """)
}

test "a schedule with no home advantage, in which every two teams have met" with scenarios {
  lines = "Ash,1,Elm,0,neutral; Ash,2,Elm,0,neutral; Elm,1,Oak,1,neutral; Oak,1,Ash,0,neutral; "
    + "Ash,,Elm,; Oak,,Ash,; Elm,,Oak,,neutral"
  expect_report("--exact", lines, """
    3 teams, 4 games.
    Home advantage: this schedule can't reveal one, so none is counted.

    Rank  Team  Games  Rating  = Results  + Opposition
      =1  Ash       3    +1/3       +2/3          -1/3
      =1  Oak       2    +1/3       +1/2          -1/6
       3  Elm       3    -2/3         -1          +1/3

    Removing any one of these games would change the leader:
      Ash 2, Elm 0 (neutral)  Oak would lead
      Elm 1, Oak 1 (neutral)  Oak would lead
      Oak 1, Ash 0 (neutral)  Ash would lead

    There's no unplayed match to suggest, since every two teams have met.

    Still to play: 3 fixtures
      Ash v Elm            Ash by 1
      Elm v Oak (neutral)  Oak by 1
      Oak v Ash            level
    Once these are played, the league will be in 1 group.

    Best fixture to play next: Elm v Oak (neutral)
      No fixture's teams are more weakly linked.

    """)
}

test "a home advantage that one group reveals counts in another's fixtures" {
  expect report_of("A,2,B,0; B,2,A,0; C,1,D,0; D,,C,").contains("  D v C  D by 3.00\n")
}

test "only the final margin is rounded" {
  // The table shows +0.17 and -0.17.
  expect report_of("A,1,B,0; A,0,B,0; A,0,B,0; B,,A,").contains("  B v A  A by 0.33\n")
}

test "a margin that rounds to zero still names who's favored" {
  lines = "A,,B,; A,0,B,1; " + "A,0,B,0; ".repeat(199)
  expect report_of(lines).contains("  A v B  B by 0.01\n")
  expect report_of(lines + "A,0,B,0").contains("  A v B  B by less than 0.01\n")
  expect report_of(lines + "A,0,B,0", :exact).contains("  A v B  B by 1/201\n")
}

test "a margin too small to show" with scenarios {
  lines = "Elm,0,Fir,2; Elm,2,Oak,1; Oak,3,Fir,0; Elm,0,Ash,2; Oak,0,Fir,1; Ash,2,Elm,1; "
    + "Fir,1,Ash,2; Elm,2,Fir,3; Elm,1,Fir,0; Fir,,Oak,"
  expect_report("", lines, """
    4 teams, 9 games.
    Home advantage: +0.16 a game, which is taken out of the results.

    Rank  Team  Games  Rating  = Results  + Opposition
       1  Ash       3   +0.91      +1.39         -0.48
       2  Oak       3   -0.08      +0.28         -0.36
       3  Fir       6   -0.23      -0.06         -0.17
       4  Elm       6   -0.60      -0.77         +0.17

    Removing any one of these games would change the leader:
      Elm 2, Oak 1  Oak would lead

    Best match to add: Ash v Oak
      Of the teams that haven't met, no two are more weakly linked.

    Still to play: 1 fixture
      Fir v Oak  Fir by less than 0.01
    Once these are played, the league will be in 1 group.

    Best fixture to play next: Fir v Oak
      No fixture's teams are more weakly linked.

    """)
}

test "a margin may be larger than any score" {
  most = Int.max_value()
  expect report_of("A,{most},B,0; B,{most},C,0; C,,A,").contains("A by 18446744073709551614.00\n")
}
