import server/scenarios
import ./outputs { expect_report, report_of, sections_of }
import ./report { Precision }
import ./samples { FewPlaces, TypedGames, analysis_in, csv_of, sheet_in }

fn picked(games: Str, places: Places) -> Text {
  solved = analysis_in(games).solved
  teams = solved.league[0].teams
  match select(solved, places) {
    :everyone => "everyone"
    :undecided => "undecided"
    :best(cut) => {
      named = cut.named.map(row => teams[row.team]).join(" ")
      tie = cut.tie else return named
      "{named}, with {tie.tied.map(row => teams[row.team]).join(" ")} tied for {tie.places}"
    }
  }
}

fn playoff_section(games: Str, places: Places) -> Text? {
  sections_of(report_of(games, top: places))
    .first_where(section => section.starts_with("Playoff places"))
}

// The cut, and ties for the last place

test "a tie is only reported if it leaves more teams than places" {
  games = "Yew,3,Ash,0; Oak,1,Ash,0; elm,1,Ash,0; Fir,1,Ash,0"
  expect picked(games, 1) == "Yew"
  expect picked(games, 2) == "Yew elm Fir Oak, with elm Fir Oak tied for 1"
  expect picked(games, 3) == "Yew elm Fir Oak, with elm Fir Oak tied for 2"
  expect picked(games, 4) == "Yew elm Fir Oak"
  expect picked(games, each(5, 6, Int.max_value())) == "Yew elm Fir Oak Ash"
}

test "a tie higher up isn't part of the tie for the last place" {
  expect picked("A,2,E,0; B,2,E,0; C,1,E,0; D,1,E,0", 3) == "A B C D, with C D tied for 1"
}

test "three teams tie for two playoff places" with scenarios {
  lines = "Yew,2,Oak,0,neutral; Fir,1,Oak,1,neutral; Fir,0,Elm,0,neutral; Elm,3,Ash,0,neutral"
  expect_report("--exact --top 3", lines, """
    5 teams, 4 games.
    Home advantage: this schedule can't reveal one, so none is counted.

    Rank  Team  Games  Rating  = Results  + Opposition
       1  Yew       1   +11/5         +2          +1/5
      =2  Elm       2    +1/5       +3/2        -13/10
      =2  Fir       2    +1/5          0          +1/5
      =2  Oak       2    +1/5         -1          +6/5
       5  Ash       1   -14/5         -3          +1/5

    Playoff places: Yew, Elm, Fir and Oak
      Elm, Fir and Oak are tied for 2 places.

    Removing any one of these games would change the leader:
      Fir 0, Elm 0 (neutral)  the group would split in two, led by Yew and by Elm
      Fir 1, Oak 1 (neutral)  the group would split in two, led by Elm and Fir and by Yew
      Yew 2, Oak 0 (neutral)  Yew would have no games, and Elm, Fir and Oak would share the lead

    Best match to add: Ash v Yew
      Of the teams that haven't met, no two are more weakly linked.

    """)
}

test "two teams tie for one playoff place" with scenarios {
  lines = "Oak,2,Ash,0; Elm,2,Ash,0"
  expect_report("--top 1", lines, """
    3 teams, 2 games.
    Home advantage: this schedule can't reveal one, so none is counted.

    Rank  Team  Games  Rating  = Results  + Opposition
      =1  Elm       1   +0.67      +2.00         -1.33
      =1  Oak       1   +0.67      +2.00         -1.33
       3  Ash       2   -1.33      -2.00         +0.67

    Playoff places: Elm and Oak
      Elm and Oak are tied for 1 place.

    Removing any one of these games would change the leader:
      Elm 2, Ash 0  Elm would have no games, and Oak would lead
      Oak 2, Ash 0  Oak would have no games, and Elm would lead

    Best match to add: Elm v Oak
      Of the teams that haven't met, no two are more weakly linked.

    """)
}

test "a tie that fits the playoff places isn't mentioned" with scenarios {
  lines = "Oak,2,Ash,0; Elm,2,Ash,0; Ash,1,Fir,0; Fir,,Oak,"
  expect_report("--top 2", lines, """
    4 teams, 3 games.
    Home advantage: this schedule can't reveal one, so none is counted.

    Rank  Team  Games  Rating  = Results  + Opposition
      =1  Elm       1   +1.25      +2.00         -0.75
      =1  Oak       1   +1.25      +2.00         -0.75
       3  Ash       3   -0.75      -1.00         +0.25
       4  Fir       1   -1.75      -1.00         -0.75

    Playoff places: Elm and Oak

    Removing any one of these games would change the leader:
      Elm 2, Ash 0  Elm would have no games, and Oak would lead
      Oak 2, Ash 0  Oak would have no games, and Elm would lead

    Best match to add: Elm v Fir
      Of the teams that haven't met, no two are more weakly linked.

    Still to play: 1 fixture
      Fir v Oak  Oak by 3.00
    Once these are played, the league will be in 1 group.

    Best fixture to play next: Fir v Oak
      No fixture's teams are more weakly linked.

    """)
}

test "a difference that a float would lose still decides a place" {
  expect picked("A,9223372036854775806,C,0; B,9223372036854775807,C,0", 1) == "B"
}

test "a gap that's too small to show decides a playoff place" with scenarios {
  lines =
    "Elm,2,Ash,1; Fir,4,Elm,3; Ash,1,Elm,4; Elm,1,Oak,0; Oak,3,Fir,3; Ash,0,Fir,4; Elm,0,Ash,2"
  expect_report("--top 2", lines, """
    4 teams, 7 games.
    Home advantage: -0.71 a game, which is taken out of the results.

    Rank  Team  Games  Rating  = Results  + Opposition
       1  Fir       3   +1.07      +1.43         -0.36
       2  Oak       2   +0.06      -0.50         +0.56
       3  Elm       5   +0.06      +0.54         -0.49
       4  Ash       4   -1.19      -1.50         +0.31
    Some of these ratings differ by too little to show. Use --exact to see them.

    Playoff places: Fir and Oak

    Removing any one of these games would change the leader:
      Elm 1, Oak 0  Oak would lead
      Fir 4, Elm 3  Elm would lead

    Best match to add: Ash v Oak
      Of the teams that haven't met, no two are more weakly linked.

    """)
}

// Separate groups

test "with several groups, nobody is picked unless there's a place for everyone" {
  games = "Ash,9,Elm,0; Fir,1,Oak,0; Oak,2,Yew,2"
  expect picked(games, each(1..5)) == "undecided"
  expect picked(games, each(5, 6)) == "everyone"
}

test "equal figures in different groups aren't a tie" {
  expect picked("Ash,0,Elm,0; Fir,0,Oak,0", each(1..4)) == "undecided"
}

test "teams in different groups are never ranked against each other for the playoffs" {
  games = "Ash,9,Elm,0; Yew,1,Oak,0; Oak,2,Fir,2; Ash,,Yew,; Ash,,Hazel,"
  expect playoff_section(games, each(1..5))
    == "Playoff places can't be decided yet, since teams in different groups can't be compared."
  expect playoff_section(games, each(5, 6)) == """
    Playoff places: every rated team, listed by group
      Group 1: Yew, Fir and Oak
      Group 2: Ash and Elm
    """
}

test "with too few places for separate groups, nobody is named" with scenarios {
  lines = "Ash,9,Elm,0; Yew,1,Oak,0; Oak,2,Fir,2; Ash,,Yew,"
  expect_report("--top 4", lines, """
    5 teams, 3 games, in 2 groups.
    No chain of games links the groups, so teams in different groups can't be compared.
    Home advantage: this schedule can't reveal one, so none is counted.

    Group 1: 3 teams, 2 games
    Rank  Team  Games  Rating  = Results  + Opposition
       1  Yew       1   +0.67      +1.00         -0.33
      =2  Fir       1   -0.33       0.00         -0.33
      =2  Oak       2   -0.33      -0.50         +0.17

    Group 2: 2 teams, 1 game
    Rank  Team  Games  Rating  = Results  + Opposition
       1  Ash       1   +4.50      +9.00         -4.50
       2  Elm       1   -4.50      -9.00         +4.50

    Playoff places can't be decided yet, since teams in different groups can't be compared.

    Removing any one of these games would change a group's leader:
      Yew 1, Oak 0  in group 1, Yew would have no games, and Fir and Oak would share the lead
      Ash 9, Elm 0  in group 2, Ash and Elm would have no games

    Best match to add: Oak v Ash
      It joins groups 1 and 2, so 6 more pairs of teams could be compared.

    Still to play: 1 fixture
      Ash v Yew  no prediction
    Once these are played, the league will be in 1 group.

    Best fixture to play next: Ash v Yew
      It lets 6 more pairs of teams be compared.

    """)
}

test "with a place for everyone, separate groups are listed apart" with scenarios {
  lines = "Ash,1,Bay,0; Cedar,1,Elm,0; Cedar,1,Elm,0; Fir,1,Oak,0; Oak,1,Yew,0; Cedar,,Oak,,neutral"
  expect_report("--exact --top 7", lines, """
    7 teams, 5 games, in 3 groups.
    No chain of games links the groups, so teams in different groups can't be compared.
    Home advantage: this schedule can't reveal one, so none is counted.

    Group 1: 3 teams, 2 games
    Rank  Team  Games  Rating  = Results  + Opposition
       1  Fir       1      +1         +1             0
       2  Oak       2       0          0             0
       3  Yew       1      -1         -1             0

    Group 2: 2 teams, 1 game
    Rank  Team  Games  Rating  = Results  + Opposition
       1  Ash       1    +1/2         +1          -1/2
       2  Bay       1    -1/2         -1          +1/2

    Group 3: 2 teams, 2 games
    Rank  Team   Games  Rating  = Results  + Opposition
       1  Cedar      2    +1/2         +1          -1/2
       2  Elm        2    -1/2         -1          +1/2

    Playoff places: every rated team, listed by group
      Group 1: Fir, Oak and Yew
      Group 2: Ash and Bay
      Group 3: Cedar and Elm

    Removing any one of these games would change a group's leader:
      Fir 1, Oak 0  in group 1, Fir would have no games, and Oak would lead
      Ash 1, Bay 0  in group 2, Ash and Bay would have no games

    Best match to add: Oak v Cedar
      It joins groups 1 and 3, so 6 more pairs of teams could be compared.
      It's already a fixture.

    Still to play: 1 fixture
      Cedar v Oak (neutral)  no prediction
    Once these are played, the league will be in 2 groups.

    Best fixture to play next: Cedar v Oak (neutral)
      It lets 6 more pairs of teams be compared.

    """)
}

// Teams with no games

test "with places to spare, a team with no games still isn't named" with scenarios {
  lines = "Oak,3,Elm,0; Elm,1,Ash,2; Ash,,Yew,"
  expect_report("--top 8", lines, """
    3 teams, 2 games.
    Home advantage: this schedule can't reveal one, so none is counted.

    Rank  Team  Games  Rating  = Results  + Opposition
       1  Oak       1   +1.67      +3.00         -1.33
       2  Ash       1   -0.33      +1.00         -1.33
       3  Elm       2   -1.33      -2.00         +0.67

    Playoff places: Oak, Ash and Elm

    Removing any one of these games would change the leader:
      Oak 3, Elm 0  Oak would have no games, and Ash would lead

    Best match to add: Ash v Oak
      Of the teams that haven't met, no two are more weakly linked.

    No games yet, so not rated: Yew

    Still to play: 1 fixture
      Ash v Yew  no prediction
    Once these are played, the league will be in 1 group.

    Best fixture to play next: Ash v Yew
      It lets 3 more pairs of teams be compared.

    """)
}

test "with no games, there are no playoff places" {
  expect playoff_section(each("", "Ash,,Elm,"), 2) is none
}

test "a walkover alone leaves no playoff places" with scenarios {
  lines = "Ash,3,Bye,0"
  expect_report("--top 4", lines, """
    No games have been played, so there's nothing to rate.

    """)
}

// The rest of the report

test "the playoff places only add their section" (
  games: TypedGames,
  to_play: TypedGames,
  places: FewPlaces,
) {
  csv = csv_of(games, to_play)
  precision = each(Precision.all)
  sections = sections_of(report_of(csv, precision, places))
  others = sections.filter(section => not section.starts_with("Playoff places"))
  expect others.join("\n\n") == report_of(csv, precision)
  expect sections.size - others.size == if sheet_in(csv).results.is_empty() { 0 } else { 1 }
}
