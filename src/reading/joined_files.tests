// Lines may end in any way, and files may be joined, whichever programs saved them.
import server/scenarios
import ../outputs { expect_report }
import ../samples { game, results_of }
import ../scores { parse }
import ./helpers { Export, reading_of, refused }

type Exports = List<Export> where it.size <= 4

test "a row may end in any of the usual ways" {
  expect parse("Ash,3,Elm,1{each("\n", "\r\n", "\r")}Elm,0,Oak,0").results
    == [game("Ash", 3, "Elm", 1), game("Elm", 0, "Oak", 0)]
}

test "each kind of line end counts as one line" {
  expect reading_of("Ash,1,Elm,0\nAsh,1,Elm,0\rAsh,1,Elm,0\r\nx") == refused(4, :wrong_cell_count)
}

test "files that are joined are read as all of their games" (exports: Exports) {
  expect parse(exports.map(export => export.saved()).join("")).results
    == exports.flat_map(export => results_of(export.games))
}

test "joined files are rated, with names that are only near a bye or a heading" with scenarios {
  lines = "\u{feff}\"Elm, Old\",3,(Bye),0\r\n,,,\r\n"
    + "\u{feff}Bye week,1,\"Elm, Old\",1,Neutral\rWeek 1,,12 Sept,\r"
  expect_report("", lines, """
    3 teams, 2 games.
    Home advantage: this schedule can't reveal one, so none is counted.

    Rank  Team      Games  Rating  = Results  + Opposition
      =1  Bye week      1   +1.00       0.00         +1.00
      =1  Elm, Old      2   +1.00      +1.50         -0.50
       3  (Bye)         1   -2.00      -3.00         +1.00

    Removing any one of these games would change the leader:
      Bye week 1, Elm, Old 1 (neutral)  Bye week would have no games, and Elm, Old would lead

    Best match to add: (Bye) v Bye week
      Of the teams that haven't met, no two are more weakly linked.

    No games yet, so not rated: 12 Sept and Week 1

    Still to play: 1 fixture
      Week 1 v 12 Sept  no prediction
    Once these are played, the league will be in 2 groups.

    Best fixture to play next: Week 1 v 12 Sept
      It lets 1 more pair of teams be compared.

    """)
}
