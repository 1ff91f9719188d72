import ./samples { analysis_in }

fn picked(games: Str, places: Places) -> Text {
  solved = analysis_in(games).solved
  teams = solved.league[0].teams
  match select(solved, places) {
    :everyone => "everyone"
    :undecided => "undecided"
    :best(cut) => {
      named = cut.named.map(row => teams[row.team]).join(" ")
      tie = cut.tie else return named
      "{named}, with {tie.tied.map(row => teams[row.team]).join(" ")} tied for {tie.places}"
    }
  }
}

test "a tie is only reported if it leaves more teams than places" {
  games = "Yew,3,Ash,0; Oak,1,Ash,0; elm,1,Ash,0; Fir,1,Ash,0"
  expect picked(games, 1) == "Yew"
  expect picked(games, 2) == "Yew elm Fir Oak, with elm Fir Oak tied for 1"
  expect picked(games, 3) == "Yew elm Fir Oak, with elm Fir Oak tied for 2"
  expect picked(games, 4) == "Yew elm Fir Oak"
  expect picked(games, each(5, 6, Int.max_value())) == "Yew elm Fir Oak Ash"
}

test "a tie higher up isn't part of the tie for the last place" {
  expect picked("A,2,E,0; B,2,E,0; C,1,E,0; D,1,E,0", 3) == "A B C D, with C D tied for 1"
}

test "a difference that a float would lose still decides a place" {
  expect picked("A,9223372036854775806,C,0; B,9223372036854775807,C,0", 1) == "B"
}

test "with several groups, nobody is picked unless there's a place for everyone" {
  games = "Ash,9,Elm,0; Fir,1,Oak,0; Oak,2,Yew,2"
  expect picked(games, each(1..5)) == "undecided"
  expect picked(games, each(5, 6)) == "everyone"
}

test "equal figures in different groups aren't a tie" {
  expect picked("Ash,0,Elm,0; Fir,0,Oak,0", each(1..4)) == "undecided"
}
