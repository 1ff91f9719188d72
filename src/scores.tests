// Games and fixtures are tested here. Each other rule for reading a sheet has a file in reading/.
import ./reading/helpers { reading_of, refused }
import ./samples { game }

test "reads a game from each row, and keeps repeats" {
  expect parse("Ash,3,Elm,1\nAsh,3,Elm,1,\nElm,0,Oak,0,Neutral").results == [
    game("Ash", 3, "Elm", 1),
    game("Ash", 3, "Elm", 1),
    Result { ..game("Elm", 0, "Oak", 0), is_neutral: true },
  ]
}

test "reads what a spreadsheet or a person writes" {
  text = "\u{feff}Home,Home score,Away,Away score,Venue\r\n,,,,\r\n\r\n Schalke  04 , 2, \"Elm, Old\" ,1\r\n"
  expect parse(text).results == [game("Schalke 04", 2, "Elm, Old", 1)]
  expect parse("Home,1,Away,2").results == [game("Home", 1, "Away", 2)]
  expect parse("").results.is_empty()
}

test "a line break or a tab in a name is a space" {
  expect parse("\"Old{each("\n", "\t")}Elm\",1,Ash,0").results == [game("Old Elm", 1, "Ash", 0)]
}

test "a line with both scores blank is a fixture, and repeats are kept" {
  fixture = Fixture { home: "Ash", away: "Elm", is_neutral: false }
  expect parse("Ash,,Elm,\nOak,0,Elm,0\nAsh, ,Elm,\"\",\nAsh,\u{a0},Elm,,Neutral") == Sheet {
    results: [game("Oak", 0, "Elm", 0)],
    fixtures: [fixture, fixture, Fixture { ..fixture, is_neutral: true }],
  }
}

test "one blank score is a mistake" {
  line = each("Oak,2,Ash,", "Ash,,Elm,0", "Oak,x,Ash, ,neutral", "Oak,3,Bye,")
  expect reading_of("Ash,1,Elm,0\nElm,,Oak,\n{line}\n")
    == :refused(3, "give both scores, or leave both blank")
}

test "a fixture is checked as a game is" {
  expect reading_of("Ash,1,Elm,0\nElm,,Oak,\nOak,,OAK,\n") == refused(3, :plays_itself)

  away = each("Elm", "Bye")
  expect reading_of("Ash,,{away}{each("", ",,neutral,")}") == refused(1, :wrong_cell_count)
  expect reading_of(",,{away},") == refused(1, :blank_name)
  expect reading_of("Ash\u{1b},,{away},") == refused(1, :unsafe_name)
  expect reading_of("Ash,,{away},,away") == refused(1, :bad_venue)
}
