// A bye's line is checked as any other is, and then skipped.
import server/scenarios
import ../outputs { expect_mistake, expect_report, report_of }
import ../samples { FewPlaces, TypedGame, TypedGames, csv_of, game }
import ../scores { Fixture, Sheet, parse }
import ./helpers { reading_of, refused }

table ByeSide | home: Bool | away: Bool {
  at_home     | true       | false
  visiting    | false      | true
  both        | true       | true
}

// A line of the sheet, with Bye in place of one or both of its teams.
data Bye { line: TypedGame, side: ByeSide, has_scores: Bool, position: u8 }

fn Bye.typed(self) -> Text {
  var cells = @line.cells(@has_scores)
  if @side.home { cells[0] = "Bye" }
  if @side.away { cells[2] = "BYE" }
  cells.grow_to(5, "")
  cells.join(",")
}

test "a bye is skipped, on either side and under any spelling" {
  bye = each("Bye", " BYE ", "\"bye\"", "B\u{ad}ye")
  expect parse("Ash,,{bye},\n{bye},,Elm,,neutral\n{bye},,Bye,") == Sheet {}
}

test "a bye with both scores is skipped too" {
  bye = each("Bye", " BYE ", "\"bye\"", "B\u{ad}ye")
  expect parse("Ash,3,{bye},0\n{bye},0,Elm,3,neutral\n{bye},0,Bye,0\nBye,0,Bye,0") == Sheet {}
}

test "a longer name isn't a bye" {
  expect parse("Ash,3,Bye FC,0\nAsh,,Bye FC,") == Sheet {
    results: [game("Ash", 3, "Bye FC", 0)],
    fixtures: [Fixture { home: "Ash", away: "Bye FC", is_neutral: false }],
  }
}

test "any other mistake on a bye's line is still refused" {
  home = each("Ash", "Bye")
  expect reading_of("{home},3,Bye,") == refused(1, :one_blank_score)
  expect reading_of("Bye,,{home},0") == refused(1, :one_blank_score)
  expect reading_of("{home},w/o,Bye,0") == refused(1, :bad_score)
  expect reading_of("{home},3,Bye,-1") == refused(1, :bad_score)
  expect reading_of("{home},9223372036854775808,Bye,0") == refused(1, :huge_score)
  expect reading_of("{home},3,Bye,0,away") == refused(1, :bad_venue)
  expect reading_of("{home},3,Bye,0,neutral,x") == refused(1, :wrong_cell_count)
  expect reading_of(",3,Bye,0") == refused(1, :blank_name)
  expect reading_of("Bye,0,{home}\u{1b},3") == refused(1, :unsafe_name)
}

test "a bye's scores are checked, and then its venue" with scenarios {
  expect_mistake(
    "Ash,3,Elm,0; Bye,x,Bye,0,away",
    "line 2: a score must be a whole number, 0 or more",
  )
  expect_mistake(
    "Ash,3,Elm,0; ; Ash,,Bye,,away",
    `line 3: the fifth cell must be "neutral" or blank`,
  )
}

test "byes that are scored as walkovers are skipped" with scenarios {
  lines = "Ash,3,Bye,0; Ash,1,Elm,2; BYE,0,Oak,3; Bye,0,Bye,0; Bye,,bye,; Elm,2,Ash,2"
  expect_report("", lines, """
    2 teams, 2 games.
    Home advantage: -0.50 a game, which is taken out of the results.

    Rank  Team  Games  Rating  = Results  + Opposition
       1  Elm       2   +0.25      +0.50         -0.25
       2  Ash       2   -0.25      -0.50         +0.25

    Removing any one of these games would change the leader:
      Ash 1, Elm 2  Ash and Elm would share the lead

    There's no unplayed match to suggest, since every two teams have met.

    """)
}

test "byes leave no trace, even in a spelling" {
  lines = each("", "Ash,1,Elm,0", "Ash,1,Elm,0; Oak,,Ash,")
  expect report_of("{lines}; OAK,,Bye,; Bye,,OAK,; Yew,,bye,") == report_of(lines)
}

test "byes never change the report" (
  games: TypedGames,
  to_play: TypedGames,
  byes: List<Bye>,
  top: FewPlaces?,
) {
  csv = csv_of(games, to_play)
  var lines = csv.lines().map(line => copy line)
  for bye in byes {
    lines.insert(Int(bye.position) % (lines.size + 1), bye.typed())
  }

  expect report_of(lines.join("\n"), :exact, top) == report_of(csv, :exact, top)
}
