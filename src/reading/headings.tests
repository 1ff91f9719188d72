// A heading is skipped wherever it is, and no other row is taken for one.
import random
import server/scenarios { run_command }
import ../outputs { expect_report, one_game, with_tool }
import ../samples { TypedGames, csv_of, game }
import ../scores { Fixture, Sheet, parse }
import ./helpers { quoted, reading_of, refused, respelled }

// Every heading, as its cells.
fn all_headings() -> List<List<Text>> {
  var headings = List<List<Text>>()
  for home in ["home", "home team"] {
    for home_score in ["home score", ""] {
      for away in ["away", "away team"] {
        for away_score in ["away score", ""] {
          cells: List<Text> = [home, home_score, away, away_score]
          headings.extend([cells, cells + ["venue"], cells + [""]])
        }
      }
    }
  }

  headings
}

test "a heading is skipped wherever it is, but a row with too few cells is refused" {
  expect parse("Ash,3,Elm,1\nhome,home score,away,away score\nElm,0,Oak,0").results
    == [game("Ash", 3, "Elm", 1), game("Elm", 0, "Oak", 0)]
  expect reading_of("Ash,3,Elm,1\nHome") == refused(2, :wrong_cell_count)
}

test "a second export's heading is skipped, and its games are read" {
  expected = [game("Ash", 3, "Elm", 1), game("Elm", 0, "Oak", 0)]
  start = "\u{feff}\"home\",\"home score\",\"away\",\"away score\"\r\n"
  expect parse("{start}\"Ash\",3,\"Elm\",1\r\n{start}\"Elm\",0,\"Oak\",0\r\n").results == expected
  expect parse("Ash,3,Elm,1\nhome,home score,away,away score\rElm,0,Oak,0\r").results == expected
}

test "no heading, in any place or spelling, changes what's read" (
  games: TypedGames,
  to_play: TypedGames,
  seed: u32,
) {
  plain = csv_of(games, to_play)
  var generator = random.new(seed), lines = plain.lines().map(line => "{line}")
  for heading in all_headings() {
    cells = heading.map(words => {
      cell = respelled(words, edit generator)
      if generator.below(2) == 0 { cell } else { quoted(cell) }
    })

    lines.insert(generator.below(lines.size + 1), cells.join(","))
  }

  expect reading_of(lines.join("\n")) == :read(parse(plain))
}

test "a heading with blank score cells isn't a fixture" with scenarios {
  lines = "Home,,Away,; Ash,3,Elm,0; Elm,2,Oak,1; Oak,,Ash,"
  expect_report("", lines, """
    3 teams, 2 games.
    Home advantage: this schedule can't reveal one, so none is counted.

    Rank  Team  Games  Rating  = Results  + Opposition
       1  Ash       1   +2.33      +3.00         -0.67
       2  Elm       2   -0.67      -1.00         +0.33
       3  Oak       1   -1.67      -1.00         -0.67

    Removing any one of these games would change the leader:
      Ash 3, Elm 0  Ash would have no games, and Elm would lead

    Best match to add: Ash v Oak
      Of the teams that haven't met, no two are more weakly linked.
      It's already a fixture.

    Still to play: 1 fixture
      Oak v Ash  Ash by 4.00
    Once these are played, the league will be in 1 group.

    Best fixture to play next: Oak v Ash
      No fixture's teams are more weakly linked.

    """)
}

test "a heading may say \"team\", or have a blank fifth cell" with scenarios {
  lines = "home,home score,away,away score,; Ash,2,Elm,0,; "
    + "Home team, Home score, Away team, Away score; Elm,1,Oak,1,neutral; HOME,,AWAY,,Venue"
  expect_report("--top 1", lines, """
    3 teams, 2 games.
    Home advantage: this schedule can't reveal one, so none is counted.

    Rank  Team  Games  Rating  = Results  + Opposition
       1  Ash       1   +1.33      +2.00         -0.67
      =2  Elm       2   -0.67      -1.00         +0.33
      =2  Oak       1   -0.67       0.00         -0.67

    Playoff places: Ash

    Removing any one of these games would change the leader:
      Ash 2, Elm 0  Ash would have no games, and Elm and Oak would share the lead

    Best match to add: Ash v Oak
      Of the teams that haven't met, no two are more weakly linked.

    """)
}

test "the help's names for the columns are a heading" with scenarios {
  with_tool(() => {
    (_, some(rest)) = run_command("--help").stdout.cut_text("game: ") else panic("no columns")
    (columns, _) = rest.cut('.')
    expect run_command("", input: "{columns}\n{one_game}") == run_command("", input: one_game)
  })
}

test "a row that's one cell away from a heading is read or refused, and never skipped" {
  headings = all_headings()
  words = Set.of(headings.flat_map(cells => cells) + ["neutral", "score", "team", "Ash", "1"])
  for heading in headings {
    var rows = [heading[..3].map(cell => copy cell)] + words.map(word => heading + [word])
    for at in 0..heading.size {
      for word in words {
        var row = copy heading
        row[at] = word
        rows.push(row)
      }
    }

    for row in rows.filter(row => not headings.has(row)) {
      expect reading_of(row.join(",")) != :read(Sheet {})
    }
  }
}

test "any other row that's shaped like a match is read as one" {
  expect parse("Ash,3,(Bye),0\nAsh,3,Bye week,0\nHome total,6,Away total,0\nWeek 1,,12 Sept,")
    == Sheet {
      results: [
        game("Ash", 3, "(Bye)", 0),
        game("Ash", 3, "Bye week", 0),
        game("Home total", 6, "Away total", 0),
      ],
      fixtures: [Fixture { home: "Week 1", away: "12 Sept", is_neutral: false }],
    }
}

test "teams whose names are near a heading, a ditto mark or TBD are still rated" with scenarios {
  lines = "Home,1,Away,2; “Oak”,3,Home,0; TBD United,1,Away,1; Home,,Away,,neutral"
  expect_report("--exact", lines, """
    4 teams, 3 games.
    Home advantage: this schedule can't reveal one, so none is counted.

    Rank  Team        Games  Rating  = Results  + Opposition
       1  “Oak”           1    +7/4         +3          -5/4
      =2  Away            2    -1/4       +1/2          -3/4
      =2  TBD United      1    -1/4          0          -1/4
       4  Home            2    -5/4         -2          +3/4

    Removing any one of these games would change the leader:
      Home 1, Away 2   the group would split in two, led by “Oak” and by Away and TBD United
      “Oak” 3, Home 0  “Oak” would have no games, and Away and TBD United would share the lead

    Best match to add: TBD United v “Oak”
      Of the teams that haven't met, no two are more weakly linked.

    Still to play: 1 fixture
      Home v Away (neutral)  Away by 1
    Once these are played, the league will be in 1 group.

    Best fixture to play next: Home v Away (neutral)
      No fixture's teams are more weakly linked.

    """)
}
