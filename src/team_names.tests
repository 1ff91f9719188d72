import server/scenarios
import ./outputs { expect_report, report_of }

// A reader can tell any two of these apart, though many share most of their code points.
const badges: List<Text> = [
  "e",
  "é",
  "2",
  "²",
  "2\u{fe0f}\u{20e3}",
  "か",
  "が",
  "👍",
  "👍🏽",
  "👩",
  "👩\u{200d}🚒",
  "🇫🇷",
  "🇮🇪",
  "🏴",
  "🏴\u{200d}☠\u{fe0f}",
  "🏴\u{e0067}\u{e0062}\u{e0065}\u{e006e}\u{e0067}\u{e007f}",  // England
  "🏴\u{e0067}\u{e0062}\u{e0073}\u{e0063}\u{e0074}\u{e007f}",  // Scotland
  "🏴\u{e0067}\u{e0062}\u{e0077}\u{e006c}\u{e0073}\u{e007f}",  // Wales
]

const apostrophes: List<Text> = ["'", "\u{2018}", "\u{2019}", "\u{2bc}"]

// Spaces, invisible characters and flags

test "spacing doesn't make another team, even around an invisible character" {
  expect team_key("Old \u{200b} Elm") == team_key("Old Elm")
  expect team_key("OldElm") != team_key("Old Elm")
}

test "two names are one team just if they look the same" {
  unseen = each("", "\u{ad}", "\u{200b}", "\u{200d}", "\u{fe0f}", "\u{feff}", "\u{e0067}")
  for a in badges {
    for b in badges {
      expect (team_key("Lions {a}") == team_key("Li{unseen}ons {unseen}{b}")) == (a == b)
      expect (team_key("{a}{a} FC") == team_key("{a}{b} {unseen}FC")) == (a == b)
    }
  }
}

test "teams that differ only by a flag don't link their opponents" {
  england = "\u{1f3f4}\u{e0067}\u{e0062}\u{e0065}\u{e006e}\u{e0067}\u{e007f}"
  scotland = "\u{1f3f4}\u{e0067}\u{e0062}\u{e0073}\u{e0063}\u{e0074}\u{e007f}"
  printed = report_of("Lions {england},3,Ash,0; Lions {scotland},0,Elm,5")
  expect printed.lines()[0] == "4 teams, 2 games, in 2 groups."
  expect report_of("{england},3,{scotland},0").lines()[0] == "2 teams, 1 game."
}

test "a blank name isn't a ditto mark" {
  key = team_key(each("", " ", "\u{200b}"))
  expect is_blank(key) and not is_ditto_mark(key)
}

// Apostrophes

// The key decides both which names are one team and how they're ordered.
test "of all characters, just the four apostrophes have the straight one's key" {
  set_time_limit(120s)
  var alike = List<Text>()
  for code in 0..=0x10ffff {
    character = Char.of(u32(code)) else continue
    if team_key("{character}") == "'" { alike.push("{character}") }
  }

  expect alike == apostrophes.sorted()
}

// Unicode folds the case of this one letter to U+02BC and an n.
test "the letter U+0149 isn't taken for an apostrophe and an n" {
  for apostrophe in apostrophes { expect team_key("\u{149}") != team_key("{apostrophe}n") }
}

test "a curly apostrophe doesn't make a second team" with scenarios {
  lines = "St Mary's,3,Oak,0; Oak,1,Elm,1; Elm,2,St Mary’s,0; St Mary's,1,Elm,1"
  expect_report("", lines, """
    3 teams, 4 games.
    Home advantage: +1.44 a game, which is taken out of the results.

    Rank  Team       Games  Rating  = Results  + Opposition
       1  Elm            3   +0.89      +1.15         -0.26
       2  St Mary's      3   +0.11      -0.15         +0.26
       3  Oak            2   -1.00      -1.50         +0.50

    No single game's removal would change the leader.

    There's no unplayed match to suggest, since every two teams have met.

    """)
}

test "any apostrophe is ordered as the straight one, and shown as it was typed" with scenarios {
  lines = "O’Neil,1,Oak,1,neutral; O’Neil,2,Elm,0,neutral; Oak,2,Elm,0,neutral; "
    + "Elm,0,O\u{2018}Neil,2,neutral; O\u{2bc}Neil,0,Oak,0,neutral"
  expect_report("--exact", lines, """
    3 teams, 5 games.
    Home advantage: this schedule can't reveal one, so none is counted.

    Rank  Team    Games  Rating  = Results  + Opposition
      =1  O’Neil      4    +2/3         +1          -1/3
      =1  Oak         3    +2/3       +2/3             0
       3  Elm         3    -4/3         -2          +2/3

    No single game's removal would change the leader.

    There's no unplayed match to suggest, since every two teams have met.

    """)
}

test "a missing apostrophe or a Turkish capital still makes another team" with scenarios {
  lines = "St Mary’s,2,St Marys,0; St Marys,1,St Mary's,1; IŞIK,3,Işık,0"
  expect_report("", lines, """
    4 teams, 3 games, in 2 groups.
    No chain of games links the groups, so teams in different groups can't be compared.
    Home advantage: +1.00 a game, which is taken out of the results.

    Group 1: 2 teams, 1 game
    Rank  Team  Games  Rating  = Results  + Opposition
       1  IŞIK      1   +1.00      +2.00         -1.00
       2  Işık      1   -1.00      -2.00         +1.00

    Group 2: 2 teams, 2 games
    Rank  Team       Games  Rating  = Results  + Opposition
       1  St Mary's      2   +0.50      +1.00         -0.50
       2  St Marys       2   -0.50      -1.00         +0.50

    Removing any one of these games would change a group's leader:
      IŞIK 3, Işık 0           in group 1, IŞIK and Işık would have no games
      St Mary's 2, St Marys 0  in group 2, St Mary's and St Marys would share the lead

    Best match to add: IŞIK v St Mary's
      It joins groups 1 and 2, so 4 more pairs of teams could be compared.

    """)
}
