test "spacing doesn't make another team, even around an invisible character" {
  expect team_key("Old \u{200b} Elm") == team_key("Old Elm")
  expect team_key("OldElm") != team_key("Old Elm")
}

// A reader can tell any two of these apart, though many share most of their code points.
const badges: List<Text> = [
  "e",
  "é",
  "2",
  "²",
  "2\u{fe0f}\u{20e3}",
  "か",
  "が",
  "👍",
  "👍🏽",
  "👩",
  "👩\u{200d}🚒",
  "🇫🇷",
  "🇮🇪",
  "🏴",
  "🏴\u{200d}☠\u{fe0f}",
  "🏴\u{e0067}\u{e0062}\u{e0065}\u{e006e}\u{e0067}\u{e007f}",  // England
  "🏴\u{e0067}\u{e0062}\u{e0073}\u{e0063}\u{e0074}\u{e007f}",  // Scotland
  "🏴\u{e0067}\u{e0062}\u{e0077}\u{e006c}\u{e0073}\u{e007f}",  // Wales
]

test "two names are one team just if they look the same" {
  unseen = each("", "\u{ad}", "\u{200b}", "\u{200d}", "\u{fe0f}", "\u{feff}", "\u{e0067}")
  for a in badges {
    for b in badges {
      expect (team_key("Lions {a}") == team_key("Li{unseen}ons {unseen}{b}")) == (a == b)
      expect (team_key("{a}{a} FC") == team_key("{a}{b} {unseen}FC")) == (a == b)
    }
  }
}

const apostrophes: List<Text> = ["'", "\u{2018}", "\u{2019}", "\u{2bc}"]

// The key decides both which names are one team and how they're ordered.
test "of all characters, just the four apostrophes have the straight one's key" {
  set_time_limit(120s)
  var alike = List<Text>()
  for code in 0..=0x10ffff {
    character = Char.of(u32(code)) else continue
    if team_key("{character}") == "'" { alike.push("{character}") }
  }

  expect alike == apostrophes.sorted()
}

// Unicode folds the case of this one letter to U+02BC and an n.
test "the letter U+0149 isn't taken for an apostrophe and an n" {
  for apostrophe in apostrophes { expect team_key("\u{149}") != team_key("{apostrophe}n") }
}

test "a blank name isn't a ditto mark" {
  key = team_key(each("", " ", "\u{200b}"))
  expect is_blank(key) and not is_ditto_mark(key)
}
