// Text direction marks are ignored wherever they are, and are never printed.
import random
import unicode
import server/scenarios
import ../outputs { expect_report }
import ../samples { game, results_of }
import ../scores { parse }
import ./helpers { Export, reading_of, refused }

const direction_marks = "\u{61c}\u{200e}\u{200f}\u{202a}\u{202b}\u{202c}\u{202d}\u{202e}"
  + "\u{2066}\u{2067}\u{2068}\u{2069}"

test "a direction mark beside a name or a score is ignored" {
  mark = each("\u{200e}", "\u{202e}")
  expect parse("Ash{mark},1,Elm,0").results == [game("Ash", 1, "Elm", 0)]
  expect parse("Ash,1{mark},Elm,0").results == [game("Ash", 1, "Elm", 0)]
}

test "direction marks don't hide a blank name or another control character" {
  expect reading_of("Ash,1,Elm,0\n\u{200e}\u{200f},1,Elm,0\n") == refused(2, :blank_name)
  expect reading_of("Ash\u{200e},1,Elm,0\nOak\u{1b},1,Elm,0\n") == refused(2, :unsafe_name)
}

test "no direction mark, in any place, changes the games or the mistake that's found" {
  text = each(
    "\u{feff}Home,Home score,Away,Away score\n,,,\n\n \"Elm, \"\"Old\"\"\" ,10,Ash,0,neutral\r",
    "Cafe\u{301}  FC,1,🏴\u{e0067}\u{e0062}\u{e0073}\u{e0063}\u{e0074}\u{e007f},0,",
    "Ash,1,Elm,0\r\n\r\nAsh,1,ASH,0",
    "Ash,1,,0",
    "Ash,,Elm,0",
    "Ash,,Elm, ,neutral\nOak,,Bye,",
    "Ash\u{1b},1,Elm,0",
    "\",2,Oak,0\n\",3,Yew,1",
    "",
  )

  for mark in direction_marks.chars {
    for at in 0..=text.size {
      before = text.slice(0, at) else continue  // It's none in the middle of a character.
      expect reading_of("{before}{mark}{text[at..]}") == reading_of(text)
    }
  }
}

test "scores that are strewn with direction marks are read as they were meant" (
  export: Export,
  seed: u32,
) {
  marks = direction_marks.char_list()
  var generator = random.new(seed), marked = ""
  for character in export.saved().chars {
    while generator.below(3) == 0 { marked.push_char(marks[generator.below(marks.size)]) }
    marked.push_char(character)
  }

  expect parse(marked).results == results_of(export.games)
}

test "any other control character in a name is refused, and any other unseen one is kept" {
  for code in 0..=0x10ffff {
    character = Char.of(u32(code)) else continue
    is_control = unicode.category(character).label == "Cc"
    if not is_control and not unicode.is_default_ignorable(character) { continue }
    if character.is_space() or "\u{feff}{direction_marks}".contains("{character}") { continue }

    name = "A{character}sh"
    if is_control {
      expect reading_of("{name},1,Elm,0") == refused(1, :unsafe_name)
    } else {
      expect parse("{name},1,Elm,0").results == [game(name, 1, "Elm", 0)]
    }
  }
}

test "pasted scores are reported without their direction marks" with scenarios {
  lines = "\u{200f}home,home score,away,away score\nAsh\u{200e},1,Elm,\u{202d}0\u{202c}\n\u{200e}\n"
    + "\u{2068}\"Oak, Old\"\u{2069},2,\u{202a}Ash\u{202c},2,neutral\u{200f}\n"
    + "E\u{61c}lm,0,\"\u{202e}Oak, Old\",3\n"
  expect_report("", lines, """
    3 teams, 3 games.
    Home advantage: -1.00 a game, which is taken out of the results.

    Rank  Team      Games  Rating  = Results  + Opposition
      =1  Ash           2   +0.67      +1.00         -0.33
      =1  Oak, Old      2   +0.67      +1.00         -0.33
       3  Elm           2   -1.33      -2.00         +0.67

    Removing any one of these games would change the leader:
      Oak, Old 2, Ash 2 (neutral)  Oak, Old would lead

    There's no unplayed match to suggest, since every two teams have met.

    """)
}
