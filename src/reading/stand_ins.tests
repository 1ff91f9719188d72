// A ditto mark, TBD, TBC or TBA only stands in for a team's name, and is refused.
import random
import unicode
import server/scenarios
import ../outputs { expect_mistake }
import ../scores { parse }
import ./helpers { quoted, reading_of, respelled }

// Tries the name on either side of a game, a fixture and a bye, and on both sides at once.
fn expect_refused_everywhere(name: Str, message: Str) {
  cell = if name.has('"') { quoted(name) } else { copy name }
  for other in ["Oak", "Bye", cell] {
    for score in ["2", ""] {
      for (home, away) in [(cell, other), (other, cell)] {
        expect reading_of("Ash,3,Elm,0\n{home},{score},{away},{score}\nx") == :refused(2, message)
      }
    }
  }
}

const quote_marks = "\"\u{201c}\u{201d}\u{201e}\u{2033}\u{3003}'\u{2018}\u{2019}\u{2bc}"

// Ditto marks

test "a ditto mark isn't rated as a team" with scenarios {
  lines = "Ash,3,Elm,0; “,2,Oak,0; Fir,1,Yew,0; “,2,Bay,0"
  expect_mistake(lines, "line 2: a ditto mark isn't a team's name")
}

test "a ditto mark is a mistake even on a bye's line" with scenarios {
  lines = `Ash,3,Elm,0; Elm,1,Oak,1; Bye,,"""",`
  expect_mistake(lines, "line 3: a ditto mark isn't a team's name")
}

test "quote marks are a ditto mark, however they're spaced, unless there's more to the name" (
  seed: u32,
) {
  marks = quote_marks.char_list()
  gaps = ["", "", " ", "\t", "\u{a0}", "\u{3000}", "\u{200b}", " \u{ad} "]
  var generator = random.new(seed)
  var name = copy gaps[generator.below(gaps.size)]
  for _ in 0..=generator.below(4) {
    name += "{marks[generator.below(marks.size)]}{gaps[generator.below(gaps.size)]}"
  }

  expect_refused_everywhere(name, "a ditto mark isn't a team's name")
  for team in ["{name}Oak", "Oak{name}", "{name}1{name}"] {
    expect parse("{quoted(team)},2,Ash,0").results.size == 1
  }
}

test "of all signs and modifier letters, just the ten quote marks are ditto marks" {
  var dittos = List<Char>()
  for code in 0..=0xffff {
    character = Char.of(u32(code)) else continue
    label = unicode.category(character).label
    if not (label.starts_with("P") or label.starts_with("S") or label == "Lm") { continue }
    if reading_of("{quoted("{character}")},2,Oak,0") is not :read(_) { dittos.push(character) }
  }

  expect dittos == quote_marks.char_list().sorted()
}

// Undecided teams

test "an undecided opponent doesn't join two groups" with scenarios {
  lines = "Ash,3,Elm,0; Fir,1,Yew,0; Ash,,TBD,; Fir,,TBD,"
  expect_mistake(lines, "line 3: a team is still to be decided, so name it or remove the line")
}

test "an undecided team is refused under any spelling, but a longer name isn't" (seed: u32) {
  var generator = random.new(seed)
  for word in ["TBD", "TBC", "TBA"] {
    name = respelled(word, edit generator)
    expect_refused_everywhere(name, "a team is still to be decided, so name it or remove the line")
    for team in ["{name} United", "FC {name}", "{name}2", "“{name}”"] {
      expect parse("{team},2,Ash,0").results.size == 1
    }
  }
}

test "of all names of up to three letters, just TBA, TBC and TBD are refused" {
  letters = "ABCDEFGHIJKLMNOPQRSTUVWXYZ".char_list().map(letter => "{letter}")
  pairs = letters.flat_map(first => letters.map(second => first + second))
  names = letters + pairs + pairs.flat_map(pair => letters.map(third => pair + third))
  expect names.filter(name => reading_of("{name},2,Rovers,0") is not :read(_))
    == ["TBA", "TBC", "TBD"]
}
