// The rules for teams' names: which spellings are one team, and which names aren't a team at all.
import unicode

// A region's flag, such as Scotland's, is a black flag followed by tags that spell the region. Tags
// are invisible anywhere else, but there they decide which flag is seen.
const black_flag = '\u{1f3f4}'

fn is_tag(character: Char) -> Bool { character is '\u{e0020}'..='\u{e007e}' }

fn is_apostrophe(character: Char) -> Bool {
  character is '\'' | '\u{2018}' | '\u{2019}' | '\u{2bc}'
}

// Two spellings name the same team if they have the same key. Names are also listed in its order.
pub fn team_key(name: Str) -> Text {
  var visible = "", is_in_flag = false
  for character in name.chars {
    is_in_flag = character == black_flag or (is_in_flag and is_tag(character))
    if is_in_flag or not unicode.is_default_ignorable(character) {
      visible.push_char(if is_apostrophe(character) { '\'' } else { character })
    }
  }

  unicode.name_key(unicode.words(visible).join(" "))
}

fn is_quote_mark(character: Char) -> Bool {
  character is '"' | '\u{201c}' | '\u{201d}' | '\u{201e}' | '\u{2033}' | '\u{3003}'
    or is_apostrophe(character)
}

// The name has nothing but spaces and invisible characters.
pub fn is_blank(key: Str) -> Bool { key.is_empty() }

// A key has only plain spaces, whichever kind was typed, and none at its ends.
pub fn is_ditto_mark(key: Str) -> Bool {
  not is_blank(key) and key.char_list().all(each => each == ' ' or is_quote_mark(each))
}

pub fn is_undecided(key: Str) -> Bool { key is "tbd" | "tbc" | "tba" }

pub fn is_bye(key: Str) -> Bool { key == "bye" }

// The name is a team's own, and isn't missing or a stand-in for one.
pub spec fn is_team(name: Text) -> Bool {
  not is_blank(team_key(name))
    and not is_ditto_mark(team_key(name))
    and not is_undecided(team_key(name))
}
