// Reads the organizer's scores, which are CSV with a row for each game or fixture.
import csv
import unicode
import ./team_names { is_team, team_key }

pub type Score = Int where it >= 0

// One game as it was entered. At a neutral venue, `home` is only the team that was named first.
pub data Result { home: Text, away: Text, home_score: Score, away_score: Score, is_neutral: Bool }
  where home != away

pub Result is Ordered

// A game that's still to be played.
pub data Fixture { home: Text, away: Text, is_neutral: Bool }

pub Fixture is Ordered

pub data Sheet { results: List<Result> = [], fixtures: List<Fixture> = [] }

type Row = played(Result) | fixture(Fixture) | skipped

pub table Problem  | message: Str {
  wrong_cell_count | "expected home team, home score, away team, away score"
  runaway_quote    | "a quote runs on into another game's line"
  blank_name       | "a team's name is blank"
  ditto_mark       | "a ditto mark isn't a team's name"
  undecided_team   | "a team is still to be decided, so name it or remove the line"
  unsafe_name      | "a team's name has a control character"
  plays_itself     | "a team can't play itself"
  one_blank_score  | "give both scores, or leave both blank"
  bad_score        | "a score must be a whole number, 0 or more"
  huge_score       | "a score must be less than 2^63"
  bad_venue        | "the fifth cell must be \"neutral\" or blank"
}

pub data InvalidLine { line: Int, message: Text }

// What a heading may have in each column, as keys. The last column may be left out.
const heading_cells: List<List<Text>> = [
  ["home", "home team"],
  ["home score", ""],
  ["away", "away team"],
  ["away score", ""],
  ["venue", ""],
]

// A team's name as it's shown, and the key that it's compared by.
type Name { spelling: Text, key: Text }

fn parse_name(cell: Str) -> Name {
  claim if succeeds { is_team(result.spelling) }

  spelling = unicode.words(cell).join(" ")
  key = team_key(spelling)
  if team_names.is_blank(key) { fail Problem.blank_name }
  if team_names.is_ditto_mark(key) { fail Problem.ditto_mark }
  if team_names.is_undecided(key) { fail Problem.undecided_team }
  if spelling.char_list().any(each => each.is_unsafe_to_print()) { fail Problem.unsafe_name }
  Name { spelling, key }
}

fn parse_score(cell: Str) -> Score {
  if cell.is_empty() or not cell.bytes.all(byte => byte.is_digit()) { fail Problem.bad_score }
  number = cell.to_int() else fail Problem.huge_score
  Score.of(number) else panic("digits can't spell a negative number")
}

// Returns none if both are blank, as they are in a fixture.
fn parse_scores(home: Str, away: Str) -> (Score, Score)? {
  if home.is_empty() and away.is_empty() { return none }
  if home.is_empty() or away.is_empty() { fail Problem.one_blank_score }
  (parse_score(home), parse_score(away))
}

fn parse_is_neutral(cell: Str) -> Bool {
  match cell.lower_ascii() {
    "" => false
    "neutral" => true
    else => fail Problem.bad_venue
  }
}

// Games, fixtures and byes are all checked alike, and the order decides which mistake is named.
fn parse_match(cells: [Text]) -> Row {
  if cells.size is not 4 | 5 { fail Problem.wrong_cell_count }
  home = parse_name(cells[0])
  away = parse_name(cells[2])
  is_bye = team_names.is_bye(home.key) or team_names.is_bye(away.key)
  if home.key == away.key and not is_bye { fail Problem.plays_itself }
  scores = parse_scores(cells[1], cells[3])
  is_neutral = cells.size == 5 and parse_is_neutral(cells[4])

  if is_bye { return :skipped }
  match scores {
    none => :fixture(Fixture { home: home.spelling, away: away.spelling, is_neutral })
    some((home_score, away_score)) => :played(Result {
      home: home.spelling,
      away: away.spelling,
      home_score,
      away_score,
      is_neutral,
    })
  }
}

fn is_heading(cells: [Text]) -> Bool {
  cells.size is 4 | 5 and every at, cell in cells { heading_cells[at].has(team_key(cell)) }
}

// Two stray quotes, such as ditto marks, make one cell of all that's between them. Two games' lines
// have six commas or more, and a row has at most four between its cells, so the rest are inside.
fn joins_games(cell: Str) -> Bool { cell.has('\n') and cell.count(",") >= 2 }

// A blank row, a heading or a bye is skipped.
fn parse_row(row: [Text]) -> Row {
  if row.any(cell => joins_games(cell)) { fail Problem.runaway_quote }
  cells = row.map(cell => copy unicode.trim(cell))
  if cells.all(cell => cell.is_empty()) or is_heading(cells) { return :skipped }
  parse_match(cells)
}

const byte_order_mark = '\u{feff}'

fn is_direction_mark(character: Char) -> Bool {
  character is '\u{61c}' | '\u{200e}' | '\u{200f}' | '\u{202a}'..='\u{202e}'
    | '\u{2066}'..='\u{2069}'
}

// The scores may be several files joined together, each with its own byte-order mark and line ends,
// and pasted text can bring direction marks. The marks go first, as one may be inside a CR LF.
fn with_plain_lines(text: Str) -> Text {
  unmarked = unicode.split_where(
    text,
    character => character == byte_order_mark or is_direction_mark(character),
  )
  unmarked.join("").replace("\r\n", "\n").replace("\r", "\n")
}

// Fails with the line of the first byte that isn't UTF-8, counting lines as `parse` does.
pub fn decode(input: [u8]) -> Str {
  if input.utf8() is some(text) { return text }
  at = input.find_invalid_utf8() else panic("some byte is invalid")
  line = with_plain_lines(input[..at].utf8_lossy()).count("\n") + 1
  fail InvalidLine { line, message: "the scores aren't UTF-8 text" }
}

// Fails at the first mistake, since ratings that left out a game would look just as convincing.
pub fn parse(text: Str) -> Sheet {
  claim if succeeds {
    every game in result.results { is_team(game.home) and is_team(game.away) }
      and every fixture in result.fixtures { is_team(fixture.home) and is_team(fixture.away) }
  }

  strict = csv.repair(with_plain_lines(text), ',', csv.Leniency { trim_around_quotes: true })
  var reader = csv.reader(strict, ','), sheet = Sheet {}
  while (reader.next() catch e {
    // e.line is where the reader gave up, which may be a sound line far below an unclosed quote.
    fail InvalidLine { line: reader.line, message: "{e.kind.message()}" }
  }) {
    row = parse_row(reader.row) catch problem {
      fail InvalidLine { line: reader.line, message: problem.message }
    }

    match take row {
      :played(game) => sheet.results.push(game)
      :fixture(fixture) => sheet.fixtures.push(fixture)
      :skipped => {}
    }
  }

  sheet
}
