// Puts the league's report into words.
part proofs/report

import unicode
import ./analysis { Analysis }
import ./exact { Fraction }
import ./fit { Fit }
import ./fixtures { Listing }
import ./groups { Group }
import ./next_fixture { Choice }
import ./next_match { Suggestion }
import ./pivotal { Change, PivotalGame }
import ./playoffs { Places }
import ./scores { Sheet }
import ./solver
import ./standings { Standing }

pub type Precision = rounded | exact

const column_titles: List<Text> = ["Rank", "Team", "Games", "Rating", "= Results", "+ Opposition"]

fn Precision.show(self, number: Fraction) -> Text {
  match self {
    :rounded => number.rounded_text()
    :exact => number.exact_text()
  }
}

fn counts(team_count: Int, game_count: Int) -> Text {
  "{team_count.with_noun("team", "teams")}, {game_count.with_noun("game", "games")}"
}

fn summary(league: [Group]) -> Text {
  totals = counts(league.sum(group => group.teams.size), league.sum(group => group.games.size))
  if league.size == 1 { return "{totals}.\n" }
  "{totals}, in {league.size} groups.\n"
    + "No chain of games links the groups, so teams in different groups can't be compared.\n"
}

fn home_advantage(ratings: solver.Ratings, precision: Precision) -> Text {
  numerator = ratings.home_advantage
    else return "Home advantage: this schedule can't reveal one, so none is counted.\n"
  points = precision.show(Fraction { numerator, denominator: ratings.denominator })
  "Home advantage: {points} a game, which is taken out of the results.\n"
}

// Whether two ratings print the same although their ranks differ.
fn has_hidden_gap(rows: [Standing], precision: Precision) -> Bool {
  for i in 1..rows.size {
    if rows[i - 1].rank == rows[i].rank { continue }
    if precision.show(rows[i - 1].rating) == precision.show(rows[i].rating) { return true }
  }

  false
}

// The line shows this row of the table, with each value under its own title.
spec fn shows(line: [Text], row: Standing, rows: [Standing], names: [Text]) -> Bool {
  is_tied = rows.count(other => other.rank == row.rank) > 1
  line.size == column_titles.size
    and under(line, "Rank") == (if is_tied { "={row.rank}" } else { "{row.rank}" })
    and under(line, "Team") == names.get(row.team)
    and under(line, "Games") == "{row.games}"
}

spec fn under(line: [Text], column_title: Str) -> Text? {
  if column_titles.find_where(each => each == column_title) is some(column) {
    line.get(column)
  } else {
    none
  }
}

fn table_cells(rows: [Standing], names: [Text], precision: Precision) -> List<List<Text>> {
  claim result.size == rows.size + 1 and result[0] == column_titles
  claim every i, row in rows {
    shows(result[i + 1], row, rows, names)
      and under(result[i + 1], "Rating") == precision.show(row.rating)
      and under(result[i + 1], "= Results") == precision.show(row.results)
      and under(result[i + 1], "+ Opposition") == precision.show(row.opposition)
  }

  var cells: List<List<Text>> = [column_titles]
  for row in rows {
    is_tied = rows.count(other => other.rank == row.rank) > 1
    cells.push([
      if is_tied { "={row.rank}" } else { "{row.rank}" },
      names[row.team],
      "{row.games}",
      precision.show(row.rating),
      precision.show(row.results),
      precision.show(row.opposition),
    ])
  }

  cells
}

fn laid_out(rows: [Standing], names: [Text], precision: Precision) -> Text {
  unicode.format_table(table_cells(rows, names, precision), [
    :right,
    :left,
    :right,
    :right,
    :right,
    :right,
  ])
}

fn title(league: [Group], at: Size) -> Text {
  if league.size == 1 { return "" }
  "Group {at + 1}: {counts(league[at].teams.size, league[at].games.size)}\n"
}

fn group_table(solved: Fit, at: Size, precision: Precision) -> Text {
  // Below a group's title come its own proved standings, with its own teams' names.
  claim (
    title(solved.league, at).bytes
      + laid_out(standings.of_group(solved, at), solved.league[at].teams, precision).bytes
  ).is_prefix_of(result.bytes)

  rows = standings.of_group(solved, at)
  var output = title(solved.league, at) + laid_out(rows, solved.league[at].teams, precision)
  if has_hidden_gap(rows, precision) {
    output += "Some of these ratings differ by too little to show. Use --exact to see them.\n"
  }

  output
}

// Returns "A", "A and B" or "A, B and C".
fn listed(names: [Text]) -> Text {
  require names.size > 0

  last = names.size - 1
  if last == 0 { names[0] } else { "{names[..last].join(", ")} and {names[last]}" }
}

fn listed_teams(rows: [Standing], group: Group) -> Text {
  listed(rows.map(row => group.teams[row.team]))
}

fn playoff_places(solved: Fit, places: Places) -> Text {
  match playoffs.select(solved, places) {
    :best(cut) => {
      group = solved.league[0]
      heading = "Playoff places: {listed_teams(cut.named, group)}\n"
      tie = cut.tie else return heading
      heading + "  {listed_teams(tie.tied, group)} are tied for {tie.places.with_noun("place")}.\n"
    }
    :everyone => {
      var output = "Playoff places: every rated team, listed by group\n"
      for at, group in solved.league {
        output += "  Group {at + 1}: {listed_teams(standings.of_group(solved, at), group)}\n"
      }

      output
    }
    :undecided =>
      "Playoff places can't be decided yet, since teams in different groups can't be compared.\n"
  }
}

fn consequence(change: Change, group_count: Size) -> Text {
  var clauses = List<Text>()
  if not change.dropped.is_empty() { clauses.push("{listed(change.dropped)} would have no games") }
  match change.leaders {
    [] => {}
    [[leader]] => clauses.push("{leader} would lead")
    [leaders] => clauses.push("{listed(leaders)} would share the lead")
    else => {
      parts = change.leaders.map(leaders => "by {listed(leaders)}").join(" and ")
      clauses.push("the group would split in two, led {parts}")
    }
  }

  sentence = clauses.join(", and ")
  if group_count == 1 { sentence } else { "in group {change.group + 1}, {sentence}" }
}

fn scoreline(game: PivotalGame) -> Text {
  entered = game.entered
  var line = "{entered.home} {entered.home_score}, {entered.away} {entered.away_score}"
  if entered.is_neutral { line += " (neutral)" }
  if game.copies > 1 { line += " (any one of {game.copies})" }
  line
}

fn pivotal_games(games: [PivotalGame], group_count: Size) -> Text {
  leader = if group_count == 1 { "the leader" } else { "a group's leader" }
  if games.is_empty() { return "No single game's removal would change {leader}.\n" }

  var cells = List<List<Text>>()
  for game in games {
    for i, change in game.changes {
      cells.push(["", if i == 0 { scoreline(game) } else { "" }, consequence(change, group_count)])
    }
  }

  "Removing any one of these games would change {leader}:\n" + unicode.format_table(cells, [])
}

fn match_to_add(suggestion: Suggestion?, league: [Group]) -> Text {
  Suggestion { first, second } =
    suggestion else return "There's no unplayed match to suggest, since every two teams have met.\n"
  (these, those) = (league[first.group].teams, league[second.group].teams)
  heading = "Best match to add: {these[first.team]} v {those[second.team]}\n"
  if first.group == second.group {
    return heading + "  Of the teams that haven't met, no two are more weakly linked.\n"
  }

  heading
    + "  It joins groups {first.group + 1} and {second.group + 1}, "
    + "so {these.size * those.size} more pairs of teams could be compared.\n"
}

// This section has to come last of those on the games, so that the report still begins with what
// the games alone would give.
fn best_match(suggestion: Suggestion?, league: [Group], listings: [Listing]) -> Text {
  // The fixtures can only add to its end.
  claim match_to_add(suggestion, league) returns _
  claim match_to_add(suggestion, league).bytes.is_prefix_of(result.bytes)
  claim if listings.is_empty() { result == match_to_add(suggestion, league) }

  is_scheduled =
    suggestion is some(found) and fixtures.are_to_meet(listings, found.first, found.second)
  match_to_add(suggestion, league) + if is_scheduled { "  It's already a fixture.\n" } else { "" }
}

fn matchup(listing: Listing) -> Text {
  teams = "{listing.home.name} v {listing.away.name}"
  if listing.is_neutral { "{teams} (neutral)" } else { teams }
}

fn prediction(listing: Listing, solved: Fit, precision: Precision) -> Text {
  margin = listing.margin(solved) else return "no prediction"
  if margin.numerator.is_zero() { return "level" }

  favored = if margin.numerator.negative { listing.away } else { listing.home }
  points = precision.show(Fraction { ..margin, numerator: margin.numerator.abs() })
  "{favored.name} by {if points == "0.00" { "less than 0.01" } else { points.trim_prefix("+") }}"
}

fn still_to_play(listings: [Listing], solved: Fit, precision: Precision) -> Text {
  cells: List<List<Text>> = listings.map(listing => {
    repeats = if listing.copies > 1 { " ({listing.copies.with_noun("time")})" } else { "" }
    ["", matchup(listing) + repeats, prediction(listing, solved, precision)]
  })

  group_count = fixtures.groups_once_played(listings, solved.league)
  "Still to play: {listings.sum(listing => listing.copies).with_noun("fixture")}\n"
    + unicode.format_table(cells, [])
    + "Once these are played, the league will be in {group_count.with_noun("group")}.\n"
}

fn best_fixture(choice: Choice) -> Text {
  heading = "Best fixture to play next: {matchup(choice.listing)}\n"
  if choice.new_pairs == 0 {
    return heading + "  No fixture's teams are more weakly linked.\n"
  }

  heading + "  It lets {choice.new_pairs.with_noun("more pair")} of teams be compared.\n"
}

fn game_sections(
  analysis: Analysis,
  listings: [Listing],
  precision: Precision,
  top: Places?,
) -> List<Text> {
  require analysis.solved.league.size > 0

  // Each group's table is there once, in order, after the summary.
  spec group_count = analysis.solved.league.size
  claim result.size == group_count + if top is none { 3 } else { 4 }
  claim every at in 0..group_count {
    result[at + 1] == group_table(analysis.solved, at, precision)
  }

  // Any playoff places come next, and the last two sections don't depend on them.
  claim result[0].bytes
    == summary(analysis.solved.league).bytes
      + home_advantage(analysis.solved.ratings, precision).bytes
  claim if top is some(places) {
    result[result.size - 3] == playoff_places(analysis.solved, places)
  }

  claim result[result.size - 2] == pivotal_games(pivotal.find(analysis), group_count)
  claim result[result.size - 1]
    == best_match(next_match.suggest(analysis), analysis.solved.league, listings)

  // These let a proof about the whole report use the claims of `best_match`.
  claim next_match.suggest(analysis) returns _
  claim best_match(next_match.suggest(analysis), analysis.solved.league, listings) returns _

  solved = analysis.solved
  var sections: List<Text> = [summary(solved.league) + home_advantage(solved.ratings, precision)]
  for at in 0..solved.league.size { sections.push(group_table(solved, at, precision)) }
  if top is some(places) { sections.push(playoff_places(solved, places)) }
  sections.push(pivotal_games(pivotal.find(analysis), solved.league.size))
  sections.push(best_match(next_match.suggest(analysis), solved.league, listings))
  sections
}

fn on_games(analysis: Analysis, listings: [Listing], precision: Precision, top: Places?) -> Text {
  claim analysis.solved.league.is_empty()
    or result.bytes == game_sections(analysis, listings, precision, top).join("\n")

  if analysis.solved.league.is_empty() {
    return "No games have been played, so there's nothing to rate.\n"
  }

  game_sections(analysis, listings, precision, top).join("\n")
}

fn on_fixtures(analysis: Analysis, listings: [Listing], precision: Precision) -> Text {
  claim if listings.is_empty() { result.is_empty() }

  if listings.is_empty() { return "" }
  var output = ""
  unrated = fixtures.unrated(listings).map(team => team.name)
  if not unrated.is_empty() {
    output += "\nNo games yet, so not rated: {listed(unrated)}\n"
  }

  choice = next_fixture.choose(listings, analysis)
  output + "\n{still_to_play(listings, analysis.solved, precision)}\n{best_fixture(choice)}"
}

// Returns everything that the command prints. The lines are sorted first, so that nothing after
// that can depend on their order. `top` is the number of playoff places, if they're to be named.
pub fn text(sheet: Sheet, precision: Precision, top: Places? = none) -> Text {
  spec analyzed = Analysis.of(sheet.results.sorted())
  spec to_play = fixtures.list(sheet.fixtures.sorted(), analyzed.solved.league)
  claim result.bytes
    == on_games(analyzed, to_play, precision, top).bytes
      + on_fixtures(analyzed, to_play, precision).bytes

  analysis = Analysis.of(sheet.results.sorted())
  listings = fixtures.list(sheet.fixtures.sorted(), analysis.solved.league)
  on_games(analysis, listings, precision, top) + on_fixtures(analysis, listings, precision)
}
