// The whole report, written from the model's answers with none of the program's code. A table's
// cells are separated by " | ", and aren't padded.
import ./model { Ratio, Solved, ratio }
import ./scores { Result }

pub fn figure(number: Ratio, is_exact: Bool) -> Text {
  sign = if number.top < 0 { "-" } else { "+" }
  size = number.top.abs()
  if is_exact {
    if size == 0 { return "0" }
    return if number.bottom == 1 { "{sign}{size}" } else { "{sign}{size}/{number.bottom}" }
  }

  hundredths = (200 * size + number.bottom) / (2 * number.bottom)
  if hundredths == 0 { "0.00" } else { "{sign}{hundredths / 100}.{(hundredths % 100).zero_pad(2)}" }
}

pub fn groups_of(results: [Result]) -> List<List<Text>> {
  var league = List<List<Text>>()
  for team in model.teams(results) { league.push_unique(model.linked_to(results, team)) }
  league.sorted_by(teams => -teams.size)
}

fn counts(games: [Result]) -> Text {
  "{model.teams(games).size} teams, {games.size} {if games.size == 1 { "game" } else { "games" }}"
}

fn table_of(teams: [Text], results: [Result], solved: Solved, is_exact: Bool) -> List<Text> {
  var lines: List<Text> = ["Rank | Team | Games | Rating | = Results | + Opposition"]
  var is_gap_hidden = false
  for rank in 1..=teams.size {
    tied = teams.filter(team => {
      rank == 1 + teams.count(other => solved.rating(other).exceeds(solved.rating(team)))
    })

    for team in tied {
      rating = solved.rating(team)
      parts = solved.parts(results, team)
      figures = [rating, parts.results, parts.opposition].map(each => figure(each, is_exact))
      mark = if tied.size > 1 { "=" } else { "" }
      lines.push("{mark}{rank} | {team} | {parts.games} | {figures.join(" | ")}")
      for other in teams.map(name => solved.rating(name)) {
        if other != rating and figure(other, is_exact) == figures[0] { is_gap_hidden = true }
      }
    }
  }

  if is_gap_hidden {
    lines.push("Some of these ratings differ by too little to show. Use --exact to see them.")
  }

  lines
}

pub fn in_words(names: [Text]) -> Text {
  match names {
    [only] => only
    [first, second] => "{first} and {second}"
    else => "{names[0]}, {in_words(names[1..])}"
  }
}

fn best_first(teams: [Text], solved: Solved) -> List<Text> {
  var ordered = teams.sorted()
  ordered.sort_with((a, b) => solved.rating(a).exceeds(solved.rating(b)))
  ordered
}

// The places are filled from the top, and then any team that ties with the last one in is added.
fn playoff_lines(league: [List<Text>], solved: Solved, places: Int) -> List<Text> {
  if league.size > 1 {
    if league.sum(teams => teams.size) > places {
      return [
        "Playoff places can't be decided yet, since teams in different groups can't be compared.",
      ]
    }

    var lines: List<Text> = ["Playoff places: every rated team, listed by group"]
    for at, teams in league {
      lines.push("Group {at + 1}: {in_words(best_first(teams, solved))}")
    }

    return lines
  }

  ordered = best_first(league[0], solved)
  filled = ordered.first_items(places)
  tied = ordered.filter(team => solved.rating(team) == solved.rating(filled[filled.size - 1]))
  extra = tied.filter(team => not filled.has(team))
  heading = "Playoff places: {in_words(filled + extra)}"
  if extra.is_empty() { return [heading] }
  left = tied.size - extra.size
  [heading, "{in_words(tied)} are tied for {left} {if left == 1 { "place" } else { "places" }}."]
}

// What becomes of a group when only the `rest` of the league's games are left. Teams are named in
// the order of the removed game.
fn fate_of(teams: [Text], removed: Result, rest: [Result]) -> Text {
  ends: List<Text> = if teams.has(removed.home) { [removed.home, removed.away] } else { [teams[0]] }
  dropped = ends.filter(end => not model.teams(rest).has(end))
  leaders = model.leaders(rest)
  var parts = List<List<Text>>(), clauses = List<Text>()
  for end in ends.filter(end => not dropped.has(end)) {
    parts.push_unique(model.linked_to(rest, end).filter(team => leaders.has(team)))
  }

  if dropped.size > 0 { clauses.push("{in_words(dropped)} would have no games") }
  if parts is [part] {
    clauses.push("{in_words(part)} would {if part.size == 1 { "lead" } else { "share the lead" }}")
  }

  if parts is [near, far] {
    clauses.push("the group would split in two, led by {in_words(near)} and by {in_words(far)}")
  }

  clauses.join(", and ")
}

fn removal_lines(game: Result, results: [Result]) -> List<Text> {
  var rest = copy results
  rest.remove(results.find(game) else panic("it was entered"))
  (before, after) = (model.leaders(results), model.leaders(rest))
  league = groups_of(results)
  var lines = List<Text>()
  for at, teams in league {
    if teams.all(team => before.has(team) == after.has(team)) { continue }
    fate = fate_of(teams, game, rest)
    lines.push(if league.size > 1 { "in group {at + 1}, {fate}" } else { fate })
  }

  var scoreline = "{game.home} {game.home_score}, {game.away} {game.away_score}"
  if game.is_neutral { scoreline += " (neutral)" }
  if rest.has(game) {
    scoreline += " (any one of {results.count(other => other == game)})"
  }

  if lines.size > 0 { lines[0] = "{scoreline} | {lines[0]}" }
  lines
}

fn removals(results: [Result]) -> List<Text> {
  league = groups_of(results)
  var lines = List<Text>()
  for teams in league {
    for game in Set.of(results.filter(game => teams.has(game.home))).keys().sorted() {
      lines.append(removal_lines(game, results))
    }
  }

  whom = if league.size > 1 { "a group's leader" } else { "the leader" }
  if lines.is_empty() { return ["No single game's removal would change {whom}."] }
  lines.insert(0, "Removing any one of these games would change {whom}:")
  lines
}

fn advice(results: [Result]) -> List<Text> {
  best = model.best_match(results)
    else return ["There's no unplayed match to suggest, since every two teams have met."]
  league = groups_of(results)
  placed = best
    .map(
      team => (league.find_where(teams => teams.has(team)) else panic("it has played"), copy team)
    )
    .sorted()
  ((near, first), (far, second)) = (placed[0], placed[1])
  pairs = league[near].size * league[far].size
  [
    "Best match to add: {first} v {second}",
    if near == far {
      "Of the teams that haven't met, no two are more weakly linked."
    } else {
      "It joins groups {near + 1} and {far + 1}, so {pairs} more pairs of teams could be compared."
    },
  ]
}

pub fn lines_for(results: [Result], is_exact: Bool, top: Int?) -> List<Text> {
  if results.is_empty() {
    return ["No games have been played, so there's nothing to rate."]
  }

  league = groups_of(results)
  solved = model.solve(results)
  var lines: List<Text> = if league.size == 1 {
    ["{counts(results)}."]
  } else {
    [
      "{counts(results)}, in {league.size} groups.",
      "No chain of games links the groups, so teams in different groups can't be compared.",
    ]
  }

  lines.push(
    if solved.home_advantage is some(points) {
      "Home advantage: {figure(points, is_exact)} a game, which is taken out of the results."
    } else {
      "Home advantage: this schedule can't reveal one, so none is counted."
    }
  )

  for at, teams in league {
    lines.push("")
    if league.size > 1 {
      lines.push("Group {at + 1}: {counts(results.filter(game => teams.has(game.home)))}")
    }

    lines.append(table_of(teams, results, solved, is_exact))
  }

  if top is some(places) {
    lines.push("")
    lines.append(playoff_lines(league, solved, places))
  }

  for section in [removals(results), advice(results)] {
    lines.push("")
    lines.extend(section)
  }

  lines
}
