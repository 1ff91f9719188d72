// Finds the single games whose removal would change who leads a group.
import big { Integer }
import parallel
import ./analysis { Analysis }
import ./fit { Fit }
import ./groups { Game, Group }
import ./matrix { Inverse }
import ./repeats
import ./scores { Result }
import ./solver { Evidence, Solution }
import ./standings
import ./team_names { team_key }

// What would become of a group. `dropped` has the teams that would be left with no games, and
// `leaders` has those that would rank first in each part that remained.
pub data Change { group: Size, dropped: List<Text>, leaders: List<List<Text>> }

// `copies` is how many times this same result was entered. Only one of them is removed.
pub data PivotalGame { entered: Result, copies: Int, changes: List<Change> }

// A group as it stands. `teams` and `leaders` are in order of the teams' names, and `elsewhere` is
// what the other groups say about the home advantage.
type Current {
  position: Size,
  names: List<Text>,
  teams: List<Size>,
  solution: Solution,
  ratings: List<Integer>,
  leaders: List<Size>,
  elsewhere: Evidence,
}

spec fn rating_of(ratings: [Integer], team: Int) -> Int {
  if ratings.get(team) is some(rating) { rating.value() } else { 0 }
}

// The team is one of these, and none of them is rated higher.
spec fn leads(teams: [Size], ratings: [Integer], team: Size) -> Bool {
  teams.has(team) and every other in teams { rating_of(ratings, other) <= rating_of(ratings, team) }
}

// Returns the highest rated of these teams, in the order that they were given.
fn leaders_among(teams: [Size], ratings: [Integer]) -> List<Size> {
  claim every team: Size { result.has(team) == leads(teams, ratings, team) }
  claim result.is_empty() == teams.is_empty()
  claim if teams.all_distinct(team => team) { result.all_distinct(team => team) }

  var leaders = List<Size>()
  for done, team in teams {
    invariant leaders.is_empty() == (done == 0)
    invariant every each in leaders { leads(teams[..done], ratings, each) }

    lead = if leaders.first() is some(leader) { ratings[team].compare(ratings[leader]) } else { 0 }
    if lead > 0 { leaders.clear() }
    if lead >= 0 { leaders.push(team) }
  }

  leaders
}

fn Current.new(solved: Fit, position: Size, solution: Solution, evidence: Evidence) -> Current {
  require position < solved.league.size
  claim result.position == position and result.names == solved.league[position].teams

  // The leaders are just the teams that the group's table ranks first.
  claim every team in result.leaders { team < result.names.size }
  claim every row in standings.of_group(solved, position) {
    result.leaders.has(row.team) == (row.rank == 1)
  }

  group = solved.league[position]
  teams = group.alphabetical()
  ratings = solved.ratings.by_group[position]
  leaders = leaders_among(teams, ratings)
  prove every team in teams {
    leaders.has(team) == (standings.count_above(ratings, rating_of(ratings, team)) == 0)
  } by {
    none_is_above_a_leader(teams, ratings, team)
  }

  Current {
    position,
    names: group.teams,
    leaders,
    teams,
    solution,
    ratings,
    elsewhere: evidence.sub(solution.evidence()),
  }
}

proof fn none_is_above_a_leader(teams: [Size], ratings: [Integer], team: Size) {
  require teams.has(team), every each in teams { each < ratings.size }
  require every at in 0..ratings.size {
    any each in teams { each == at }
  }

  claim leads(teams, ratings, team)
    == (standings.count_above(ratings, rating_of(ratings, team)) == 0)
}

// A part with only one team has no games, and so no leader.
spec fn leads_a_part(parts: [List<Size>], ratings: [Integer], team: Size) -> Bool {
  any part in parts { part.size > 1 and leads(part, ratings, team) }
}

// Returns none if these parts of the group, with these ratings, have the leaders that it has now.
fn Current.change(self, parts: [List<Size>], ratings: [Integer]) -> Change? {
  claim (result is none)
    == every team: Size { @leaders.has(team) == leads_a_part(parts, ratings, team) }
  claim if result is some(change) { change.group == @position }

  leaders = parts.filter(part => part.size > 1).map(part => leaders_among(part, ratings))
  everyone = leaders.flat_map(teams => teams)
  prove every team: Size { everyone.has(team) == leads_a_part(parts, ratings, team) }
  if has_same_teams(everyone, @leaders) { return none }
  Change {
    group: @position,
    dropped: parts.filter(part => part.size == 1).map(part => @names[part[0]]),
    leaders: leaders.map(teams => teams.map(team => @names[team])),
  }
}

fn has_same_teams(a: [Size], b: [Size]) -> Bool {
  claim result == every team: Size { a.has(team) == b.has(team) }

  a == b or (a.all(team => b.has(team)) and b.all(team => a.has(team)))
}

// The only game between two parts of a group is matched exactly, whatever its score. So it says
// nothing about the home advantage, or about the differences within either part. It moves each part
// as a whole, so a team's pull says which part it's in.
fn Current.change_by_split(self, game: Game, pull: [Integer]) -> Change? {
  ends: List<Size> = [game.home, game.away]
  @change(ends.map(end => @teams.filter(team => pull[team] == pull[end])), @ratings)
}

// Returns what removing a game from the group `own` would do to each group whose leaders change.
fn changes_without(game: Game, own: Current, inverse: Inverse, league: [Current]) -> List<Change> {
  pull = solver.pull_of(game, inverse, own.teams.size)
  reduced = own.solution.without(game, pull)
    else return if own.change_by_split(game, pull) is some(change) { [change] } else { [] }

  // The home advantage moves too, and with it the ratings in every other group.
  advantage = own.elsewhere.add(reduced.evidence()).home_advantage()
  league.filter_map(group => {
    solution = if group.position == own.position { reduced } else { group.solution }
    group.change([group.teams], solution.scaled_ratings(advantage))
  })
}

// Returns each different result in the group once, in order of its teams' names, with its count.
fn distinct_games(group: Group) -> List<(Game, Int)> {
  claim result.all_distinct(((game, _)) => game)
  claim every (game, copies) in result {
    group.games.has(game) and copies == group.games.count_of(game)
  }

  claim every game in group.games {
    any (listed, _) in result { listed == game }
  }

  keys = group.teams.map(name => team_key(name))
  repeats.tally(group.games).sorted_by(((game, _)) => {
    entered = game.entered
    (
      keys[game.home][..],
      keys[game.away][..],
      entered.home_score,
      entered.away_score,
      entered.is_neutral,
    )
  })
}

fn find_in_group(
  group: Group,
  own: Current,
  inverse: Inverse,
  league: [Current],
) -> List<PivotalGame> {
  // Every game is tried, and it's listed just if its removal would change something.
  claim every game in group.games {
    if not changes_without(game, own, inverse, league).is_empty() {
      any listed in result { listed.entered == game.entered }
    }
  }

  claim every listed in result {
    not listed.changes.is_empty() and any game in group.games {
      game.entered == listed.entered
        and listed.copies == group.games.count_of(game)
        and listed.changes == changes_without(game, own, inverse, league)
    }
  }

  tried = parallel.map(distinct_games(group), ((game, copies)) => PivotalGame {
    entered: game.entered,
    copies,
    changes: changes_without(game, own, inverse, league),
  })

  tried.filter(game => not game.changes.is_empty())
}

pub fn find(analysis: Analysis) -> List<PivotalGame> {
  solved = analysis.solved
  solutions = analysis.solutions
  evidence = Evidence.of(solutions)
  currents = List.filled_by(solved.league.size, at => Current(solved, at, solutions[at], evidence))
  var found = List<PivotalGame>()
  for at, group in solved.league {
    found.append(find_in_group(group, currents[at], analysis.inverses[at], currents))
  }

  found
}
