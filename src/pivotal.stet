// Finds the single games whose removal would change who leads a group.
import big { Integer }
import parallel
import ./groups { Game, Group }
import ./matrix { Inverse }
import ./scores { Result }
import ./solver { Evidence, Solution }

// What would become of a group. `dropped` has the teams that would be left with no games, and
// `leaders` has those that would rank first in each part that remained.
pub data Change { group: Size, dropped: List<Text>, leaders: List<List<Text>> }

// `copies` is how many times this same result was entered. Only one of them is removed.
pub data PivotalGame { entered: Result, copies: Int, changes: List<Change> }

// A group as it stands. `teams` and `leaders` are in order of the teams' names, and `elsewhere` is
// what the other groups say about the home advantage.
type Current {
  position: Size,
  names: List<Text>,
  teams: List<Size>,
  solution: Solution,
  ratings: List<Integer>,
  leaders: List<Size>,
  elsewhere: Evidence,
}

// Returns the highest rated of these teams, in the order that they were given.
fn leaders_among(teams: [Size], ratings: [Integer]) -> List<Size> {
  var leaders = List<Size>()
  for team in teams {
    lead = if leaders.first() is some(leader) { ratings[team].compare(ratings[leader]) } else { 0 }
    if lead > 0 { leaders.clear() }
    if lead >= 0 { leaders.push(team) }
  }

  leaders
}

fn Current.new(position: Size, group: Group, solution: Solution, evidence: Evidence) -> Current {
  teams = group.alphabetical()
  ratings = solution.scaled_ratings(evidence.home_advantage())
  Current {
    position,
    names: group.teams,
    leaders: leaders_among(teams, ratings),
    teams,
    solution,
    ratings,
    elsewhere: evidence.sub(solution.evidence()),
  }
}

// Returns none if these parts of the group, with these ratings, have the leaders that it has now.
fn Current.change(self, parts: [List<Size>], ratings: [Integer]) -> Change? {
  leaders = parts.filter(part => part.size > 1).map(part => leaders_among(part, ratings))
  if leaders.flat_map(teams => teams).sorted() == @leaders.sorted() { return none }
  Change {
    group: @position,
    dropped: parts.filter(part => part.size == 1).map(part => @names[part[0]]),
    leaders: leaders.map(teams => teams.map(team => @names[team])),
  }
}

// The only game between two parts of a group is matched exactly, whatever its score. So it says
// nothing about the home advantage, or about the differences within either part. It moves each part
// as a whole, so a team's pull says which part it's in.
fn Current.change_by_split(self, game: Game, pull: [Integer]) -> Change? {
  ends: List<Size> = [game.home, game.away]
  @change(ends.map(end => @teams.filter(team => pull[team] == pull[end])), @ratings)
}

// Returns what removing a game from the group `own` would do to each group whose leaders change.
fn changes_without(game: Game, own: Current, inverse: Inverse, league: [Current]) -> List<Change> {
  pull = solver.pull_of(game, inverse, own.teams.size)
  reduced = own.solution.without(game, pull)
    else return if own.change_by_split(game, pull) is some(change) { [change] } else { [] }

  // The home advantage moves too, and with it the ratings in every other group.
  advantage = own.elsewhere.add(reduced.evidence()).home_advantage()
  league.filter_map(group => {
    solution = if group.position == own.position { reduced } else { group.solution }
    group.change([group.teams], solution.scaled_ratings(advantage))
  })
}

// Returns each different result in the group once, in order of its teams' names, with its count.
fn distinct_games(group: Group) -> List<(Game, Int)> {
  var counts = Map<Game, Int>()
  for game in group.games { counts.increment(game) }

  keys = group.teams.map(name => scores.team_key(name))
  counts.map((game, count) => (game, count)).sorted_by(((game, _)) => {
    entered = game.entered
    (
      keys[game.home][..],
      keys[game.away][..],
      entered.home_score,
      entered.away_score,
      entered.is_neutral,
    )
  })
}

// `inverses` and `solutions` have an item for each of the league's groups.
pub fn find(league: [Group], inverses: [Inverse], solutions: [Solution]) -> List<PivotalGame> {
  evidence = Evidence.of(solutions)
  currents = List.filled_by(league.size, at => Current(at, league[at], solutions[at], evidence))
  var found = List<PivotalGame>()
  for at, group in league {
    tried = parallel.map(distinct_games(group), ((game, copies)) => PivotalGame {
      entered: game.entered,
      copies,
      changes: changes_without(game, currents[at], inverses[at], currents),
    })

    found.append(tried.filter(game => not game.changes.is_empty()))
  }

  found
}
