// Solves for the ratings and the home advantage by least squares, in which a game's margin should
// be the home team's rating, minus the away team's, plus the home advantage.
//
// The groups have only the home advantage in common, so each is solved twice without it: once for
// its margins, and once as if every home team had won by one point. The advantage is the ratio of
// the home teams' unexplained points in the two, over the whole league. A rating is then the first
// solution minus the advantage times the second.
import big { Integer }
import ./exact { Fraction }
import ./groups { Game, Group }
import ./matrix { Inverse }

// The ratings that best match some outcome of each game, and the sum of what they leave unexplained
// in the games that had a home team. All are over their Solution's denominator.
type Projection { ratings: List<Integer>, home_excess: Integer }

pub type Solution { denominator: Integer, margins: Projection, venues: Projection }

// The schedule's matrix (its Laplacian) has each team's number of games on the diagonal, and minus
// the number of meetings elsewhere. Adding 1 to every entry makes it invertible for a connected
// group, and makes the ratings sum to zero, without changing any difference between them.
pub fn invert_schedule(group: Group) -> Inverse {
  var rows = List.filled_by(group.teams.size, team => List.filled(team + 1, 1))
  for game in group.games {
    rows[game.home][game.home] += 1
    rows[game.away][game.away] += 1
    rows[max(game.home, game.away)][min(game.home, game.away)] -= 1
  }

  matrix.invert(rows)
}

fn unexplained(ratings: [Integer], denominator: Integer, game: Game, outcome: Int) -> Integer {
  denominator.mul_int(outcome).sub(ratings[game.home]).add(ratings[game.away])
}

fn project(group: Group, inverse: Inverse, outcome: fn(Game) -> Int) -> Projection {
  var totals = List.filled(group.teams.size, Integer.from_int(0))
  for game in group.games {
    totals[game.home] = totals[game.home].add_int(outcome(game))
    totals[game.away] = totals[game.away].sub_int(outcome(game))
  }

  ratings = inverse.times(totals)
  var home_excess = Integer.from_int(0)
  for game in group.games {
    if game.entered.is_neutral { continue }
    home_excess = home_excess.add(unexplained(ratings, inverse.determinant, game, outcome(game)))
  }

  Projection { ratings, home_excess }
}

pub fn Solution.new(group: Group, inverse: Inverse) -> Solution {
  Solution {
    denominator: inverse.determinant,
    margins: project(group, inverse, game => game.margin()),
    venues: project(group, inverse, game => game.home_weight()),
  }
}

// Returns how far a point in this game moves each rating, times the inverse's determinant.
pub fn pull_of(game: Game, inverse: Inverse, team_count: Size) -> List<Integer> {
  List.filled_by(team_count, team => inverse.at(team, game.home).sub(inverse.at(team, game.away)))
}

// Returns the solution that the group would have without this game, or none if it would fall apart.
// This is the Sherman-Morrison update, which takes one pass over the teams and not a new inverse.
pub fn Solution.without(self, game: Game, pull: [Integer]) -> Solution? {
  denominator = @denominator.sub(pull[game.home]).add(pull[game.away])
  if denominator.is_zero() { return none }

  margin_miss = unexplained(@margins.ratings, @denominator, game, game.margin())
  venue_miss = unexplained(@venues.ratings, @denominator, game, game.home_weight())
  rescale = Rescale { from: @denominator, to: denominator }
  Solution {
    denominator,
    margins: @margins.without(margin_miss, pull, venue_miss, rescale),
    venues: @venues.without(venue_miss, pull, venue_miss, rescale),
  }
}

// A change of denominator.
type Rescale { from: Integer, to: Integer }

// Takes a game's share out of a value. The result is the numerator that solving afresh would give,
// so the division is exact.
fn Rescale.subtract(self, value: Integer, share: Integer) -> Integer {
  exact.divide(value.mul(@to).sub(share), @from)
}

fn Projection.without(
  self,
  miss: Integer,
  pull: [Integer],
  venue_miss: Integer,
  rescale: Rescale,
) -> Projection {
  Projection {
    ratings: List.filled_by(
      pull.size,
      team => rescale.subtract(@ratings[team], miss.mul(pull[team])),
    ),
    home_excess: rescale.subtract(@home_excess, miss.mul(venue_miss)),
  }
}

// What some games say about the home advantage. `weight` is a sum of squares, and is zero just when
// ratings alone could mimic any advantage.
pub type Evidence { points: Fraction, weight: Fraction }

pub fn Solution.evidence(self) -> Evidence {
  Evidence {
    points: Fraction { numerator: @margins.home_excess, denominator: @denominator },
    weight: Fraction { numerator: @venues.home_excess, denominator: @denominator },
  }
}

pub fn Evidence.add(self, other: Evidence) -> Evidence {
  Evidence { points: @points.add(other.points), weight: @weight.add(other.weight) }
}

pub fn Evidence.sub(self, other: Evidence) -> Evidence {
  Evidence { points: @points.sub(other.points), weight: @weight.sub(other.weight) }.reduced()
}

fn Evidence.reduced(self) -> Evidence {
  Evidence { points: @points.reduced(), weight: @weight.reduced() }
}

pub fn Evidence.of(solutions: [Solution]) -> Evidence {
  var total = Evidence { points: Fraction.zero(), weight: Fraction.zero() }
  for solution in solutions { total = total.add(solution.evidence()) }
  total.reduced()
}

// Returns none if the schedule can't reveal a home advantage.
pub fn Evidence.home_advantage(self) -> Fraction? { @points.over(@weight) }

// Returns the group's ratings, times its own denominator and the advantage's.
pub fn Solution.scaled_ratings(self, home_advantage: Fraction?) -> List<Integer> {
  advantage = home_advantage else return @margins.ratings
  List.filled_by(@margins.ratings.size, team => {
    @margins.ratings[team].mul(advantage.denominator)
      .sub(@venues.ratings[team].mul(advantage.numerator))
  })
}

// The league's ratings, with a list for each group. Every number is over the one denominator.
pub data Ratings { denominator: Integer, home_advantage: Integer?, by_group: List<List<Integer>> }

pub fn combine(solutions: [Solution]) -> Ratings {
  advantage = Evidence.of(solutions).home_advantage()?.reduced()
  var common = Integer.from_int(1)
  for solution in solutions { common = exact.lcm(common, solution.denominator) }

  Ratings {
    denominator: if advantage is some(known) { common.mul(known.denominator) } else { common },
    home_advantage: advantage.map(known => known.numerator.mul(common)),
    by_group: solutions.map(solution => {
      scale = exact.divide(common, solution.denominator)
      solution.scaled_ratings(advantage).map(rating => rating.mul(scale))
    }),
  }
}
