// Checks the solver's answer. Nothing can hold a Fit that hasn't passed, and one that has is proved
// to match the margins as well as any ratings could.
part proofs/fit

import big { Integer }
import ./exact
import ./groups { Game, Group }
import ./solver { Ratings }
import ./venues

pub type Fit { pub readonly league: List<Group>, pub readonly ratings: Ratings }
  claim is_balanced(@league, @ratings)
  // There's a home advantage just if some group's schedule can reveal one.
  claim (@ratings.home_advantage is not none)
    == any group in @league { venues.tells_advantage_apart(group) }

// These terms, like the numbers in a Ratings, are all multiplied by its denominator.
pub spec fn rating(ratings: Ratings, group: Int, team: Int) -> Int {
  if ratings.by_group.get(group) is some(list) and list.get(team) is some(found) {
    found.value()
  } else {
    0
  }
}

pub spec fn advantage(ratings: Ratings) -> Int {
  if ratings.home_advantage is some(known) { known.value() } else { 0 }
}

pub spec fn predicted(ratings: Ratings, group: Int, game: Game) -> Int {
  rating(ratings, group, game.home)
    - rating(ratings, group, game.away)
    + if game.entered.is_neutral { 0 } else { advantage(ratings) }
}

// By how much the home team beat the prediction.
pub spec fn miss(ratings: Ratings, group: Int, game: Game) -> Int {
  ratings.denominator.value() * (game.entered.home_score - game.entered.away_score)
    - predicted(ratings, group, game)
}

pub spec fn team_miss(ratings: Ratings, group: Int, game: Game, team: Int) -> Int {
  if game.home == team {
    miss(ratings, group, game)
  } else if game.away == team {
    -miss(ratings, group, game)
  } else {
    0
  }
}

pub spec fn home_miss(ratings: Ratings, group: Int, game: Game) -> Int {
  if game.entered.is_neutral { 0 } else { miss(ratings, group, game) }
}

pub spec fn team_misses(games: [Game], ratings: Ratings, group: Int, team: Int) -> Int {
  games.sum(game => team_miss(ratings, group, game, team))
}

// Each team has a rating, they sum to zero, and each team's misses cancel out.
pub spec fn is_group_balanced(group: Group, ratings: Ratings, at: Int) -> Bool {
  0 <= at < ratings.by_group.size
    and ratings.by_group[at].size == group.teams.size
    and ratings.by_group[at].sum(each => each.value()) == 0
    and every team in 0..group.teams.size { team_misses(group.games, ratings, at, team) == 0 }
}

// The sum of the home teams' misses in the league's first `count` groups.
pub spec fn home_misses(league: [Group], ratings: Ratings, count: Int) -> Int {
  if not 0 < count <= league.size { return 0 }
  home_misses(league, ratings, count - 1)
    + league[count - 1].games.sum(game => home_miss(ratings, count - 1, game))
}

pub spec fn is_balanced(league: [Group], ratings: Ratings) -> Bool {
  ratings.denominator.value() > 0
    and ratings.by_group.size == league.size
    and home_misses(league, ratings, league.size) == 0
    and every at in 0..league.size { is_group_balanced(league[at], ratings, at) }
}

// Returns the sum of the home teams' misses, or none if the group isn't balanced.
fn check_group(group: Group, ratings: Ratings, at: Size) -> Integer? {
  require at < ratings.by_group.size
  claim if result is some(total) {
    is_group_balanced(group, ratings, at)
      and total.value() == group.games.sum(game => home_miss(ratings, at, game))
  }

  own = ratings.by_group[at]
  if own.size != group.teams.size or not exact.sum(own).is_zero() { return none }

  zero = Integer.from_int(0)
  var team_totals = List.filled(own.size, zero), home_total = zero
  for done, game in group.games {
    invariant home_total.value() == group.games[..done].sum(each => home_miss(ratings, at, each))
    invariant every team in 0..own.size {
      team_totals[team].value() == team_misses(group.games[..done], ratings, at, team)
    }

    var missed = ratings.denominator.mul_int(game.margin()).sub(own[game.home]).add(own[game.away])
    if not game.entered.is_neutral {
      if ratings.home_advantage is some(known) { missed = missed.sub(known) }
      home_total = home_total.add(missed)
    }

    prove missed.value() == miss(ratings, at, game)
    team_totals[game.home] = team_totals[game.home].add(missed)
    team_totals[game.away] = team_totals[game.away].sub(missed)
  }

  if team_totals.all(total => total.is_zero()) { home_total } else { none }
}

// Returns none if the ratings aren't a best fit for the league, or don't sum to zero in each group,
// or are wrong about whether the schedule reveals a home advantage.
pub fn Fit.checked(take league: List<Group>, take ratings: Ratings) -> Fit? {
  claim if result is some(fit) { fit.league == old league and fit.ratings == old ratings }

  if not exact.is_positive(ratings.denominator) or ratings.by_group.size != league.size {
    return none
  }

  is_revealed = league.any(group => venues.reveals_advantage(group))
  if is_revealed != (ratings.home_advantage is not none) { return none }

  var home_total = Integer.from_int(0)
  for at, group in league {
    invariant home_total.value() == home_misses(league, ratings, at)
    invariant every done in 0..at { is_group_balanced(league[done], ratings, done) }

    home_total = home_total.add(try check_group(group, ratings, at))
  }

  if home_total.is_zero() { Fit { league, ratings } } else { none }
}

pub spec fn square(number: Int) -> Int { number * number }

// The sum of the squared misses in the league's first `count` groups.
pub spec fn squared_error(league: [Group], ratings: Ratings, count: Int) -> Int {
  if not 0 < count <= league.size { return 0 }
  squared_error(league, ratings, count - 1)
    + league[count - 1].games.sum(game => square(miss(ratings, count - 1, game)))
}

// No other ratings, with or without a home advantage, have a smaller sum of squared errors. Each
// side is multiplied by the other's denominator, to compare the two as fractions.
pub proof fn nothing_fits_better(fit: Fit, other: Ratings) {
  claim square(other.denominator.value()) * squared_error(fit.league, fit.ratings, fit.league.size)
    <= square(fit.ratings.denominator.value()) * squared_error(fit.league, other, fit.league.size)

  league_bound(fit.league, fit.ratings, other, fit.league.size)
}

// The organizer is never given a home advantage when a different one would fit the margins as well.
pub proof fn no_other_advantage_fits(fit: Fit, other: Ratings) {
  require fit.ratings.home_advantage is not none
  require square(fit.ratings.denominator.value())
      * squared_error(fit.league, other, fit.league.size)
    <= square(other.denominator.value()) * squared_error(fit.league, fit.ratings, fit.league.size)
  claim advantage(other) * fit.ratings.denominator.value()
    == advantage(fit.ratings) * other.denominator.value()

  league_bound(fit.league, fit.ratings, other, fit.league.size)

  // To fit as well, the other ratings have to predict every game just as these do.
  prove league_disagreement(fit.league, fit.ratings, other, fit.league.size) <= 0
  if fit.league.find_where(group => venues.tells_advantage_apart(group)) is some(at) {
    agreement_fixes_advantage(fit.league[at], fit.ratings, other, at)
  }
}
