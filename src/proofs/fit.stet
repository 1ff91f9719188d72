// Why balanced ratings are a best fit. Any other ratings' misses are the balanced ones' plus a
// difference of predictions. When that's squared and summed, the cross terms vanish, because every
// prediction is made of ratings and a home advantage, and the misses cancel out for each of those.
part of fit

// A sum over the teams of their ratings in `other`, each weighted by its misses in `best`.
spec fn weighted(games: [Game], best: Ratings, other: Ratings, at: Int, teams: Int) -> Int {
  if teams <= 0 { return 0 }
  weighted(games, best, other, at, teams - 1)
    + rating(other, at, teams - 1) * team_misses(games, best, at, teams - 1)
}

spec fn cross(games: [Game], best: Ratings, other: Ratings, at: Int) -> Int {
  games.sum(game => miss(best, at, game) * predicted(other, at, game))
}

// How far apart the two predictions of a game are, times both denominators.
spec fn difference(best: Ratings, other: Ratings, at: Int, game: Game) -> Int {
  other.denominator.value() * predicted(best, at, game)
    - best.denominator.value() * predicted(other, at, game)
}

spec fn disagreement(games: [Game], best: Ratings, other: Ratings, at: Int) -> Int {
  claim result >= 0
  claim result > 0 or every game in games { difference(best, other, at, game) == 0 }

  last = games.last() else return 0
  disagreement(games[..games.size - 1], best, other, at) + square(difference(best, other, at, last))
}

spec fn league_disagreement(league: [Group], best: Ratings, other: Ratings, count: Int) -> Int {
  claim result >= 0
  claim result > 0
    or count > league.size
    or every at in 0..count { disagreement(league[at].games, best, other, at) == 0 }

  if not 0 < count <= league.size { return 0 }
  league_disagreement(league, best, other, count - 1)
    + disagreement(league[count - 1].games, best, other, count - 1)
}

proof fn weighted_is_zero(games: [Game], best: Ratings, other: Ratings, at: Int, teams: Int) {
  require every team in 0..teams { team_misses(games, best, at, team) == 0 }
  claim weighted(games, best, other, at, teams) == 0

  if teams > 0 { weighted_is_zero(games, best, other, at, teams - 1) }
}

proof fn weighted_step(games: [Game], best: Ratings, other: Ratings, at: Int, teams: Int) {
  require games.size > 0, games[games.size - 1].home != games[games.size - 1].away

  spec last = games[games.size - 1]
  claim weighted(games, best, other, at, teams)
    == weighted(games[..games.size - 1], best, other, at, teams)
      + (if last.home < teams { miss(best, at, last) * rating(other, at, last.home) } else { 0 })
      - (if last.away < teams { miss(best, at, last) * rating(other, at, last.away) } else { 0 })

  if teams > 0 {
    weighted_step(games, best, other, at, teams - 1)
    prove team_misses(games, best, at, teams - 1)
      == team_misses(games[..games.size - 1], best, at, teams - 1)
        + team_miss(best, at, last, teams - 1)
  }
}

// The cross terms can be added up team by team, and not game by game.
proof fn cross_by_teams(games: [Game], best: Ratings, other: Ratings, at: Int, teams: Int) {
  require every game in games {
    game.home < teams and game.away < teams and game.home != game.away
  }

  claim cross(games, best, other, at)
    == weighted(games, best, other, at, teams)
      + advantage(other) * games.sum(game => home_miss(best, at, game))

  if games.size > 0 {
    spec earlier = games[..games.size - 1]
    spec last = games[games.size - 1]
    cross_by_teams(earlier, best, other, at, teams)
    weighted_step(games, best, other, at, teams)
    prove cross(games, best, other, at)
      == cross(earlier, best, other, at) + miss(best, at, last) * predicted(other, at, last)
  }
}

// `margin` is predicted as `p / d` and as `q / e`.
proof fn square_expanded(margin: Int, d: Int, p: Int, e: Int, q: Int) {
  claim square(d) * square(e * margin - q)
    == square(e) * square(d * margin - p)
      + 2 * e * e * ((d * margin - p) * p)
      - 2 * e * d * ((d * margin - p) * q)
      + square(e * p - d * q)
}

proof fn games_bound(games: [Game], best: Ratings, other: Ratings, at: Int) {
  spec d = best.denominator.value()
  spec e = other.denominator.value()
  claim square(d) * games.sum(game => square(miss(other, at, game)))
    >= square(e) * games.sum(game => square(miss(best, at, game)))
      + 2 * e * e * cross(games, best, best, at)
      - 2 * e * d * cross(games, best, other, at)
      + disagreement(games, best, other, at)

  if games.size > 0 {
    spec earlier = games[..games.size - 1]
    spec last = games[games.size - 1]
    games_bound(earlier, best, other, at)

    // The other's squared miss is the best's, plus two cross terms, plus a square.
    square_expanded(
      last.entered.home_score - last.entered.away_score,
      d,
      predicted(best, at, last),
      e,
      predicted(other, at, last),
    )
    prove cross(games, best, other, at)
      == cross(earlier, best, other, at) + miss(best, at, last) * predicted(other, at, last)
    prove cross(games, best, best, at)
      == cross(earlier, best, best, at) + miss(best, at, last) * predicted(best, at, last)
    prove games.sum(game => square(miss(other, at, game)))
      == earlier.sum(game => square(miss(other, at, game))) + square(miss(other, at, last))
    prove games.sum(game => square(miss(best, at, game)))
      == earlier.sum(game => square(miss(best, at, game))) + square(miss(best, at, last))
  }
}

// Of the cross terms, only the home advantage's are left, and they vanish over the whole league.
proof fn league_bound(league: [Group], best: Ratings, other: Ratings, count: Int) {
  require 0 <= count <= league.size
  require every at in 0..league.size { is_group_balanced(league[at], best, at) }

  spec d = best.denominator.value()
  spec e = other.denominator.value()
  claim square(d) * squared_error(league, other, count)
    >= square(e) * squared_error(league, best, count)
      + league_disagreement(league, best, other, count)
      + (2 * e * e * advantage(best) - 2 * e * d * advantage(other)) * home_misses(
        league, best, count,
      )

  if count > 0 {
    spec at = count - 1
    spec group = league[at]
    league_bound(league, best, other, at)
    games_bound(group.games, best, other, at)
    cross_by_teams(group.games, best, best, at, group.teams.size)
    cross_by_teams(group.games, best, other, at, group.teams.size)
    weighted_is_zero(group.games, best, best, at, group.teams.size)
    weighted_is_zero(group.games, best, other, at, group.teams.size)
  }
}

// If two answers predict every game alike, the difference between them is an imitation.
proof fn agreement_fixes_advantage(group: Group, best: Ratings, other: Ratings, at: Int) {
  require venues.tells_advantage_apart(group), disagreement(group.games, best, other, at) == 0

  spec d = best.denominator.value()
  spec e = other.denominator.value()
  claim advantage(other) * d == advantage(best) * e

  spec imitation = venues.Imitation {
    advantage: advantage(other) * d - advantage(best) * e,
    strengths: range_list(0, group.teams.size)
      .map(team => e * rating(best, at, team) - d * rating(other, at, team)),
  }

  prove imitation.fools(group)
}
