// Ranks a group's teams, and breaks each rating into results and opposition.
import big { Integer }
import ./exact { Fraction }
import ./fit { Fit }
import ./groups { Game }
import ./solver { Ratings }

// `results` is the team's average margin once the home advantage is taken out, and `opposition` is
// the average rating of the team that it faced in each game.
pub data Standing {
  team: Size,
  rank: Int,
  games: Int,
  rating: Fraction,
  results: Fraction,
  opposition: Fraction,
}

// The two parts add up to the rating.
pub spec fn Standing.adds_up(self) -> Bool {
  @rating.denominator.value() > 0
    and @results.denominator.value() > 0
    and @results.denominator == @opposition.denominator
    and (@results.numerator.value() + @opposition.numerator.value()) * @rating.denominator.value()
      == @rating.numerator.value() * @results.denominator.value()
}

pub spec fn plays(game: Game, team: Int) -> Bool { game.home == team or game.away == team }

// By how much the team won, without the home advantage. Like the next term, it's multiplied by the
// ratings' denominator, and is 0 for other teams' games.
pub spec fn own_margin(ratings: Ratings, game: Game, team: Int) -> Int {
  home_margin = ratings.denominator.value() * (game.entered.home_score - game.entered.away_score)
    - if game.entered.is_neutral { 0 } else { fit.advantage(ratings) }
  if game.home == team { home_margin } else if game.away == team { -home_margin } else { 0 }
}

pub spec fn opponent_rating(ratings: Ratings, at: Int, game: Game, team: Int) -> Int {
  if not plays(game, team) { return 0 }
  fit.rating(ratings, at, if game.home == team { game.away } else { game.home })
}

// The row counts its team's games, and each of its two parts is an average over them.
pub spec fn Standing.averages(self, games: [Game], ratings: Ratings, at: Int) -> Bool {
  @games == games.count(game => plays(game, @team))
    and @results.numerator.value() == games.sum(game => own_margin(ratings, game, @team))
    and @opposition.numerator.value()
      == games.sum(game => opponent_rating(ratings, at, game, @team))
    and @results.denominator.value() == ratings.denominator.value() * @games
    and @opposition.denominator == @results.denominator
}

pub spec fn count_above(ratings: [Integer], value: Int) -> Int {
  ratings.count(other => other.value() > value)
}

// Teams that tie share a rank, and the ranks after it are skipped, as in 1, 1, 3.
fn rank_of(ratings: [Integer], own: Integer) -> Int {
  claim result == 1 + count_above(ratings, own.value())

  var rank = 1
  for other in ratings {
    if other.compare(own) > 0 { rank += 1 }
  }

  rank
}

fn standing_of(solved: Fit, at: Size, team: Size) -> Standing {
  require at < solved.league.size, team < solved.league[at].teams.size
  claim result.team == team and result.adds_up()
  claim result.averages(solved.league[at].games, solved.ratings, at)
  claim result.rating.numerator == solved.ratings.by_group[at][team]
  claim result.rating.denominator == solved.ratings.denominator
  claim result.rank == 1 + count_above(solved.ratings.by_group[at], result.rating.numerator.value())

  ratings = solved.ratings.by_group[at]
  denominator = solved.ratings.denominator
  all_games = solved.league[at].games
  var games = 0, results = Integer.from_int(0), opposition = Integer.from_int(0)
  for done, game in all_games {
    invariant results.value() + opposition.value() - games * ratings[team].value()
      == fit.team_misses(all_games[..done], solved.ratings, at, team)
    invariant games == all_games[..done].count(each => plays(each, team))
    invariant results.value()
      == all_games[..done].sum(each => own_margin(solved.ratings, each, team))
    invariant opposition.value()
      == all_games[..done].sum(each => opponent_rating(solved.ratings, at, each, team))

    if game.home != team and game.away != team { continue }
    var margin = denominator.mul_int(game.margin())
    if not game.entered.is_neutral and solved.ratings.home_advantage is some(advantage) {
      margin = margin.sub(advantage)
    }

    games += 1
    results = if game.home == team { results.add(margin) } else { results.sub(margin) }
    opposition = opposition.add(ratings[if game.home == team { game.away } else { game.home }])
  }

  prove results.value() + opposition.value() == games * ratings[team].value()
  Standing {
    team,
    rank: rank_of(ratings, ratings[team]),
    games,
    rating: Fraction { numerator: ratings[team], denominator },
    results: Fraction { numerator: results, denominator: denominator.mul_int(games) },
    opposition: Fraction { numerator: opposition, denominator: denominator.mul_int(games) },
  }
}

// Returns one group's table, from the top down. Teams that tie are in order of their names.
pub fn of_group(solved: Fit, at: Size) -> List<Standing> {
  require at < solved.league.size

  // Each of the group's teams has one row, and there are no others.
  claim result.size == solved.league[at].teams.size and result.all_distinct(row => row.team)
  claim every row in result { row.team < solved.league[at].teams.size }
  claim every team in 0..solved.league[at].teams.size {
    any row in result { row.team == team }
  }

  claim every row in result { row.averages(solved.league[at].games, solved.ratings, at) }
  claim every row in result {
    row.adds_up()
      and row.rating.numerator.value() == fit.rating(solved.ratings, at, row.team)
      and row.rating.denominator == solved.ratings.denominator
  }

  claim every row in result {
    row.rank == 1 + count_above(solved.ratings.by_group[at], row.rating.numerator.value())
  }

  // A team is ranked ahead of another just if its exact rating is higher, so only equals tie.
  claim every a in result {
    every b in result {
      (a.rank < b.rank) == (a.rating.numerator.value() > b.rating.numerator.value())
    }
  }

  claim every i in 1..result.size { result[i - 1].rank <= result[i].rank }

  teams = solved.league[at].alphabetical()
  var rows = List<Standing>()
  for done, team in teams {
    invariant rows.size == done and every i in 0..done { rows[i].team == teams[i] }

    rows.push(standing_of(solved, at, team))
  }

  rows.sort_by(row => row.rank)
  proof pigeonhole_in_range(rows, row => row.team, 0, teams.size)
  rows
}
