// Ranks a group's teams, and breaks each rating into results and opposition.
import big { Integer }
import ./exact { Fraction }
import ./fit { Fit }

// `results` is the team's average margin once the home advantage is taken out, and `opposition` is
// the average rating of the team that it faced in each game.
pub data Standing {
  team: Size,
  rank: Int,
  games: Int,
  rating: Fraction,
  results: Fraction,
  opposition: Fraction,
}

// The two parts add up to the rating.
pub spec fn Standing.adds_up(self) -> Bool {
  @results.denominator == @opposition.denominator
    and (@results.numerator.value() + @opposition.numerator.value()) * @rating.denominator.value()
      == @rating.numerator.value() * @results.denominator.value()
}

spec fn count_above(ratings: [Integer], value: Int) -> Int {
  ratings.count(other => other.value() > value)
}

// Teams that tie share a rank, and the ranks after it are skipped, as in 1, 1, 3.
fn rank_of(ratings: [Integer], own: Integer) -> Int {
  claim result == 1 + count_above(ratings, own.value())

  var rank = 1
  for other in ratings {
    if other.compare(own) > 0 { rank += 1 }
  }

  rank
}

fn standing_of(solved: Fit, at: Size, team: Size) -> Standing {
  require at < solved.league.size, team < solved.league[at].teams.size
  claim result.team == team and result.adds_up()
  claim result.rating.numerator == solved.ratings.by_group[at][team]
  claim result.rating.denominator == solved.ratings.denominator
  claim result.rank == 1 + count_above(solved.ratings.by_group[at], result.rating.numerator.value())

  ratings = solved.ratings.by_group[at]
  denominator = solved.ratings.denominator
  all_games = solved.league[at].games
  var games = 0, results = Integer.from_int(0), opposition = Integer.from_int(0)
  for done, game in all_games {
    invariant results.value() + opposition.value() - games * ratings[team].value()
      == fit.team_misses(all_games[..done], solved.ratings, at, team)

    if game.home != team and game.away != team { continue }
    var margin = denominator.mul_int(game.margin())
    if not game.entered.is_neutral and solved.ratings.home_advantage is some(advantage) {
      margin = margin.sub(advantage)
    }

    games += 1
    results = if game.home == team { results.add(margin) } else { results.sub(margin) }
    opposition = opposition.add(ratings[if game.home == team { game.away } else { game.home }])
  }

  prove results.value() + opposition.value() == games * ratings[team].value()
  Standing {
    team,
    rank: rank_of(ratings, ratings[team]),
    games,
    rating: Fraction { numerator: ratings[team], denominator },
    results: Fraction { numerator: results, denominator: denominator.mul_int(games) },
    opposition: Fraction { numerator: opposition, denominator: denominator.mul_int(games) },
  }
}

// Returns one group's table, from the top down. Teams that tie are in order of their names.
pub fn of_group(solved: Fit, at: Size) -> List<Standing> {
  require at < solved.league.size
  claim result.size == solved.league[at].teams.size
  claim every row in result {
    row.adds_up()
      and row.rating.numerator.value() == fit.rating(solved.ratings, at, row.team)
      and row.rating.denominator == solved.ratings.denominator
  }

  // A team is ranked ahead of another just if its exact rating is higher, so only equals tie.
  claim every a in result {
    every b in result {
      (a.rank < b.rank) == (a.rating.numerator.value() > b.rating.numerator.value())
    }
  }

  claim every i in 1..result.size { result[i - 1].rank <= result[i].rank }

  var rows = List<Standing>()
  for team in solved.league[at].alphabetical() { rows.push(standing_of(solved, at, team)) }

  rows.sort_by(row => row.rank)
  rows
}
