// A slow and obvious version of the spec, which shares no logic with the program.
import big { Integer }
import ./scores { Result }

pub fn teams(results: [Result]) -> List<Text> {
  Set.of(results.map(game => game.home) + results.map(game => game.away)).keys().sorted()
}

// Returns the teams that a chain of games links to this one, including itself.
pub fn linked_to(results: [Result], team: Str) -> List<Text> {
  var reached = Set<Text>()
  reached.add(team)
  for _ in results {
    for game in results {
      if reached.has(game.home) or reached.has(game.away) { reached.extend([game.home, game.away]) }
    }
  }

  reached.keys().sorted()
}

// A fraction in lowest terms, with a positive bottom. The tests' leagues are small enough for Ints.
pub data Ratio { top: Int, bottom: Int }

pub fn ratio(top: Int, bottom: Int) -> Ratio {
  common = top.gcd(bottom) * bottom.sign()
  Ratio { top: top / common, bottom: bottom / common }
}

pub fn big_ratio(top: Integer, bottom: Integer) -> Ratio {
  ratio(top.to_int() else panic("it's small"), bottom.to_int() else panic("it's small"))
}

pub fn Ratio.plus(self, other: Ratio) -> Ratio {
  ratio(@top * other.bottom + other.top * @bottom, @bottom * other.bottom)
}

pub fn Ratio.minus(self, other: Ratio) -> Ratio { @plus(ratio(-other.top, other.bottom)) }

pub fn Ratio.times(self, other: Ratio) -> Ratio { ratio(@top * other.top, @bottom * other.bottom) }

pub fn Ratio.exceeds(self, other: Ratio) -> Bool { @minus(other).top > 0 }

// Solves by Gauss-Jordan elimination. Each row has its coefficients and then its right-hand side.
// Returns none if there's more than one solution.
fn eliminate(equations: [List<Int>], unknowns: Size) -> List<Ratio>? {
  var rows = equations.map(row => row.map(entry => ratio(entry, 1)))
  for column in 0..unknowns {
    offset = try rows[column..].find_where(row => row[column].top != 0)
    rows.swap(column, column + offset)
    scale = ratio(rows[column][column].bottom, rows[column][column].top)
    pivot = rows[column].map(entry => entry.times(scale))
    rows =
      rows.map(row => List.filled_by(row.size, at => row[at].minus(row[column].times(pivot[at]))))
    rows[column] = pivot
  }

  rows[..unknowns].map(row => row[unknowns])
}

pub fn side(game: Result, team: Str) -> Int {
  if game.home == team { 1 } else if game.away == team { -1 } else { 0 }
}

// Solves the textbook's normal equations for the whole league at once, with a zero sum for each
// group. The answer has a rating for each team, and then the home advantage if it's asked for.
fn least_squares(results: [Result], with_advantage: Bool) -> List<Ratio>? {
  names = teams(results)
  unknowns = names.size + if with_advantage { 1 } else { 0 }
  design = results.map(game => {
    var row = names.map(team => side(game, team))
    if with_advantage {
      row.push(if game.is_neutral { 0 } else { 1 })
    }

    row + [game.home_score - game.away_score]
  })

  var equations = List.filled_by(unknowns, i => {
    List.filled_by(unknowns + 1, j => design.sum(row => row[i] * row[j]))
  })

  for team in names {
    group = linked_to(results, team)
    var row = names.map(other => if group.has(other) { 1 } else { 0 })
    row.grow_to(unknowns + 1, 0)
    equations.push(row)
  }

  eliminate(equations, unknowns)
}

pub data Solved { ratings: Map<Text, Ratio>, home_advantage: Ratio? }

pub fn solve(results: [Result]) -> Solved {
  values = least_squares(results, true) else least_squares(results, false) else panic("it's unique")
  names = teams(results)
  var ratings = Map<Text, Ratio>()
  for at, team in names { ratings[team] = values[at] }
  Solved { ratings, home_advantage: values.get(names.size) }
}

pub fn Solved.rating(self, team: Str) -> Ratio { @ratings.get(team) else panic("it has played") }

pub data Parts { games: Int, results: Ratio, opposition: Ratio }

pub fn Solved.parts(self, results: [Result], team: Str) -> Parts {
  played = results.filter(game => side(game, team) != 0)
  var margins = ratio(0, 1), opponents = ratio(0, 1)
  for game in played {
    bonus = if game.is_neutral { ratio(0, 1) } else { @home_advantage else ratio(0, 1) }
    margin = ratio(game.home_score - game.away_score, 1).minus(bonus)
    margins = margins.plus(margin.times(ratio(side(game, team), 1)))
    opponents = opponents.plus(@rating(if game.home == team { game.away } else { game.home }))
  }

  share = ratio(1, played.size)
  Parts { games: played.size, results: margins.times(share), opposition: opponents.times(share) }
}

// Returns every team that no team in its own group is rated above.
pub fn leaders(results: [Result]) -> List<Text> {
  solved = solve(results)
  teams(results).filter(team => {
    not linked_to(results, team).any(other => solved.rating(other).exceeds(solved.rating(team)))
  })
}

// The effective resistance between two linked teams: the difference in voltage when one unit of
// current goes in at `a`, and out at `b`, which is grounded.
pub fn gap(results: [Result], a: Str, b: Str) -> Ratio {
  names = linked_to(results, a).filter(team => team != b)
  equations = names.map(team => {
    var row = names.map(other => results.sum(game => side(game, team) * side(game, other)))
    row + [if team == a { 1 } else { 0 }]
  })

  voltages = eliminate(equations, names.size) else panic("the teams are linked")
  voltages[names.find(a) else panic("the teams differ")]
}

// Tries every unplayed match, in order of names, and returns the first that's best.
pub fn best_match(results: [Result]) -> List<Text>? {
  names = teams(results)
  var best: List<Text>? = none, most_pairs = 0, best_merit = ratio(0, 1)
  for i, a in names {
    for b in names[i + 1..] {
      if results.any(game => side(game, a) != 0 and side(game, b) != 0) { continue }
      var new_pairs = 0, merit = ratio(0, 1)
      if linked_to(results, a).has(b) {
        merit = gap(results, a, b)
      } else {
        added =
          results + [Result { home: a, away: b, home_score: 0, away_score: 0, is_neutral: true }]
        for near in linked_to(results, a) {
          for far in linked_to(results, b) {
            new_pairs += 1
            merit = merit.minus(gap(added, near, far))
          }
        }
      }

      if new_pairs > most_pairs or (new_pairs == most_pairs and merit.exceeds(best_merit)) {
        (best, most_pairs, best_merit) = ([a, b], new_pairs, merit)
      }
    }
  }

  best
}
