// Picks the unplayed match that would best connect the league.
//
// The *gap* between two teams of a group says how weakly games link them. It's their effective
// resistance if each game is a wire of one ohm, which is also the variance of the difference
// between their ratings, in units of one game's, when the home advantage is known.
import big { Integer }
import ./exact { Fraction }
import ./groups { Group }
import ./matrix { Inverse }
import ./scores

pub data Pair { first: Size, second: Size }
pub data Member { group: Size, team: Size }

pub type Suggestion =
  | join_groups(Member, Member)  // The two teams are in different groups.
  | weakest_link(Pair)           // The two teams are in the league's only group.
  | all_have_met

// Returns the gap, times the inverse's determinant.
fn gap(inverse: Inverse, a: Size, b: Size) -> Integer {
  inverse.at(a, a).add(inverse.at(b, b)).sub(inverse.at(a, b).mul_int(2))
}

pub spec fn have_met(group: Group, a: Int, b: Int) -> Bool {
  any game in group.games {
    (game.home == a and game.away == b) or (game.home == b and game.away == a)
  }
}

// Returns the two teams with the widest gap that haven't met, or the first by name if several tie.
fn weakest_link(group: Group, inverse: Inverse) -> Pair? {
  claim if result is some(pair) { not have_met(group, pair.first, pair.second) }

  var met = Set<(Size, Size)>()
  for done, game in group.games {
    invariant every each in group.games[..done] {
      met.has((each.home, each.away)) and met.has((each.away, each.home))
    }

    met.add((game.home, game.away))
    met.add((game.away, game.home))
  }

  teams = group.alphabetical()
  var weakest: Pair? = none, widest = Integer.from_int(0)
  for i, first in teams {
    for second in teams[i + 1..] {
      if met.has((first, second)) { continue }
      width = gap(inverse, first, second)
      if width.compare(widest) > 0 { (weakest, widest) = (Pair { first, second }, width) }
    }
  }

  weakest
}

// A team that could link its group to another, with its average gap to the teams of its own.
type Candidate { member: Member, group_size: Size, average_gap: Fraction, key: Text }

fn candidates(group: Group, at: Size, inverse: Inverse) -> List<Candidate> {
  size = group.teams.size
  List.filled_by(size, team => Candidate {
    member: Member { group: at, team },
    group_size: size,
    average_gap: Fraction {
      numerator: exact.sum(List.filled_by(size, other => gap(inverse, team, other))),
      denominator: inverse.determinant.mul_int(size),
    },
    key: scores.team_key(group.teams[team]),
  })
}

// Joining the two largest groups lets the most pairs be compared. Every new comparison then runs
// through the two teams that play, so those with the least average gap keep the new gaps smallest.
fn is_better(a: Candidate, b: Candidate) -> Bool {
  if a.group_size != b.group_size { return a.group_size > b.group_size }
  order = a.average_gap.compare(b.average_gap)
  if order != 0 { order < 0 } else { a.key < b.key }
}

// `inverses` has an item for each of the league's groups.
pub fn suggest(league: [Group], inverses: [Inverse]) -> Suggestion {
  require league.size > 0
  claim (result is :join_groups(_, _)) == (league.size > 1)
  claim if result is :join_groups(a, b) { a.group != b.group }
  claim if result is :weakest_link(pair) { not have_met(league[0], pair.first, pair.second) }

  if league.size == 1 {
    return if weakest_link(league[0], inverses[0]) is some(pair) {
      :weakest_link(pair)
    } else {
      :all_have_met
    }
  }

  var ranked = List<Candidate>()
  for at, group in league { ranked.append(candidates(group, at, inverses[at])) }
  ranked.sort_with(is_better)
  best = ranked[0].member
  partner = ranked.first_where(other => other.member.group != best.group)
    else panic("there's another group")
  :join_groups(best, partner.member)
}
