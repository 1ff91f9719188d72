// Picks the unplayed match that would best connect the league, by the gaps between teams.
import big { Integer }
import ./analysis { Analysis }
import ./exact { Fraction }
import ./gaps { average_gap, gap }
import ./groups { Group, Member, is_member }
import ./matrix { Inverse }
import ./team_names { team_key }

// The two teams are in order of their groups, or of their names if they're in the same one.
pub data Suggestion { first: Member, second: Member }

pub spec fn have_met(group: Group, a: Int, b: Int) -> Bool {
  any game in group.games {
    (game.home == a and game.away == b) or (game.home == b and game.away == a)
  }
}

// The two are different teams of the group, and have never played each other.
pub spec fn is_unplayed(group: Group, a: Int, b: Int) -> Bool {
  0 <= a < group.teams.size and 0 <= b < group.teams.size and a != b and not have_met(group, a, b)
}

pub spec fn have_all_met(group: Group) -> Bool {
  every a in 0..group.teams.size {
    every b in 0..group.teams.size { a == b or have_met(group, a, b) }
  }
}

fn meetings(group: Group) -> Set<(Size, Size)> {
  claim every a: Size {
    every b: Size { result.has((a, b)) == have_met(group, a, b) }
  }

  var met = Set<(Size, Size)>()
  for done, game in group.games {
    invariant every each in group.games[..done] {
      met.has((each.home, each.away)) and met.has((each.away, each.home))
    }

    invariant every pair in met { have_met(group, pair.0, pair.1) }

    met.add((game.home, game.away))
    met.add((game.away, game.home))
  }

  met
}

// Returns the two teams with the widest gap that haven't met, or the first by name if several tie.
fn weakest_link(group: Group, at: Size, inverse: Inverse) -> Suggestion? {
  claim if result is some(found) {
    found.first.group == at
      and found.second.group == at
      and is_unplayed(group, found.first.team, found.second.team)
  }

  claim if result is none { have_all_met(group) }

  met = meetings(group)
  teams = group.alphabetical()
  var weakest: (Size, Size)? = none, widest = Integer.from_int(0)
  for i, first in teams {
    invariant if weakest is none {
      every a in 0..i {
        every b in a + 1..teams.size { met.has((teams[a], teams[b])) }
      }
    }

    for j in i + 1..teams.size {
      // Until a pair is found, this team has met each one that it's been tried with.
      invariant if weakest is none {
        every b in i + 1..j { met.has((first, teams[b])) }
      }

      second = teams[j]
      if met.has((first, second)) { continue }
      width = gap(inverse, first, second)
      if weakest is none or width.compare(widest) > 0 {
        (weakest, widest) = ((first, second), width)
      }
    }
  }

  pair = try weakest
  Suggestion {
    first: Member { group: at, team: pair.0 },
    second: Member { group: at, team: pair.1 },
  }
}

// A team that could link its group to another, with its average gap to the teams of its own.
type Candidate { member: Member, group_size: Size, average_gap: Fraction, key: Text }

fn candidates(group: Group, at: Size, inverse: Inverse) -> List<Candidate> {
  claim result.size == group.teams.size
  claim every each in result {
    each.member.group == at
      and each.member.team < group.teams.size
      and each.group_size == group.teams.size
  }

  size = group.teams.size
  List.filled_by(size, team => Candidate {
    member: Member { group: at, team },
    group_size: size,
    average_gap: average_gap(inverse, team, size),
    key: team_key(group.teams[team]),
  })
}

// Joining the two largest groups lets the most pairs be compared. Every new comparison then runs
// through the two teams that play, so those with the least average gap keep the new gaps smallest.
fn is_better(a: Candidate, b: Candidate) -> Bool {
  if a.group_size != b.group_size { return a.group_size > b.group_size }
  order = a.average_gap.compare(b.average_gap)
  if order != 0 { order < 0 } else { a.key < b.key }
}

// Returns the best of the candidates that aren't in the excluded group.
fn best_outside(all: [Candidate], excluded: Size?) -> Candidate {
  claim all.has(result) and result.member.group != excluded
  claim every other in all {
    other.member.group == excluded or other.group_size <= result.group_size
  }

  var best: Candidate? = none
  for done, candidate in all {
    invariant every other in all[..done] {
      other.member.group == excluded
        or (best is some(found) and other.group_size <= found.group_size)
    }

    if candidate.member.group == excluded { continue }
    if best is some(found) and not is_better(candidate, found) { continue }
    best = candidate
  }

  best else panic("there's another group")
}

// Returns none if every two teams have met.
pub fn suggest(analysis: Analysis) -> Suggestion? {
  require analysis.solved.league.size > 0

  spec league = analysis.solved.league
  claim (result is none) == (league.size == 1 and have_all_met(league[0]))
  claim if result is some(Suggestion { first, second }) {
    is_member(league, first)
      and is_member(league, second)
      and if league.size == 1 {
        is_unplayed(league[0], first.team, second.team)
      } else {
        first.group < second.group
      }
  }

  // It joins the two largest groups, which lets the most pairs of teams be compared.
  claim if result is some(Suggestion { first, second }) {
    every at, group in league {
      at == first.group
        or at == second.group
        or group.teams.size <= min(league[first.group].teams.size, league[second.group].teams.size)
    }
  }

  if analysis.solved.league is [only] { return weakest_link(only, 0, analysis.inverses[0]) }

  var all = List<Candidate>()
  for at, group in analysis.solved.league {
    invariant every each in all {
      is_member(league, each.member) and each.group_size == league[each.member.group].teams.size
    }

    invariant every done in 0..at {
      any each in all { each.member.group == done }
    }

    all.append(candidates(group, at, analysis.inverses[at]))
  }

  best = best_outside(all, none).member
  other = best_outside(all, best.group).member
  if best.group < other.group {
    Suggestion { first: best, second: other }
  } else {
    Suggestion { first: other, second: best }
  }
}
