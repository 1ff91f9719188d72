// Picks the teams for the playoff places.
import ./fit { Fit }
import ./standings { Standing }

pub type Places = Int where it >= 1

// The teams that are named from one group, best first. If there are more of them than places, the
// last ones are tied for the places that the others leave.
pub data Cut { named: List<Standing>, tie: Tie? }

pub data Tie { tied: List<Standing>, places: Int }

// Teams in different groups can't be compared, so with several groups it's all of them or none.
pub type Selection = best(Cut) | everyone | undecided

spec fn includes(rows: [Standing], team: Int) -> Bool {
  any row in rows { row.team == team }
}

spec fn rating(solved: Fit, team: Int) -> Int { fit.rating(solved.ratings, 0, team) }

spec fn count_above(solved: Fit, team: Int) -> Int {
  standings.count_above(solved.ratings.by_group.get(0) else [], rating(solved, team))
}

// Returns the rows of a league of one group that are in the playoff places, or tied for them.
fn contenders(solved: Fit, places: Places) -> List<Standing> {
  require solved.league.size == 1

  // A team is named just if there would be a place left after all those that are rated above it.
  claim every team in 0..solved.league[0].teams.size {
    includes(result, team) == (count_above(solved, team) < places)
  }

  // No team is named while one that's rated as high is left out.
  claim every row in result {
    every team in 0..solved.league[0].teams.size {
      if rating(solved, team) >= rating(solved, row.team) { includes(result, team) }
    }
  }

  // Only rated teams are named, each of them once, and the best come first.
  claim every row in result { row.team < solved.league[0].teams.size }
  claim result.all_distinct(row => row.team)
  claim every i in 1..result.size {
    rating(solved, result[i - 1].team) >= rating(solved, result[i].team)
  }

  claim every row in result { row.rank == 1 + count_above(solved, row.team) }
  claim every a in result {
    every b in result {
      (a.rank == b.rank) == (rating(solved, a.team) == rating(solved, b.team))
    }
  }

  standings.of_group(solved, 0).filter(row => row.rank <= places)
}

fn tie_in(named: [Standing], places: Places) -> Tie? {
  claim (result is not none) == (named.size > places)
  claim if result is some(tie) {
    last = named[named.size - 1]
    tie.places == places - (last.rank - 1)
      and (every row in tie.tied { named.has(row) and row.rank == last.rank })
      and every row in named {
        if row.rank == last.rank { tie.tied.has(row) }
      }
  }

  if named.size <= places { return none }
  last_rank = named[named.size - 1].rank
  Tie { tied: named.filter(row => row.rank == last_rank), places: places - (last_rank - 1) }
}

pub fn select(solved: Fit, places: Places) -> Selection {
  require solved.league.size > 0

  // Teams in different groups never compete for a place.
  claim (result is :best(_)) == (solved.league.size == 1)
  claim (result is :everyone)
    == (solved.league.size > 1 and solved.league.sum(group => group.teams.size) <= places)

  claim if result is :best(cut) {
    cut.named == contenders(solved, places) and (cut.tie is not none) == (cut.named.size > places)
  }

  // The tied teams are all those with the lowest rating that's named. They're tied for the places
  // that the teams above them leave.
  claim if result is :best(cut) and cut.tie is some(tie) {
    last = cut.named[cut.named.size - 1].team
    tie.places == places - count_above(solved, last)
      and tie.places >= 1
      and every team in 0..solved.league[0].teams.size {
        includes(tie.tied, team) == (rating(solved, team) == rating(solved, last))
      }
  }

  if solved.league.size > 1 {
    team_count = solved.league.sum(group => group.teams.size)
    return if team_count <= places { :everyone } else { :undecided }
  }

  named = contenders(solved, places)
  :best(Cut { tie: tie_in(named, places), named })
}
