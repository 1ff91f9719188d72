// Picks the teams for the playoff places.
import ./fit { Fit }
import ./standings { Standing }

pub type Places = Int where it >= 1

// The teams that are named from one group, best first. If there are more of them than places, the
// last ones are tied for the places that the others leave.
pub data Cut { named: List<Standing>, tie: Tie? }

pub data Tie { tied: List<Standing>, places: Int }

// Teams in different groups can't be compared, so with several groups it's all of them or none.
pub type Selection = best(Cut) | everyone | undecided

fn tie_in(named: [Standing], places: Places) -> Tie? {
  if named.size <= places { return none }
  last_rank = named[named.size - 1].rank
  tied = named.filter(row => row.rank == last_rank)
  Tie { places: places - (named.size - tied.size), tied }
}

pub fn select(solved: Fit, places: Places) -> Selection {
  require solved.league.size > 0

  if solved.league.size > 1 {
    team_count = solved.league.sum(group => group.teams.size)
    return if team_count <= places { :everyone } else { :undecided }
  }

  named = standings.of_group(solved, 0).filter(row => row.rank <= places)
  :best(Cut { tie: tie_in(named, places), named })
}
