// Solves a league, from its results to its checked ratings.
import ./fit { Fit }
import ./groups
import ./matrix { Inverse }
import ./scores { Result }
import ./solver { Solution }

// The ratings, and the work behind them that the searches for games and matches use again. Only
// `Analysis.of` can make one, so a group's inverse and solution are always at its own position.
pub type Analysis {
  pub readonly solved: Fit,
  pub readonly inverses: List<Inverse>,
  pub readonly solutions: List<Solution>,
}
  claim @inverses.size == @solved.league.size and @solutions.size == @solved.league.size

pub fn Analysis.of(results: [Result]) -> Analysis {
  claim result.solved.league == groups.league_of(results)
  claim result.solved.league.is_empty() == results.is_empty()

  league = groups.league_of(results)
  inverses = league.map(group => solver.invert_schedule(group))
  solutions = List.filled_by(league.size, at => Solution(league[at], inverses[at]))
  solved =
    Fit.checked(league, solver.combine(solutions)) else panic("the solver finds the best fit")
  Analysis { solved, inverses, solutions }
}
