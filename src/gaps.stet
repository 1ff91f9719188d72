// The *gap* between two teams of a group says how weakly games link them. It's their effective
// resistance if each game is a wire of one ohm, which is also the variance of the difference
// between their ratings, in units of one game's, when the home advantage is known.
import big { Integer }
import ./exact { Fraction }
import ./matrix { Inverse }

// Returns the gap, times the inverse's determinant.
pub fn gap(inverse: Inverse, a: Size, b: Size) -> Integer {
  inverse.at(a, a).add(inverse.at(b, b)).sub(inverse.at(a, b).mul_int(2))
}

// Returns a team's average gap to the teams of its group, including itself.
pub fn average_gap(inverse: Inverse, team: Size, group_size: Size) -> Fraction {
  Fraction {
    numerator: exact.sum(List.filled_by(group_size, other => gap(inverse, team, other))),
    denominator: inverse.determinant.mul_int(group_size),
  }
}
