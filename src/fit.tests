import ./analysis { Analysis }
import ./samples { RandomGames, groups_in, results_of }

// Checks ratings and a home advantage, given in halves, for a league of one group.
fn passes(
  halves: [Int],
  advantage_in_halves: Int?,
  denominator: Int = 2,
  games: Str = "A,5,B,0; B,0,A,1",
) -> Bool {
  ratings = Ratings {
    denominator: Integer.from_int(denominator),
    home_advantage: advantage_in_halves.map(half => Integer.from_int(half)),
    by_group: [halves.map(half => Integer.from_int(half))],
  }

  Fit.checked(groups_in(games), ratings) is not none
}

test "the check accepts the right answer, and refuses each kind of wrong one" {
  expect passes([3, -3], 4)
  expect not passes([4, -4], 4)  // The difference is wrong.
  expect not passes([4, -2], 4)  // The sum isn't zero.
  expect not passes([3, -3], 5)
  expect not passes([3, -3], none)
  expect not passes([3, -3, 0], 4)
  expect not passes([0, 0], 0, denominator: 0)
}

test "the check refuses a home advantage that the schedule can't reveal, even if it fits" {
  expect passes([3, -3], none, games: "A,3,B,0")
  expect not passes([1, -1], 4, games: "A,3,B,0")
  expect not passes([3, -3], 0, games: "A,3,B,0")
}

test "the check refuses to call a home advantage of zero unknown" {
  expect passes([1, -1], 0, games: "A,1,B,0; B,0,A,1")
  expect not passes([1, -1], none, games: "A,1,B,0; B,0,A,1")
}

test "the solver's answer always passes" (games: RandomGames) {
  solved = Analysis.of(results_of(games)).solved  // This would panic if the check failed.
  expect Fit.checked(solved.league, solved.ratings) is not none
}
