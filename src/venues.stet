// Decides whether a group's schedule can reveal a home advantage. It looks only at who played
// where, and shares nothing with the solver, whose answer it's used to check.
import ./groups { Game, Group }

// A home advantage, and a strength for each team that's meant to imitate it. They can be scaled
// together, so whole numbers stand for any fractions.
pub spec data Imitation { advantage: Int, strengths: List<Int> }

// In every game, the difference in strength is just what the home advantage would be worth.
pub spec fn Imitation.fools(self, group: Group) -> Bool {
  @strengths.size == group.teams.size and every game in group.games {
    @strengths[game.home] - @strengths[game.away]
      == if game.entered.is_neutral { 0 } else { @advantage }
  }
}

// No strengths could be mistaken for a home advantage other than zero.
pub spec fn tells_advantage_apart(group: Group) -> Bool {
  every imitation: Imitation { imitation.advantage == 0 or not imitation.fools(group) }
}

// Returns the position of a game that each team, but the first, played against an earlier one.
fn links(group: Group) -> List<Size> {
  claim result.size == group.teams.size
  claim every team in 1..result.size {
    group.games.get(result[team]) is some(game) and max(game.home, game.away) == team
  }

  var found = List<Size>.filled(group.teams.size, 0)
  for at, game in group.games {
    invariant every done in group.games[..at] {
      group.games.get(found[max(done.home, done.away)]) is some(link)
        and max(link.home, link.away) == max(done.home, done.away)
    }

    found[max(game.home, game.away)] = at
  }

  found
}

// Every imitation's strengths are these, scaled by its advantage and all moved by the same amount.
spec fn are_forced(strengths: [Int], group: Group) -> Bool {
  strengths.size <= group.teams.size and every imitation: Imitation {
    if imitation.fools(group) {
      every team in 0..strengths.size {
        imitation.strengths[team] == imitation.strengths[0] + imitation.advantage * strengths[team]
      }
    }
  }
}

// Returns the only strengths that could imitate an advantage of 1, if the first team's is 0.
fn forced_strengths(group: Group) -> List<Int> {
  claim result.size == group.teams.size and are_forced(result, group)

  linking = links(group)
  var strengths: List<Int> = [0]
  for team in 1..group.teams.size {
    // Each team's link fixes its strength, given the earlier teams'.
    invariant strengths.size == team and are_forced(strengths, group)

    game = group.games[linking[team]]
    if game.home == team {
      strengths.push(strengths[game.away] + game.home_weight())
    } else {
      strengths.push(strengths[game.home] - game.home_weight())
    }
  }

  strengths
}

pub fn reveals_advantage(group: Group) -> Bool {
  claim result == tells_advantage_apart(group)

  strengths = forced_strengths(group)
  for game in group.games {
    if strengths[game.home] - strengths[game.away] != game.home_weight() { return true }
  }

  prove Imitation { advantage: 1, strengths }.fools(group)
  false
}
