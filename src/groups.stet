// Splits the results into groups of teams that chains of games connect. Everything that ranks teams
// is given one Group, so it can't compare teams that no chain links.
import ./scores { Result }
import ./spellings { is_named, is_same_game }
import ./team_names { team_key }

// `home` and `away` are positions in the group's `teams`.
pub data Game { home: Size, away: Size, entered: Result }

pub fn Game.margin(self) -> Int { @entered.home_score - @entered.away_score }

// How many times the home advantage counts toward the margin.
pub fn Game.home_weight(self) -> Int {
  if @entered.is_neutral { 0 } else { 1 }
}

pub type Group { pub readonly teams: List<Text>, pub readonly games: List<Game> }
  claim @teams.size >= 2
  claim every game in @games {
    game.home < @teams.size and game.away < @teams.size and game.home != game.away
  }
  claim every game in @games {
    @teams.get(game.home) == game.entered.home and @teams.get(game.away) == game.entered.away
  }
  // No team is listed twice.
  claim every a in 0..@teams.size {
    every b in 0..a { @teams[a] != @teams[b] }
  }
  // Each team has played one that's listed before it, so a chain leads from any team to the first.
  claim every team in 1..@teams.size {
    any game in @games { max(game.home, game.away) == team }
  }

pub spec fn Group.times_played(self, entered: Result) -> Int {
  @games.count(game => game.entered == entered)
}

// Returns the teams' positions, in the order of their names.
pub fn Group.alphabetical(self) -> List<Size> {
  claim result.size == @teams.size and result.all_distinct(team => team)
  claim every team in result { team < @teams.size }
  claim every team in 0..@teams.size { result.has(team) }

  keys = @teams.map(name => team_key(name))
  List<Size>.filled_by(keys.size, team => team).sorted_by(team => keys[team][..])
}

fn Group.new(first: Result) -> Group {
  Group { teams: [first.home, first.away], games: [Game { home: 0, away: 1, entered: first }] }
}

spec fn involves(entered: Result, name: Text) -> Bool {
  entered.home == name or entered.away == name
}

spec fn are_apart(a: Group, b: Group) -> Bool {
  every name in a.teams { not b.teams.has(name) }
}

// Adds the game if either of its teams is in the group, and returns whether it did.
fn Group.admit(edit self, entered: Result) -> Bool {
  claim result == ((old @teams).has(entered.home) or (old @teams).has(entered.away))
  claim result or self == old self
  claim every other: Result {
    @times_played(other)
      == (old self).times_played(other) + if result and other == entered { 1 } else { 0 }
  }

  claim every name in @teams { (old @teams).has(name) or involves(entered, name) }

  newcomer = @teams.size
  match (@teams.find(entered.home), @teams.find(entered.away)) {
    (none, none) => return false
    (some(home), some(away)) => @games.push(Game { home, away, entered })
    (some(home), none) => {
      @teams.push(entered.away)
      @games.push(Game { home, away: newcomer, entered })
    }
    (none, some(away)) => {
      @teams.push(entered.home)
      @games.push(Game { home: newcomer, away, entered })
    }
  }

  true
}

// Removes the first waiting result, and all that chains of games link to it, as a group.
fn take_group(edit waiting: List<Result>) -> Group {
  require waiting.size > 0
  claim every entered: Result {
    result.times_played(entered) + waiting.count_of(entered) == (old waiting).count_of(entered)
  }

  claim every left in waiting { (old waiting).has(left) }
  claim every left in waiting {
    not result.teams.has(left.home) and not result.teams.has(left.away)
  }

  claim every name in result.teams {
    any entered in old waiting { involves(entered, name) }
  }

  spec all = waiting
  var group = Group(waiting.remove(0))
  loop {
    invariant every left in waiting { all.has(left) }

    var unlinked = List<Result>()
    for at, next in waiting {
      invariant every entered: Result {
        group.times_played(entered) + unlinked.count_of(entered) + waiting[at..].count_of(entered)
          == all.count_of(entered)
      }

      invariant if unlinked.size == at {
        every left in unlinked {
          not group.teams.has(left.home) and not group.teams.has(left.away)
        }
      }

      if not group.admit(next) { unlinked.push(next) }
    }

    is_complete = unlinked.size == waiting.size
    waiting = unlinked
    if is_complete { return group }
  }
}

// Returns the groups, with the largest first, and those of one size in order of their first names.
pub fn split(results: [Result]) -> List<Group> {
  claim result.is_empty() == results.is_empty()

  // The groups hold each game exactly as often as it was entered.
  claim every entered: Result {
    result.sum(group => group.times_played(entered)) == results.count_of(entered)
  }

  // No team is in two groups.
  claim every a in 0..result.size {
    every b in 0..result.size { a == b or are_apart(result[a], result[b]) }
  }

  claim every group in result {
    every name in group.teams { is_named(results, name) }
  }

  var waiting = copy results, groups = List<Group>()
  while not waiting.is_empty() {
    invariant every left in waiting { results.has(left) }

    invariant every entered: Result {
      groups.sum(group => group.times_played(entered)) + waiting.count_of(entered)
        == results.count_of(entered)
    }

    invariant every group in groups {
      every left in waiting {
        not group.teams.has(left.home) and not group.teams.has(left.away)
      }
    }

    invariant every a in 0..groups.size {
      every b in 0..groups.size { a == b or are_apart(groups[a], groups[b]) }
    }

    groups.push(take_group(edit waiting))
  }

  groups.sort_by(group => (-group.teams.size, team_key(group.teams[group.alphabetical()[0]])))
  groups
}

pub spec fn all_games(league: [Group]) -> [Result] {
  claim every entered: Result {
    result.count_of(entered) == league.sum(group => group.times_played(entered))
  }

  last = league.last() else return []
  all_games(league[..league.size - 1]) + last.games.map(game => game.entered)
}

// Returns the groups for results as they were read, in which a team may have several spellings.
pub fn league_of(results: [Result]) -> List<Group> {
  claim result.is_empty() == results.is_empty()

  // The groups hold each game exactly as often as it was entered, under any spelling.
  claim every entered: Result {
    all_games(result).count(game => is_same_game(game, entered))
      == results.count(game => is_same_game(game, entered))
  }

  // No name is in two groups.
  claim every a in 0..result.size {
    every b in 0..result.size { a == b or are_apart(result[a], result[b]) }
  }

  // No team is listed twice under different spellings, in one group or in two.
  claim every these in result {
    every those in result {
      every a in these.teams {
        every b in those.teams { a == b or team_key(a) != team_key(b) }
      }
    }
  }

  unified = spellings.unify(results)
  league = split(unified)
  prove is_permutation(all_games(league), unified)
  prove every entered: Result {
    unified.count(game => is_same_game(game, entered))
      == results.count(game => is_same_game(game, entered))
  } by {
    respelling_keeps_count(unified, results, entered)
  }

  league
}

proof fn respelling_keeps_count(a: [Result], b: [Result], entered: Result) {
  require a.size == b.size, every at in 0..a.size { is_same_game(a[at], b[at]) }
  claim a.count(game => is_same_game(game, entered)) == b.count(game => is_same_game(game, entered))

  if a.size > 0 {
    respelling_keeps_count(a[..a.size - 1], b[..b.size - 1], entered)
  }
}

// A team, by its group's position in the league and its own in that group.
pub data Member { group: Size, team: Size }

pub spec fn is_member(league: [Group], member: Member) -> Bool {
  member.group < league.size and member.team < league[member.group].teams.size
}
