// Lists the fixtures against the league that the played games made, and predicts their margins.
import graph
import ./exact { Fraction }
import ./fit { Fit }
import ./groups { Group, Member }
import ./repeats
import ./scores { Fixture, Sheet }
import ./spellings
import ./team_names { team_key }

// `member` is none for a team that has no games, and so no rating.
pub data Team { name: Text, key: Text, member: Member? }

// A line of the list. `copies` is how many times the fixture was entered, under any spelling.
pub data Listing { home: Team, away: Team, is_neutral: Bool, copies: Int }

// The team with this key has this place in the league.
pub spec fn is_at(league: [Group], member: Member, key: Str) -> Bool {
  groups.is_member(league, member) and team_key(league[member.group].teams[member.team]) == key
}

pub spec fn has_team(group: Group, key: Str) -> Bool {
  any name in group.teams { team_key(name) == key }
}

// A team that has played has its place and its name in the league, and any other has no place.
pub spec fn Team.is_placed(self, league: [Group]) -> Bool {
  team_key(@name) == @key
    and if @member is some(member) {
      is_at(league, member, @key) and @name == league[member.group].teams[member.team]
    } else {
      every group in league { not has_team(group, @key) }
    }
}

fn members_by_key(league: [Group]) -> Map<Text, Member> {
  claim every key, member in result { is_at(league, member, key) }
  claim every group in league {
    every name in group.teams { result.has(team_key(name)) }
  }

  var members = Map<Text, Member>()
  for at, group in league {
    for team, name in group.teams { members[team_key(name)] = Member { group: at, team } }
  }

  members
}

// A rated team keeps the name that its table gives it, however the fixtures spell it.
fn Team.of(
  key: Str,
  league: [Group],
  members: Map<Text, Member>,
  spelled: Map<Text, Text>,
) -> Team {
  if members.get(key) is some(member) {
    return Team { name: league[member.group].teams[member.team], key, member }
  }

  Team { name: spelled.get(key) else panic("every name was counted"), key, member: none }
}

// With keys for names, repeats are equal, and fixtures sort into the order of the list.
fn by_keys(fixture: Fixture) -> Fixture {
  Fixture { ..fixture, home: team_key(fixture.home), away: team_key(fixture.away) }
}

spec fn is_keyed_as(fixture: Fixture, keyed: Fixture) -> Bool {
  team_key(fixture.home) == keyed.home
    and team_key(fixture.away) == keyed.away
    and fixture.is_neutral == keyed.is_neutral
}

// Returns each different fixture once, by its teams' keys and in their order, with its count.
fn distinct_fixtures(fixtures: [Fixture]) -> List<(Fixture, Int)> {
  claim result.all_distinct(((keyed, _)) => keyed)
  claim result.sum(((_, copies)) => copies) == fixtures.size
  claim every (keyed, copies) in result {
    copies > 0 and copies == fixtures.count(fixture => is_keyed_as(fixture, keyed))
  }

  claim every fixture in fixtures {
    if by_keys(fixture) returns own {
      any (keyed, _) in result { keyed == own }
    }
  }

  all_keyed = fixtures.map(fixture => by_keys(fixture))
  prove every keyed: Fixture {
    all_keyed.count_of(keyed) == fixtures.count(fixture => is_keyed_as(fixture, keyed))
  } by {
    keying_keeps_count(fixtures, all_keyed, keyed)
  }

  repeats.tally(all_keyed).sorted()
}

proof fn keying_keeps_count(fixtures: [Fixture], all_keyed: [Fixture], keyed: Fixture) {
  require all_keyed.size == fixtures.size
  require every at in 0..fixtures.size { is_keyed_as(fixtures[at], all_keyed[at]) }
  claim all_keyed.count_of(keyed) == fixtures.count(fixture => is_keyed_as(fixture, keyed))

  last = fixtures.size - 1
  if last >= 0 {
    keying_keeps_count(fixtures[..last], all_keyed[..last], keyed)
  }
}

pub spec fn Listing.stands_for(self, fixture: Fixture) -> Bool {
  is_keyed_as(fixture, Fixture { home: @home.key, away: @away.key, is_neutral: @is_neutral })
}

// Returns the fixtures in order of home name, then away name, with neutral last.
pub fn list(fixtures: [Fixture], league: [Group]) -> List<Listing> {
  // Every fixture is on just one line, and each line counts just the fixtures that it stands for.
  claim every fixture in fixtures {
    if by_keys(fixture) returns _ {
      any listing in result { listing.stands_for(fixture) }
    }
  }

  claim result.all_distinct(listing => (listing.home.key, listing.away.key, listing.is_neutral))
  claim every listing in result {
    listing.copies > 0 and listing.copies == fixtures.count(fixture => listing.stands_for(fixture))
  }

  claim result.sum(listing => listing.copies) == fixtures.size
  claim every listing in result {
    listing.home.is_placed(league) and listing.away.is_placed(league)
  }

  members = members_by_key(league)
  spelled = spellings.in_fixtures(fixtures)
  distinct_fixtures(fixtures).map(((keyed, copies)) => Listing {
    home: Team.of(keyed.home, league, members, spelled),
    away: Team.of(keyed.away, league, members, spelled),
    is_neutral: keyed.is_neutral,
    copies,
  })
}

// Returns the home team's predicted margin, or none if no chain of played games links the teams.
pub fn Listing.margin(self, solved: Fit) -> Fraction? {
  claim if @home.member is some(host)
      and @away.member is some(guest)
      and host.group == guest.group {
    result is some(margin)
      and margin.denominator == solved.ratings.denominator
      and margin.numerator.value()
        == fit.rating(solved.ratings, host.group, host.team)
          - fit.rating(solved.ratings, guest.group, guest.team)
          + if @is_neutral { 0 } else { fit.advantage(solved.ratings) }
  } else {
    result is none
  }

  home = try @home.member
  away = try @away.member
  if home.group != away.group { return none }

  ratings = solved.ratings.by_group[home.group]
  var numerator = ratings[home.team].sub(ratings[away.team])
  if not @is_neutral and solved.ratings.home_advantage is some(advantage) {
    numerator = numerator.add(advantage)
  }

  Fraction { numerator, denominator: solved.ratings.denominator }
}

// Teams that no chain of played games links are never compared, and those that one links always
// are.
pub proof fn predicted_just_if_linked(sheet: Sheet, solved: Fit, listing: Listing) {
  require solved.league == groups.league_of(sheet.results)
  require list(sheet.fixtures, solved.league).has(listing)
  claim if listing.margin(solved) returns margin {
    (margin is not none) == any group in solved.league {
      has_team(group, listing.home.key) and has_team(group, listing.away.key)
    }
  }

  prove every at in 0..solved.league.size {
    has_team(solved.league[at], listing.home.key) == (listing.home.member?.group == at)
      and has_team(solved.league[at], listing.away.key) == (listing.away.member?.group == at)
  } by {
    is_only_in_own_group(sheet, solved.league, listing.home, at)
    is_only_in_own_group(sheet, solved.league, listing.away, at)
  }
}

proof fn is_only_in_own_group(sheet: Sheet, league: [Group], team: Team, at: Int) {
  require league == groups.league_of(sheet.results), team.is_placed(league), 0 <= at < league.size
  claim has_team(league[at], team.key) == (team.member?.group == at)
}

// Whether the two teams have a fixture, either way round and at any venue.
pub fn are_to_meet(listings: [Listing], a: Member, b: Member) -> Bool {
  listings.any(listing => {
    (home, away) = (listing.home.member, listing.away.member)
    (home == a and away == b) or (home == b and away == a)
  })
}

// Returns the teams that appear only in fixtures, in order of their names.
pub fn unrated(listings: [Listing]) -> List<Team> {
  var teams = Set<Team>()
  for listing in listings {
    if listing.home.member is none { teams.add(listing.home) }
    if listing.away.member is none { teams.add(listing.away) }
  }

  teams.keys().sorted_by(team => team.key[..])
}

// Returns how many groups there will be once every fixture is played. Each unrated team starts as
// a group of its own, which is numbered after the league's.
pub fn groups_once_played(listings: [Listing], league: [Group]) -> Int {
  var newcomers = Map<Text, Size>()
  for at, team in unrated(listings) { newcomers[team.key] = league.size + at }

  var linked = graph.UnionFind.new(), count = league.size + newcomers.size
  for listing in listings {
    if linked.union(listing.home.group(newcomers), listing.away.group(newcomers)) { count -= 1 }
  }

  count
}

fn Team.group(self, newcomers: Map<Text, Size>) -> Size {
  @member?.group else newcomers.get(@key) else panic("every unrated team has a number")
}
