// Lists the fixtures against the league that the played games made, and predicts their margins.
import graph
import ./exact { Fraction }
import ./fit { Fit }
import ./groups { Group, Member }
import ./scores { Fixture, team_key }

// `member` is none for a team that has no games, and so no rating.
pub data Team { name: Text, key: Text, member: Member? }

// A line of the list. `copies` is how many times the fixture was entered, under any spelling.
pub data Listing { home: Team, away: Team, is_neutral: Bool, copies: Int }

fn members_by_key(league: [Group]) -> Map<Text, Member> {
  var members = Map<Text, Member>()
  for at, group in league {
    for team, name in group.teams { members[team_key(name)] = Member { group: at, team } }
  }

  members
}

// Returns each team's commonest spelling in the fixtures, by its key.
fn spellings_in(fixtures: [Fixture]) -> Map<Text, Text> {
  var uses = Map<Text, Int>()
  for fixture in fixtures {
    uses.increment(fixture.home)
    uses.increment(fixture.away)
  }

  scores.commonest_spellings(uses)
}

// A rated team keeps the name that its table gives it, however the fixtures spell it.
fn Team.of(
  key: Str,
  league: [Group],
  members: Map<Text, Member>,
  spellings: Map<Text, Text>,
) -> Team {
  if members.get(key) is some(member) {
    return Team { name: league[member.group].teams[member.team], key, member }
  }

  Team { name: spellings.get(key) else panic("every name was counted"), key, member: none }
}

// With keys for names, repeats are equal, and fixtures sort into the order of the list.
fn by_keys(fixture: Fixture) -> Fixture {
  Fixture { ..fixture, home: team_key(fixture.home), away: team_key(fixture.away) }
}

// Returns each different fixture once, by its teams' keys and in their order, with its count.
fn tally(fixtures: [Fixture]) -> List<(Fixture, Int)> {
  var counts = Map<Fixture, Int>()
  for fixture in fixtures { counts.increment(by_keys(fixture)) }
  counts.map((keyed, copies) => (keyed, copies)).sorted()
}

// Returns the fixtures in order of home name, then away name, with neutral last.
pub fn list(fixtures: [Fixture], league: [Group]) -> List<Listing> {
  members = members_by_key(league)
  spellings = spellings_in(fixtures)
  tally(fixtures).map(((keyed, copies)) => Listing {
    home: Team.of(keyed.home, league, members, spellings),
    away: Team.of(keyed.away, league, members, spellings),
    is_neutral: keyed.is_neutral,
    copies,
  })
}

// Returns the home team's predicted margin, or none if no chain of played games links the teams.
pub fn Listing.margin(self, solved: Fit) -> Fraction? {
  home = try @home.member
  away = try @away.member
  if home.group != away.group { return none }

  ratings = solved.ratings.by_group[home.group]
  var numerator = ratings[home.team].sub(ratings[away.team])
  if not @is_neutral and solved.ratings.home_advantage is some(advantage) {
    numerator = numerator.add(advantage)
  }

  Fraction { numerator, denominator: solved.ratings.denominator }
}

// Whether the two teams have a fixture, either way round and at any venue.
pub fn are_to_meet(listings: [Listing], a: Member, b: Member) -> Bool {
  listings.any(listing => {
    (home, away) = (listing.home.member, listing.away.member)
    (home == a and away == b) or (home == b and away == a)
  })
}

// Returns the teams that appear only in fixtures, in order of their names.
pub fn unrated(listings: [Listing]) -> List<Team> {
  var teams = Set<Team>()
  for listing in listings {
    if listing.home.member is none { teams.add(listing.home) }
    if listing.away.member is none { teams.add(listing.away) }
  }

  teams.keys().sorted_by(team => team.key[..])
}

// Returns how many groups there will be once every fixture is played. Each unrated team starts as
// a group of its own, which is numbered after the league's.
pub fn groups_once_played(listings: [Listing], league: [Group]) -> Int {
  var newcomers = Map<Text, Size>()
  for at, team in unrated(listings) { newcomers[team.key] = league.size + at }

  var linked = graph.UnionFind.new(), count = league.size + newcomers.size
  for listing in listings {
    if linked.union(listing.home.group(newcomers), listing.away.group(newcomers)) { count -= 1 }
  }

  count
}

fn Team.group(self, newcomers: Map<Text, Size>) -> Size {
  @member?.group else newcomers.get(@key) else panic("every unrated team has a number")
}
