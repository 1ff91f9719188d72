// Picks the fixture that would best connect the league, by the gaps between teams.
import ./analysis { Analysis }
import ./exact { Fraction }
import ./fixtures { Listing, Team }
import ./gaps
import ./groups { Group }

// `new_pairs` is how many more pairs of teams could be compared, so it's 0 within a group.
pub data Choice { listing: Listing, new_pairs: Int }

// Within a group, `gap` is the one between the fixture's teams. Between two groups, it's the sum of
// each team's average gap in its own. The new pairs' average gap would be one more than that, so of
// two fixtures with as many new pairs, the one with the smaller sum leaves the smaller total.
type Merit { new_pairs: Int, gap: Fraction }

fn Merit.exceeds(self, other: Merit) -> Bool {
  if @new_pairs != other.new_pairs { return @new_pairs > other.new_pairs }
  order = @gap.compare(other.gap)
  if @new_pairs == 0 { order > 0 } else { order < 0 }
}

// An unrated team counts as a group of one.
fn group_size(team: Team, league: [Group]) -> Int {
  if team.member is some(member) { league[member.group].teams.size } else { 1 }
}

// Looks up the team's average gap in its own group. An unrated team has no gaps.
fn look_up_average(team: Team, averages: [List<Fraction>]) -> Fraction {
  if team.member is some(member) { averages[member.group][member.team] } else { Fraction.zero() }
}

fn Merit.of(listing: Listing, analysis: Analysis, averages: [List<Fraction>]) -> Merit {
  claim result.new_pairs == pairs_joined(listing, analysis.solved.league)

  if listing.home.member is some(home)
      and listing.away.member is some(away)
      and home.group == away.group {
    inverse = analysis.inverses[home.group]
    numerator = gaps.gap(inverse, home.team, away.team)
    return Merit { new_pairs: 0, gap: Fraction { numerator, denominator: inverse.determinant } }
  }

  league = analysis.solved.league
  Merit {
    new_pairs: group_size(listing.home, league) * group_size(listing.away, league),
    gap: look_up_average(listing.home, averages).add(look_up_average(listing.away, averages)),
  }
}

// The size of the team's group, if it has one in this league.
spec fn linked_count(team: Team, league: [Group]) -> Int {
  if team.member is some(member) and league.get(member.group) is some(group) {
    group.teams.size
  } else {
    1
  }
}

pub spec fn pairs_joined(listing: Listing, league: [Group]) -> Int {
  if listing.home.member is some(home) and listing.away.member?.group == home.group { return 0 }
  linked_count(listing.home, league) * linked_count(listing.away, league)
}

// Returns the first listed if several tie.
pub fn choose(listings: [Listing], analysis: Analysis) -> Choice {
  require listings.size > 0

  // It's one of the fixtures, and no other would let more pairs be compared.
  claim listings.has(result.listing)
    and result.new_pairs == pairs_joined(result.listing, analysis.solved.league)
  claim every other in listings {
    pairs_joined(other, analysis.solved.league) <= result.new_pairs
  }

  league = analysis.solved.league
  averages = List.filled_by(league.size, at => {
    size = league[at].teams.size
    List.filled_by(size, team => gaps.average_gap(analysis.inverses[at], team, size))
  })

  merits = listings.map(listing => Merit.of(listing, analysis, averages))
  var best = 0
  for at, merit in merits {
    invariant every done in 0..at { merits[done].new_pairs <= merits[best].new_pairs }

    if merit.exceeds(merits[best]) { best = at }
  }

  Choice { listing: listings[best], new_pairs: merits[best].new_pairs }
}
