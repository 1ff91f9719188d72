// A slow and obvious version of the spec, which shares no logic with the program.
import ./scores { Result }

pub fn teams(results: [Result]) -> List<Text> {
  Set.of(results.map(game => game.home) + results.map(game => game.away)).keys().sorted()
}

// Returns the teams that a chain of games links to this one, including itself.
pub fn linked_to(results: [Result], team: Str) -> List<Text> {
  var reached = Set<Text>()
  reached.add(team)
  for _ in results {
    for game in results {
      if reached.has(game.home) or reached.has(game.away) { reached.extend([game.home, game.away]) }
    }
  }

  reached.keys().sorted()
}
