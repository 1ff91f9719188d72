import ./samples { TypedGames, csv_of, game, results_of, shown_name }
import ./scores { parse }

test "a team's spellings become its commonest one" {
  sheet = parse("CAFÉ,1,ash,0\nCafé,2,Ash,0\nCafé,3,Cafe,0\nCafe\u{301}\u{200b},4,Oak,0")
  expect unify(sheet.results) == [
    game("Café", 1, "Ash", 0),
    game("Café", 2, "Ash", 0),
    game("Café", 3, "Cafe", 0),
    game("Café", 4, "Oak", 0),
  ]
}

test "however the teams are spelled, each game is read as it was meant" (games: TypedGames) {
  expected = results_of(games.map(typed => typed.meant)).map(meant => Result {
    ..meant,
    home: shown_name(games, meant.home),
    away: shown_name(games, meant.away),
  })

  expect unify(parse(csv_of(games)).results) == expected
}
