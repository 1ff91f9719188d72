// The sections on playoff places and on fixtures are tested with their own modules.
import random
import server/scenarios
import ./model
import ./model_fixtures
import ./model_report
import ./outputs { expect_report, report_of, unpadded }
import ./samples { FewPlaces, RandomGame, Spelling, TypedGame, TypedGames, csv_of, results_of }

fn expect_matches_model(games: [TypedGame], to_play: [TypedGame], top: Places?) {
  meant = results_of(games.map(typed => typed.meant))
  scheduled = samples.fixtures_of(to_play.map(typed => typed.meant))
  for precision in Precision.all {
    lines = model_report.lines_for(meant, precision == :exact, top)
      + model_fixtures.lines_for(meant, scheduled, precision == :exact)
    var expected = lines.join("\n")

    // The fixtures only name the teams that the games leave unnamed.
    for source in [games, to_play] {
      for team in model.teams(results_of(source.map(typed => typed.meant))) {
        expected = expected.replace(team, samples.shown_name(source, team))
      }
    }

    printed = report_of(csv_of(games, to_play, are_fixtures_first: true), precision, top)
    expect unpadded(printed).join("\n") == expected
  }
}

// Generated values lean toward a few teams. Games that are spread evenly, and few of them, make
// more groups and splits.
fn even_games(edit generator: random.Rng, count: Int) -> List<TypedGame> {
  var games = List<TypedGame>()
  for _ in 0..count {
    games.push(TypedGame {
      meant: RandomGame {
        home: generator.below(7),
        away: generator.below(7),
        home_score: generator.below(4),
        away_score: generator.below(4),
        is_neutral: generator.below(4) == 0,
      },
      home: Spelling.all[generator.below(Spelling.all.size)],
      away: Spelling.all[generator.below(Spelling.all.size)],
    })
  }

  games
}

// The summary and the tables

test "with no games, there's nothing to rate" {
  expect report_of("") == "No games have been played, so there's nothing to rate.\n"
}

test "one group, with a home advantage" with scenarios {
  lines = "Ash,5,Elm,0; Elm,0,Ash,1; Oak,1,Elm,1,neutral"
  expect_report("--exact", lines, """
    3 teams, 3 games.
    Home advantage: +2 a game, which is taken out of the results.

    Rank  Team  Games  Rating  = Results  + Opposition
       1  Ash       2      +2         +3            -1
      =2  Elm       3      -1         -2            +1
      =2  Oak       1      -1          0            -1

    No single game's removal would change the leader.

    Best match to add: Ash v Oak
      Of the teams that haven't met, no two are more weakly linked.

    """)
}

test "separate groups get separate tables" with scenarios {
  lines = "Ash,9,Elm,0; Fir,1,Oak,0; Oak,2,Yew,2"
  expect_report("", lines, """
    5 teams, 3 games, in 2 groups.
    No chain of games links the groups, so teams in different groups can't be compared.
    Home advantage: this schedule can't reveal one, so none is counted.

    Group 1: 3 teams, 2 games
    Rank  Team  Games  Rating  = Results  + Opposition
       1  Fir       1   +0.67      +1.00         -0.33
      =2  Oak       2   -0.33      -0.50         +0.17
      =2  Yew       1   -0.33       0.00         -0.33

    Group 2: 2 teams, 1 game
    Rank  Team  Games  Rating  = Results  + Opposition
       1  Ash       1   +4.50      +9.00         -4.50
       2  Elm       1   -4.50      -9.00         +4.50

    Removing any one of these games would change a group's leader:
      Fir 1, Oak 0  in group 1, Fir would have no games, and Oak and Yew would share the lead
      Ash 9, Elm 0  in group 2, Ash and Elm would have no games

    Best match to add: Oak v Ash
      It joins groups 1 and 2, so 6 more pairs of teams could be compared.

    """)
}

test "says when rounding hides what decided a rank" {
  lines = "Ash,0,Elm,0; ".repeat(200) + "Ash,0,Elm,1"
  expect report_of(lines).contains("1  Elm     201    0.00")
  expect report_of(lines).contains("Use --exact")
  expect not report_of(lines, :exact).contains("Use --exact")
}

// The games that would change a leader

test "says what each removal would do" {
  expect unpadded(report_of("A,5,B,0,neutral; A,0,B,1,neutral"))
    .has("A 5, B 0 (neutral) | B would lead")
  expect unpadded(report_of("A,1,B,0; A,1,B,0; A,0,B,1"))
    .has("A 1, B 0 (any one of 2) | A and B would share the lead")
  expect unpadded(report_of("A,1,B,0; B,1,C,0; C,0,D,0; D,0,E,0"))
    .has("B 1, C 0 | the group would split in two, led by A and by C, D and E")
}

test "a game is listed before the same score at a neutral venue" {
  lines = unpadded(report_of("A,1,B,0,neutral; A,1,B,0; A,0,B,2; B,0,A,0"))
  expect lines.filter(line => line.contains("A 1, B 0"))
    == ["A 1, B 0 | B would lead", "A 1, B 0 (neutral) | B would lead"]
}

test "the other groups still count toward the home advantage once a game is removed"
    with scenarios {
  lines = "Oak,0,Hazel,2; Oak,2,Hazel,1; Oak,1,Hazel,1; Hazel,0,Oak,2; Elm,0,Cedar,0; Elm,1,Cedar,0"
  expect_report("", lines, """
    4 teams, 6 games, in 2 groups.
    No chain of games links the groups, so teams in different groups can't be compared.
    Home advantage: -1.17 a game, which is taken out of the results.

    Group 1: 2 teams, 2 games
    Rank  Team   Games  Rating  = Results  + Opposition
       1  Elm        2   +0.83      +1.67         -0.83
       2  Cedar      2   -0.83      -1.67         +0.83

    Group 2: 2 teams, 4 games
    Rank  Team   Games  Rating  = Results  + Opposition
       1  Oak        4   +0.42      +0.83         -0.42
       2  Hazel      4   -0.42      -0.83         +0.42

    Removing any one of these games would change a group's leader:
      Hazel 0, Oak 2  in group 2, Hazel would lead

    Best match to add: Cedar v Hazel
      It joins groups 1 and 2, so 4 more pairs of teams could be compared.

    """)
}

test "a game that would change two groups' leaders has a line for each" with scenarios {
  lines = "Ash,2,Elm,0; Elm,2,Ash,1; Fir,1,Oak,0; Fir,2,Oak,1"
  expect_report("--exact", lines, """
    4 teams, 4 games, in 2 groups.
    No chain of games links the groups, so teams in different groups can't be compared.
    Home advantage: +3/2 a game, which is taken out of the results.

    Group 1: 2 teams, 2 games
    Rank  Team  Games  Rating  = Results  + Opposition
       1  Ash       2    +1/4       +1/2          -1/4
       2  Elm       2    -1/4       -1/2          +1/4

    Group 2: 2 teams, 2 games
    Rank  Team  Games  Rating  = Results  + Opposition
       1  Oak       2    +1/4       +1/2          -1/4
       2  Fir       2    -1/4       -1/2          +1/4

    Removing any one of these games would change a group's leader:
      Ash 2, Elm 0  in group 1, Elm would lead
                    in group 2, Fir would lead
      Elm 2, Ash 1  in group 2, Fir would lead

    Best match to add: Ash v Fir
      It joins groups 1 and 2, so 4 more pairs of teams could be compared.

    """)
}

// The best match

test "the match may join groups that aren't listed next to each other" {
  lines = unpadded(report_of("A,1,B,0; C,1,D,0; C,1,D,0; E,1,F,0; F,1,G,0"))
  expect lines.has("Best match to add: F v C")
  expect lines.has("It joins groups 1 and 3, so 6 more pairs of teams could be compared.")
}

test "no match is suggested if every two teams have met" {
  expect unpadded(report_of("A,1,B,0"))
    .has("There's no unplayed match to suggest, since every two teams have met.")
}

// The whole report, for generated leagues

test "shuffling the lines changes nothing" (
  games: TypedGames,
  to_play: TypedGames,
  top: FewPlaces?,
  seed: u32,
) {
  csv = csv_of(games, to_play)
  var shuffled = csv.lines(), generator = random.new(seed)
  generator.shuffle(edit shuffled)
  expect report_of(shuffled.join("\n"), :exact, top) == report_of(csv, :exact, top)
}

test "every word and figure is where the model puts it" (
  games: TypedGames,
  to_play: TypedGames,
  top: FewPlaces?,
) {
  set_time_limit(120s)
  expect_matches_model(games, to_play, top)
}

test "sparse leagues are reported as the model reports them" (seed: u32, top: FewPlaces?) {
  set_time_limit(120s)
  var generator = random.new(seed)
  (game_count, fixture_count) = (3 + generator.below(6), generator.below(8))
  games = even_games(edit generator, game_count)
  expect_matches_model(games, even_games(edit generator, fixture_count), top)
}
