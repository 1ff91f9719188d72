# ratings

Rates the teams of an unfinished league from their score margins, in exact fractions. It prints the
table, the single games whose removal would change the leader, and the unplayed match that would
best connect the league. Teams with no chain of games between them get separate tables.

## Running it

    stet release -o out/ratings
    out/ratings examples/league.csv
    out/ratings --exact < examples/league.csv    # fractions, in place of two decimal places

The scores are CSV, with a line for each game. The heading is optional. Add `neutral` if neither
team was at home, and put quotes around a name that has a comma.

    home, home score, away, away score, venue
    Otters, 4, Badgers, 0
    Otters, 3, Moles, 1
    Herons, 2, Foxes, 1
    Foxes, 2, Otters, 1
    Foxes, 3, Badgers, 0
    Badgers, 2, Moles, 1
    Herons, 1, Otters, 1, neutral
    Badgers, 1, Foxes, 2
    Kestrels, 5, Wrens, 0
    Wrens, 2, Swifts, 2

For those, it prints:

    8 teams, 10 games, in 2 groups.
    No chain of games links the groups, so teams in different groups can't be compared.
    Home advantage: +1.20 a game, which is taken out of the results.

    Group 1: 5 teams, 8 games
    Rank  Team     Games  Rating  = Results  + Opposition
       1  Otters       4   +0.76      +0.95         -0.19
       2  Foxes        4   +0.64      +1.00         -0.36
       3  Herons       2   +0.60      -0.10         +0.70
       4  Moles        2   -0.61      -0.30         -0.32
       5  Badgers      4   -1.39      -1.75         +0.36

    Group 2: 3 teams, 2 games
    Rank  Team      Games  Rating  = Results  + Opposition
       1  Kestrels      1   +2.13      +3.80         -1.67
       2  Swifts        1   -0.47      +1.20         -1.67
       3  Wrens         2   -1.67      -2.50         +0.83

    Removing any one of these games would change a group's leader:
      Foxes 2, Otters 1    in group 1, Foxes and Otters would share the lead
      Herons 2, Foxes 1    in group 1, Herons and Otters would share the lead
      Otters 4, Badgers 0  in group 1, Foxes would lead
      Kestrels 5, Wrens 0  in group 2, Kestrels would have no games, and Swifts would lead

    Best match to add: Otters v Wrens
      It joins groups 1 and 2, so 15 more pairs of teams could be compared.

It exits with 1 for a mistake in the scores, 2 for a wrong option or a file that it can't read, and
3 if it couldn't write the report. On four cores, 200 teams with 3,000 games take about a second,
and 600 teams with 4,000 games take about half a minute.

## Reading the table

A game's margin is predicted as the home team's rating, minus the away team's, plus the home
advantage. The ratings and the advantage are those with the least sum of squared errors.

- **Results** is the team's average margin, with the home advantage taken out.
- **Opposition** is the average rating of the teams that it faced, counting each game.
- **Rating** is exactly their sum, though the rounded figures may be 0.01 apart. A rank such as `=2`
  is an exact tie.

A schedule reveals a home advantage once it has a loop of games whose venues don't cancel out, such
as a return match. One loop is enough, so early in a season the figure can be far off.

## What's proved, checked and tested

Proved, for any results once they've been read:

- A chain of games links every two teams in a group, no team is in two groups, and the groups hold
  every game exactly as often as it was entered.
- In a group's table, one team ranks ahead of another just if its exact rating is higher, and each
  row's results and opposition add up to its rating.
- Reordering the results doesn't change the report.
- A suggested match is between teams that haven't met, and joins two groups if there are several.

Checked on every run, which stops with no table if the check fails:

- Each group's ratings sum to zero, and no other ratings and home advantage fit the margins better.
  It's proved that an answer which passes the check has both properties. That the solver's answer
  always passes is only tested.

Only tested, mostly against a slow model that solves the textbook's equations:

- Whether the schedule reveals a home advantage.
- That a table has each team once, and that results and opposition are the averages described above.
- Which games would change a leader, and who would lead instead.
- That a match is suggested whenever there's one to play, and that it's the best.
- Reading the scores, matching the spellings of a name, rounding, and the report's wording.
