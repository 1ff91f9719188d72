# ratings

`ratings` is a command for the organizer of an amateur league whose teams have played different
opponents and different numbers of games. It finds the ratings that best match the score margins,
in exact fractions, and prints a table. It also lists the single games whose removal would change
the leader, and suggests the unplayed match that would best connect the league. Teams with no chain
of games between them are never compared, so they get separate tables.

It can also name the teams in the playoff places. If the sheet lists the games still to play, it
predicts their margins and says which is best to play next.

## Running it

Build it from the top of this project, and give it the scores in a file or on standard input. It
prints figures to two decimal places, or as fractions if you add `--exact`.

    stet release -o out/ratings
    out/ratings examples/league.csv
    out/ratings --exact < examples/league.csv

The scores are CSV, with a line for each game. The heading is optional. Add `neutral` if neither
team was at home, and put quotes around a name that has a comma. This is examples/league.csv:

    home, home score, away, away score, venue
    Otters, 4, Badgers, 0
    Otters, 3, Moles, 1
    Herons, 2, Foxes, 1
    Foxes, 2, Otters, 1
    Foxes, 3, Badgers, 0
    Badgers, 2, Moles, 1
    Herons, 1, Otters, 1, neutral
    Badgers, 1, Foxes, 2
    Kestrels, 5, Wrens, 0
    Wrens, 2, Swifts, 2

For those, it prints:

    8 teams, 10 games, in 2 groups.
    No chain of games links the groups, so teams in different groups can't be compared.
    Home advantage: +1.20 a game, which is taken out of the results.

    Group 1: 5 teams, 8 games
    Rank  Team     Games  Rating  = Results  + Opposition
       1  Otters       4   +0.76      +0.95         -0.19
       2  Foxes        4   +0.64      +1.00         -0.36
       3  Herons       2   +0.60      -0.10         +0.70
       4  Moles        2   -0.61      -0.30         -0.32
       5  Badgers      4   -1.39      -1.75         +0.36

    Group 2: 3 teams, 2 games
    Rank  Team      Games  Rating  = Results  + Opposition
       1  Kestrels      1   +2.13      +3.80         -1.67
       2  Swifts        1   -0.47      +1.20         -1.67
       3  Wrens         2   -1.67      -2.50         +0.83

    Removing any one of these games would change a group's leader:
      Foxes 2, Otters 1    in group 1, Foxes and Otters would share the lead
      Herons 2, Foxes 1    in group 1, Herons and Otters would share the lead
      Otters 4, Badgers 0  in group 1, Foxes would lead
      Kestrels 5, Wrens 0  in group 2, Kestrels would have no games, and Swifts would lead

    Best match to add: Otters v Wrens
      It joins groups 1 and 2, so 15 more pairs of teams could be compared.

## Reading the table

A game's margin is predicted as the home team's rating, minus the away team's, plus the home
advantage. The ratings and the advantage are those with the least sum of squared errors.

- **Results** is the team's average margin, with the home advantage taken out.
- **Opposition** is the average rating of the teams that it faced, counting each game.
- **Rating** is exactly their sum, though the rounded figures may be 0.01 apart. A rank such as `=2`
  is an exact tie. Tied teams are in order of names, and the next ranks are skipped, as in 1, 1, 3.

A schedule reveals a home advantage once it has a loop of games whose venues don't cancel out, such
as a return match. One loop is enough, so early in a season the figure can be far off.

## Playoff places

`--top N` names the N teams with the highest exact ratings, best first, just before the section on
removing games. N is a whole number, 1 or more. The rest of the report is unchanged, with or without
`--exact`. Take these scores:

    Yew, 2, Oak, 0, neutral
    Fir, 1, Oak, 1, neutral
    Fir, 0, Elm, 0, neutral
    Elm, 3, Ash, 0, neutral

With `--top 3`, the report gains:

    Playoff places: Yew, Elm, Fir and Oak
      Elm, Fir and Oak are tied for 2 places.

Teams with equal ratings are in order of names. The second line is only there if a tie leaves more
teams than places. If there are fewer rated teams than places, all are named. A team with no games
is never named, and with no games at all there's no such section.

**While the league is in separate groups, nobody is picked,** since a rating in one group says
nothing about a rating in another. So for examples/league.csv, `--top 4` gives:

    Playoff places can't be decided yet, since teams in different groups can't be compared.

If there's a place for every rated team, nothing needs comparing. So `--top 8` gives:

    Playoff places: every rated team, listed by group
      Group 1: Otters, Foxes, Herons, Moles and Badgers
      Group 2: Kestrels, Swifts and Wrens

## Fixtures and byes

A line with both scores blank is a fixture, so the sheet can hold the whole season. One blank score
is a mistake. A line with `Bye` on either side or both is skipped, even if it's scored as a
walkover, as in `Ash,3,Bye,0`. Any other mistake on such a line is still refused. Only the name
`Bye` is a bye, compared as teams' names are. So `BYE` is one, but `(Bye)` and `Bye week` are teams.

    Otters, , Herons,
    Moles, , Foxes, , neutral
    Wrens, , Otters,
    Swifts, , Larks,
    Swifts, , Larks,
    Badgers, , Bye,

With those lines added, the report above is unchanged as far as its best match, and then goes on:

    Best match to add: Otters v Wrens
      It joins groups 1 and 2, so 15 more pairs of teams could be compared.
      It's already a fixture.

    No games yet, so not rated: Larks

    Still to play: 5 fixtures
      Moles v Foxes (neutral)   Foxes by 1.26
      Otters v Herons           Otters by 1.36
      Swifts v Larks (2 times)  no prediction
      Wrens v Otters            no prediction
    Once these are played, the league will be in 1 group.

    Best fixture to play next: Wrens v Otters
      It lets 15 more pairs of teams be compared.

A prediction is the home team's rating, minus the away team's, plus any home advantage unless the
venue is neutral. It's `level` only if it's exactly zero, and there's none unless a chain of played
games links the teams. **Early predictions are rough.** With few games played, one odd score can
move a rating or the home advantage a long way.

The best fixture is the one to keep if pitches are short. It's the one that lets the most pairs of
teams be compared, with an unrated team as a group of one. If no fixture joins two groups, it's the
one whose teams are most weakly linked, whether or not they've met.

## Headings and mistakes

A mistake stops the run with its line number, and no report. If quotes make a row run over several
lines, as a missing closing quote does, the row's first line is named. If the scores aren't UTF-8,
that comes before any other mistake, and the line of the first bad byte is named.

The words in this section are compared as teams' names are, so case doesn't matter. A row is a
heading, and is skipped wherever it is, just if its cells are:

1. `home` or `home team`
2. `home score` or blank
3. `away` or `away team`
4. `away score` or blank
5. `venue`, blank or absent

So `Home,,Away,` is a heading, but `Home,1,Away,2` is a game and `Home,,Away,,neutral` is a fixture.
**Any other row that's shaped like a match is read as one,** with no warning. That includes a totals
row, and `Week 1,,12 Sept,`.

Two kinds of name are mistakes, on either side of a game, a fixture or a bye:

- **A ditto mark,** which is a name with nothing but quote marks and spaces. The quote marks are
  `"`, `“`, `”`, `„`, `″`, `〃` and the four apostrophes below. A name such as `“Oak”` is fine, though
  a stray straight quote is refused.
- **`TBD`, `TBC` or `TBA`,** even on both sides. Name the team, or remove the line. `TBD United` is
  a team.

## Which names are one team

These differences are ignored, both in telling teams apart and in putting them in order:

- Case, by Unicode's default rules.
- Spaces around a name, and the kind or number of spaces between two words.
- Invisible characters, such as a soft hyphen.
- Whether an accented letter was typed as one character or two.
- Which apostrophe was typed: `'`, `‘`, `’` or `ʼ` (U+0027, U+2018, U+2019 or U+02BC).

Any other difference makes another team, with no warning. So `St Mary’s` is `St Mary's`, but
`St Marys` isn't, and `IŞIK` isn't `Işık`. A team is shown by its commonest spelling as it was
typed, or the first in byte order if they tie. Only its played games count toward that, or its
fixtures if it has no games.

Text direction marks, which can come with pasted text, are ignored wherever they are in the scores,
and are never printed. They are U+061C, U+200E, U+200F, U+202A to U+202E, and U+2066 to U+2069.

## Exit codes and speed

It exits with 1 for a mistake in the scores, 2 for a wrong option or a file that it can't read, and
3 if it couldn't write the report. If the reader of a pipe goes away, it stops quietly with 141.

On four cores, 200 teams with 3,000 games take about a second, and 600 teams with 4,000 games take
about 45 seconds. Adding 3,000 fixtures to the first takes less than a tenth of a second more.

## What's proved, and what's only tested

A proof covers every input, while a test covers only those that it tries. The proofs are about the
answers that the program works out, and hold whenever it prints a report.

### Checked on every run

The ratings and the home advantage are checked on every run, which stops with no table if the check
fails. It's proved that if the check passes:

- Each group's ratings sum to zero, and no other ratings and home advantage fit the margins better.
- A home advantage is given when, and only when, the schedule can tell it apart from the teams'
  strength. If one is given, no other home advantage fits as well.

### Proved

- **Names.** No game or fixture that's read has a team that the program recognizes as a ditto mark,
  TBD, TBC or TBA.
- **Groups.** A chain of games links every two teams in a group. No team is listed twice, in one
  group or in two. Every game that was read is counted once, with its teams, scores and venue.
- **Tables.** A group's table has each of its teams once, in order of rank. A team's rank is one
  more than the number of teams in its group with a higher exact rating. Results and opposition are
  the averages described above, and add up to the rating.
- **Printing.** The report has a section for each group. Before a table is laid out as text, each
  rank, name and figure is in the right column. Putting a fraction in lowest terms keeps its value,
  and rounding finds the nearest hundredth.
- **Order.** Reordering the games and the fixtures doesn't change the report.
- **Parts of the search for games that would change a leader.** It starts from the teams that the
  tables rank first, tries every game in a group, and notices any difference in who leads.
- **The best match.** With one group, it's between two teams that haven't met, and one is found
  unless every two have met. With several groups, it joins the two largest.
- **Playoff places, with one group.** The teams picked are exactly those with fewer than N teams
  rated above them, each once and best first. So no team is picked while an equal or better one is
  left out. A tie is found when, and only when, more than N are picked. It has the right teams and
  the right number of places.
- **Playoff places, with several groups.** Every rated team is picked if there's a place for each,
  and otherwise nobody is.
- **`--top` only adds its section.** The rest of the report is the same, byte for byte.
- **Fixtures aren't games.** The report begins with exactly what the played games alone would give.
- **The list of fixtures.** Every fixture that was read is listed once, with the right number of
  repeats. A rated team has the same name there as in its table.
- **Predictions.** A fixture gets a margin when, and only when, its teams are in the same group. The
  margin is exactly the home team's rating minus the away team's, plus any home advantage unless the
  venue is neutral.
- **The best fixture.** It's one of those listed, and no other would let more pairs of teams be
  compared.

### Only tested

- **Reading.** Reading the scores and the N of `--top` is only tested. That includes skipping
  headings and byes, and the line that's named for a mistake.
- **Names.** Tests alone show which spellings are one team, and which of them is shown. They also
  show that ditto marks, TBD, TBC and TBA are recognized in every spelling, that they're refused on
  a bye's line, and that other names are accepted.
- **The check of the ratings.** That it never fails is only tested.
- **The games that would change a leader.** The list is tested, and not proved. No proof covers
  working out the ratings and groups without a game, or putting the list together.
- **The order of lists.** The order of the groups, of tied teams in a table or in the playoff
  places, and of the fixtures is only tested.
- **The best match and the best fixture.** That the match is the best of those allowed above is only
  tested. So is the choice among fixtures that would let equally many pairs be compared, which
  includes finding the most weakly linked teams when no fixture joins two groups.
- **The shorter parts of the report.** The playoff lists by group, the list of unrated teams, the
  number of groups to come and "It's already a fixture" are only tested.
- **The printed words.** Writing the answers out as text is only tested, apart from what's under
  **Printing** above. So it's proved which teams get the playoff places, but only tested that the
  printed line names them. The same goes for the home advantage, the games listed, the best match
  and the fixtures.

### How it's tested

The tests compare the whole report, apart from its padding, with that of a slow model that solves
the textbook's equations and deletes each game in turn. They use generated leagues of up to 7 teams,
14 games, 14 fixtures and 8 playoff places, in mixed spellings, with all four apostrophes. Other
tests add byes and every heading to such leagues, and try names that look alike, ditto marks,
undecided teams, direction marks, stray quotes and joined files. Each kind of mistake is put among
generated rows, to check the line that's named. The padding is tested on examples. The scripts in
test/ run the built program on the reports above, on large leagues, and for exit codes 0 to 3. They
also check that 3,000 fixtures at most double the time for 200 teams with 3,000 games.

## Working on the code

`stet prove` proves the claims, and `stet test --scripts` runs the tests. NOTES.md has the rules
that must always hold, and the finer rules that this page leaves out.

A run starts in src/main.stet. scores.stet reads the sheet, by the rules for names in
team_names.stet. analysis.stet splits the league into groups, solves it and checks the answer.
report.stet asks a module for each answer, such as pivotal.stet for the games that would change a
leader, and puts it into words. The longer proofs are in src/proofs/.

A module's tests are beside it, and src/reading/ has a file of tests for each rule of reading a
sheet. The slow model is in the files whose names start with `model`, and the tests' shared helpers
are in samples.tests and outputs.tests.
