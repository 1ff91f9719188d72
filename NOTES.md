# Notes

## Open questions
None.

## Rules that must always hold
1. Teams with no chain of games between them are never ranked against each other.
2. No other ratings and home advantage match the margins better, by the sum of squared errors. A
   home advantage is given if, and only if, the schedule can tell it apart from the teams' strength.
3. The ratings in each group sum to zero, and each rating is exactly its results plus its
   opposition.
4. Two teams share a rank only if their ratings are exactly equal. Rounding never decides a rank.
5. The order of the lines never changes what's printed.
6. A game is listed as changing the leader if, and only if, deleting it really does.
7. The suggested match has never been played, and it joins two groups if there's more than one.
   One is suggested unless every two teams have met.
8. Which of the four apostrophes was typed never changes a rating, a rank, a group or an order. It
   changes only how the name is shown.
9. Adding or removing text direction marks never changes the report.
10. A fixture never counts as a game. The report always begins with exactly what the played games
    alone would give.
11. A fixture has a prediction just if a chain of played games links its teams, and the prediction
    follows exactly from the table's ratings and home advantage.
12. Every fixture but a bye is accounted for exactly once.
13. No team is named for the playoffs while one that ranks above it, or ties with it, is left out.
14. `--top` only adds its section. The rest of the report is exactly as it is without it.
15. Adding or removing a bye, with or without scores, never changes the report.
16. A ditto mark, TBD, TBC or TBA is never reported as a team.
17. Adding or removing a heading never changes the report.
18. Every mistake in the scores is refused with the line number of a row that needs mending.
19. While the league is in several groups, nobody is named for the playoffs, unless there's a place
    for every rated team. Then all are named, with a line for each group.

## Other rules
- There's one home advantage for the whole league. So a game in one group can move the ratings, and
  even the leader, of another.
- The leaders are all the teams that rank first in their own group. A game changes the leader if the
  same scores without it have a different set of leaders. That includes making or breaking a tie,
  splitting a group so that the other part gets a leader of its own, and leaving a leader with no
  games.
- With several groups, the match that best connects the league is the one that lets the most pairs
  of teams be compared. With one, it's the match between the two most weakly linked teams that
  haven't met. The scores play no part in it.
- Different flags, such as England's and Scotland's, make different names. The single letter `ŉ`
  (U+0149) is different from any apostrophe followed by `n`.
- A score is a whole number from 0 to 2^63 - 1. A line with both scores blank is a fixture. One
  blank score is a mistake, whatever the other is. So is a team that plays itself, under any
  spelling, or a name with a control character.
- A skipped bye counts for nothing: it adds no team, and no use of a spelling. `Bye` on both sides
  isn't a team that plays itself, so `Bye,x,Bye,0` is refused for its score.
- A tab in a name counts as a space, and so does a line break in a quoted name.
- Text direction marks make no separate spelling, and a name with nothing else is blank.
- A quoted cell with a line break and two or more commas is a mistake, since it's likely to be
  games that were caught between two stray quotes, such as ditto marks.
- The first mistake stops the run, with no table. For a byte that isn't UTF-8, its own line is
  named, even inside a row of several lines.
- An ignored mark between a CR and its LF doesn't make them two line endings.
- Blank rows are skipped wherever they are. No games at all isn't a mistake.
- A heading's cell counts as blank if it has only spaces and invisible characters.
- Files may be joined. Byte-order marks are ignored wherever they are, and any line may end in LF,
  CR LF or CR.
- Two identical lines are two games. If removing one would change a leader, it's listed once, as
  "any one of 2".
- The home advantage may be negative. If the schedule can't reveal one, margins are taken as they are.
- Groups are listed from the largest down, and then by name, and never by strength. Tied teams and
  listed games are in order of names. After a tie, ranks are skipped, as in 1, 1, 3.
- Names are ordered by their characters' codes, ignoring case, so `Team 10` comes before `Team 2`,
  and `Zed` before `Éclair`. Each apostrophe counts as U+0027, so `O’Neil` comes before `Oak`.
- Rounding takes a half away from zero. If it makes two ratings with different ranks look the same,
  the report says so.
- Two teams have met if they've played at any venue. The suggested match doesn't say who should host.
- How weakly two teams are linked is their effective resistance, with each game as a wire of one ohm.
- Of the matches that would let the most pairs be compared, the one that links those pairs most
  tightly is suggested. Any tie that's left goes to the first by name.
- Fixtures are listed by home name, then away name, with neutral last. Repeats are listed once, with
  their count. `Ash v Oak (neutral)` and `Oak v Ash (neutral)` aren't repeats of each other.
- Only a prediction's final margin is rounded. Exactly zero is `level`, and any other margin that
  rounds to zero is `less than 0.01`.
- The suggested match is "already a fixture" if its teams have one, either way round, at any venue.
- Of the fixtures that would let the most pairs be compared, the best is the one that would leave
  those pairs the least total effective resistance, if it's played once. Any tie for the best
  fixture goes to the first listed.
- The counts in the fixtures' and playoffs' sections have commas, as in `3,000 fixtures` and
  `(1,000 times)`.
- The N of `--top` is written in digits alone, as a score is, and has no upper limit.
