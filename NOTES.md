# Notes

## Open questions
None.

## Rules that must always hold
1. Teams with no chain of games between them are never ranked against each other. So while the
   league is in several groups, nobody is named for the playoffs, unless there's a place for every
   rated team.
2. No other ratings and home advantage match the margins better, by the sum of squared errors. A
   home advantage is given if, and only if, the schedule can tell it apart from the teams' strength.
3. The ratings in each group sum to zero, and each rating is exactly its results plus its
   opposition.
4. Two teams share a rank only if their ratings are exactly equal, so rounding never decides a rank.
   No team is named for the playoffs while one that ranks above it, or ties with it, is left out.
5. The report never changes when the lines are reordered, or when a heading, a bye (with or without
   scores) or a text direction mark is added or removed. Which of the four apostrophes was typed
   changes only how a name is shown.
6. A game is listed as changing the leader if, and only if, deleting it really does.
7. The suggested match has never been played, and it joins two groups if there's more than one.
   One is suggested unless every two teams have met.
8. Fixtures and `--top` only add to the report. A fixture never counts as a game, so the report
   begins with exactly what the played games alone would give. `--top` adds just its own section.
9. Every fixture but a bye is accounted for exactly once. It has a prediction just if a chain of
   played games links its teams, and that follows exactly from the ratings and home advantage.
10. Every mistake in the scores is refused with the line number of a row that needs mending. That
    includes a ditto mark, TBD, TBC or TBA, so none of those is ever reported as a team.

## Other rules

### Reading the scores
- A score is a whole number from 0 to 2^63 - 1, in digits alone. The N of `--top` is in digits alone
  too, but has no upper limit.
- It's a mistake for a team to play itself, under any spelling, or for a name to be blank or have a
  control character.
- A name or a heading's cell is blank if it has only spaces and invisible characters.
- A quoted cell with a line break and two or more commas is a mistake, since it's likely to be
  games that were caught between two stray quotes, such as ditto marks.
- Only the first mistake is named. Within a row, the checks go in this order: the quotes, the number
  of cells, each name, a team that plays itself, one blank score, each score, and the venue.
- Blank rows are skipped wherever they are. No games at all isn't a mistake.
- Two identical lines are two games.
- Files may be joined, if each ends its last line. Byte-order marks are ignored wherever they are,
  and any line may end in LF, CR LF or CR. An ignored mark between a CR and its LF doesn't make them
  two line endings.

### Names
- A tab in a name counts as a space, and so does a line break in a quoted name.
- Different flags, such as England's and Scotland's, make different names. The single letter `ŉ`
  (U+0149) is different from any apostrophe followed by `n`.
- Names are ordered by their characters' codes, so `Team 10` comes before `Team 2`, and `Zed` before
  `Éclair`. Each apostrophe counts as U+0027, so `O’Neil` comes before `Oak`.

### Tables and leaders
- There's one home advantage for the whole league. So a game in one group can move the ratings, and
  even the leader, of another.
- The home advantage may be negative. If the schedule can't reveal one, margins are taken as they
  are.
- Groups are listed from the largest down, and then by name, and never by strength.
- Rounding takes a half away from zero. If it makes two ratings with different ranks look the same,
  the report says so.
- The leaders are all the teams that rank first in their own group. A game changes the leader if the
  same scores without it have a different set of leaders. That includes making or breaking a tie,
  splitting a group so that the other part gets a leader of its own, and leaving a leader with no
  games.
- The games that would change a leader are listed by group, and then in order of names. One that was
  entered twice is listed once, as "any one of 2".

### The best match and the fixtures
- How weakly two teams are linked is their effective resistance, with each game as a wire of one
  ohm.
- With one group, the best match is between the two most weakly linked teams that haven't met at any
  venue. The scores play no part in it, and it doesn't say who should host.
- Of the matches or fixtures that would let the most pairs of teams be compared, the best is the one
  that would leave those pairs the least total effective resistance, if it's played once.
- Any tie that's left goes to the first match by name, or to the first fixture that's listed.
- The best match is "already a fixture" if its teams have one, either way round, at any venue.
- Fixtures are listed by home name, then away name, with neutral last. Repeats are listed once, with
  their count. `Ash v Oak (neutral)` and `Oak v Ash (neutral)` aren't repeats of each other.
- Only a prediction's final margin is rounded. One that rounds to zero, but isn't zero, is
  `less than 0.01`.
- The counts in the fixtures' and playoffs' sections have commas, as in `3,000 fixtures` and
  `(1,000 times)`.
