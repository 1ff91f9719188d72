# Reviews

## 2027-01-07, after `--top` and byes with scores

One small bug was found, in reading the heading. No wrong rating or playoff place was found.

### What was tried
- 4,000 random sheets, against a separate solver in exact fractions. They had up to 12 teams and 22
  games, with many ties, several groups, scores up to 2^63 - 1, fixtures and byes. The tables, home
  advantage, playoff places, games that change a leader, predictions, best match and best fixture
  all agreed.
- Odd values of N, mistakes on a bye's line, stray quotes, headings, names in other scripts, UTF-16,
  a file cut short, joined files, a link, a full disk, and the report piped back in.
- Sizes: 200 teams with 3,000 games took 1.3 s, 300,000 games 2 s, 300 divisions of 12 teams 9 s,
  and a knockout of 1,024 teams 21 s.

### Bugs
1. **A heading is refused if its fifth cell is blank** (minor: it stops with an error, and no data
   is lost). A spreadsheet exports this when four columns have headings, and `neutral` is typed
   beside a game:

       home,home score,away,away score,
       Ash,2,Elm,0,
       Elm,1,Oak,1,neutral

   The right answer is the report for `3 teams, 2 games.` NOTES.md says that headings are skipped
   wherever they are. This one is skipped without its last comma, and a game's fifth cell may be
   blank. The program printed no report, and exited with 1 and
   `ratings: line 1: a score must be a whole number, 0 or more`, though every score is right.

### For the owner to decide
These follow README.md or NOTES.md, but could hurt an organizer. A `/` separates lines.
- **A typo can give one club two playoff places.** With `--top 2`,
  `St Mary's,3,Oak,0,neutral / St Marys,4,Elm,0,neutral / Elm,2,Oak,1,neutral` gives
  `Playoff places: St Marys and St Mary's`, with no warning.
- **An early home advantage can put a team that only lost in first place.** In
  `Ash,1,Elm,0 / Elm,1,Oak,0 / Ash,9,Oak,0 / Fir,0,Ash,3`, the advantage is -7.00. So `--top 1`
  names Fir, who lost their only game, and not Ash, who beat them and won all three of their own.
- **With several groups, `--top` names nobody** unless there's a place for everyone, as with
  `--top 4` on `Ash,3,Elm,0 / Elm,3,Oak,0 / Fir,1,Yew,0`. So a league whose divisions never meet
  never gets its playoff places. This is the open question in NOTES.md.
- **Only the name `Bye` is a bye.** README.md says "under any spelling", but `(Bye)` and `Bye week`
  are rated as teams. With `--top 2`, `Ash,3,Elm,0 / Elm,3,Oak,0 / Oak,0,Ash,3 / Ash,3,Bye week,0`
  gives `Playoff places: Ash, Bye week and Elm`. A real team called Bye vanishes with no warning.
- **Scores that are pasted twice hide every game that would change a leader.** examples/league.csv
  lists four such games. Joined to itself, it lists none, and only the counts of games show why.
- **Only README.md's wording is a heading.** `home team,home score,away team,away score`, which is
  how the help names the columns, is refused as a bad score.
