# Reviews

## 2027-01-07, after `--top` and byes with scores

One small bug was found, in reading the heading. No wrong rating or playoff place was found.

### What was tried
- 4,000 random sheets, against a separate solver in exact fractions. They had up to 12 teams and 22
  games, with many ties, several groups, scores up to 2^63 - 1, fixtures and byes. The tables, home
  advantage, playoff places, games that change a leader, predictions, best match and best fixture
  all agreed.
- Odd values of N, mistakes on a bye's line, stray quotes, headings, names in other scripts, UTF-16,
  a file cut short, joined files, a link, a full disk, and the report piped back in.
- Sizes: 200 teams with 3,000 games took 1.3 s, 300,000 games 2 s, 300 divisions of 12 teams 9 s,
  and a knockout of 1,024 teams 21 s.

### Bugs
1. **A heading is refused if its fifth cell is blank** (minor: it stops with an error, and no data
   is lost). A spreadsheet exports this when four columns have headings, and `neutral` is typed
   beside a game:

       home,home score,away,away score,
       Ash,2,Elm,0,
       Elm,1,Oak,1,neutral

   The right answer is the report for `3 teams, 2 games.` NOTES.md says that headings are skipped
   wherever they are. This one is skipped without its last comma, and a game's fifth cell may be
   blank. The program printed no report, and exited with 1 and
   `ratings: line 1: a score must be a whole number, 0 or more`, though every score is right.

### For the owner to decide
These follow README.md or NOTES.md, but could hurt an organizer. A `/` separates lines.
- **A typo can give one club two playoff places.** With `--top 2`,
  `St Mary's,3,Oak,0,neutral / St Marys,4,Elm,0,neutral / Elm,2,Oak,1,neutral` gives
  `Playoff places: St Marys and St Mary's`, with no warning.
- **An early home advantage can put a team that only lost in first place.** In
  `Ash,1,Elm,0 / Elm,1,Oak,0 / Ash,9,Oak,0 / Fir,0,Ash,3`, the advantage is -7.00. So `--top 1`
  names Fir, who lost their only game, and not Ash, who beat them and won all three of their own.
- **With several groups, `--top` names nobody** unless there's a place for everyone, as with
  `--top 4` on `Ash,3,Elm,0 / Elm,3,Oak,0 / Fir,1,Yew,0`. So a league whose divisions never meet
  never gets its playoff places. This is the open question in NOTES.md.
- **Only the name `Bye` is a bye.** README.md says "under any spelling", but `(Bye)` and `Bye week`
  are rated as teams. With `--top 2`, `Ash,3,Elm,0 / Elm,3,Oak,0 / Oak,0,Ash,3 / Ash,3,Bye week,0`
  gives `Playoff places: Ash, Bye week and Elm`. A real team called Bye vanishes with no warning.
- **Scores that are pasted twice hide every game that would change a leader.** examples/league.csv
  lists four such games. Joined to itself, it lists none, and only the counts of games show why.
- **Only README.md's wording is a heading.** `home team,home score,away team,away score`, which is
  how the help names the columns, is refused as a bad score.

## 2027-01-07, a second look at the same program

One more small bug was found, in the line number of a mistake. No wrong rating was found.

### What was tried
- 600 larger sheets, of up to 60 teams and 180 games. Each different game was deleted in turn and
  the program run again, 36,551 times in all, and the list of games that change a leader always
  agreed, in every group. So did the rounding, the note on hidden gaps, a shuffled sheet's tables,
  the order of each list, the unrated teams, the groups to come and "It's already a fixture".
- 20,000 sheets with one line damaged, and all three line endings. None panicked or lost a game, and
  the only wrong line numbers were those of the bug below.
- Rows that resemble games or fixtures, invisible characters outside names, and wide characters.
- Named pipes, input that arrives slowly, non-blocking and closed streams, and odd file names.
- Sizes, with and without `--exact`: 300 teams with 20,000 games took up to 16 s, and 600 teams with
  4,000 games 31 s. Many uneven divisions, 2,000 pairs, a ladder of 500 teams, and 200 teams with
  39,800 fixtures each took under 4 s. None used over 100 MB.

### Bugs
1. **A missing closing quote is blamed on a later line that's correct** (minor: it stops with an
   error, and no data is lost). It happens when a later line has a quoted name, which is likely in
   any sheet that needs quotes:

       "Oak, J,1,Ash,0
       Ash,3,Elm,0
       Elm,2,Yew,1
       "Fir, K",1,Ash,0

   The right answer names line 1, since NOTES.md says that the first mistake stops the run with its
   line number. Closing that quote mends the sheet, and without line 4 the program does say
   `line 1: a quote isn't closed`. It exited with 1 and
   `ratings: line 4: there's text after a cell's closing quote`, though line 4 has nothing to mend.

### For the owner to decide
A `/` separates lines.
- **A row that isn't a match can be taken for one, with no warning.**
  - `Home,,Away,` is a heading whose score columns have no titles. Above
    `Ash,3,Elm,0 / Elm,2,Oak,1 / Oak,,Ash,`, it gives `Best fixture to play next: Home v Away`, and 2
    groups to come in place of 1. `Week 1,,12 Sept,` does the same.
  - `Home total,5,Away total,1` under those games is a second group, so `--top 2` names nobody.
  - `TBD` is one team, so `Ash,,TBD, / Fir,,TBD,` is said to join Ash's group to Fir's.
  - A curly ditto mark, as in `Ash,3,Elm,0 / ”,2,Oak,0`, is rated as a team.
- **The playoff line can't be read if names have commas or "and",** as with doubles pairs. The two
  teams `Lee, Kim` and `Ann and Bob` give `Playoff places: Lee, Kim and Ann and Bob`.
- **Some refusals leave the organizer nothing to see.** A zero-width space (U+200B) is ignored in a
  name, but beside a score it gives "a score must be a whole number". One Windows-1252 apostrophe
  (byte 0x92) gives "the scores aren't UTF-8 text", with no line number.
- **Files can't be joined if the first has no final line ending.** The two lines run together, and
  are refused.
- **A very large knockout is slow.** 2,048 teams with 2,047 games took 2 minutes on four cores.
