# The Season Ladder Chart

This program draws an Australian rules football league's season as a poster. The league's secretary
keeps the fixture, the scores and the rules for points in a text file. From that, the program works
out the ladder after every round, draws each club's line weaving through its positions, and marks
when a place in the finals became certain.

The ladders and the promises about the finals are [proved](#whats-proved). Reading the file, and
wording and drawing the result, are [only tested](#whats-only-tested).

## Making a poster

Here is a small season, with two of its three rounds played. It's in examples/avon-valley.txt.

    league: Avon Valley Football League
    rounds: 3
    finals: 2
    win: 4
    draw: 2

    club: Avoca, navy, white
    club: Boort, #c8102e
    club: Colac
    club: Sea Lake

    round 1: 11 Apr
    Avoca 12.8 (80) v Sea Lake 9.11 (65)
    Boort 14.10 (94) v Colac 8.6 (54)

    round 2: 18 Apr
    Boort 7.7 (49) v Avoca 13.12 (90)
    Colac 10.5 (65) v Sea Lake 9.11 (65)

    round 3: 25 Apr
    Avoca v Colac
    Sea Lake v Boort

Run `stet build` once, in this folder, to make the program, tmp/main. Then check the ladder as text.

    $ tmp/main examples/avon-valley.txt --text
    Avon Valley Football League
    The ladder after round 2 of 3

       Club      P  W  L  D  For  Agst       %  Pts  Finals
    1  Avoca     2  2  0  0  170   114  149.12    8  Safe from R2
    2  Boort     2  1  1  0  143   144   99.31    4
    3  Sea Lake  2  0  1  1  130   145   89.66    2
    4  Colac     2  0  1  1  119   159   74.84    2

Avoca is safe, since only Boort can still reach its 8 points and two clubs make the finals. The next
command prints nothing, and saves the poster as an SVG file that a web browser can show or print.

    $ tmp/main examples/avon-valley.txt --out poster.svg

On the poster, the finals places are shaded. A crown marks the leader, and a shield marks a club
that's safe. Postponed games, byes, forfeits, deductions and ties are marked too. Once the season is
over, a white diamond in the last round marks a club that got in `On percentage`. Clubs that are fully
tied across the finals line are labelled `Tied`, and the league has to decide between them.

Each week, add the scores to the file and run the command again. For a whole season with a little of
everything in it, try examples/mallee-plains.txt.

| Option | What it does |
|-|-|
| `--out FILE` | It saves the result to FILE instead of printing it. |
| `--text` | It gives the ladder as plain text instead of the poster. |
| `--round N` | It shows the season as it stood after round N. |
| `--run-home` | It adds who's out, how many wins will do, and the games to come. |

To read the season from standard input, give `-` as its name. The program exits with 1 for a mistake
or a missing result in the season, and with 2 for a bad option or a file that it can't read or write.

`--out` won't replace a season file. It exits with 2, names the file and leaves it alone, if that has
a `league:` line and a `club:` line, isn't UTF-8 text, or has a control character other than a tab or
a line break. That check has [limits](#limits).

## The season file

The file is plain text, saved as UTF-8, and a line that starts with # is a comment. It begins with the
five settings in the example above, where `finals` is the number of clubs that make the finals, and
`win` and `draw` are the points for each. The clubs come next, and then the rounds.

List the whole fixture from the start, since safety depends on the games to come. Each club needs one
game or bye in each round, and a bye is written as `bye: Sea Lake`. A club's colours, a round's date
and the totals in brackets are optional. A total that's given is checked.

| A game that was | Write |
|-|-|
| postponed | `Boort v Sea Lake, postponed` |
| made up later | `Boort 8.9 v Sea Lake 7.7, postponed to round 3`, still in its first round |
| made up after being postponed in the last round | `Boort 8.9 v Sea Lake 7.7, postponed` |
| forfeited | `Boort v Sea Lake, Boort forfeited` |
| called off for good | `Boort v Sea Lake, cancelled` |

In the last round only, plain `postponed` can go with a score, a forfeit or `cancelled`, and the
result counts in that round.

If a game is washed out again, change its line to a later round, or to plain `postponed`. The file
keeps only that latest date, so it's the one that an earlier round's notes and run home give.

A game that's played early is refused while an earlier round is waiting for a result, so hold an
early score until its round. A game that both clubs forfeit is refused too.

These settings are optional, and go above round 1.

| Setting | Meaning | Default |
|-|-|-|
| `season: 2026` | follows the league's name in the title | |
| `loss: 0`, `bye: 4` | points for a loss, and for a bye | 0 |
| `cancelled: 2` | points to each club for a cancelled game | as for a draw |
| `forfeit win: 4` | points to the club that was forfeited to | as for a win |
| `forfeit loss: -2` | points to the club that forfeited, which may be negative | 0 |
| `forfeit score: 60-0` | the totals that a forfeit adds to the percentages | 0-0 |

## Deductions

A line such as `deduct: Boort, 4, ineligible player` goes anywhere among a round's games and byes. It
gives the club, the points, from 1 to 1000000, and an optional reason, which may contain commas. The
club has that many fewer points from that round's ladder on, even if that's below zero. It still needs
its game or bye.

The points are plain digits, so `+4` and `1,000` are refused. A reason that starts with a digit needs
a space after the comma, as in `deduct: Boort, 4, 2 ineligible players`.

Once the ladder includes a deduction, the table has a `Ded` column with each club's total. On the
poster, the club gets a minus badge in that round, and a note among the interruptions.

The file can't tell when a deduction was announced. So in every round before its own, it counts
against its club's safety and wins needed, and in calling its rivals out. Until its round it changes
no points or positions, and never makes a club safe or out. It can be entered ahead, in a round that
isn't finished.

To explain a missing shield, each deduction after the last round shown gets a note, with no reason,
badge or `Ded` column. The notes go by round and then in the file's order. They follow the poster's
other interruptions, or the table in `--text`.

    Allowed for: Boort will lose 8 points in round 5.

Adding a deduction can take a shield or a cross off earlier rounds, and an earlier `--round` can
reveal a later deduction. It reveals nothing else that came later, though a postponed game is shown
with the date that the file now gives it. Entering later scores never changes an earlier round's marks
or labels.

## The run home

`--run-home` says who can still make the finals, on the poster and in `--text`, and works with
`--round`. Each club that has no label in the Finals column gets one of these.

| Label | Meaning |
|-|-|
| `Out from R14` | Since round 14, enough rivals to fill the finals have each been sure of more points than it can reach. |
| `Missed on percentage` | The season is over, and it isn't out. |
| `Win 2 of 3` | Any two wins from its three games left would make it safe, and one might not. Games left include postponed ones, but not byes. |
| `In the hunt` | It isn't out, but even winning all of its games wouldn't make it safe without other results. |

Like safety, these are cautious: they ignore percentage, and that rivals play each other. So a club
may need fewer wins than it's told, and one that isn't marked out may already have no real chance.

They allow for forfeits too, and the poster says so where that can matter. If `forfeit loss` is
negative, safety allows for a club forfeiting its games left. If `forfeit win` is below `win`, or
`forfeit loss` is above `loss`, the wins needed allow for games won by forfeit. So a club can be
`In the hunt` though wins on the field would make it safe.

Until the season is over, each club's games to come are listed too. `v` is at home, `at` is away,
and `TBA` is a postponed game with no new date.

    Boort: R16 v Echuca, R17 bye, R17 at Colac, R18 v Donald, TBA at Avoca

The poster has them in a panel, with a column for each club and a row for each round. A cross marks
the round that a club is out from, and its line is thin and faded from there.

## What's proved

The proofs cover the ladders, and the decisions about who gets which mark or label. Reading the file,
and wording and drawing the result, are only tested. That includes `deduct:` lines, their badges and
their notes. The promises about the finals have [limits](#limits).

### The ladders

- A season is accepted only if each club has exactly one game or bye in each round, and no game is
  overdue. A game is overdue if it's due in one round and has no result, while a later one has scores.
- Each club's points, its scores for and against, and its numbers of wins, draws, losses, cancelled
  games and byes follow the league's rules, at six for a goal and one for a behind. Nothing that
  happens in a later round changes them.
- A deduction takes just its points, once, from just its club, from its round on, and changes none of
  those other figures. A club gets the minus badge in just the rounds in which it has a deduction.
- There's a ladder for each round up to the last one shown, and none for a round that's still
  waiting for a result. The season is over just when its last round is shown and every game has a
  result.
- Each ladder has every club once, in order of points and then of exact ratio, with no score either
  way counted as 100%. A club shares its position with just the clubs that it's fully tied with, and
  its row is among those positions.

### The finals

A club is *sure of* the points that it has, plus those for its byes to come, less any penalty for
forfeiting its remaining games, and less its deductions in later rounds. Its *reach* is what it would
have with its byes and the best result in every game left, even against other rivals, and with nothing
taken off for a later deduction. So a place can be certain before it's called safe. A postponed game
is one of those left until its result counts.

- A club is safe just when too few rivals can reach the points that it's sure of, or more, to push it
  out. It then stays safe.
- However the remaining games go, a safe club finishes inside the finals places, and isn't tied with
  a club outside them.
- A club gets a shield in a round just when it's safe then, however far the chart goes on.
  `Safe from` gives the first such round.
- Once the season is over, a club is safe or `On percentage` just when it has a finals place of its
  own. It's `Tied` just when it shares a position that spans the finals line. Neither of those two
  labels is given any earlier.

### The run home

- A club is out just when enough rivals to fill the finals are each sure of more than it can reach.
  It then stays out. `Out from` gives the first such round.
- However the remaining games go, a club that's out finishes below the finals places, and isn't tied
  with a club inside them.
- A club that's told a number of wins is safe as soon as it has that many more, whichever games they
  came in. That fewer wouldn't make it safe, and that no number would for a club that's `In the hunt`,
  is only tested.
- Each club that isn't safe, `On percentage` or `Tied` gets a label. That's `Missed on percentage`
  just when the season is over and the club isn't out.
- Later results don't change a round's list of games to come, and nor does postponing a later round's
  game. That the list has the right games in the right order is only tested.
- Later results don't change who was safe or out after a round, its shields and crosses, or the wins
  needed. That the printed labels stay the same too is only tested.

## What's only tested

The tests generate seasons of two to six clubs over five rounds, with and without deductions, and
compare the program's answers with those of a plain model, which calls none of the program. They read
the poster back from its SVG, by its own numbering and key.

- A good file is accepted and read as it was written. The order of tied clubs and the printed ladder
  agree with the model, and `--round` reaches the poster.
- Each line, disc, shield, diamond, crown, badge and tie on the poster has the model's colour and
  place. The names, dates, shading, finals line, banner, rules and notes agree with the model too, and
  so does the table, with its games played, rounded percentages and the wording of its labels.
- With `--run-home`, the wins needed agree with the model, which tries every choice of games. So do the
  labels, the games to come, and each cross and faded line. The faded colours themselves were only
  checked by eye, and for dark lettering.
- In each week's file of a generated season, every round's promises are kept despite any deduction,
  and later scores change none of its marks or labels. An earlier round's poster or run home gives
  away no later result or deduction's reason.
- The poster mentions forfeits wherever they change safety or the wins needed. No words on it overlap
  or run off the page, even with a long reason for a deduction.
- A lost, repeated, misplaced or misnamed line of the fixture is refused, and so is any setting that's
  given twice. Any kind of line break is read.
- On a game's line, a total is accepted only if it's right, and each mix of good and bad scores with up
  to three notes is read as it was written, or refused. Each way out that's offered for an overdue
  game works.
- On a `deduct:` line, any short mix of digits, signs and commas takes the points that it seems to, or
  is refused.
- The exit codes are right, and no season file is overwritten, even in another encoding or with a stray
  control character. One that's saved to `--out` at any step of a run is kept, up to the last look.
- Chosen examples cover other mistakes in the file and their messages, the key, default colours, the
  order of painting, spacing on a crowded poster, a very large season, saving the file, and this page's
  first example.

Overflow and indexes are checked as the program runs, wherever the compiler can't rule out a fault.
One such index is that a club's badges in a round fit the five places for them.

## Limits

- The promises about the finals take the fixture and the league's rules as they stand in the file.
- **They hold for every deduction in the file, but one that's added later can undo them.** One from
  the club can undo "safe" or the wins needed, and one from a rival can undo "out".
- They are about the final ladder. A safe club is also inside the finals places on every ladder on the
  way, and a club that's out is below them, but only if a bye earns no more than the best result of a
  game.
- `--out` looks for a season when the program starts, and again just before it replaces the file. A
  season can still be lost if another program saves it there in the instant after that last look, or
  by then hasn't written its `league:` and `club:` lines. If `--out` is a symbolic link, that instant
  includes the time taken to write the output.
- The widths of text are estimates for Helvetica and Arial, and no test uses a real typeface. In a
  wider one, such as DejaVu, a long name can touch the table's figures and the title can be cut off.

## Changing the program

NOTES.md has the rules that a change has to keep. Check one with `stet prove --thorough`, and then
`stet test --thorough --scripts`.

In src/, season_file.stet reads a season, history.stet works out its ladders and labels, and
poster.stet or text_report.stet shows them. The promises about the finals are proved in harms.stet,
and later_results.stet proves that later results change no earlier round.

A module's tests are beside it, and src/commands/ has tests of the whole command, with a file for each
subject. They write season files with season_text.tests, generate seasons with model.tests, and read
posters with viewer.tests.
