# The Season Ladder Chart

Draws an Australian rules football league's season as an SVG poster. Each club's line weaves through
its ladder position after every round, over the shaded finals places. A crown marks the leader, and a
shield marks a club that's safe in the finals. Once the season is over, a white diamond with a % marks
a club that got in on percentage. Postponed games, byes, forfeits, deductions and ties are marked too.

    stet build
    tmp/main examples/mallee-plains.txt --out poster.svg
    tmp/main examples/mallee-plains.txt --round 15 --text
    tmp/main examples/mallee-plains.txt --round 15 --run-home --out poster.svg

It prints the poster unless there's an `--out`, and `-` reads the season from standard input.
`--round N` shows the season as it stood after round N, and `--text` gives the ladder as plain text.
It exits with 1 for a mistake or a missing result in the season, and with 2 for a bad option or a
file that it can't read or write.

`--out` never replaces a season file. It exits with 2, names the file and leaves it alone, if that has
a `league:` line and a `club:` line, isn't UTF-8 text, or has a control character other than a tab or
a line break.

It looks when it starts, and again just before it replaces the file. A season can still be lost if
another program saves it there in the instant after that last look, or by then hasn't written its
`league:` and `club:` lines. If `--out` is a symbolic link, that instant includes the time taken to
write the output.

## The run home

`--run-home` says who can still make the finals, on the poster and in `--text`, and works with
`--round`. Each club that has no label in the Finals column gets one of these.

| Label | Meaning |
|-|-|
| `Out from R14` | Since round 14, enough rivals to fill the finals have each been sure of more points than it can reach. |
| `Missed on percentage` | The season is over, and it isn't out. |
| `Win 2 of 3` | Any two wins from its three games left would make it safe, and one might not. Games left include postponed ones, but not byes. |
| `In the hunt` | It isn't out, but even winning all of its games wouldn't make it safe without other results. |

Like safety, these are cautious: they ignore percentage, and that rivals play each other. So a club
may need fewer wins than it's told, and one that isn't marked out may already have no real chance.

They allow for forfeits too, and the poster says so where that can matter. If `forfeit loss` is
negative, safety allows for a club forfeiting its games left. If `forfeit win` is below `win`, or
`forfeit loss` is above `loss`, the wins needed allow for games won by forfeit. So a club can be
`In the hunt` though wins on the field would make it safe.

Until the season is over, each club's games to come are listed too. `v` is at home, `at` is away,
and `TBA` is a postponed game with no new date.

    Boort: R16 v Echuca, R17 bye, R17 at Colac, R18 v Donald, TBA at Avoca

The poster has them in a panel, with a column for each club and a row for each round. A cross marks
the round that a club is out from, and its line is thin and faded from there.

## The season file

It's plain text, saved as UTF-8.

    # A line that starts with # is a comment.
    league: Avon Valley Football League
    rounds: 3
    finals: 2
    win: 4
    draw: 2

    club: Avoca, navy, white
    club: Boort, #c8102e
    club: Sea Lake

    round 1: 11 Apr
    Avoca 12.8 (80) v Boort 9.11 (65)
    bye: Sea Lake

    round 2
    Boort v Sea Lake, postponed
    bye: Avoca
    deduct: Boort, 4, ineligible player

    round 3
    Sea Lake v Avoca
    bye: Boort

List the whole fixture from the start, since safety depends on the games to come. Each club needs one
game or bye in each round. A club's colours, a round's date and the totals in brackets are optional.
A total that's given is checked.

| A game that was | Write |
|-|-|
| postponed | `Boort v Sea Lake, postponed` |
| made up later | `Boort 8.9 v Sea Lake 7.7, postponed to round 3`, still in its first round |
| made up after being postponed in the last round | `Boort 8.9 v Sea Lake 7.7, postponed` |
| forfeited | `Boort v Sea Lake, Boort forfeited` |
| called off for good | `Boort v Sea Lake, cancelled` |

In the last round only, plain `postponed` can go with a score, a forfeit or `cancelled`, and the
result counts in that round.

If a game is washed out again, change its line to a later round, or to plain `postponed`. The file
keeps only that latest date, so it's the one that an earlier round's notes and run home give.

A game that's played early is refused while an earlier round is waiting for a result, so hold an
early score until its round. A game that both clubs forfeit is refused too.

These settings are optional, and go above round 1.

| Setting | Meaning | Default |
|-|-|-|
| `season: 2026` | follows the league's name in the title | |
| `loss: 0`, `bye: 4` | points for a loss, and for a bye | 0 |
| `cancelled: 2` | points to each club for a cancelled game | as for a draw |
| `forfeit win: 4` | points to the club that was forfeited to | as for a win |
| `forfeit loss: -2` | points to the club that forfeited, which may be negative | 0 |
| `forfeit score: 60-0` | the totals that a forfeit adds to the percentages | 0-0 |

## Deductions

A `deduct:` line goes anywhere among a round's games and byes. It gives the club, the points, from 1
to 1000000, and an optional reason, which may contain commas. The club has that many fewer points
from that round's ladder on, even if that's below zero. It still needs its game or bye.

The points are plain digits, so `+4` and `1,000` are refused. A reason that starts with a digit needs
a space after the comma, as in `deduct: Boort, 4, 2 ineligible players`.

Once the ladder includes a deduction, the table has a `Ded` column with each club's total. On the
poster, the club gets a minus badge in that round, and a note among the interruptions.

The file can't tell when a deduction was announced. So in every round before its own, it counts
against its club's safety and wins needed, and in calling its rivals out. Until its round it changes
no points or positions, and never makes a club safe or out. It can be entered ahead, in a round that
isn't finished.

To explain a missing shield, each deduction after the last round shown gets a note, with no reason,
badge or `Ded` column. The notes go by round and then in the file's order. They follow the poster's
other interruptions, or the table in `--text`.

    Allowed for: Boort will lose 8 points in round 5.

Adding a deduction can take a shield or a cross off earlier rounds, and an earlier `--round` can
reveal a later deduction. It reveals nothing else that came later, though a postponed game is shown
with the date that the file now gives it. Entering later scores never changes an earlier round's marks
or labels.

## What's proved

The proofs cover the ladders, and the decisions about who gets which mark or label. Reading the file,
and wording and drawing the result, are only tested. That includes `deduct:` lines, their badges and
their notes. The promises about the finals have limits, which come last.

### The ladders

- A season is accepted only if each club has exactly one game or bye in each round, and no game is
  overdue. A game is overdue if it's due in one round and has no result, while a later one has scores.
- Each club's points, its scores for and against, and its numbers of wins, draws, losses, cancelled
  games and byes follow the league's rules, at six for a goal and one for a behind. Nothing that
  happens in a later round changes them.
- A deduction takes just its points, once, from just its club, from its round on, and changes none of
  those other figures. A club gets the minus badge in just the rounds in which it has a deduction.
- There's a ladder for each round up to the last one shown, and none for a round that's still
  waiting for a result. The season is over just when its last round is shown and every game has a
  result.
- Each ladder has every club once, in order of points and then of exact ratio, with no score either
  way counted as 100%. A club shares its position with just the clubs that it's fully tied with, and
  its row is among those positions.

### The finals

A club is *sure of* the points that it has, plus those for its byes to come, less any penalty for
forfeiting its remaining games, and less its deductions in later rounds. Its *reach* is what it would
have with the best result in every game left, even against other rivals, and its byes. So a place can
be certain before it's called safe.

- A club is safe just when too few rivals can reach the points that it's sure of to push it out. It
  then stays safe.
- However the remaining games go, a safe club finishes inside the finals places, and isn't tied with
  a club outside them.
- A club gets a shield in a round just when it's safe then, however far the chart goes on.
  `Safe from` gives the first such round.
- Once the season is over, a club is safe or `On percentage` just when it has a finals place of its
  own. It's `Tied` just when it shares a position that spans the finals line. Neither of those two
  labels is given any earlier.

### The run home

- A club is out just when enough rivals to fill the finals are each sure of more than it can reach.
  It then stays out. `Out from` gives the first such round.
- However the remaining games go, a club that's out finishes below the finals places, and isn't tied
  with a club inside them.
- A club that's told a number of wins is safe as soon as it has that many more, whichever games they
  came in. That fewer wouldn't make it safe, and that no number would for a club that's `In the hunt`,
  is only tested.
- Each club that isn't safe, `On percentage` or `Tied` gets a label. That's `Missed on percentage`
  just when the season is over and the club isn't out.
- Later results don't change a round's list of games to come, and nor does postponing a later round's
  game. That the list has the right games in the right order is only tested.
- Later results don't change who was safe or out after a round, its shields and crosses, or the wins
  needed. That the printed labels stay the same too is only tested.

### Where the promises stop

- They take the fixture and the league's rules as they stand in the file.
- A safe club is also inside the finals places on every ladder on the way, and a club that's out is
  below them, but only if a bye earns no more than the best result of a game.
- **They hold for every deduction in the file, but one that's added later can undo them.** One from
  the club can undo "safe" or the wins needed, and one from a rival can undo "out".

## What's only tested

Generated seasons of two to six clubs over five rounds, with and without deductions, are compared with
a plain model (src/model.tests), which calls none of the program. The poster is read back from its
SVG, by its own numbering and key (src/viewer.tests).

- Against the model: that a good file is accepted and read as it was written, the order of tied
  clubs, the printed ladder, and that `--round` reaches the poster.
- Against the model, on the poster: each line, disc, shield, diamond, crown, badge and tie, with its
  colour and place; the names, dates, shading and finals line; the table, with its games played,
  rounded percentages and the wording of its labels; and the banner, rules and notes.
- Against the model, with `--run-home`: the wins needed, for which the model tries every choice of
  games; the labels and the games to come, in the text and on the poster; and each cross and faded
  line. The faded colours themselves were only checked by eye, and for dark lettering.
- On each week's file of a generated season: that no round's chart makes a promise that a deduction
  breaks, and that later scores change none of its marks or labels.
- On generated seasons: that a lost, repeated, misplaced or misnamed line of the fixture is refused;
  that any kind of line break is read; that an earlier round's poster or run home gives away no later
  result or deduction's reason; that the poster mentions forfeits wherever they change safety or the
  wins needed; that no words on the poster overlap or run off the page, even with a long reason for a
  deduction; the exit codes; and that no season file is overwritten, even in another encoding or with
  a stray control character.
- On each step of a run: that a season that's saved to `--out` then is kept, up to the last look.
- On a `deduct:` line: that any short mix of digits, signs and commas takes the points that it seems
  to, or is refused. On an overdue game: that each way out that its refusal offers works.
- On a game's line: that a total is accepted only if it's right, and that each mix of good and bad
  scores with up to three notes is read as it was written, or refused.
- On chosen examples: other mistakes in the file and their messages, the key, default colours, the
  order of painting, spacing on a crowded poster, a very large season, and saving the file.

The widths of text are estimates for Helvetica and Arial, and no test uses a real typeface. In a
wider one, such as DejaVu, a long name can touch the table's figures and the title can be cut off.

## What's checked at run time

Overflow and indexes are checked wherever the compiler can't rule out a fault. One such index is
that a club's badges in a round fit the five places for them.
