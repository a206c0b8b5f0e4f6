# The Season Ladder Chart

Draws an Australian rules football league's season as an SVG poster. Each club's line weaves through
its ladder position after every round, over the shaded finals places. A crown marks the leader, and a
shield marks a club that's safe in the finals. Once the season is over, a white diamond with a % marks
a club that got in on percentage. Postponed games, byes, forfeits, deductions and ties are marked too.

    stet build
    tmp/main examples/mallee-plains.txt --out poster.svg
    tmp/main examples/mallee-plains.txt --round 15 --text
    tmp/main examples/mallee-plains.txt --round 15 --run-home --out poster.svg

It prints the poster unless there's an `--out`, and `-` reads the season from standard input.
`--round N` shows the season as it stood after round N, and `--text` gives the ladder as plain text.
It exits with 1 for a mistake or a missing result in the season, and with 2 for a bad option or a
file that it can't read or write.

`--out` never replaces a season file. It exits with 2, and leaves the file alone, if that has a
`league:` line and a `club:` line, isn't UTF-8 text, or has a control character other than a tab or
a line break.

## The run home

`--run-home` says who can still make the finals, on the poster and in `--text`, and works with
`--round`. Each club that has no label in the Finals column gets one of these.

| Label | Meaning |
|-|-|
| `Out from R14` | Since round 14, enough rivals to fill the finals have each been sure of more points than it can reach. |
| `Missed on percentage` | The season is over, and it isn't out. |
| `Win 2 of 3` | Any two wins from its three games left would make it safe, and one might not. Games left include postponed ones, but not byes. |
| `In the hunt` | It isn't out, but even winning all of its games wouldn't make it safe without other results. |

Like safety, these are cautious: they ignore percentage, and that rivals play each other. So a club
may need fewer wins than it's told, and one that isn't marked out may already have no real chance.

Until the season is over, each club's games to come are listed too. `v` is at home, `at` is away,
and `TBA` is a postponed game with no new date.

    Boort: R16 v Echuca, R17 bye, R17 at Colac, R18 v Donald, TBA at Avoca

The poster has them in a panel, with a column for each club and a row for each round. A cross marks
the round that a club is out from, and its line is thin and faded from there.

## The season file

It's plain text, saved as UTF-8.

    # A line that starts with # is a comment.
    league: Avon Valley Football League
    rounds: 3
    finals: 2
    win: 4
    draw: 2

    club: Avoca, navy, white
    club: Boort, #c8102e
    club: Sea Lake

    round 1: 11 Apr
    Avoca 12.8 (80) v Boort 9.11 (65)
    bye: Sea Lake

    round 2
    Boort v Sea Lake, postponed
    bye: Avoca
    deduct: Boort, 4, ineligible player

    round 3
    Sea Lake v Avoca
    bye: Boort

List the whole fixture from the start, since safety depends on the games to come. Each club needs one
game or bye in each round. A club's colours, a round's date and the totals in brackets are optional.
A total that's given is checked.

| A game that was | Write |
|-|-|
| postponed | `Boort v Sea Lake, postponed` |
| made up later | `Boort 8.9 v Sea Lake 7.7, postponed to round 3`, still in its first round |
| made up after being postponed in the last round | `Boort 8.9 v Sea Lake 7.7, postponed` |
| forfeited | `Boort v Sea Lake, Boort forfeited` |
| called off for good | `Boort v Sea Lake, cancelled` |

In the last round only, plain `postponed` can go with a score, a forfeit or `cancelled`, and the
result counts in that round.

A game that's played early is refused while an earlier round is waiting for a result, so hold an
early score until its round. A game that both clubs forfeit is refused too.

These settings are optional, and go above round 1.

| Setting | Meaning | Default |
|-|-|-|
| `season: 2026` | follows the league's name in the title | |
| `loss: 0`, `bye: 4` | points for a loss, and for a bye | 0 |
| `cancelled: 2` | points to each club for a cancelled game | as for a draw |
| `forfeit win: 4` | points to the club that was forfeited to | as for a win |
| `forfeit loss: -2` | points to the club that forfeited, which may be negative | 0 |
| `forfeit score: 60-0` | the totals that a forfeit adds to the percentages | 0-0 |

## Deductions

A `deduct:` line goes anywhere among a round's games and byes. It gives the club, the points, from 1
to 1000000, and an optional reason, which may contain commas. The club has that many fewer points
from that round's ladder on, even if that's below zero. It still needs its game or bye.

Once the ladder includes a deduction, the table has a `Ded` column with each club's total. On the
poster, the club gets a minus badge in that round, and a note among the interruptions.

A deduction can cost a safe club its place, or let a club that was out back in. The chart then loses
the shields or the cross that were overturned, and `Safe from` or `Out from` gives the round since
which that has held without a break. `--round` for an earlier round still shows them as they stood.

A deduction can be entered ahead, in a round that isn't finished. It isn't shown until then, but the
latest ladder doesn't count on those points in calling the club safe, in the wins that it needs, or
in calling a rival out.

## What's proved

The proofs start at the season that has been read from the file, and stop at the ladders and
decisions that are handed on to be worded and drawn. Reading, wording and drawing are only tested.

- A season is accepted only if each club has exactly one game or bye in each round, and no game is
  overdue. A game is overdue if it has no result, though a round after the one that it's due in has
  scores. The command ranks no season whose fixture isn't whole.
- Each club's points, its scores for and against, and its numbers of wins, draws, losses, cancelled
  games and byes follow the league's rules, at six for a goal and one for a behind.
- A deduction takes just its points, once, from just its club, from its round on, and changes none of
  those other figures. A club is given the minus badge in just the rounds in which it has one. Drawing
  the badge, and the note, are only tested.
- Those figures, and whether a club is found safe after a round, are the same whatever happens in
  later rounds, except that safety allows for deductions that were entered ahead.
- There's a ladder for each round up to the last one shown, and none for a round that's still
  waiting for a result. The season counts as over just when its last round is shown and every game
  has a result.
- Each ladder has every club once, in order of points and then of exact ratio, with no score either
  way counted as 100%. A club shares its position with just the clubs that it's fully tied with, and
  its row is among those positions.
- A club is found safe just when too few rivals could still reach its points to push it out. Its
  points here are those that it has, plus those for its byes to come, less any penalty for
  forfeiting its remaining games, and less its deductions that were entered ahead. It's found safe in
  every round after that, until it has a new deduction, which is one that wasn't known at the time.
  After the last finished round, none that's in the file is new.
- A club is given a shield in a round just when it's found safe then and in every later round on the
  chart. The round given for it is the first such round.
- However the remaining games go, a club that's found safe is inside the finals places on the final
  ladder, and isn't tied with a club that's outside them. That's so on every ladder on the way too,
  unless a bye earns more than any game. This takes the fixture and the league's rules as they stand
  in the file, and holds unless the club has a new deduction.
- A club that isn't safe gets in on percentage just when the season is over and all of the positions
  that it covers are finals places. It's tied for a place just when the season is over and only some
  are.
- Once the season is over, a club is safe or in on percentage just when it has a finals place of its
  own. Drawing the shield and the diamond for those is only tested.

So, new deductions aside, a club is never found safe too early, but its place can be certain before
it's found safe. Each rival is taken to win all of its games, even against other rivals.

For the run home, with the fixture and the league's rules as they stand in the file:

- A club is found out just when enough rivals to fill the finals have each secured more than it can
  reach. It's found out in every round after that, until a rival has a new deduction. The round given
  for it is the first from which it's found out in every round on the chart.
- However the remaining games go, a club that's found out is below the finals places on the final
  ladder, and isn't tied with a club that's inside them. That's so on every ladder on the way too,
  unless a bye earns more than any game. This holds unless a rival has a new deduction.
- A club that's told a number of wins is found safe as soon as it has that many more, whichever games
  they came in and whatever else happens, unless it has a new deduction. It's then inside the finals
  places on the final ladder, and isn't tied with a club that's outside them. That no smaller number
  would do by the rule, and that no number would for a club that's in the hunt, is only tested.
- Each club that isn't safe, in on percentage or tied for a place gets a label. It has missed on
  percentage just when the season is over and it isn't out.
- Whether a club is found out after a round, the wins that it needs and its games to come are the same
  whatever the later results, and whatever has happened to later rounds' games, except that the first
  two allow for deductions that were entered ahead. That the list has the right games in the right
  order is only tested.

## What's only tested

Generated seasons of two to six clubs over five rounds, with and without deductions, are compared with
a plain model (src/model.tests), which calls none of the program. The poster is read back from its
SVG, by its own numbering and key (src/viewer.tests).

- Against the model: that a good file is accepted and read as it was written, the order of tied
  clubs, the printed ladder, and that `--round` reaches the poster.
- Against the model, on the poster: each line, disc, shield, diamond, crown, badge and tie, with its
  colour and place; the names, dates, shading and finals line; the table, with its games played,
  rounded percentages and the wording of its labels; and the banner, rules and notes.
- Against the model, with `--run-home`: the wins needed, for which the model tries every choice of
  games; the labels and the games to come, in the text and on the poster; and each cross and faded
  line. The faded colours themselves were only checked by eye, and for dark lettering.
- On generated seasons: that a lost, repeated, misplaced or misnamed line of the fixture is refused;
  that any kind of line break is read; that an earlier round's poster or run home gives away no later
  result or deduction; that no words on the poster overlap or run off the page, even with a long
  reason for a deduction; the exit codes; and that no season file is overwritten, even in another
  encoding or with a stray control character.
- On a game's line: that a total is accepted only if it's right, and that each mix of good and bad
  scores with up to three notes is read as it was written, or refused.
- On chosen examples: other mistakes in the file and their messages, the key, default colours, the
  order of painting, spacing on a crowded poster, a very large season, and saving the file.

The widths of text are estimates for Helvetica and Arial, and no test uses a real typeface. In a
wider one, such as DejaVu, a long name can touch the table's figures and the title can be cut off.

## What's checked at run time

Overflow and indexes are checked wherever the compiler can't rule out a fault. One such index is
that a club's badges in a round fit the five places for them.
