# The Season Ladder Chart

Draws an Australian rules football league's season as an SVG poster. Each club's line weaves through
its ladder position after every round, over the shaded finals places. A crown marks the leader, and a
shield marks a club that's safe in the finals. Postponed games, byes, forfeits and ties are marked too.

    stet build
    tmp/main examples/mallee-plains.txt --out poster.svg
    tmp/main examples/mallee-plains.txt --round 15 --text

It prints the poster unless there's an `--out`, and `-` reads the season from standard input.
`--round N` shows the season as it stood after round N, and `--text` gives the ladder as plain text.
It exits with 1 for a mistake in the season, and with 2 for a bad option or a file that it can't use.

## The season file

    # A line that starts with # is a comment.
    league: Avon Valley Football League
    rounds: 3
    finals: 2
    win: 4
    draw: 2

    club: Avoca, navy, white
    club: Boort, #c8102e
    club: Sea Lake

    round 1: 11 Apr
    Avoca 12.8 (80) v Boort 9.11 (65)
    bye: Sea Lake

    round 2
    Boort v Sea Lake, postponed
    bye: Avoca

    round 3
    Sea Lake v Avoca
    bye: Boort

List the whole fixture from the start, since safety depends on the games to come. Each club needs one
game or bye in each round. A club's colours, a round's date and the totals in brackets are optional.
A total that's given is checked.

| A game that was | Write |
|-|-|
| postponed | `Boort v Sea Lake, postponed` |
| made up later | `Boort 8.9 v Sea Lake 7.7, postponed to round 3`, still in its first round |
| forfeited | `Boort v Sea Lake, Boort forfeited` |
| called off for good | `Boort v Sea Lake, cancelled` |

These settings are optional, and go above round 1.

| Setting | Meaning | Default |
|-|-|-|
| `season: 2026` | follows the league's name in the title | |
| `loss: 0`, `bye: 4` | points for a loss, and for a bye | 0 |
| `cancelled: 2` | points to each club for a cancelled game | as for a draw |
| `forfeit win: 4` | points to the club that was forfeited to | as for a win |
| `forfeit loss: -2` | points to the club that forfeited, which may be negative | 0 |
| `forfeit score: 60-0` | the totals that a forfeit adds to the percentages | 0-0 |

## What's proved

These hold for any season, once its file has been read.
- Each club's points and scores for and against follow the league's rules, at six for a goal and one
  for a behind, and include only the games and byes up to that round.
- Each round's ladder has every club once, in order of points and then of exact ratio.
- If a club is found safe, then however the remaining games go, too few rivals can end up level with
  it or above it on points to fill the finals places.

## What's only tested

- Reading the file, refusing mistakes, and finding the last finished round.
- The numbers of wins, losses and draws, shared positions, the order of tied clubs, the printed
  percentages, and that the safe mark comes as early as its rule allows.
- All of the drawing, including that the marks land on the right clubs, and saving the file.

Overflow and indexes are checked at run time wherever the compiler can't rule out a fault.
