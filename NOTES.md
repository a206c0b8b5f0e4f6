# Notes

## Rules that must always hold
1. **Every promise about the finals is kept,** on the chart of any round, however the remaining games
   go, postponed ones too, and whatever deductions are in the file. A club that's marked safe makes
   the finals, and one that's marked out misses them. One that's told "Win 2 of 3" makes them if it
   wins any two, and likewise for other numbers. The promises are about the final ladder, though only
   a bye that earns more than any game can put a marked club on the wrong side of the line before
   then. They can't allow for a deduction that isn't in the file yet.
2. **Points are counted once.** A goal counts six and a behind one, each game and bye earns the
   league's points, and a deduction takes just its points from just its club.
3. **The order is exact.** No club is shown above one with more points, or with the same points and a
   better ratio of scores for to scores against, however small the difference.
4. **Every club has a row to itself in every round.** Fully tied clubs share a position, not a row.
5. **A round's ladder, marks and run home give away nothing that happened later,** so entering later
   scores never changes them. There are two exceptions. A later deduction gets a note, and holds back
   any mark or promise that it could make false. A game that's washed out twice keeps only its latest
   date, so that's the one in an earlier round's notes and run home.
6. **No deduction is hidden.** Each one on the chart can be seen there, with its note, and each later
   one has a note too.
7. **Once the season is over, the chart's marks alone show** just which clubs have a finals place of
   their own.
8. **A season file with a mistake or a missing fixture is refused,** and never drawn wrongly.
9. **A season file is never overwritten.**

## Other rules

### Rounds and games
- The chart ends at the last round up to which every game has a result or is postponed. A partly
  played round is left out with a warning, and a season with no finished round is refused.
- A postponed game counts from the round that it's made up in, or in the last round if it's made up
  after that. One that's marked plain `postponed` and has no result isn't due in any round.
- A last-round game can't be postponed to a round. Once it has a result, both clubs get the postponed
  mark, as well as the mark that such a result gets in other rounds, and its note says how it ended.
- A forfeit counts as a win and a loss. Cancelled games and byes don't count as games played.

### The ladder and the finals
- A club that has scored, with nothing scored against it, has a percentage of ∞. All such clubs on
  the same points are tied.
- Fully tied clubs keep their order from the round before, or in round 1 the order of the file. If
  they're first, each is a leader.
- The wins that a club needs are counted with every other game unplayed. Each earns the lesser of
  `win` and `forfeit win`, and the beaten rival gets the greater of `loss` and `forfeit loss`.
- A club with no games left that's neither safe nor out is "In the hunt" until the season is over.
- In the run home, a game that was postponed from a round on the chart goes in its new round, after
  that round's own game or bye, or last as TBA. Several keep their fixture order. The new date counts
  as known from the round that the game was postponed in, as it does in the poster's notes. A game of
  a later round is listed plainly in its own round, whatever has since happened to it.

### The poster
- The diamond and the cross are unlike every other mark even in black and white, and the key has each
  only when it's used. A club that's "Tied" or "Missed on percentage" gets neither.
- Where byes earn points, the poster says that those to come count towards safety.
- A club gets one minus badge in a round, however many deductions it has there. Each has its own note,
  after the notes on that round's games, in the file's order. A word in it that's too long for a line
  is broken.

### Files
- A line ends at any of Unicode's line breaks, such as a lone CR or U+2028.
- A setting that's given twice is refused.
- Club names match in any case. They can't contain a comma, a colon, the word "v", a word that starts
  with #, or one that looks like a score.
- No number in the file can be beyond a million, which keeps the totals from overflowing.
- An invisible mark that changes the direction of text counts as a control character, both in the
  season and for `--out`.
- `--out` goes by what's in the file, whichever season is being drawn, and refuses a file that it
  can't read to find out. So it replaces a season whose `league:` line is mistyped, and won't replace
  a printed run home that has one club named League and another named Club.
- An `--out` file that already holds just what would be saved may keep its modification time.
