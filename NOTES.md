# Notes

## Open questions
- **Should a game that's washed out twice keep both of its dates?** Its line has room for one, which
  counts as known from the game's own round. So giving it a later round changes the date in earlier
  rounds' notes and run home, against the spirit of rule 11. Their marks and labels don't change.

## Rules that must always hold
1. A club that's marked safe makes the finals, however the remaining games go, postponed ones too.
   The promise is about the final ladder. Only where a bye earns more than any game may a safe club
   stand below the finals line before then.
2. A goal counts six and a behind one, and each game and bye earns the league's points, once.
3. No club is shown above one with more points, or with the same points and a better ratio of scores
   for to scores against, however small the difference.
4. Every club has a row to itself in every round. Fully tied clubs share a position, not a row.
5. A round's ladder and marks use only what had been played or deducted by then. The one exception
   is that a later deduction holds back a mark or a promise that it could make false. So entering
   later scores never changes an earlier round's marks or labels.
6. A season file with a mistake or a missing fixture is refused, and never drawn wrongly.
7. A season file is never overwritten.
8. Once the season is over, the chart's marks alone show just which clubs have a finals place of
   their own.
9. A club that's marked out misses the finals, however the remaining games go. As with safety, the
   promise is about the final ladder.
10. A club that's told "Win 2 of 3", and wins any two of them, makes the finals, whatever else
    happens. Likewise for any other numbers.
11. A round's chart and run home give away nothing that happened later, except a deduction.
12. A deduction takes just its points, once, from just that club.
13. Every deduction on the chart can be seen there, with its note. Every later one has a note too.
14. No chart, for any round, makes a promise that a deduction in the file can break.

The promises in rules 1, 9 and 10 can't allow for a deduction that isn't in the file yet.

## Other rules
- The chart ends at the last round up to which every game has a result or is postponed. A partly
  played round is left out with a warning, and a season with no finished round is refused.
- A game with no result is refused if a round after the one that it's due in has scores. One that's
  marked plain `postponed` isn't due in any.
- A postponed game counts from the round that it's made up in, and earlier ladders don't change. One
  that's made up after the last round goes in the last round.
- A last-round game can't be postponed to a round. It takes plain `postponed` with its result, and
  counts in the last round. Both clubs get the postponed mark there, as well as the mark that such a
  result of a postponed game gets in other rounds. Its note says how it ended.
- Until a postponed game has a result, both clubs could still win it, and the ladder isn't final.
- A game that's played early, or forfeited by both clubs, is refused.
- For safety, a club's points are those that it has, plus those for its byes to come, less any
  penalty for forfeiting its remaining games, and less its deductions to come. A rival that
  could draw level is a threat. The ladders show a bye's points only from its round. Where byes earn
  points, the poster says that they count.
- A deduction that's still to come doesn't lower its club's reach.
- A club gets one minus badge in a round, however many deductions it has there. Each has its own note,
  after the notes on that round's games, in the file's order. A word in it that's too long for a line
  is broken.
- A club that's labelled "On percentage" isn't safe. It gets a mark of its own in the last round,
  unlike the shield and its tag even in black and white, and the key has that mark only when it's
  used. A club that's labelled "Tied" doesn't get it.
- A club is out once enough rivals to fill the finals have each secured more than its reach, both
  counted as for safety. A club that could draw level isn't out.
- The wins that a club needs are the fewest that would make it safe, whichever of its games they came
  in, with every other game unplayed. Each earns the lesser of `win` and `forfeit win`, and the beaten
  rival gets the greater of `loss` and `forfeit loss`.
- A club with no games left that's neither safe nor out is "In the hunt" until the season is over.
- In the run home, a game that was postponed from a round on the chart goes in its new round, after
  that round's own game or bye, or last as TBA. Several keep their fixture order. The new date counts
  as known from the round that the game was postponed in, as it does in the poster's notes. A game of
  a later round is listed plainly in its own round, whatever has since happened to it.
- With `--run-home`, a club gets a mark of its own in the round that it's out from, unlike any other
  even in black and white, and its line is muted from there. The key has that mark only when it's
  used. A club that's "Missed on percentage" isn't out, so it gets neither.
- Once the season is over, the poster has no panel of games to come, as the text has no list.
- A club with no score for or against is ranked as 100%. A league that wants a forfeit to cost
  percentage can set `forfeit score`.
- A club that has scored, with nothing scored against it, has a percentage of ∞. All such clubs on
  the same points are tied.
- Fully tied clubs keep their order from the round before, or in round 1 the order of the file. If
  they're first, each is a leader. If they span the last finals place on the final ladder, each is
  labelled "Tied", and the league has to decide.
- A forfeit counts as a win and a loss. Cancelled games and byes don't count as games played.
- A line ends at any of Unicode's line breaks, such as a lone CR or U+2028.
- Club names match in any case. They can't contain a comma, a colon, the word "v", a word that starts
  with #, or one that looks like a score.
- No number in the file can be beyond a million, which keeps the totals from overflowing.
- `--out` goes by what's in the file, whichever season is being drawn, and refuses a file that it
  can't read to find out. Plain text with no `league:` line, or no `club:` line, isn't taken for a
  season, even if that's only because the word is mistyped.
- An `--out` file that already holds just what would be saved may keep its modification time.
- If one club is named League and another Club, the lines of a printed run home look like a season's,
  so `--out` won't replace a file that holds them.
- An invisible mark that changes the direction of text counts as a control character, both in the
  season and for `--out`.
