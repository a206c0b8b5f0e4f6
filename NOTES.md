# Notes

## Open questions
- **Is a club that gets in on percentage "safe"?** The spec allows the mark only when too few rivals
  can reach the club's points. So a club that ends level on points with one that misses out is never
  marked safe, even after the last game. The finished ladder says "On percentage" beside it.
- **Do a club's own byes to come count towards its safety?** The spec says "its points", so they
  don't until their round is reached, while a rival's byes to come do count against it. Where byes
  earn points, the mark can be later than a sharper sum would put it, but never earlier. With
  `bye: 4`, the example's Yallock Flat is certain after round 15, and marked after round 16.
- **Where does a club with no score for or against stand?** 0/0 isn't a ratio. It's ranked as 100%,
  between the winners and the losers on the same points. So with the default forfeit score of 0-0, a
  club that forfeits round 1 is above every club that played and lost. It could be ranked as 0%.
- **Should a last-round game that was postponed keep its mark once it's played?** It has no later
  round to go to, so its result has to be given as if on time, and the final poster doesn't mark it.
- **Are games played early, or forfeited by both clubs, needed?** The file has no way to say either.
  An early score is refused until the rounds before it are finished.

## Rules that must always hold
1. A club that's marked safe makes the finals, however the remaining games go, postponed ones too.
2. A goal counts six and a behind one, and each game and bye earns the league's points, once.
3. No club is shown above one with more points, or with the same points and a better ratio of scores
   for to scores against, however small the difference.
4. Every club has a row to itself in every round. Fully tied clubs share a position, not a row.
5. A round's ladder and marks use only what had been played by then.
6. A season file with a mistake or a missing fixture is refused, and never drawn wrongly.
7. A season file is never overwritten.

## Other rules
- The chart ends at the last round up to which every game has a result or is postponed. A partly
  played round is left out with a warning, and a season with no finished round is refused.
- A game with no result is refused if a later round has scores, unless it's marked postponed.
- A postponed game counts from the round that it's made up in, and earlier ladders don't change. One
  that's made up after the last round goes in the last round.
- Until a postponed game has a result, both clubs could still win it, and the ladder isn't final.
- Where a forfeit costs points, a club is safe only if it could forfeit all of its remaining games.
- A club that has scored, with nothing scored against it, has a percentage of ∞. All such clubs on
  the same points are tied.
- Fully tied clubs keep their order from the round before, or in round 1 the order of the file. If
  they're first, each is a leader. If they span the last finals place on the final ladder, each is
  labelled "Tied", and the league has to decide.
- A forfeit counts as a win and a loss. Cancelled games and byes don't count as games played.
- A line ends at any of Unicode's line breaks, such as a lone CR or U+2028.
- Club names match in any case. They can't contain a comma, a colon, the word "v", a word that starts
  with #, or one that looks like a score.
- No number in the file can be beyond a million, which keeps the totals from overflowing.
- `--out` refuses a file that has a `league:` line and a `club:` line, whichever season is being
  drawn, and a file that it can't read to find out.
