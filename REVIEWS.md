# Reviews

## 2027-01-07, at 631f30f

One bug, which needs a deduction that's entered ahead. No wrong points or positions were found, and
no panic.

### What was tried
- 4,000 random seasons of 2 to 8 clubs against a separate model of NOTES.md's rules, with odd points,
  ties, postponements, forfeits, deductions, and clubs named Bye, Deduct and Round 2. The points,
  positions, labels, shields, crosses, minus badges and deduction notes all agreed. The 2,022 with no
  deduction gave the same bytes as the build from before deductions.
- About 40 odd `deduct:` lines, with bad numbers, markup, emoji and a reason of a million words.
- The example cut short at every byte, damaged in 8,000 ways, given twice, and the output piped in.
- `--out` aimed at the season through links, `..`, and standard input and output. A full disk.
- 61 clubs, and 4,000 rounds, each in under a second. Posters in a browser, with five badges on a disc.

### Bug: entering a round's scores changes the marks of the round before

    league: L
    rounds: 5
    finals: 1
    win: 4
    draw: 2
    club: A
    club: B
    round 1
    A 2.0 v B 1.0
    round 2
    A 2.0 v B 1.0
    round 3
    A 2.0 v B 1.0
    round 4
    A v B
    round 5
    A v B
    deduct: A, 8

`--round 3 --run-home --text` rightly gives A `Win 1 of 2`, and B `In the hunt`. Now change only
round 4's game, to `A 1.0 v B 2.0`, and run it again.

- **Right answer:** the same labels. README.md says that `--round N` shows the season as it stood
  after round N. By rules 5 and 11, a round's marks and run home don't depend on later games.
- **What it did:** it gave A `Safe from R3`, and B `Out from R3`, with a shield and a cross on the
  poster, and no warning. Those marks never stood, and they're false: if B wins round 5 too, B makes
  the finals and A is out, with no deduction but the one that was there all along.
- **It reaches the latest chart too.** If round 4 is `A 2.0 v B 1.0`, the ladder after round 4 says
  `Safe from R3` and `Out from R3`, though neither was certain until round 4.

NOTES.md's line on when a deduction is known permits this, so it disagrees with the promises above.
The owner's answers to 1 and 2 below bear on which should give way.

### For the owner to decide
README.md or NOTES.md names each of these. The inputs are changes to examples/mallee-plains.txt.

1. **An earlier poster keeps a promise that the file overturns.** Put `deduct: Yallock Flat, 20` in
   round 17. `--round 16` says `Safe from R15`, with no warning, and the club finishes fifth. Should
   it warn, or drop the shields?
2. **A deduction that's entered ahead changes labels for no reason that can be seen.** With that
   line, and no scores after round 16, Yallock Flat is top on 48 points and goes from `Safe from R15`
   to `In the hunt`. Dunmore United's `Out from R15` goes too. Neither the poster nor the text
   mentions a deduction, and there's no warning, as there is for a score in an unfinished round. So a
   secretary who puts the line one round too low isn't told either. Should it be noted, or warned of?
3. **`deduct: Yallock Flat, 1,000, expelled` takes 1 point.** In round 17, it leaves the club second
   and safe. `--text` shows only a `Ded` of 1, and the poster takes "000" as part of the reason.
   Likewise `2,5` takes 2. Should a digit straight after that comma be refused?
4. **`--out` replaces a season that has a mistyped heading.** Copy the example, change `league:` to
   `leage:`, and save the example's poster to the copy. It exits with 0, and the copy's scores are
   lost. Should it replace only what looks like its own output?
5. **In a wide typeface, the table's words run together.** Drawn in DejaVu Sans, "Dunmore United"
   overprints its games played. With Arial's widths it's clear.

## 2027-01-07, at 9173557

A second look at the same code, mostly away from deductions. One bug, which loses data but needs an
unusual command. The bug and the questions above still stand.

### What was tried
- 3,000 random seasons of 2 to 7 clubs, replayed week by week, for 12,040 charts. Each week's poster
  and text had the same bytes as `--round` on the finished file, given the same new dates for postponed
  games and no deduction entered ahead. The games to come and all six badges agreed with a separate model.
- On the 7,121 of those charts with up to four games left, every way of finishing the season. No
  `Safe`, `Out` or `Win 2 of 3` was ever broken.
- About 30 odd command lines, and 25 odd scores and colours. Markup and U+FFFF in the title.
- A poster in a browser, with Arabic, Hebrew and emoji names, a bye for all, and a tie across the finals line.
- 200 clubs over 100 rounds, and 1,000 over 10, with half of the games postponed. Each took under 2 seconds.
- A season that's saved to the `--out` file while the program is running.

### Bug: `--out` overwrites a season that's saved there while the program waits for its input

With no season.txt yet, and `sleep` standing for a slow source such as a download:

    (sleep 1; cat examples/mallee-plains.txt) | tee season.txt | tmp/main - --out season.txt

- **Right answer:** exit with 2 and leave season.txt alone, as `cat season.txt | tmp/main - --out
  season.txt` does. Rule 7 says that a season file is never overwritten, and README.md that `--out`
  never replaces one. The file holds the whole season before the program's input ends.
- **What it did:** it exited with 0, with no warning. season.txt held the poster, and the scores were gone.
- The same happens without `tee`, if a season is copied to that name a second after the program starts
  and a second before its input comes. With no `sleep`, and a season already in the file, the pipeline
  above replaced it with the poster in 3 runs of 100.

### For the owner to decide
README.md or NOTES.md names each rule behind these. The inputs are changes to examples/mallee-plains.txt.

6. **With a penalty for forfeiting, the poster's rule for safety doesn't match its shields.** Add
   `forfeit loss: -4`, and draw `--round 15`. The poster says "A club is safe once too few rivals can
   reach its points to push it out of the top 4." Only three rivals can reach Yallock Flat's 44, yet it
   has no shield, since it might forfeit its last two games. Should the poster say that penalties
   count, as it does for byes?
7. **If a forfeit earns less than a win, `In the hunt` can understate a club's chances.** Add
   `forfeit win: 2`, and run `--round 10 --run-home`. No game has been forfeited, but Yallock Flat, top
   by 8 points, goes from `Win 5 of 7` to `In the hunt`. The poster and README.md explain that as "even
   winning all of its games" wouldn't make it safe, though five wins on the field would. Should the
   wins needed be wins on the field, or should the explanation mention forfeits?
8. **A game that's postponed twice is awkward to enter, and changes old posters.** Take the scores off
   round 5's `postponed to round 9` game, as if it were washed out again. The refusal says "give this
   game's result or mark it postponed" of a line that's already marked so, and adding `, postponed` is
   refused too. README.md calls such a game overdue, but NOTES.md excepts any that's "marked postponed".
   Changing the 9 to 12 works, but then `--round 5 --run-home` lists the game in R12, which nobody knew
   until round 9. Should a game be able to keep both dates, or is a clearer message enough?
