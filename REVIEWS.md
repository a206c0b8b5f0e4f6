# Reviews

## 2027-01-07, at 631f30f

One bug, which needs a deduction that's entered ahead. No wrong points or positions were found, and
no panic.

### What was tried
- 4,000 random seasons of 2 to 8 clubs against a separate model of NOTES.md's rules, with odd points,
  ties, postponements, forfeits, deductions, and clubs named Bye, Deduct and Round 2. The points,
  positions, labels, shields, crosses, minus badges and deduction notes all agreed. The 2,022 with no
  deduction gave the same bytes as the build from before deductions.
- About 40 odd `deduct:` lines, with bad numbers, markup, emoji and a reason of a million words.
- The example cut short at every byte, damaged in 8,000 ways, given twice, and the output piped in.
- `--out` aimed at the season through links, `..`, and standard input and output. A full disk.
- 61 clubs, and 4,000 rounds, each in under a second. Posters in a browser, with five badges on a disc.

### Bug: entering a round's scores changes the marks of the round before

    league: L
    rounds: 5
    finals: 1
    win: 4
    draw: 2
    club: A
    club: B
    round 1
    A 2.0 v B 1.0
    round 2
    A 2.0 v B 1.0
    round 3
    A 2.0 v B 1.0
    round 4
    A v B
    round 5
    A v B
    deduct: A, 8

`--round 3 --run-home --text` rightly gives A `Win 1 of 2`, and B `In the hunt`. Now change only
round 4's game, to `A 1.0 v B 2.0`, and run it again.

- **Right answer:** the same labels. README.md says that `--round N` shows the season as it stood
  after round N. By rules 5 and 11, a round's marks and run home don't depend on later games.
- **What it did:** it gave A `Safe from R3`, and B `Out from R3`, with a shield and a cross on the
  poster, and no warning. Those marks never stood, and they're false: if B wins round 5 too, B makes
  the finals and A is out, with no deduction but the one that was there all along.
- **It reaches the latest chart too.** If round 4 is `A 2.0 v B 1.0`, the ladder after round 4 says
  `Safe from R3` and `Out from R3`, though neither was certain until round 4.

NOTES.md's line on when a deduction is known permits this, so it disagrees with the promises above.
The owner's answers to 1 and 2 below bear on which should give way.

### For the owner to decide
README.md or NOTES.md names each of these. The inputs are changes to examples/mallee-plains.txt.

1. **An earlier poster keeps a promise that the file overturns.** Put `deduct: Yallock Flat, 20` in
   round 17. `--round 16` says `Safe from R15`, with no warning, and the club finishes fifth. Should
   it warn, or drop the shields?
2. **A deduction that's entered ahead changes labels for no reason that can be seen.** With that
   line, and no scores after round 16, Yallock Flat is top on 48 points and goes from `Safe from R15`
   to `In the hunt`. Dunmore United's `Out from R15` goes too. Neither the poster nor the text
   mentions a deduction, and there's no warning, as there is for a score in an unfinished round. So a
   secretary who puts the line one round too low isn't told either. Should it be noted, or warned of?
3. **`deduct: Yallock Flat, 1,000, expelled` takes 1 point.** In round 17, it leaves the club second
   and safe. `--text` shows only a `Ded` of 1, and the poster takes "000" as part of the reason.
   Likewise `2,5` takes 2. Should a digit straight after that comma be refused?
4. **`--out` replaces a season that has a mistyped heading.** Copy the example, change `league:` to
   `leage:`, and save the example's poster to the copy. It exits with 0, and the copy's scores are
   lost. Should it replace only what looks like its own output?
5. **In a wide typeface, the table's words run together.** Drawn in DejaVu Sans, "Dunmore United"
   overprints its games played. With Arial's widths it's clear.
