// Runs the command on seasons with deductions, for the ladders that include them, and for the
// `deduct:` lines that are refused.
import server/scenarios { run_command }
import ../main { check_printed, refusal, with_tool }
import ../season_text { season_text, towns, two_clubs }

const ineligible_player = """
  round 1
  Avoca 12.8 v Donald 9.11 (65)
  Boort 14.10 v Colac 8.6 (54)
  round 2
  Avoca 10.10 v Colac 11.9 (75)
  Donald 7.7 v Boort 13.12 (90)
  round 3
  Avoca 9.9 v Boort 15.8 (98)
  Colac 10.5 v Donald 9.7 (61)
  deduct: Boort, 8, ineligible player
  round 4
  Avoca v Donald
  Boort v Colac
  round 5
  Avoca v Colac
  Donald v Boort
  round 6
  Avoca v Boort
  Colac v Donald
  round 7
  Avoca v Donald
  Boort v Colac
  round 8
  Avoca v Colac
  Donald v Boort
  round 9
  Avoca v Boort
  Colac v Donald
  """

test "a deduction moves a club from its round on, and adds a column" with scenarios {
  file = season_text(towns(4), ineligible_player, finals: 2)
  printed = """
    Test League
    The ladder after round 3 of 9

       Club    P  W  L  D  For  Agst       %  Ded  Pts  Finals
    1  Colac   3  2  1  0  194   225   86.22    0    8
    2  Boort   3  3  0  0  282   166  169.88    8    4
    3  Avoca   3  1  2  0  213   238   89.50    0    4
    4  Donald  3  0  3  0  175   235   74.47    0    0

    """
  a_round_earlier = """
    Test League
    The ladder after round 2 of 9

       Club    P  W  L  D  For  Agst       %  Pts  Finals
    1  Boort   2  2  0  0  184   103  178.64    8
    2  Avoca   2  1  1  0  150   140  107.14    4
    3  Colac   2  1  1  0  129   164   78.66    4
    4  Donald  2  0  2  0  114   170   67.06    0

    Allowed for: Boort will lose 8 points in round 3.

    """
  with_tool(() => {
    check_printed(file, "", printed)
    check_printed(file, "--round 2", a_round_earlier)
  })
}

test "deductions add up to less than no points, and none stands in for a bye" with scenarios {
  fixture = """
    round 1
    Boort 12.8 v Echuca 9.11 (65)
    Colac 14.10 v Donald 8.6 (54)
    bye: Avoca
    deduct: Avoca, 2, late team sheet, second time
    round 2
    Deduct: avoca, 1
    Avoca 10.10 v Echuca 11.9 (75)
    Boort 7.7 v Colac 13.12 (90)
    bye: Donald
    deduct: Avoca, 4, melee
    round 3
    Avoca v Donald
    Echuca v Colac
    bye: Boort
    round 4
    Avoca v Colac
    Donald v Boort
    bye: Echuca
    round 5
    Avoca v Boort
    Donald v Echuca
    bye: Colac
    round 6
    Boort v Echuca
    Colac v Donald
    bye: Avoca
    round 7
    Avoca v Echuca
    Boort v Colac
    bye: Donald
    round 8
    Avoca v Donald
    Echuca v Colac
    bye: Boort
    round 9
    Avoca v Colac
    Donald v Boort
    bye: Echuca
    round 10
    Avoca v Boort
    Donald v Echuca
    bye: Colac
    """
  file = season_text(towns(5), fixture, finals: 2)
  printed = """
    Test League
    The ladder after round 2 of 10

       Club    P  W  L  D  B  For  Agst       %  Ded  Pts  Finals
    1  Colac   2  2  0  0  0  184   103  178.64    0    8
    2  Echuca  2  1  1  0  0  140   150   93.33    0    4
    3  Boort   2  1  1  0  0  129   155   83.23    0    4
    4  Donald  1  0  1  0  1   54    94   57.45    0    0
    5  Avoca   1  0  1  0  1   70    75   93.33    7   -7

    """
  with_tool(() => {
    check_printed(file, "", printed)
    expect run_command("- --text", input: file.replace("bye: Avoca\ndeduct", "deduct"))
      == refusal("-: line 11: Avoca has no game or bye in round 1")
  })
}

test "a club that a deduction brings level is ranked by its percentage" with scenarios {
  fixture = """
    round 1
    Avoca 10.0 v Donald 8.0 (48)
    Boort 5.0 v Colac 10.0 (60)
    round 2
    Avoca 6.0 v Colac 8.0 (48)
    Donald 7.0 v Boort 12.0 (72)
    deduct: Colac, 4
    round 3
    Avoca v Boort
    Colac v Donald
    round 4
    Avoca v Donald
    Boort v Colac
    round 5
    Avoca v Colac
    Donald v Boort
    round 6
    Avoca v Boort
    Colac v Donald
    round 7
    Avoca v Donald
    Boort v Colac
    round 8
    Avoca v Colac
    Donald v Boort
    round 9
    Avoca v Boort
    Colac v Donald
    """
  printed = """
    Test League
    The ladder after round 2 of 9

        Club    P  W  L  D  For  Agst       %  Ded  Pts  Finals
     1  Colac   2  2  0  0  108    66  163.64    4    4
    =2  Avoca   2  1  1  0   96    96  100.00    0    4
    =2  Boort   2  1  1  0  102   102  100.00    0    4
     4  Donald  2  0  2  0   90   132   68.18    0    0

    """
  with_tool(() => check_printed(season_text(towns(4), fixture, finals: 2), "", printed))
}

test "the wins needed allow for the points that were deducted" with scenarios {
  fixture = """
    round 1
    Avoca 12.8 v Donald 9.11 (65)
    Boort 14.10 v Colac 8.6 (54)
    deduct: Boort, 6, salary cap
    round 2
    Avoca 10.10 v Colac 11.9 (75)
    Donald 7.7 v Boort 13.12 (90)
    round 3
    Avoca 9.9 v Boort 15.8 (98)
    Colac 10.5 v Donald 9.7 (61)
    round 4
    Avoca 12.8 v Donald 9.11 (65)
    Boort 14.10 v Colac 8.6 (54)
    round 5
    Avoca v Colac
    Donald v Boort
    round 6
    Avoca v Boort
    Colac v Donald
    """
  file = season_text(towns(4), fixture, finals: 2)
  printed = """
    Test League
    The ladder after round 4 of 6

       Club    P  W  L  D  For  Agst       %  Ded  Pts  Finals
    1  Boort   4  4  0  0  376   220  170.91    6   10  Win 2 of 2
    2  Avoca   4  2  2  0  293   303   96.70    0    8  Win 2 of 2
    3  Colac   4  2  2  0  248   319   77.74    0    8  Win 2 of 2
    4  Donald  4  0  4  0  240   315   76.19    0    0  In the hunt

    The run home
    Boort: R5 at Donald, R6 at Avoca
    Avoca: R5 v Colac, R6 v Boort
    Colac: R5 at Avoca, R6 v Donald
    Donald: R5 v Boort, R6 at Colac

    """
  with_tool(() => check_printed(file, "--run-home", printed))
}

test "a deduction from an unknown club, or of negative points, is refused" with scenarios {
  file = season_text(towns(4), ineligible_player, finals: 2)
  with_tool(() => {
    expect run_command("- --text", input: file.replace("Boort, 8", "Bort, 8"))
      == refusal(`-: line 19: no club is called "Bort"`)
    expect run_command("- --text", input: file.replace("Boort, 8", "Boort, -8"))
      == refusal(`-: line 19: expected a number from 1 to 1000000, but found "-8"`)
  })
}

test "a deduction with a comma in its points is refused" with scenarios {
  with_tool(() => {
    expect run_command("- --text", input: two_clubs(5, played: 3, deduct: (5, "Boort, 1,000")))
      == refusal("-: line 18: write the points without a comma, or put a space before the reason")
  })
}

test "no digit can come straight after the comma that ends a deduction's points" with scenarios {
  file = two_clubs(2, played: 1, deduct: (2, "Boort, 1,{each(0..=9)}50"))
  with_tool(() => {
    expect run_command("- --text", input: file)
      == refusal("-: line 12: write the points without a comma, or put a space before the reason")
  })
}

test "a deduction with a plus sign is refused" with scenarios {
  with_tool(() => {
    expect run_command("- --text", input: two_clubs(5, played: 3, deduct: (5, "Boort, +4")))
      == refusal(`-: line 18: expected a number from 1 to 1000000, but found "+4"`)
  })
}
