// Runs the command on the rounds before a deduction, in which it holds back labels and gets a note.
import server/scenarios { run_command }
import ../main { check_printed, finals_notes, with_tool }
import ../season_text { avoca_wins, boort_wins, season_text, towns, two_clubs, unplayed }

// With no deduction, Avoca is safe from round 4 of 7.
test "a club that can't afford a deduction isn't safe before it, and can be safe after it"
    with scenarios {
  file = two_clubs(7, played: 7, deduct: (5, "Avoca, 12"))
  with_tool(() => {
    expect finals_notes(file, "--run-home --round 4") == ["Win 2 of 3", "In the hunt"]
    expect finals_notes(file, "--run-home --round 5") == ["Win 1 of 2", "In the hunt"]
    expect finals_notes(file, "--run-home") == ["Safe from R6", "Out from R6"]
    expect finals_notes(two_clubs(7, played: 7, deduct: (5, "Avoca, 11"))) == ["Safe from R5", ""]
  })
}

test "a rival's deduction makes a club safe no earlier than its own round" with scenarios {
  with_tool(() => {
    expect finals_notes(two_clubs(7, played: 7, deduct: (3, "Boort, 100")), "--run-home")
      == ["Safe from R3", "Out from R3"]
  })
}

test "a deduction that's entered ahead holds back the promises that it could break" with scenarios {
  round = each(5, 7)
  with_tool(() => {
    expect finals_notes(two_clubs(7, played: 4, deduct: (round, "Avoca, 3")), "--run-home")
      == ["Safe from R4", "Out from R4"]
    expect finals_notes(two_clubs(7, played: 4, deduct: (round, "Avoca, 4")), "--run-home")
      == ["Win 1 of 3", "In the hunt"]
    expect finals_notes(two_clubs(7, played: 4, deduct: (round, "Avoca, 12")), "--run-home")
      == ["Win 2 of 3", "In the hunt"]
  })
}

test "a deduction that's entered ahead only gets a note, and makes no club safe or out"
    with scenarios {
  file = two_clubs(7, played: 3, deduct: (4, "Boort, 100, salary cap"))
  with_tool(() => {
    without = run_command("- --text", input: file.replace("deduct:", "#")).stdout
    check_printed(file, "", "{without}\nAllowed for: Boort will lose 100 points in round 4.\n")
    expect finals_notes(file, "--run-home") == ["Win 1 of 4", "In the hunt"]
  })
}

test "a deduction to come still holds back a round's labels once the next round is entered"
    with scenarios {
  fourth = each(unplayed, boort_wins, avoca_wins)
  file = two_clubs(5, played: 3, except: [(4, fourth)], deduct: (5, "Avoca, 8"))
  printed = """
    Test League
    The ladder after round 3 of 5

       Club   P  W  L  D  For  Agst       %  Pts  Finals
    1  Avoca  3  3  0  0   36    18  200.00   12  Win 1 of 2
    2  Boort  3  0  3  0   18    36   50.00    0  In the hunt

    Allowed for: Avoca will lose 8 points in round 5.

    The run home
    Avoca: R4 v Boort, R5 v Boort
    Boort: R4 at Avoca, R5 at Avoca

    """
  with_tool(() => check_printed(file, "--run-home --round 3", printed))
}

test "a club is safe only from the round that it could afford its deduction to come"
    with scenarios {
  file = two_clubs(5, played: 4, deduct: (5, "Avoca, 8"))
  printed = """
    Test League
    The ladder after round 4 of 5

       Club   P  W  L  D  For  Agst       %  Pts  Finals
    1  Avoca  4  4  0  0   48    24  200.00   16  Safe from R4
    2  Boort  4  0  4  0   24    48   50.00    0  Out from R4

    Allowed for: Avoca will lose 8 points in round 5.

    The run home
    Avoca: R5 v Boort
    Boort: R5 at Avoca

    """
  with_tool(() => check_printed(file, "--run-home", printed))
}

test "an earlier round of a finished season allows for a later deduction" with scenarios {
  file =
    two_clubs(5, played: 3, except: [(4, boort_wins), (5, boort_wins)], deduct: (5, "Avoca, 8"))
  printed = """
    Test League
    The ladder after round 3 of 5

       Club   P  W  L  D  For  Agst       %  Pts  Finals
    1  Avoca  3  3  0  0   36    18  200.00   12
    2  Boort  3  0  3  0   18    36   50.00    0

    Allowed for: Avoca will lose 8 points in round 5.

    """
  with_tool(() => check_printed(file, "--round 3", printed))
}

test "deductions to come are noted by round, and then in the file's order" with scenarios {
  fixture = """
    round 1
    Avoca 12.8 v Donald 9.11 (65)
    Boort 14.10 v Colac 8.6 (54)
    round 2
    Avoca 10.10 v Colac 11.9 (75)
    Donald 7.7 v Boort 13.12 (90)
    deduct: Boort, 4, 2 ineligible players
    round 3
    Avoca 9.9 v Boort 15.8 (98)
    Colac 10.5 v Donald 9.7 (61)
    round 4
    Avoca 12.8 v Donald 9.11 (65)
    Boort 14.10 v Colac 8.6 (54)
    round 5
    Avoca v Colac
    Donald v Boort
    deduct: Donald, 1, late team sheet
    deduct: Boort, 2
    round 6
    Avoca v Boort
    Colac v Donald
    deduct: Avoca, 4, salary cap
    """
  file = season_text(towns(4), fixture, finals: 2)
  printed = """
    Test League
    The ladder after round 4 of 6

       Club    P  W  L  D  For  Agst       %  Ded  Pts  Finals
    1  Boort   4  4  0  0  376   220  170.91    4   12  Win 2 of 2
    2  Avoca   4  2  2  0  293   303   96.70    0    8  In the hunt
    3  Colac   4  2  2  0  248   319   77.74    0    8  Win 2 of 2
    4  Donald  4  0  4  0  240   315   76.19    0    0  In the hunt

    Allowed for: Donald will lose 1 point in round 5.
    Allowed for: Boort will lose 2 points in round 5.
    Allowed for: Avoca will lose 4 points in round 6.

    The run home
    Boort: R5 at Donald, R6 at Avoca
    Avoca: R5 v Colac, R6 v Boort
    Colac: R5 at Avoca, R6 v Donald
    Donald: R5 v Boort, R6 at Colac

    """
  with_tool(() => check_printed(file, "--run-home", printed))
}
