// Runs the command for the ladder's order, points and percentages.
import server/scenarios
import ../main { check_printed, with_tool }
import ../season_text { season_text, towns }

test "percentages that print alike still decide the order" with scenarios {
  fixture = """
    round 1
    Avoca 20.2 v Boort 20.1 (121)
    Colac 20.1 v Donald 20.0 (120)
    round 2
    Avoca v Colac
    Boort v Donald
    """
  file = season_text(towns(4), fixture)
  printed = """
    Test League
    The ladder after round 1 of 2

       Club    P  W  L  D  For  Agst       %  Pts  Finals
    1  Colac   1  1  0  0  121   120  100.83    4
    2  Avoca   1  1  0  0  122   121  100.83    4
    3  Boort   1  0  1  0  121   122   99.18    0
    4  Donald  1  0  1  0  120   121   99.17    0

    """
  with_tool(() => check_printed(file, "", printed))
}

test "conceding nothing is the best percentage, and no score either way is 100%" with scenarios {
  fixture = """
    round 1
    Avoca 1.0 v Boort 0.0 (0)
    Colac 30.20 v Donald 0.1 (1)
    bye: Echuca
    round 2
    Avoca v Colac
    Boort v Echuca
    bye: Donald
    """
  file = season_text(towns(5), fixture, finals: 2)
  printed = """
    Test League
    The ladder after round 1 of 2

       Club    P  W  L  D  B  For  Agst         %  Pts  Finals
    1  Avoca   1  1  0  0  0    6     0         ∞    4
    2  Colac   1  1  0  0  0  200     1  20000.00    4
    3  Echuca  0  0  0  0  1    0     0    100.00    0
    4  Donald  1  0  1  0  0    1   200      0.50    0
    5  Boort   1  0  1  0  0    0     6      0.00    0

    """
  with_tool(() => check_printed(file, "", printed))
}

test "a forfeit and a cancelled game count as the league's settings say" with scenarios {
  fixture = """
    round 1
    Avoca 12.8 v Donald 9.11 (65)
    Boort 14.10 v Colac 8.6 (54)
    round 2
    Avoca v Colac, Avoca forfeited
    Donald v Boort, cancelled
    round 3
    Avoca v Boort
    Colac v Donald
    """
  file = season_text(
    towns(4),
    fixture,
    finals: 2,
    settings: "cancelled: 1\nforfeit loss: -2\nforfeit score: 60-0",
  )
  printed = """
    Test League
    The ladder after round 2 of 3

       Club    P  W  L  D  C  For  Agst       %  Pts  Finals
    1  Boort   1  1  0  0  1   94    54  174.07    5
    2  Colac   2  1  1  0  0  114    94  121.28    4
    3  Avoca   2  1  1  0  0   80   125   64.00    2
    4  Donald  1  0  1  0  1   65    80   81.25    1

    """
  with_tool(() => check_printed(file, "", printed))
}
