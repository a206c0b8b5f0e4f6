// Runs the command for who's safe in the finals, or gets there on percentage, or is tied.
import server/scenarios
import ../main { check_printed, finals_notes, small, with_tool }
import ../season_text { season_text, towns }

test "the last column says how a club got into the finals" with scenarios {
  with_tool(() => {
    expect finals_notes(small) == ["On percentage", "", "", ""]
    expect finals_notes(small.replace("finals: 1", "finals: 2"))
      == ["Safe from R2", "Safe from R2", "", ""]
    expect finals_notes(small.replace("Colac 1.1", "Colac 2.0")) == ["Tied", "Tied", "", ""]
    expect finals_notes(small.replace("Boort 1.0 v Colac 1.1", "Boort v Colac, postponed"))
      == ["", "", "", ""]
  })
}

const bye_to_come = """
  round 1
  Avoca 10.0 v Boort 5.0 (30)
  bye: Colac
  round 2
  Avoca 8.2 v Colac 6.4 (40)
  bye: Boort
  round 3
  Boort v Colac
  bye: Avoca
  """

test "a bye to come counts towards safety, and not in the points shown" with scenarios {
  file = season_text(towns(3), bye_to_come, finals: 2, settings: "bye: 4")
  printed = """
    Test League
    The ladder after round 2 of 3

       Club   P  W  L  D  B  For  Agst       %  Pts  Finals
    1  Avoca  2  2  0  0  0  110    70  157.14    8  Safe from R2
    2  Colac  1  0  1  0  1   40    50   80.00    4
    3  Boort  1  0  1  0  1   30    60   50.00    4

    """
  with_tool(() => check_printed(file, "", printed))
}

test "a rival that could draw level with a club and its bye is still a threat" with scenarios {
  file = season_text(towns(3), bye_to_come.replace("6.4 (40)", "7.8 (50)"), settings: "bye: 4")
  printed = """
    Test League
    The ladder after round 2 of 3

       Club   P  W  L  D  B  For  Agst       %  Pts  Finals
    1  Avoca  2  1  0  1  0  110    80  137.50    6
    2  Colac  1  0  0  1  1   50    50  100.00    6
    3  Boort  1  0  1  0  1   30    60   50.00    4

    """
  with_tool(() => check_printed(file, "", printed))
}

test "clubs that are fully tied across the finals line share a position and a label"
    with scenarios {
  fixture = """
    round 1
    Avoca 10.0 v Donald 5.0 (30)
    Boort 10.0 v Colac 10.0 (60)
    round 2
    Avoca 10.0 v Colac 5.0 (30)
    Donald 5.0 v Boort 10.0 (60)
    round 3
    Avoca 10.0 v Boort 5.0 (30)
    Colac 10.0 v Donald 5.0 (30)
    """
  file = season_text(towns(4), fixture, finals: 2)
  printed = """
    Test League
    The final ladder, after 3 rounds

        Club    P  W  L  D  For  Agst       %  Pts  Finals
     1  Avoca   3  3  0  0  180    90  200.00   12  Safe from R2
    =2  Boort   3  1  1  1  150   150  100.00    6  Tied
    =2  Colac   3  1  1  1  150   150  100.00    6  Tied
     4  Donald  3  0  3  0   90   180   50.00    0  Out from R2

    """
  with_tool(() => check_printed(file, "--run-home", printed))
}
