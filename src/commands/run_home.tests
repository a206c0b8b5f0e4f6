// Runs the command with --run-home, for its labels, the wins needed and the games to come.
import server/scenarios
import ../main { check_printed, finals_notes, small, with_tool }
import ../season_text { season_text, towns }

test "with --run-home, the last column has a label for every other club" with scenarios {
  with_tool(() => {
    expect finals_notes(small, "--run-home")
      == ["On percentage", "Missed on percentage", "Out from R2", "Out from R2"]
    expect finals_notes(small.replace("Colac 1.1", "Colac 2.0"), "--run-home")
      == ["Tied", "Tied", "Out from R2", "Out from R2"]
    expect finals_notes(small.replace("finals: 1", "finals: 2"), "--run-home --round 1")
      == ["Win 1 of 1", "Win 1 of 1", "In the hunt", "In the hunt"]
  })
}

test "a club with no games left is in the hunt while a rival's game is postponed" with scenarios {
  file = small.replace("Boort 1.0 v Colac 1.1", "Boort v Colac, postponed")
  with_tool(() => {
    expect finals_notes(file, "--run-home")
      == ["In the hunt", "In the hunt", "Out from R2", "Out from R2"]
  })
}

test "a club can be safe, need wins, be in the hunt or be out" with scenarios {
  fixture = """
    round 1
    Avoca 12.12 v Foster 15.5 (95)
    Boort 12.10 v Echuca 13.6 (84)
    Colac 6.5 v Donald 11.11 (77)
    round 2
    Avoca 5.5 v Echuca 15.15 (105)
    Foster 11.4 v Donald 10.7 (67)
    Boort 16.4 v Colac 11.12 (78)
    round 3
    Avoca 13.12 v Donald 17.9 (111)
    Echuca 15.12 v Colac 11.9 (75)
    Foster 10.7 v Boort 8.7 (55)
    round 4
    Avoca 11.9 v Colac 15.15 (105)
    Donald 10.15 v Boort 14.13 (97)
    Echuca 22.9 v Foster 5.5 (35)
    round 5
    Avoca 8.13 v Boort 16.13 (109)
    Colac 7.5 v Foster 8.14 (62)
    Donald 9.6 v Echuca 11.10 (76)
    round 6
    Avoca v Foster
    Boort v Echuca
    Colac v Donald
    round 7
    Avoca v Echuca
    Foster v Donald
    Boort v Colac
    """
  file = season_text(towns(6), fixture, finals: 3)
  printed = """
    Test League
    The ladder after round 5 of 7

       Club    P  W  L  D  For  Agst       %  Pts  Finals
    1  Echuca  5  5  0  0  508   287  177.00   20  Safe from R5
    2  Foster  5  4  1  0  329   394   83.50   16  Win 1 of 2
    3  Boort   5  3  2  0  443   365  121.37   12  Win 2 of 2
    4  Donald  5  2  3  0  390   374  104.28    8  In the hunt
    5  Colac   5  1  4  0  346   416   83.17    4  In the hunt
    6  Avoca   5  0  5  0  345   525   65.71    0  Out from R5

    The run home
    Echuca: R6 at Boort, R7 at Avoca
    Foster: R6 at Avoca, R7 v Donald
    Boort: R6 v Echuca, R7 v Colac
    Donald: R6 at Colac, R7 at Foster
    Colac: R6 v Donald, R7 at Boort
    Avoca: R6 v Foster, R7 v Echuca

    """
  without_the_option = """
    Test League
    The ladder after round 5 of 7

       Club    P  W  L  D  For  Agst       %  Pts  Finals
    1  Echuca  5  5  0  0  508   287  177.00   20  Safe from R5
    2  Foster  5  4  1  0  329   394   83.50   16
    3  Boort   5  3  2  0  443   365  121.37   12
    4  Donald  5  2  3  0  390   374  104.28    8
    5  Colac   5  1  4  0  346   416   83.17    4
    6  Avoca   5  0  5  0  345   525   65.71    0

    """
  with_tool(() => {
    check_printed(file, "--run-home", printed)
    check_printed(file, "", without_the_option)
  })
}

test "a win over the nearest rival also stops that rival from winning" with scenarios {
  fixture = """
    round 1
    Avoca 10.8 v Donald 14.7 (91)
    Boort 3.8 v Colac 7.9 (51)
    round 2
    Avoca 10.7 v Colac 10.4 (64)
    Donald 14.11 v Boort 8.14 (62)
    round 3
    Avoca 11.9 v Boort 14.7 (91)
    Colac 6.10 v Donald 13.7 (85)
    round 4
    Avoca 8.11 v Donald 13.7 (85)
    Boort 13.8 v Colac 12.5 (77)
    round 5
    Avoca 13.10 v Colac 11.14 (80)
    Donald 15.4 v Boort 7.13 (55)
    round 6
    Avoca v Boort
    Colac v Donald
    """
  file = season_text(towns(4), fixture, finals: 2)
  printed = """
    Test League
    The ladder after round 5 of 6

       Club    P  W  L  D  For  Agst       %  Pts  Finals
    1  Donald  5  5  0  0  450   290  155.17   20  Safe from R4
    2  Avoca   5  2  3  0  357   411   86.86    8  Win 1 of 1
    3  Boort   5  2  3  0  320   392   81.63    8  Win 1 of 1
    4  Colac   5  1  4  0  318   352   90.34    4  In the hunt

    The run home
    Donald: R6 at Colac
    Avoca: R6 v Boort
    Boort: R6 at Avoca
    Colac: R6 v Donald

    """
  with_tool(() => check_printed(file, "--run-home", printed))
}

test "the wins needed have to do whichever games they come in" with scenarios {
  fixture = """
    round 1
    Avoca 8.5 v Donald 16.12 (108)
    Boort 7.10 v Colac 16.5 (101)
    round 2
    Avoca 7.7 v Colac 16.9 (105)
    Donald 17.14 v Boort 8.10 (58)
    round 3
    Avoca 18.8 v Boort 13.7 (85)
    Colac 7.13 v Donald 16.4 (100)
    round 4
    Avoca v Donald
    Boort v Colac
    round 5
    Avoca v Colac
    Donald v Boort
    """
  file = season_text(towns(4), fixture, finals: 2)
  printed = """
    Test League
    The ladder after round 3 of 5

       Club    P  W  L  D  For  Agst       %  Pts  Finals
    1  Donald  3  3  0  0  324   166  195.18   12  Win 1 of 2
    2  Colac   3  2  1  0  261   201  129.85    8  Win 2 of 2
    3  Avoca   3  1  2  0  218   298   73.15    4  In the hunt
    4  Boort   3  0  3  0  195   333   58.56    0  In the hunt

    The run home
    Donald: R4 at Avoca, R5 v Boort
    Colac: R4 at Boort, R5 at Avoca
    Avoca: R4 v Donald, R5 v Colac
    Boort: R4 v Colac, R5 at Donald

    """
  with_tool(() => check_printed(file, "--run-home", printed))
}

test "the wins needed allow for a win by forfeit that earns less" with scenarios {
  fixture = """
    round 1
    Avoca 9.10 v Donald 5.12 (42)
    Boort 9.10 v Colac 12.13 (85)
    round 2
    Avoca 13.14 v Colac 12.10 (82)
    Donald 5.15 v Boort 16.8 (104)
    round 3
    Avoca 9.4 v Boort 12.11 (83)
    Colac 14.14 v Donald 9.6 (60)
    round 4
    Avoca 12.5 v Donald 10.12 (72)
    Boort 14.6 v Colac 14.11 (95)
    round 5
    Avoca v Colac
    Donald v Boort
    round 6
    Avoca v Boort
    Colac v Donald
    """
  file = season_text(towns(4), fixture, finals: 2, settings: "forfeit win: 2\nforfeit loss: -2")
  printed = """
    Test League
    The ladder after round 4 of 6

       Club    P  W  L  D  For  Agst       %  Pts  Finals
    1  Colac   4  3  1  0  360   306  117.65   12  In the hunt
    2  Avoca   4  3  1  0  291   279  104.30   12  Win 2 of 2
    3  Boort   4  2  2  0  341   283  120.49    8  In the hunt
    4  Donald  4  0  4  0  219   343   63.85    0  In the hunt

    The run home
    Colac: R5 at Avoca, R6 v Donald
    Avoca: R5 v Colac, R6 v Boort
    Boort: R5 at Donald, R6 at Avoca
    Donald: R5 v Boort, R6 at Colac

    """
  with_tool(() => check_printed(file, "--run-home", printed))
}

test "a postponed game follows its new round's own game, or comes last with no date"
    with scenarios {
  fixture = """
    round 1
    Boort v Echuca, postponed
    Colac 15.15 v Donald 9.14 (68)
    bye: Avoca
    round 2
    Avoca 12.6 v Echuca 11.10 (76)
    Boort 6.5 v Colac 10.11 (71)
    bye: Donald
    round 3
    Avoca 20.10 v Donald 7.14 (56)
    Echuca v Colac, postponed to round 6
    bye: Boort
    round 4
    Avoca 7.15 v Colac 8.10 (58)
    Donald 5.14 v Boort 19.15 (129)
    bye: Echuca
    round 5
    Avoca 6.6 v Boort 11.9 (75)
    Donald 7.10 v Echuca 13.15 (93)
    bye: Colac
    round 6
    Boort v Echuca
    Colac v Donald
    bye: Avoca
    round 7
    Avoca v Echuca
    Boort v Colac
    bye: Donald
    """
  file = season_text(towns(5), fixture, finals: 2, settings: "bye: 4")
  printed = """
    Test League
    The ladder after round 5 of 7

       Club    P  W  L  D  B  For  Agst       %  Pts  Finals
    1  Colac   3  3  0  0  1  234   166  140.96   16  Win 2 of 3
    2  Boort   3  2  1  0  1  245   157  156.05   12  Win 3 of 3
    3  Avoca   4  2  2  0  1  307   265  115.85   12  In the hunt
    4  Echuca  2  1  1  0  1  169   130  130.00    8  Win 4 of 4
    5  Donald  4  0  4  0  1  220   457   48.14    4  Out from R5

    The run home
    Colac: R6 v Donald, R6 at Echuca, R7 at Boort
    Boort: R6 v Echuca, R7 v Colac, TBA v Echuca
    Avoca: R6 bye, R7 v Echuca
    Echuca: R6 at Boort, R6 v Colac, R7 at Avoca, TBA at Boort
    Donald: R6 at Colac, R7 bye

    """
  with_tool(() => check_printed(file, "--run-home", printed))
}

test "a finished season says who was out and who missed on percentage, and lists no games"
    with scenarios {
  fixture = """
    round 1
    Avoca 9.12 v Foster 16.13 (109)
    Boort 10.5 v Echuca 5.10 (40)
    Colac 11.15 v Donald 14.11 (95)
    round 2
    Avoca 10.14 v Echuca 11.9 (75)
    Foster 15.13 v Donald 4.4 (28)
    Boort 12.12 v Colac 3.10 (28)
    round 3
    Avoca 7.7 v Donald 12.8 (80)
    Echuca 14.8 v Colac 11.12 (78)
    Foster 12.11 v Boort 8.11 (59)
    round 4
    Avoca 6.12 v Colac 15.15 (105)
    Donald 18.14 v Boort 9.13 (67)
    Echuca 14.12 v Foster 17.11 (113)
    round 5
    Avoca 12.14 v Boort 15.5 (95)
    Colac 9.11 v Foster 5.6 (36)
    Donald 16.13 v Echuca 16.15 (111)
    """
  file = season_text(towns(6), fixture, finals: 3)
  printed = """
    Test League
    The final ladder, after 5 rounds

       Club    P  W  L  D  For  Agst       %  Pts  Finals
    1  Foster  5  4  1  0  444   314  141.40   16  Safe from R4
    2  Donald  5  3  2  0  434   411  105.60   12  On percentage
    3  Boort   5  3  2  0  370   359  103.06   12  On percentage
    4  Echuca  5  3  2  0  414   439   94.31   12  Missed on percentage
    5  Colac   5  2  3  0  357   355  100.56    8  Out from R5
    6  Avoca   5  0  5  0  323   464   69.61    0  Out from R4

    """
  with_tool(() => check_printed(file, "--run-home", printed))
}

test "an earlier round's run home doesn't tell of later postponements, forfeits or cancellations"
    with scenarios {
  fixture = """
    round 1
    Avoca 15.11 v Donald 4.12 (36)
    Boort 10.13 v Colac 12.9 (81)
    round 2
    Avoca 13.7 v Colac 12.10 (82)
    Donald 9.4 v Boort 16.11 (107)
    round 3
    Avoca 15.8 v Boort 0.12 (12)
    Colac 13.10 v Donald 5.13 (43)
    round 4
    Avoca 18.4 v Donald 5.5 (35), postponed to round 5
    Boort v Colac, cancelled
    round 5
    Avoca v Colac, Avoca forfeited
    Donald 3.6 v Boort 11.5 (71)
    """
  file = season_text(towns(4), fixture, finals: 2)
  printed = """
    Test League
    The ladder after round 3 of 5

       Club    P  W  L  D  For  Agst       %  Pts  Finals
    1  Avoca   3  3  0  0  284   130  218.46   12  Win 1 of 2
    2  Colac   3  2  1  0  251   201  124.88    8  Win 2 of 2
    3  Boort   3  1  2  0  192   237   81.01    4  In the hunt
    4  Donald  3  0  3  0  137   296   46.28    0  In the hunt

    The run home
    Avoca: R4 v Donald, R5 v Colac
    Colac: R4 at Boort, R5 at Avoca
    Boort: R4 v Colac, R5 at Donald
    Donald: R4 at Avoca, R5 v Boort

    """
  with_tool(() => check_printed(file, "--run-home --round 3", printed))
}
