// Runs the command for which round is shown, and the round in which a postponed game counts.
import server/scenarios { CommandResult, run_command }
import ../history { History }
import ../main { check_printed, refusal, small, with_tool }
import ../model { League, RoundNumber, round_count }
import ../poster
import ../season { Round }
import ../season_file { read_season }
import ../season_text { season_text, towns, two_clubs, unplayed }

test "the ladder is printed as it stood after a round" with scenarios {
  with_tool(() => {
    expect run_command("in --round 1 --text") == CommandResult {
      stdout: """
        Test League
        The ladder after round 1 of 2

            Club    P  W  L  D  For  Agst       %  Pts  Finals
        =1  Avoca   1  1  0  0   60    30  200.00    4
        =1  Colac   1  1  0  0   20    10  200.00    4
        =3  Boort   1  0  1  0   30    60   50.00    0
        =3  Donald  1  0  1  0   10    20   50.00    0

        """,
    }
  })
}

test "a round that's partly played is left out, with a warning" with scenarios {
  with_tool(() => {
    expect run_command("-", input: small.replace("Boort 1.0 v Colac 1.1", "Boort v Colac"))
      == CommandResult {
        stdout: run_command("in --round 1").stdout,
        stderr: "ladder: round 2 is left out, as it has a game with no result yet\n",
      }
  })
}

test "the printed ladder has none of a partly played round's scores" with scenarios {
  fixture = """
    round 1
    Avoca 12.8 v Donald 9.11 (65)
    Boort 14.10 v Colac 8.6 (54)
    round 2
    Avoca 10.10 v Colac 11.9 (75)
    Donald v Boort
    """
  printed = """
    Test League
    The ladder after round 1 of 2

       Club    P  W  L  D  For  Agst       %  Pts  Finals
    1  Boort   1  1  0  0   94    54  174.07    4
    2  Avoca   1  1  0  0   80    65  123.08    4
    3  Donald  1  0  1  0   65    80   81.25    0
    4  Colac   1  0  1  0   54    94   57.45    0

    """
  with_tool(() => {
    expect run_command("- --text", input: season_text(towns(4), fixture, finals: 2))
      == CommandResult {
        stdout: printed,
        stderr: "ladder: round 2 is left out, as it has a game with no result yet\n",
      }
  })
}

// A round whose games were all postponed has nothing left to wait for.
fn last_finished(league: League, played: Int) -> Int {
  waiting = league.fixtures().filter_map(game => game.counted.map(counted => counted.0))
  (waiting.filter(due => due > played).min() else round_count + 1) - 1
}

fn printed_poster(file: Str, round: Round) -> CommandResult {
  CommandResult { stdout: poster.as_svg(History(read_season(file), round)) }
}

test "the poster ends at the round asked for, or else at the last finished one" (
  league: League,
  played: RoundNumber,
  wanted: RoundNumber,
) with scenarios {
  file = league.file(played)
  finished = last_finished(league, played)
  with_tool(() => {
    expect run_command("-", input: file) == printed_poster(file, finished)
    expect run_command("- --round {wanted}", input: file)
      == if wanted <= finished {
        printed_poster(file, wanted)
      } else {
        refusal("-: round {finished + 1} has a game with no result yet")
      }
  })
}

test "plain postponed goes with a result in the last round only" with scenarios {
  fixture = """
    round 1
    Avoca 10.0 v Boort 5.0 (30)
    Colac 6.6 v Donald 4.4 (28)
    round 2
    Avoca 8.8 v Colac 7.7 (49)
    Boort 9.9 v Donald 3.3 (21)
    """
  file = season_text(towns(4), fixture, finals: 2)
  printed = """
    Test League
    The final ladder, after 2 rounds

       Club    P  W  L  D  For  Agst       %  Pts  Finals
    1  Avoca   2  2  0  0  116    79  146.84    8  Safe from R2
    2  Boort   2  1  1  0   93    81  114.81    4  On percentage
    3  Colac   2  1  1  0   91    84  108.33    4
    4  Donald  2  0  2  0   49   105   46.67    0

    """
  with_tool(() => {
    check_printed(file.replace("(49)", "(49), postponed"), "", printed)
    expect run_command("- --text", input: file.replace("(30)", "(30), postponed"))
      == refusal(`-: line 11: say when this result counts, with "postponed to round N"`)
  })
}

test "a game that's washed out twice is told what it can do next" with scenarios {
  file = two_clubs(
    5,
    played: 3,
    except: [(1, "{unplayed}, postponed to round 2")],
    deduct: (5, "Avoca, 8"),
  )
  advice = `and later rounds have scores, so give its result, a later round, or plain "postponed"`
  with_tool(() => {
    expect run_command("- --text", input: file)
      == refusal("-: line 9: this game was postponed to round 2, {advice}")
  })
}
