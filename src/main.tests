// Runs the real main on a simulated machine. The tests here are of refusals and exit codes, and
// commands/ has a file of them for each other subject.
import server/scenarios { CommandResult, read_file, run_command }
import ./model { League, RoundNumber, round_count }
import ./season_text { season_text, towns, two_clubs, unplayed }

// Avoca and Colac win both of their games, and Avoca has the better percentage.
pub const small = season_text(towns(4), """
  round 1
  Avoca 10.0 v Boort 5.0
  Colac 3.2 v Donald 1.4
  round 2
  Avoca 2.0 v Donald 1.0
  Boort 1.0 v Colac 1.1
  """)

// The machine has `small` in the file "in", other text in "old", and Latin-1 in "latin".
pub fn with_tool(scene: fn()) {
  files: [(Str, [u8])] = [("in", small), ("old", "old\n"), ("latin", [0xe9])]
  scenarios.run(main, autostart: false, files: files, scene)
}

pub fn refusal(message: Str, exit_code: u8 = 1) -> CommandResult {
  CommandResult { exit_code, stderr: "ladder: {message}\n" }
}

// `--text` with these options prints just this for the season, and has no warning.
pub fn check_printed(file: Str, options: Str, stdout: Str) {
  expect run_command("- --text {options}", input: file) == CommandResult { stdout }
}

// The last column of each row that `--text` prints.
pub fn finals_notes(file: Str, options: Str = "") -> List<Text> {
  lines = run_command("- --text {options}", input: file).stdout.lines().map(line => "{line}")
  start = lines[3].size - "Finals".size
  rows = lines[4..]
  rows[..rows.find("") else rows.size].map(line => "{line[min(start, line.size)..]}")
}

test "the ladder is printed as it stood after a round" with scenarios {
  with_tool(() => {
    expect run_command("in --round 1 --text") == CommandResult {
      stdout: """
        Test League
        The ladder after round 1 of 2

            Club    P  W  L  D  For  Agst       %  Pts  Finals
        =1  Avoca   1  1  0  0   60    30  200.00    4
        =1  Colac   1  1  0  0   20    10  200.00    4
        =3  Boort   1  0  1  0   30    60   50.00    0
        =3  Donald  1  0  1  0   10    20   50.00    0

        """,
    }
  })
}

test "the last column says how a club got into the finals" with scenarios {
  with_tool(() => {
    expect finals_notes(small) == ["On percentage", "", "", ""]
    expect finals_notes(small.replace("finals: 1", "finals: 2"))
      == ["Safe from R2", "Safe from R2", "", ""]
    expect finals_notes(small.replace("Colac 1.1", "Colac 2.0")) == ["Tied", "Tied", "", ""]
    expect finals_notes(small.replace("Boort 1.0 v Colac 1.1", "Boort v Colac, postponed"))
      == ["", "", "", ""]
  })
}

test "a round that's partly played is left out, with a warning" with scenarios {
  with_tool(() => {
    expect run_command("-", input: small.replace("Boort 1.0 v Colac 1.1", "Boort v Colac"))
      == CommandResult {
        stdout: run_command("in --round 1").stdout,
        stderr: "ladder: round 2 is left out, as it has a game with no result yet\n",
      }
  })
}

test "plain postponed goes with a result in the last round only" with scenarios {
  fixture = """
    round 1
    Avoca 10.0 v Boort 5.0 (30)
    Colac 6.6 v Donald 4.4 (28)
    round 2
    Avoca 8.8 v Colac 7.7 (49)
    Boort 9.9 v Donald 3.3 (21)
    """
  file = season_text(towns(4), fixture, finals: 2)
  with_tool(() => {
    expect run_command("- --text", input: file.replace("(49)", "(49), postponed"))
      == CommandResult {
        stdout: """
          Test League
          The final ladder, after 2 rounds

             Club    P  W  L  D  For  Agst       %  Pts  Finals
          1  Avoca   2  2  0  0  116    79  146.84    8  Safe from R2
          2  Boort   2  1  1  0   93    81  114.81    4  On percentage
          3  Colac   2  1  1  0   91    84  108.33    4
          4  Donald  2  0  2  0   49   105   46.67    0

          """,
      }

    expect run_command("- --text", input: file.replace("(30)", "(30), postponed"))
      == refusal(`-: line 11: say when this result counts, with "postponed to round N"`)
  })
}

const bye_to_come = """
  round 1
  Avoca 10.0 v Boort 5.0 (30)
  bye: Colac
  round 2
  Avoca 8.2 v Colac 6.4 (40)
  bye: Boort
  round 3
  Boort v Colac
  bye: Avoca
  """

test "a bye to come counts towards safety, and not in the points shown" with scenarios {
  file = season_text(towns(3), bye_to_come, finals: 2, settings: "bye: 4")
  with_tool(() => {
    expect run_command("- --text", input: file) == CommandResult {
      stdout: """
        Test League
        The ladder after round 2 of 3

           Club   P  W  L  D  B  For  Agst       %  Pts  Finals
        1  Avoca  2  2  0  0  0  110    70  157.14    8  Safe from R2
        2  Colac  1  0  1  0  1   40    50   80.00    4
        3  Boort  1  0  1  0  1   30    60   50.00    4

        """,
    }
  })
}

test "a rival that could draw level with a club and its bye is still a threat" with scenarios {
  file = season_text(towns(3), bye_to_come.replace("6.4 (40)", "7.8 (50)"), settings: "bye: 4")
  with_tool(() => {
    expect run_command("- --text", input: file) == CommandResult {
      stdout: """
        Test League
        The ladder after round 2 of 3

           Club   P  W  L  D  B  For  Agst       %  Pts  Finals
        1  Avoca  2  1  0  1  0  110    80  137.50    6
        2  Colac  1  0  0  1  1   50    50  100.00    6
        3  Boort  1  0  1  0  1   30    60   50.00    4

        """,
    }
  })
}

test "a refusal says why, and leaves the files alone" with scenarios {
  with_tool(() => {
    expect run_command("- -o old", input: small.replace("Colac 1.1", "Colak 1.1"))
      == refusal(`-: line 15: no club is called "Colak"`)
    expect run_command(
      "-",
      input: small
        .replace("Avoca 10.0 v Boort 5.0", "Avoca v Boort")
        .replace("Avoca 2.0 v Donald 1.0\nBoort 1.0 v Colac 1.1", "Avoca v Donald\nBoort v Colac"),
    ) == refusal("-: round 1 has a game with no result yet")
    expect run_command("in --round 3") == refusal("in: there's no round 3", exit_code: 2)
    expect run_command("latin") == refusal("latin: save this file as UTF-8 text")
    expect run_command("in -o ./in")
      == refusal("in: --out would overwrite a season file: ./in", exit_code: 2)
    expect run_command("missing").exit_code == 2
    expect run_command("in --round 0").exit_code == 2
    expect read_file("old") == "old\n" and read_file("in") == small
  })
}

// A round whose games were all postponed has nothing left to wait for.
fn last_finished(league: League, played: Int) -> Int {
  waiting = league.fixtures().filter_map(game => game.counted.map(counted => counted.0))
  (waiting.filter(due => due > played).min() else round_count + 1) - 1
}

fn printed_poster(file: Str, round: Round) -> CommandResult {
  CommandResult { stdout: poster.as_svg(History(read_season(file), round)) }
}

test "the poster ends at the round asked for, or else at the last finished one" (
  league: League,
  played: RoundNumber,
  wanted: RoundNumber,
) with scenarios {
  file = league.file(played)
  finished = last_finished(league, played)
  with_tool(() => {
    expect run_command("-", input: file) == printed_poster(file, finished)
    expect run_command("- --round {wanted}", input: file)
      == if wanted <= finished {
        printed_poster(file, wanted)
      } else {
        refusal("-: round {finished + 1} has a game with no result yet")
      }
  })
}

type Target = printed | new_file | old_file | season_file | missing_folder

test "a finished season with no mistake is never blamed for a bad option" (
  league: League,
  round: i8,
  target: Target,
) with scenarios {
  out = match target {
    :printed => ""
    :new_file => "--out new"
    :old_file => "--out old"
    :season_file => "--out in"
    :missing_folder => "--out nowhere/new"
  }

  is_usable = 1 <= round <= round_count and target is not (:season_file | :missing_folder)
  with_tool(() => {
    expect run_command("- --round={round} {out}", input: league.file()).exit_code
      == if is_usable { 0 } else { 2 }
  })
}

test "a game that's washed out twice is told what it can do next" with scenarios {
  file = two_clubs(
    5,
    played: 3,
    except: [(1, "{unplayed}, postponed to round 2")],
    deduct: (5, "Avoca, 8"),
  )
  advice = `and later rounds have scores, so give its result, a later round, or plain "postponed"`
  with_tool(() => {
    expect run_command("- --text", input: file)
      == refusal("-: line 9: this game was postponed to round 2, {advice}")
  })
}
