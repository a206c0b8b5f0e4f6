// These tests run the real main on a simulated machine.
import server/scenarios {
  CommandResult, check_all_or_nothing, read_file, read_file_bytes, run_command, write_file,
}
import ./model { League, RoundNumber, round_count }

const small = """
  league: Tiny League
  rounds: 2
  finals: 1
  win: 4
  draw: 2
  club: Avoca
  club: Boort
  club: Colac
  club: Donald
  round 1
  Avoca 10.0 v Boort 5.0
  Colac 3.2 v Donald 1.4
  round 2
  Avoca 2.0 v Donald 1.0
  Boort 1.0 v Colac 1.1
  """

fn with_tool(scene: fn()) {
  files: [(Str, [u8])] = [("in", small), ("old", "old\n"), ("latin", [0xe9])]
  scenarios.run(main, autostart: false, files: files, scene)
}

test "the ladder is printed as it stood after a round" with scenarios {
  with_tool(() => {
    expect run_command("in --round 1 --text") == CommandResult {
      stdout: """
        Tiny League
        The ladder after round 1 of 2

            Club    P  W  L  D  For  Agst       %  Pts  Finals
        =1  Avoca   1  1  0  0   60    30  200.00    4
        =1  Colac   1  1  0  0   20    10  200.00    4
        =3  Boort   1  0  1  0   30    60   50.00    0
        =3  Donald  1  0  1  0   10    20   50.00    0

        """,
    }
  })
}

// The last column of each row.
fn finals_notes(file: Str, options: Str = "") -> List<Text> {
  lines = run_command("- --text {options}", input: file).stdout.lines().map(line => "{line}")
  start = lines[3].size - "Finals".size
  rows = lines[4..]
  rows[..rows.find("") else rows.size].map(line => "{line[min(start, line.size)..]}")
}

test "the last column says how a club got into the finals" with scenarios {
  with_tool(() => {
    expect finals_notes(small) == ["On percentage", "", "", ""]
    expect finals_notes(small.replace("finals: 1", "finals: 2"))
      == ["Safe from R2", "Safe from R2", "", ""]
    expect finals_notes(small.replace("Colac 1.1", "Colac 2.0")) == ["Tied", "Tied", "", ""]
    expect finals_notes(small.replace("Boort 1.0 v Colac 1.1", "Boort v Colac, postponed"))
      == ["", "", "", ""]
  })
}

test "with --run-home, the last column has a label for every other club" with scenarios {
  with_tool(() => {
    expect finals_notes(small, "--run-home")
      == ["On percentage", "Missed on percentage", "Out from R2", "Out from R2"]
    expect finals_notes(small.replace("Colac 1.1", "Colac 2.0"), "--run-home")
      == ["Tied", "Tied", "Out from R2", "Out from R2"]
    expect finals_notes(small.replace("finals: 1", "finals: 2"), "--run-home --round 1")
      == ["Win 1 of 1", "Win 1 of 1", "In the hunt", "In the hunt"]
  })
}

test "a club with no games left is in the hunt while a rival's game is postponed" with scenarios {
  file = small.replace("Boort 1.0 v Colac 1.1", "Boort v Colac, postponed")
  with_tool(() => {
    expect finals_notes(file, "--run-home")
      == ["In the hunt", "In the hunt", "Out from R2", "Out from R2"]
  })
}

test "a round that's partly played is left out, with a warning" with scenarios {
  with_tool(() => {
    expect run_command("-", input: small.replace("Boort 1.0 v Colac 1.1", "Boort v Colac"))
      == CommandResult {
        stdout: run_command("in --round 1").stdout,
        stderr: "ladder: round 2 is left out, as it has a game with no result yet\n",
      }
  })
}

const two_rounds = """
  league: Test League
  rounds: 2
  finals: 2
  win: 4
  draw: 2
  club: Avoca
  club: Boort
  club: Colac
  club: Donald
  round 1
  Avoca 10.0 v Boort 5.0 (30)
  Colac 6.6 v Donald 4.4 (28)
  round 2
  Avoca 8.8 v Colac 7.7 (49)
  Boort 9.9 v Donald 3.3 (21)
  """

test "plain postponed goes with a result in the last round only" with scenarios {
  with_tool(() => {
    expect run_command("- --text", input: two_rounds.replace("(49)", "(49), postponed"))
      == CommandResult {
        stdout: """
          Test League
          The final ladder, after 2 rounds

             Club    P  W  L  D  For  Agst       %  Pts  Finals
          1  Avoca   2  2  0  0  116    79  146.84    8  Safe from R2
          2  Boort   2  1  1  0   93    81  114.81    4  On percentage
          3  Colac   2  1  1  0   91    84  108.33    4
          4  Donald  2  0  2  0   49   105   46.67    0

          """,
      }

    expect run_command("- --text", input: two_rounds.replace("(30)", "(30), postponed"))
      == refusal(`-: line 11: say when this result counts, with "postponed to round N"`)
  })
}

const three_clubs = """
  league: Test League
  rounds: 3
  finals: 2
  win: 4
  draw: 2
  bye: 4
  club: Avoca
  club: Boort
  club: Colac
  round 1
  Avoca 10.0 v Boort 5.0 (30)
  bye: Colac
  round 2
  Avoca 8.2 v Colac 6.4 (40)
  bye: Boort
  round 3
  Boort v Colac
  bye: Avoca
  """

test "a bye to come counts towards safety, and not in the points shown" with scenarios {
  with_tool(() => {
    expect run_command("- --text", input: three_clubs) == CommandResult {
      stdout: """
        Test League
        The ladder after round 2 of 3

           Club   P  W  L  D  B  For  Agst       %  Pts  Finals
        1  Avoca  2  2  0  0  0  110    70  157.14    8  Safe from R2
        2  Colac  1  0  1  0  1   40    50   80.00    4
        3  Boort  1  0  1  0  1   30    60   50.00    4

        """,
    }
  })
}

test "a rival that could draw level with a club and its bye is still a threat" with scenarios {
  file = three_clubs.replace("finals: 2", "finals: 1").replace("6.4 (40)", "7.8 (50)")
  with_tool(() => {
    expect run_command("- --text", input: file) == CommandResult {
      stdout: """
        Test League
        The ladder after round 2 of 3

           Club   P  W  L  D  B  For  Agst       %  Pts  Finals
        1  Avoca  2  1  0  1  0  110    80  137.50    6
        2  Colac  1  0  0  1  1   50    50  100.00    6
        3  Boort  1  0  1  0  1   30    60   50.00    4

        """,
    }
  })
}

fn refusal(message: Str, exit_code: u8 = 1) -> CommandResult {
  CommandResult { exit_code, stderr: "ladder: {message}\n" }
}

test "a refusal says why, and leaves the files alone" with scenarios {
  with_tool(() => {
    expect run_command("- -o old", input: small.replace("Colac 1.1", "Colak 1.1"))
      == refusal(`-: line 15: no club is called "Colak"`)
    expect run_command(
      "-",
      input: small
        .replace("Avoca 10.0 v Boort 5.0", "Avoca v Boort")
        .replace("Avoca 2.0 v Donald 1.0\nBoort 1.0 v Colac 1.1", "Avoca v Donald\nBoort v Colac"),
    ) == refusal("-: round 1 has a game with no result yet")
    expect run_command("in --round 3") == refusal("in: there's no round 3", exit_code: 2)
    expect run_command("latin") == refusal("latin: save this file as UTF-8 text")
    expect run_command("in -o ./in")
      == refusal("in: --out would overwrite a season file", exit_code: 2)
    expect run_command("missing").exit_code == 2
    expect run_command("in --round 0").exit_code == 2
    expect read_file("old") == "old\n" and read_file("in") == small
  })
}

test "a season that comes from standard input isn't overwritten by its poster" with scenarios {
  with_tool(() => {
    outcome = run_command("- --out in", input: small)
    expect read_file("in") == small
    expect outcome.exit_code == 2
  })
}

// The file is left as it was, and the message blames the option.
fn check_kept(contents: [u8]) {
  write_file("kept", contents)
  outcome = run_command("in --out kept")
  expect outcome.exit_code == 2 and outcome.stdout == "" and outcome.stderr.contains("--out")
  expect read_file_bytes("kept") == contents
}

test "a season that ends with a Ctrl-Z isn't overwritten" with scenarios {
  with_tool(() => check_kept("{small}\n\u{1a}"))
}

test "a season that was saved as UTF-16 isn't overwritten" with scenarios {
  var utf16: List<u8> = [0xff, 0xfe]
  for byte in small.bytes { utf16.put_le16(byte) }
  with_tool(() => check_kept(utf16))
}

test "--out saves what would have been printed" with scenarios {
  with_tool(() => {
    expect run_command("in --out old") == CommandResult {}
    expect read_file("old") == run_command("in").stdout
  })
}

test "whatever fails, the saved file is the old one or the new one" with scenarios {
  with_tool(() => check_all_or_nothing("in --out old"))
}

// A round whose games were all postponed has nothing left to wait for.
fn last_finished(league: League, played: Int) -> Int {
  waiting = league.fixtures().filter_map(game => game.counted.map(counted => counted.0))
  (waiting.filter(due => due > played).min() else round_count + 1) - 1
}

fn printed_poster(file: Str, round: Round) -> CommandResult {
  CommandResult { stdout: poster.as_svg(History(read_season(file), round)) }
}

test "the poster ends at the round asked for, or else at the last finished one" (
  league: League,
  played: RoundNumber,
  wanted: RoundNumber,
) with scenarios {
  file = league.file(played)
  finished = last_finished(league, played)
  with_tool(() => {
    expect run_command("-", input: file) == printed_poster(file, finished)
    expect run_command("- --round {wanted}", input: file)
      == if wanted <= finished {
        printed_poster(file, wanted)
      } else {
        refusal("-: round {finished + 1} has a game with no result yet")
      }
  })
}

type Source = same_file | other_file | standard_input

// A file with a mistake counts too, since it may be piped through something that mends it.
test "a season file is never overwritten, wherever the season that's drawn came from" (
  league: League,
  source: Source,
  has_mistake: Bool,
  is_text: Bool,
) with scenarios {
  file = league.file()
  kept = if has_mistake { file.replace("rounds:", "ronds:") } else { file }
  operand = match source {
    :same_file => "./kept"
    :other_file => "in"
    :standard_input => "-"
  }

  with_tool(() => {
    write_file("kept", kept)
    outcome = run_command("{operand} --out kept{if is_text { " --text" } else { "" }}", input: file)
    expect read_file("kept") == kept
    expect outcome.exit_code == 2 and not outcome.stderr.is_empty()
  })
}

type Encoding = utf8 | latin1 | utf16_le | utf16_be | utf32_le

fn encoded(text: Str, encoding: Encoding) -> List<u8> {
  var bytes = List<u8>()
  for c in text.chars {
    match encoding {
      :utf8 => bytes.extend("{c}")
      :latin1 => bytes.push(u8(Int(c)))
      :utf16_le => bytes.put_le16(u16(Int(c)))
      :utf16_be => bytes.put_be16(u16(Int(c)))
      :utf32_le => bytes.put_le32(u32(Int(c)))
    }
  }

  bytes
}

// Control characters and marks that change the direction of text, none of which an editor shows.
const strays: List<Text> = [
  "\u{0}",
  "\u{8}",
  "\u{1a}",
  "\u{1b}",
  "\u{1f}",
  "\u{7f}",
  "\u{80}",
  "\u{9f}",
  "\u{200e}",
  "\u{202e}",
  "\u{2066}",
]

test "a season file is never overwritten, however it was saved and whatever strayed into it" (
  league: League,
  encoding: Encoding,
  has_byte_order_mark: Bool,
  stray: u8,
  place: u16,
) with scenarios {
  file = league.file()
  start = if has_byte_order_mark and encoding is not :latin1 { "\u{feff}" } else { "" }
  possible = strays.filter(text => encoding is not :latin1 or text <= "\u{ff}")
  at = Int(place) % (file.size + 1)
  with_tool(() => {
    check_kept(encoded("{start}{file}# Café\n", encoding))
    check_kept(
      encoded("{start}{file[..at]}{possible[Int(stray) % possible.size]}{file[at..]}", encoding)
    )
  })
}

fn check_replaced(contents: [u8]) {
  write_file("replaced", contents)
  expect run_command("in --text --out replaced") == CommandResult {}
  expect read_file("replaced") == run_command("in --text").stdout
}

test "any other file is replaced just if it's UTF-8 with no controls but tabs and line breaks"
    with scenarios {
  start = each("", "# ")
  with_tool(() => {
    for byte in u8(0)..=255 {
      is_plain = byte is 9..=13 | 32..=126 | 0x85 | 160..=255
      text = "{start}a{Char(byte)}b"
      if is_plain { check_replaced(text) } else { check_kept(text) }
      if byte >= 128 { check_kept(encoded(text, :latin1)) }
    }

    for stray in strays { check_kept("{start}{stray}") }
    check_replaced("\u{feff}{start}∞\r\n\u{2028}\u{2029}")
    check_replaced("")
  })
}

test "what was saved last week can be replaced, even if its title looks like a setting"
    with scenarios {
  file = small.replace("Tiny League", each("Tiny League", "League: Division 2", "Club: Seniors"))
  (before, after) = (each("", " --text"), each("", " --text"))
  with_tool(() => {
    expect run_command("- --round 1 --out saved{before}", input: file) == CommandResult {}
    expect run_command("- --out saved{after}", input: file) == CommandResult {}
    expect read_file("saved") == run_command("-{after}", input: file).stdout
  })
}

type Target = printed | new_file | old_file | season_file | missing_folder

test "a finished season with no mistake is never blamed for a bad option" (
  league: League,
  round: i8,
  target: Target,
) with scenarios {
  out = match target {
    :printed => ""
    :new_file => "--out new"
    :old_file => "--out old"
    :season_file => "--out in"
    :missing_folder => "--out nowhere/new"
  }

  is_usable = 1 <= round <= round_count and target is not (:season_file | :missing_folder)
  with_tool(() => {
    expect run_command("- --round={round} {out}", input: league.file()).exit_code
      == if is_usable { 0 } else { 2 }
  })
}
