// Runs the real main on a simulated machine. The tests here are of refusals and exit codes, and
// commands/ has a file of them for each other subject.
import server/scenarios { CommandResult, read_file, run_command }
import ./model { League, round_count }
import ./season_text { season_text, towns }

// Avoca and Colac win both of their games, and Avoca has the better percentage.
pub const small = season_text(towns(4), """
  round 1
  Avoca 10.0 v Boort 5.0
  Colac 3.2 v Donald 1.4
  round 2
  Avoca 2.0 v Donald 1.0
  Boort 1.0 v Colac 1.1
  """)

// The machine has `small` in the file "in", other text in "old", and Latin-1 in "latin".
pub fn with_tool(scene: fn()) {
  files: [(Str, [u8])] = [("in", small), ("old", "old\n"), ("latin", [0xe9])]
  scenarios.run(main, autostart: false, files: files, scene)
}

pub fn refusal(message: Str, exit_code: u8 = 1) -> CommandResult {
  CommandResult { exit_code, stderr: "ladder: {message}\n" }
}

// `--text` with these options prints just this for the season, and has no warning.
pub fn check_printed(file: Str, options: Str, stdout: Str) {
  expect run_command("- --text {options}", input: file) == CommandResult { stdout }
}

// The last column of each row that `--text` prints.
pub fn finals_notes(file: Str, options: Str = "") -> List<Text> {
  lines = run_command("- --text {options}", input: file).stdout.lines().map(line => "{line}")
  start = lines[3].size - "Finals".size
  rows = lines[4..]
  rows[..rows.find("") else rows.size].map(line => "{line[min(start, line.size)..]}")
}

test "a refusal says why, and leaves the files alone" with scenarios {
  with_tool(() => {
    expect run_command("- -o old", input: small.replace("Colac 1.1", "Colak 1.1"))
      == refusal(`-: line 15: no club is called "Colak"`)
    expect run_command(
      "-",
      input: small
        .replace("Avoca 10.0 v Boort 5.0", "Avoca v Boort")
        .replace("Avoca 2.0 v Donald 1.0\nBoort 1.0 v Colac 1.1", "Avoca v Donald\nBoort v Colac"),
    ) == refusal("-: round 1 has a game with no result yet")
    expect run_command("in --round 3") == refusal("in: there's no round 3", exit_code: 2)
    expect run_command("latin") == refusal("latin: save this file as UTF-8 text")
    expect run_command("in -o ./in")
      == refusal("in: --out would overwrite a season file: ./in", exit_code: 2)
    expect run_command("missing").exit_code == 2
    expect run_command("in --round 0").exit_code == 2
    expect read_file("old") == "old\n" and read_file("in") == small
  })
}

const half_played = "round 1\nAvoca 12.8 v Boort 9.11 (65)\nround 2\nBoort v Avoca\n"

test "a setting that's given twice is a mistake in the season" with scenarios {
  file = season_text(towns(2), half_played, settings: "bye: 4\nbye: 0")
  with_tool(() => {
    expect run_command("- --text", input: file) == refusal(`-: line 7: "bye" is set twice`)
  })
}

test "a round past the last is a bad option, even if the season isn't finished" with scenarios {
  with_tool(() => {
    expect run_command("- --text --round 3", input: season_text(towns(2), half_played))
      == refusal("-: there's no round 3", exit_code: 2)
  })
}

type Target = printed | new_file | old_file | season_file | missing_folder

test "a finished season with no mistake is never blamed for a bad option" (
  league: League,
  round: i8,
  target: Target,
) with scenarios {
  out = match target {
    :printed => ""
    :new_file => "--out new"
    :old_file => "--out old"
    :season_file => "--out in"
    :missing_folder => "--out nowhere/new"
  }

  is_usable = 1 <= round <= round_count and target is not (:season_file | :missing_folder)
  with_tool(() => {
    expect run_command("- --round={round} {out}", input: league.file()).exit_code
      == if is_usable { 0 } else { 2 }
  })
}
