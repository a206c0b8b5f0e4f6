// Writes the season files that tests give to the program. The model writes its own.

// The first few of Avoca, Boort, Colac and so on.
pub fn towns(count: Size) -> List<Text> {
  names: List<Text> = ["Avoca", "Boort", "Colac", "Donald", "Echuca", "Foster"]
  copy names[..count]
}

// A win earns 4 points and a draw 2. The file has five lines, then any other `settings`, then a
// line for each club, and then the fixture.
pub fn season_text(
  clubs: [Text],
  fixture: Str,
  finals: Int = 1,
  settings: Str = "",
  league: Str = "Test League",
) -> Text {
  rounds = fixture.lines().count(line => line.starts_with("round "))
  var text = "league: {league}\nrounds: {rounds}\nfinals: {finals}\nwin: 4\ndraw: 2\n"
  for setting in settings.lines() { text += "{setting}\n" }
  for club in clubs { text += "club: {club}\n" }
  text + fixture
}

// A fixture, from the lines of each round in turn.
pub fn numbered(rounds: [Text], date: Str = "") -> Text {
  dated = if date.is_empty() { "" } else { ": {date}" }
  List.filled_by(rounds.size, at => "round {at + 1}{dated}\n{rounds[at]}\n").join("")
}

pub const avoca_wins = "Avoca 2.0 v Boort 1.0 (6)"
pub const boort_wins = "Avoca 1.0 v Boort 2.0 (12)"
pub const unplayed = "Avoca v Boort"

// Avoca and Boort meet in every round, for one finals place, and Avoca wins the first `played`.
// Each of `except` is a round and the line to write for its game instead. `deduct` is a round and
// what follows "deduct:" at its end. Until then, the game of round N is on line 7 + 2N.
pub fn two_clubs(
  rounds: Size,
  played: Int,
  except: [(Int, Text)] = [],
  deduct: (Int, Text)? = none,
) -> Text {
  var lines: List<Text> =
    List.filled_by(rounds, at => if at < played { avoca_wins } else { unplayed })
  for (round, game) in except { lines[round - 1] = game }
  if deduct is some((round, deduction)) { lines[round - 1] += "\ndeduct: {deduction}" }
  season_text(towns(2), numbered(lines))
}

// The sizes of generated seasons that crowd a poster.
pub type Letters = Int where 1 <= it <= 60
pub type ClubCount = Int where 2 <= it <= 16
pub type Rounds = Int where 1 <= it <= 24

// Clubs named AAA, BBB and so on, with that many letters.
pub fn long_names(count: Size, letters: Size) -> List<Text> {
  List.filled_by(count, id => "{Char(u8(65 + id))}".repeat(letters))
}

// The line that gives these clubs a bye. They may have colours after their names.
pub fn byes(clubs: [Text]) -> Text {
  if clubs.is_empty() { "" } else { "bye: {clubs.map(club => club.cut(',').0).join(", ")}" }
}
