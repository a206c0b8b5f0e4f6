// Writes the season files that tests give to the program. The model writes its own.

// The first few of Avoca, Boort, Colac and so on.
pub fn towns(count: Size) -> List<Text> {
  names: List<Text> = ["Avoca", "Boort", "Colac", "Donald", "Echuca", "Foster"]
  copy names[..count]
}

// A win earns 4 points and a draw 2. The file has five lines, then any other `settings`, then a
// line for each club, and then the fixture.
pub fn season_text(
  clubs: [Text],
  fixture: Str,
  finals: Int = 1,
  settings: Str = "",
  league: Str = "Test League",
) -> Text {
  rounds = fixture.lines().count(line => line.starts_with("round "))
  var text = "league: {league}\nrounds: {rounds}\nfinals: {finals}\nwin: 4\ndraw: 2\n"
  for setting in settings.lines() { text += "{setting}\n" }
  for club in clubs { text += "club: {club}\n" }
  text + fixture
}
