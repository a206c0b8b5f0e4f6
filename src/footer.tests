import ./helpers { played, season_of }

fn note(game: Game, round: Int) -> Text? { game_note(season_of(2, 1, []), game, round) }

test "a game that didn't go to plan gets a note" {
  game = Game { round: 2, home: 0, away: 1 }
  expect note(played(2, 0, 9, 1, 5), 3) is none
  expect note(Game { ..game, outcome: :cancelled }, 2) == "Round 2: A v B was cancelled."
  expect note(Game { ..game, outcome: :forfeited(:home) }, 2)
    == "Round 2: A v B was forfeited by A."
  expect note(Game { ..game, timing: :postponed }, 2)
    == "Round 2: A v B was postponed, with no new date."
}

test "a note doesn't tell of results in later rounds" {
  game = Game { round: 2, home: 0, away: 1, timing: :postponed_to(3), outcome: :forfeited(:away) }
  expect note(game, 1) is none
  expect note(game, 2) == "Round 2: A v B was postponed to round 3."
  expect note(game, 3) == "Round 2: A v B was postponed to round 3, and forfeited by B."
}

test "notes fill the columns, and the footer grows to hold them" {
  var footer = Footer { bottom: 0, width: 2 * narrowest_column }
  footer.add_notes("T", ["one", "two", "three", "four", "five"])
  expect footer.bottom == 62 + 2 * line_height + line_height / 2
  expect footer.draw().text().count(`x="` + "{margin + narrowest_column}") == 2
}
