// Reads a game in the second of nine rounds.
fn read(text: Str, round: Round = 2) -> Game {
  clubs = ["Boort", "Sea Lake", "St. Arnaud 2"].map(name => Club { name })
  read_game(Line { number: 1, text }, round, 9, ClubIndex(clubs))
}

fn complaint(text: Str, round: Round = 2) -> Text {
  _ = read(text, round) catch mistake { return mistake.message }
  "accepted"
}

const fixture = Game { round: 2, home: 0, away: 1 }

test "a score may have its total" {
  outcome = Outcome.played(Score { goals: 12, behinds: 8 }, Score { goals: 0, behinds: 10 })
  expect read(each("Boort 12.8 v Sea Lake 0.10", "BOORT 12.8 (80) V sea lake 0.10 (10)"))
    == Game { ..fixture, outcome }
}

test "a game may be still to come, postponed, cancelled or forfeited" {
  expect read("Boort v St. Arnaud 2") == Game { ..fixture, away: 2 }
  expect read("Boort v Sea Lake, Postponed") == Game { ..fixture, timing: :postponed }
  expect read("Boort v Sea Lake, cancelled") == Game { ..fixture, outcome: :cancelled }
  expect read("Boort v Sea Lake, Boort forfeited") == Game { ..fixture, outcome: :forfeited(:home) }
  expect read("Boort v Sea Lake, postponed to round 9, Sea Lake forfeited")
    == Game { ..fixture, timing: :postponed_to(9), outcome: :forfeited(:away) }
}

test "a slip in a score is refused" {
  expect complaint("Boort 12.8 (81) v Sea Lake 1.1") == "12.8 makes (80), not (81)"
  expect complaint("Boort 12.8 v Sea Lake") == "only one club has a score"
  expect complaint("Boort (80) v Sea Lake 1.1").starts_with("expected a score")
  expect complaint("Boort {each("-1.2", "1.", "1.2.8", "1000001.0")} v Sea Lake 1.1")
    .starts_with("expected a number from 0 to 1000000")
}

test "a game that makes no sense is refused" {
  expect complaint("Boort beat Sea Lake").starts_with("expected a game")
  expect complaint("Bort v Sea Lake") == `no club is called "Bort"`
  expect complaint("Boort v Boort") == "a club can't play itself"
  expect complaint("Boort v Sea Lake, wet").starts_with("expected postponed")
  expect complaint("Boort v Sea Lake, St. Arnaud 2 forfeited").ends_with("isn't in this game")
  expect complaint("Boort 1.1 v Sea Lake 1.1, cancelled") == "the game has two results"
  expect complaint("Boort 1.1 v Sea Lake 1.1, postponed").starts_with("say when")
  expect complaint("Boort v Sea Lake, postponed, postponed") == "the game is postponed twice"
  expect complaint("Boort v Sea Lake, postponed to round {each(2, 10)}")
    .starts_with("expected a number from 3 to 9")
  expect complaint("Boort v Sea Lake, postponed to round 9", 9).starts_with("there's no later")
}
