// Reads a game in the second of nine rounds.
fn read(text: Str, round: Round = 2) -> Game {
  clubs = ["Boort", "Sea Lake", "St. Arnaud 2"].map(name => Club { name })
  read_game(Line { number: 1, text }, round, 9, ClubIndex(clubs))
}

fn complaint(text: Str, round: Round = 2) -> Text {
  _ = read(text, round) catch mistake { return mistake.message }
  "accepted"
}

const fixture = Game { round: 2, home: 0, away: 1 }

test "a score may have its total" {
  outcome = Outcome.played(Score { goals: 12, behinds: 8 }, Score { goals: 0, behinds: 10 })
  expect read(each("Boort 12.8 v Sea Lake 0.10", "BOORT 12.8 (80) V sea lake 0.10 (10)"))
    == Game { ..fixture, outcome }
}

test "a game may be still to come, postponed, cancelled or forfeited" {
  expect read("Boort v St. Arnaud 2") == Game { ..fixture, away: 2 }
  expect read("Boort v Sea Lake, Postponed") == Game { ..fixture, timing: :postponed }
  expect read("Boort v Sea Lake, cancelled") == Game { ..fixture, outcome: :cancelled }
  expect read("Boort v Sea Lake, Boort forfeited") == Game { ..fixture, outcome: :forfeited(:home) }
  expect read("Boort v Sea Lake, postponed to round 9, Sea Lake forfeited")
    == Game { ..fixture, timing: :postponed_to(9), outcome: :forfeited(:away) }
}

test "a slip in a score is refused" {
  expect complaint("Boort 12.8 (81) v Sea Lake 1.1") == "12.8 makes (80), not (81)"
  expect complaint("Boort 12.8 v Sea Lake") == "only one club has a score"
  expect complaint("Boort (80) v Sea Lake 1.1").starts_with("expected a score")
  expect complaint("Boort {each("-1.2", "1.", "1.2.8", "1000001.0")} v Sea Lake 1.1")
    .starts_with("expected a number from 0 to 1000000")
}

test "a total that's too low, a lone away score and a second result are refused" {
  expect complaint("Boort 12.8 (70) v Sea Lake 7.7") == "12.8 makes (80), not (70)"
  expect complaint("Boort v Sea Lake 7.7") == "only one club has a score"
  expect complaint("Boort v Sea Lake, Sea Lake forfeited, {each("cancelled", "Boort forfeited")}")
    == "the game has two results"
}

test "a game that makes no sense is refused" {
  expect complaint("Boort beat Sea Lake").starts_with("expected a game")
  expect complaint("Bort v Sea Lake") == `no club is called "Bort"`
  expect complaint("Boort v Boort") == "a club can't play itself"
  expect complaint("Boort v Sea Lake, wet").starts_with("expected postponed")
  expect complaint("Boort v Sea Lake, St. Arnaud 2 forfeited").ends_with("isn't in this game")
  expect complaint("Boort 1.1 v Sea Lake 1.1, cancelled") == "the game has two results"
  expect complaint("Boort 1.1 v Sea Lake 1.1, postponed").starts_with("say when")
  expect complaint("Boort v Sea Lake, postponed, postponed") == "the game is postponed twice"
  expect complaint("Boort v Sea Lake, postponed to round {each(2, 10)}")
    .starts_with("expected a number from 3 to 9")
  expect complaint("Boort v Sea Lake, postponed to round 9", 9)
    == `there's no later round, so write just "postponed", with any result`
}

test "a total is accepted just when it's right, on either side" (score: Score, slip: i8) {
  kicked = "{score.goals}.{score.behinds}"
  right = score.goals * 6 + score.behinds
  for total in [right, right - 1, right + 1, right + slip, right * 10, right / 10, -right] {
    expected = if total == right { "accepted" } else { "{kicked} makes ({right}), not ({total})" }
    expect complaint("Boort {kicked} ({total}) v Sea Lake 1.1 (7)") == expected
    expect complaint("Boort 1.1 (7) v Sea Lake {kicked} ({total})") == expected
  }
}

// What can follow a club's name.
table Scoring | text: Str     | is_slip: Bool {
  blank       | ""            | false
  bare        | "2.1"         | false
  totalled    | "2.1 (13)"    | false
  too_low     | "2.1 (12)"    | true
  too_high    | "2.1 (14)"    | true
  only_total  | "(13)"        | true
  unbracketed | "2.1 13"      | true
  extra_word  | "2.1 (13) 13" | true
}

// What can follow the game, after a comma.
table Note     | text: Str {
  postponed    | "postponed"
  moved        | "postponed to round 9"
  cancelled    | "cancelled"
  home_forfeit | "Boort forfeited"
  away_forfeit | "Sea Lake forfeited"
  outsider     | "St. Arnaud 2 forfeited"
  unknown      | "wet"
}

// The game that a line stands for by README's rules, or none if the line has a mistake.
fn meaning(round: Round, home: Scoring, away: Scoring, notes: [Note]) -> Game? {
  if home.is_slip or away.is_slip or (home is :blank) != (away is :blank) { return none }

  score = Score { goals: 2, behinds: 1 }
  var outcomes = List<Outcome>(), timings = List<Timing>()
  if home is not :blank { outcomes.push(:played(score, score)) }
  for note in notes {
    match note {
      :postponed => timings.push(:postponed)
      :moved => timings.push(:postponed_to(9))
      :cancelled => outcomes.push(:cancelled)
      :home_forfeit => outcomes.push(:forfeited(:home))
      :away_forfeit => outcomes.push(:forfeited(:away))
      :outsider | :unknown => return none
    }
  }

  if outcomes.size > 1 or timings.size > 1 { return none }
  if round == 9 and notes.has(:moved) { return none }
  if notes.has(:postponed) and outcomes.size == 1 and round != 9 { return none }
  Game { ..fixture, round, timing: timings.first() else :on_time, outcome: outcomes.first() }
}

// Every list of up to `most` notes, in every order and with repeats.
fn note_lists(most: Int) -> List<List<Note>> {
  var lists: List<List<Note>> = [[]]
  if most == 0 { return lists }
  for rest in note_lists(most - 1) {
    for note in Note.all { lists.push(rest + [note]) }
  }

  lists
}

fn read_or_none(text: Str, round: Round) -> Game? {
  game = read(text, round) catch _ { return none }
  game
}

test "any mix of scores and notes is read as it was written, or refused if it has a mistake" {
  (round, home, away) = (each(2, 8, 9), each(Scoring.all), each(Scoring.all))
  for notes in note_lists(3) {
    line = "Boort {home.text} v Sea Lake {away.text}{notes.map(note => ", {note.text}").join("")}"
    expect (line, read_or_none(line, round)) == (line, meaning(round, home, away, notes))
  }
}
