import ./history { History }
import ./model { League, RoundNumber, names }
import ./poster
import ./season { Game }
import ./season_text { boort_wins, two_clubs, unplayed }

const file = """
  league: L
  rounds: 3
  finals: 1
  win: 4
  draw: 2
  club: A
  club: B
  club: Round Hill
  Round 1: 4 Apr
  A 1.1 v B 2.2
  bye: Round Hill
  round 2
  Round Hill v A
  bye: B
  round 3
  B v Round Hill
  bye: A
  """

fn complaint(text: Str) -> Text {
  _ = read_season(text) catch mistake { return "{mistake.line else 0}: {mistake.message}" }
  "accepted"
}

test "the fixture is read round by round" {
  season = read_season(file)
  expect season.round_dates == ["4 Apr", "", ""]
  expect season.games[1..]
    == [Game { round: 2, home: 2, away: 0 }, Game { round: 3, home: 1, away: 2 }]
  expect season.byes.map(bye => (bye.round, bye.club)) == [(1, 2), (2, 1), (3, 0)]
  expect season.finished_rounds() == 1
}

test "a setting on the line after a comment is read, though the break isn't a line feed" {
  expect read_season(file.replace("draw: 2", "draw: 2\n# For a bye\u{2028}bye: 4")).rules.bye == 4
}

test "a postponed game holds up only the round that it's moved to" {
  later = file.replace("B v Round Hill", "B 1.1 v Round Hill 1.1")
  expect read_season(later.replace("Hill v A", "Hill v A, postponed")).finished_rounds() == 3
  expect read_season(later.replace("Hill v A", "Hill v A, postponed to round 3")).finished_rounds()
    == 2
}

test "a forfeit can be known ahead of its round" {
  expect read_season(file.replace("B v Round Hill", "B v Round Hill, B forfeited"))
      .finished_rounds()
    == 1
}

test "an overlooked result is refused" {
  expect complaint(file.replace("B v Round Hill", "B 1.1 v Round Hill 1.1"))
    == "13: later rounds have scores, so give this game's result or mark it postponed"
}

test "each way out that's offered for an overdue game works" {
  (round, due) = each((1, 1), (1, 2), (1, 3), (2, 2), (2, 3), (3, 3))
  note = if due > round { ", postponed to round {due}" } else { "" }
  advice = complaint(two_clubs(5, played: 4, except: [(round, "{unplayed}{note}")]))
  expect advice.starts_with("{7 + 2 * round}: ")

  // What a secretary would type on reading each phrase.
  readings: List<(Text, Text)> = [
    ("result", "{boort_wins}{note}"),
    ("mark it postponed", "{unplayed}{note}, postponed"),
    ("a later round", "{unplayed}, postponed to round 5"),
    (`plain "postponed"`, "{unplayed}, postponed"),
  ]
  offered = readings.filter(reading => advice.contains(reading.0))
  expect offered.size >= 2
  for (_, game) in offered {
    expect complaint(two_clubs(5, played: 4, except: [(round, game)])) == "accepted"
  }

  expect advice.contains("postponed to round {due},") == (due > round)
}

test "a fixture with a gap or a repeat is refused" {
  expect complaint(file.replace("bye: B", "")) == "12: B has no game or bye in round 2"
  expect complaint(file.replace("bye: B", "bye: B, A")) == "14: A is in round 2 twice"
  expect complaint(file.replace("round 2", "round 3")) == "12: expected round 2"
  expect complaint(file.replace("rounds: 3", "rounds: 2")) == "15: the season has only 2 rounds"
  expect complaint(file.replace("rounds: 3", "rounds: 4")).starts_with("0: round 4 is missing")
}

// The file with a line added to round 2, as its line 14.
fn with_line(line: Str) -> Text { file.replace("bye: B", "{line}\nbye: B") }

test "a deduction has a club, points and any reason, which is kept as it was written" {
  expect read_season(with_line("DEDUCT : round hill ,1000000, Rule 4: A v B, #2")).deductions
    == [Deduction { round: 2, club: 2, points: 1_000_000, reason: "Rule 4: A v B, #2" }]
  expect read_season(with_line(each("deduct: A, 1", "deduct:a,1,"))).deductions
    == [Deduction { round: 2, club: 0, points: 1 }]
}

test "a deduction can be anywhere in a round, and leaves the fixture alone" {
  var lines = file.lines()
  at = each(9..=17)
  lines.insert(at, "deduct: B, 4")
  deduction = Deduction { round: at / 3 - 2, club: 1, points: 4 }
  expect read_season(lines.join("\n")) == Season { ..read_season(file), deductions: [deduction] }
}

test "a deduction isn't a club's game or bye" {
  expect complaint(file.replace("bye: B", "deduct: B, 4")) == "12: B has no game or bye in round 2"
}

test "a deduction with a mistake is refused with its line" {
  points = each("0", "-4", "1000001", "99999999999999999999", "1.5", "four", "4 points", "")
  expect complaint(with_line("deduct: A, {points}, melee"))
    == "14: expected a number from 1 to 1000000, but found \"{points}\""
  expect complaint(with_line("deduct: C, 4")) == `14: no club is called "C"`
  expect complaint(with_line("deduct:" + each("", " A", " A 4")))
    == `14: expected a club and its points, as in "deduct: Club, 4, reason"`
  expect complaint(file.replace("Round 1", "deduct: A, 4\nRound 1"))
    == "9: a deduction goes in the round that it counts from, not above round 1"
}

// What's typed after a deduction's club, as a person reads it. A comma with a digit after it is
// part of the number, and the number has to be nothing but digits.
fn points_and_reason(typed: Str) -> (Int, Text)? {
  var end = 0
  while end < typed.size and (typed[end] != ',' or typed.get(end + 1)?.is_digit() == true) {
    end += 1
  }

  points = try typed[..end].trim().parse_digits(10)
  if points == 0 { return none }
  (points, typed[min(end + 1, typed.size)..].words().list().join(" "))
}

// Every text of up to `most` characters that could be typed in or around a number.
fn typings(most: Int) -> List<Text> {
  var texts: List<Text> = [""]
  if most == 0 { return texts }
  for rest in typings(most - 1) {
    for key in ["0", "4", ",", ".", "+", "-", " ", "x"] { texts.push("{rest}{key}") }
  }

  texts
}

test "whatever is typed for a deduction, it takes the points that a person reads, or is refused" {
  for typed in typings(4) {
    text = with_line("deduct: A,{typed}")
    if points_and_reason(typed) is some((points, reason)) {
      expect read_season(text).deductions == [Deduction { round: 2, club: 0, points, reason }]
    } else {
      expect (typed, complaint(text).cut(':').0) == (typed, "14")
    }
  }
}

test "losing any one line is noticed" {
  lines = file.lines()
  lost = each(0..17)
  expect complaint((lines[..lost].join("\n")) + "\n" + lines[lost + 1..].join("\n")) != "accepted"
}

// A file that's accepted has each club once in each round, and its finished rounds can be drawn.
fn check_refused_or_whole(text: Str) {
  season = read_season(text) catch _ { return }
  for round in 1..=season.round_count() {
    var listed: List<Int> = season.byes.filter(bye => bye.round == round).map(bye => bye.club)
    for game in season.games {
      if game.round == round { listed.extend([game.home, game.away]) }
    }

    expect listed.sorted() == List.filled_by(season.clubs.size, club => club)
  }

  if season.finished_rounds() > 0 {
    svg = poster.as_svg(History(season, season.finished_rounds()))
    expect svg.count("<g><title>") == season.finished_rounds() * season.clubs.size
  }
}

test "a damaged file is refused or whole, and never panics" (at: u8, length: u8, inserted: Text) {
  start = Int(at) % file.size
  check_refused_or_whole("{file[..start]}{inserted}{file[min(start + length % 8, file.size)..]}")
}

// Random text seldom makes a line that can be read, and these often do.
test "a file with any one character mistyped is refused or whole" {
  for at in 0..file.size {
    for typed in ["", "A", "B", "v", "0", "1", "2", "3", " ", "\n", "#", ",", ":", "."] {
      check_refused_or_whole("{file[..at]}{typed}{file[at + 1..]}")
      check_refused_or_whole("{file[..at]}{typed}{file[at..]}")
    }
  }
}

type Slip = lost | repeated | moved_to_another_round | other_club(u8)

test "a slip in any line of the fixture is refused" (
  league: League,
  played: RoundNumber,
  slip: Slip,
  choice: u8,
) {
  var lines: List<Text> = league.file(played).lines().map(line => "{line}")
  expect complaint(lines.join("\n")) == "accepted"

  first = lines.find_where(line => line.starts_with("round 1")) else panic("there's a round 1")
  fixture = List
    .filled_by(lines.size - first, below => first + below)
    .filter(index => not lines[index].starts_with("deduct:"))
  at = fixture[Int(choice) % fixture.size]
  line = lines.remove(at)
  match slip {
    :lost => {}
    :repeated => {
      lines.insert(at, line)
      lines.insert(at, line)
    }
    :moved_to_another_round => {
      is_in_last_round = not lines[at..].any(later => later.starts_with("round "))
      lines.insert(if is_in_last_round { first + 1 } else { lines.size }, line)
    }
    :other_club(step) => {
      club = names.find_where(name => line.contains(name)) else return
      other = (club + 1 + Int(step) % (league.club_count - 1)) % league.club_count
      lines.insert(at, line.replace(names[club], names[other]))
    }
  }

  expect complaint(lines.join("\n")) != "accepted"
}

// These are all of the breaks that Unicode says have to start a new line.
table Break | text: Str {
  lf        | "\n"
  cr_lf     | "\r\n"
  cr        | "\r"
  vertical  | "\u{b}"
  form_feed | "\u{c}"
  next_line | "\u{85}"
  line      | "\u{2028}"
  paragraph | "\u{2029}"
}

test "a file reads the same, and a mistake has the same line, however its lines are broken" (
  league: League,
  breaks: [Break; 7],
) {
  plain = league.file().replace("\n", "\n# A comment\n")
  var mixed = ""
  for at, line in plain.lines() { mixed += "{line}{breaks[at % breaks.size].text}" }
  expect read_season(mixed) == read_season(plain)
  expect complaint(mixed + "oops") == complaint(plain + "oops")
}
