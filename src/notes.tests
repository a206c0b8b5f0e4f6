// Checks the notes' words, mostly as they're read back from the poster.
import ./helpers { played, season_of }
import ./model { Fixture, League, RoundNumber, names }
import ./season_text { numbered, season_text, towns }
import ./viewer { Poster }

fn note(game: Game, round: Int) -> Text? { game_note(season_of(2, 1, []), game, round) }

test "a game that didn't go to plan gets a note" {
  game = Game { round: 2, home: 0, away: 1 }
  expect note(played(2, 0, 9, 1, 5), 3) is none
  expect note(Game { ..game, outcome: :cancelled }, 2) == "Round 2: A v B was cancelled."
  expect note(Game { ..game, outcome: :forfeited(:home) }, 2)
    == "Round 2: A v B was forfeited by A."
  expect note(Game { ..game, timing: :postponed }, 2)
    == "Round 2: A v B was postponed, with no new date."
}

test "the note on a postponed last-round game says how it ended" {
  game = Game { ..played(3, 0, 9, 1, 5), timing: :postponed }
  expect note(game, 2) is none
  expect note(game, 3) == "Round 3: A v B was postponed, and played later."
  expect note(Game { ..game, outcome: :forfeited(:away) }, 3)
    == "Round 3: A v B was postponed, and forfeited by B."
  expect note(Game { ..game, outcome: :cancelled }, 3)
    == "Round 3: A v B was postponed, and cancelled."
}

test "a note doesn't tell of results in later rounds" {
  game = Game { round: 2, home: 0, away: 1, timing: :postponed_to(3), outcome: :forfeited(:away) }
  expect note(game, 1) is none
  expect note(game, 2) == "Round 2: A v B was postponed to round 3."
  expect note(game, 3) == "Round 2: A v B was postponed to round 3, and forfeited by B."
}

const on_forfeiting = "Safety allows for a club forfeiting its games left."
const on_forfeit_wins = "Wins needed allow for games won by forfeit."

test "the rules under the chart are the league's" (league: League, last: RoundNumber) {
  expect Poster(league.file(), last).section("THE RULES")
    == [
      "Clubs are ranked by points, then by percentage: scores for divided by scores against.",
      "Points: win {league.win}, draw {league.draw}, loss {league.loss}, bye {league.bye},",
      "cancelled game {league.washout}.",
      "A forfeit is scored 6–1.",
      "Points: winner {league.forfeit_win}, forfeiting club {league.forfeit_loss}.",
      "A club is safe once too few rivals can reach its points{if league.bye == 0 { "" } else { ", counting byes to come," }}",
      "to push it out of the top {league.finals()}.",
      if league.forfeit_loss < 0 { on_forfeiting } else { "" },
    ].join(" ").trim()
}

test "with the run home, the rules go on to say what its labels mean" (
  league: League,
  last: RoundNumber,
) {
  usual = Poster(league.file(), last).section("THE RULES") else panic("a poster has rules")
  is_forfeit_worse = league.forfeit_win < league.win or league.forfeit_loss > league.loss
  expect Poster(league.file(), last, run_home: true).section("THE RULES")
    == [
      usual,
      "A club is out once enough rivals to fill the top {league.finals()} are each sure of more",
      "points than it can reach. “Win 2 of 3”: any 2 wins from a club’s 3 games left would make it",
      "safe, and likewise for other numbers. “In the hunt”: a club isn’t out, but even winning all",
      "of its games left wouldn’t make it safe. These labels are cautious. They ignore percentage,",
      "and that rivals play each other.",
      if is_forfeit_worse { on_forfeit_wins } else { "" },
    ].join(" ").trim()
}

// marks.tests and results_table.tests show that the poster has the model's marks and labels.
test "unless the rules say that they allow for forfeits, the marks are those of games on the field" (
  league: League,
  last: RoundNumber,
) {
  rules = Poster(league.file(), last, run_home: true).section("THE RULES")
    else panic("a poster has rules")
  for row in league.ladders(last)[last - 1] {
    if not rules.contains(on_forfeiting) {
      expect row.is_safe == league.is_safe_unless_it_forfeits(row.club, last)
    }

    if not rules.contains(on_forfeit_wins) {
      expect league.wins_needed(row.club, last)
        == league.wins_needed(row.club, last, on_the_field: true)
    }
  }
}

fn expected_note(game: Fixture, last: Int) -> Text? {
  opening = "Round {game.round}: {names[game.home]} v {names[game.away]} was"
  (due, _) = game.counted else return "{opening} postponed, with no new date."
  ending: Text? = match game.ending_by(last) {
    some(:home_forfeit) => "forfeited by {names[game.home]}"
    some(:away_forfeit) => "forfeited by {names[game.away]}"
    some(:washout) => "cancelled"
    some(:kicked(_, _, _, _)) | none => none
  }

  if not game.is_postponed { return "{opening} {try ending}." }
  if due == game.round {
    return "{opening} postponed, and {ending else "played later"}."
  }

  "{opening} postponed to round {due}{ending.map(words => ", and {words}") else ""}."
}

test "the notes tell of each interruption up to the poster's round, and then of deductions to come" (
  league: League,
  last: RoundNumber,
) {
  var notes = List<Text>()
  for round in 1..=last {
    games = league.fixtures().filter(game => game.round == round)
    notes.append(games.filter_map(game => expected_note(game, last)))
    for lost in league.deductions().filter(lost => lost.round == round) {
      points = "{lost.points} point{if lost.points > 1 { "s" } else { "" }}"
      reason = lost.reason.map(words => " ({words})") else ""
      notes.push("Round {round}: {names[lost.club]} lost {points}{reason}.")
    }
  }

  notes.append(league.allowed_for(last))
  expected: Text? = if notes.is_empty() { none } else { notes.join(" ") }
  expect Poster(league.file(), last).section("INTERRUPTIONS") == expected
}

// Three rounds, with the given lines above the first game, which was cancelled, and below the last.
pub fn interrupted(first: Str, last: Str) -> Text {
  rounds: List<Text> = [
    "{first}\nAvoca v Boort, cancelled",
    "Boort v Avoca, postponed",
    "Avoca 1.0 v Boort 2.0\n{last}",
  ]
  season_text(towns(2), numbered(rounds))
}

test "each deduction on the chart has a note among the interruptions, in order of round" {
  file = interrupted(
    "deduct: boort, 4, ineligible player\ndeduct: Avoca, 1\ndeduct: Avoca, 1",
    "deduct: Boort, 1000000, Salary cap, second breach",
  )
  earlier = [
    "Round 1: Avoca v Boort was cancelled.",
    "Round 1: Boort lost 4 points (ineligible player).",
    "Round 1: Avoca lost 1 point.",
    "Round 1: Avoca lost 1 point.",
    "Round 2: Boort v Avoca was postponed, with no new date.",
  ].join(" ")
  expect Poster(file, 2).section("INTERRUPTIONS")
    == "{earlier} Allowed for: Boort will lose 1000000 points in round 3."
  expect Poster(file, 3).section("INTERRUPTIONS")
    == "{earlier} Round 3: Boort lost 1000000 points (Salary cap, second breach)."
}

test "a reason can't break the markup" {
  expect Poster(interrupted("", "deduct: Boort, 2, </text> & co"), 3)
      .section("INTERRUPTIONS")
      ?.ends_with("(&lt;/text&gt; &amp; co).")
    == true
}
