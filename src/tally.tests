import ./helpers { played, season_of }
import ./season { Bye, Deduction, Score }

test "a goal counts six and a behind one" {
  outcome = Outcome.played(Score { goals: 10, behinds: 1 }, Score { goals: 8, behinds: 14 })
  season = season_of(2, 1, [Game { round: 1, home: 0, away: 1, outcome }])
  expect tally_after(season, 0, 1) == Tally { lost: 1, score_for: 61, score_against: 62 }
  expect tally_after(season, 1, 1) == Tally { won: 1, points: 4, score_for: 62, score_against: 61 }
}

test "a draw and a cancelled game earn their own points" {
  washout = Game { round: 2, home: 0, away: 1, outcome: :cancelled }
  var season = season_of(2, 1, [played(1, 0, 50, 1, 50), washout])
  season.rules.cancelled = 1
  expect tally_after(season, each(0, 1), 2)
    == Tally { drawn: 1, cancelled: 1, points: 3, score_for: 50, score_against: 50 }
}

test "a forfeit follows the league's rules" {
  var season = season_of(2, 1, [Game { round: 1, home: 0, away: 1, outcome: :forfeited(:home) }])
  season.rules = Rules { forfeit_win: 3, forfeit_loss: -2, forfeit_winner_score: 60 }
  expect tally_after(season, 0, 1) == Tally { lost: 1, points: -2, score_against: 60 }
  expect tally_after(season, 1, 1) == Tally { won: 1, points: 3, score_for: 60 }
}

test "a bye earns its points when its round is reached" {
  var season = season_of(2, 1, [])
  season.rules.bye = 4
  season.byes = [Bye { round: 2, club: 0 }]
  expect tally_after(season, 0, 1) == Tally { byes_left: 1 }
  expect tally_after(season, 0, 2) == Tally { byes: 1, points: 4 }
  expect tally_after(season, 1, 2) == Tally {}
}

test "a postponed game counts from the round in which it's made up" {
  season = season_of(2, 1, [Game { ..played(1, 0, 9, 1, 5), timing: :postponed_to(3) }])
  expect tally_after(season, 0, each(1, 2)) == Tally { games_left: 1 }
  expect tally_after(season, 0, 3) == Tally { won: 1, points: 4, score_for: 9, score_against: 5 }
}

test "deductions add up from their rounds, for their club alone, and may go below zero" {
  var season = season_of(2, 1, [played(1, 0, 9, 1, 5)])
  season.deductions = [
    Deduction { round: 2, club: 0, points: 1 },
    Deduction { round: 2, club: 0, points: 1 },
    Deduction { round: 3, club: 0, points: 8 },
  ]
  winner = Tally { won: 1, points: 4, score_for: 9, score_against: 5 }
  expect tally_after(season, 0, 1) == Tally { ..winner, to_be_deducted: 10 }
  expect tally_after(season, 0, 2) == Tally { ..winner, points: 2, deducted: 2, to_be_deducted: 8 }
  expect tally_after(season, 0, 3) == Tally { ..winner, points: -6, deducted: 10 }
  expect tally_after(season, 1, 3) == Tally { lost: 1, score_for: 5, score_against: 9 }
}
