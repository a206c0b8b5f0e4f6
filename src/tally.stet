// Adds up one club's results to the end of a round.
import ./season { Bye, ClubId, Game, Outcome, Rules, Season, Side, Total }

pub data Tally {
  won: Int = 0,
  drawn: Int = 0,
  lost: Int = 0,
  cancelled: Int = 0,
  byes: Int = 0,
  points: Int = 0,  // after deductions
  deducted: Total = 0,
  score_for: Total = 0,
  score_against: Total = 0,
  games_left: Int = 0,
  byes_left: Int = 0,
  to_be_deducted: Total = 0,  // in later rounds
}

// What a game came to for one of its two clubs.
type Verdict = win | draw | loss | forfeit_win | forfeit_loss | cancelled

fn verdict(outcome: Outcome, side: Side) -> Verdict {
  match outcome {
    :played(home, away) => {
      margin = if side is :home { home.total() - away.total() } else { away.total() - home.total() }
      if margin > 0 { :win } else if margin == 0 { :draw } else { :loss }
    }
    :forfeited(by) => if by == side { :forfeit_loss } else { :forfeit_win }
    :cancelled => :cancelled
  }
}

fn points_for(verdict: Verdict, rules: Rules) -> Int {
  match verdict {
    :win => rules.win
    :draw => rules.draw
    :loss => rules.loss
    :forfeit_win => rules.forfeit_win
    :forfeit_loss => rules.forfeit_loss
    :cancelled => rules.cancelled
  }
}

// Returns the scores for and against one side.
fn scores(outcome: Outcome, side: Side, rules: Rules) -> (Int, Int) {
  winner = rules.forfeit_winner_score
  loser = rules.forfeit_loser_score
  match outcome {
    :played(home, away) => {
      if side is :home { (home.total(), away.total()) } else { (away.total(), home.total()) }
    }
    :forfeited(by) => if by == side { (loser, winner) } else { (winner, loser) }
    :cancelled => (0, 0)
  }
}

fn Tally.add(edit self, outcome: Outcome, side: Side, rules: Rules) {
  club_verdict = verdict(outcome, side)
  match club_verdict {
    :win | :forfeit_win => @won += 1
    :draw => @drawn += 1
    :loss | :forfeit_loss => @lost += 1
    :cancelled => @cancelled += 1
  }

  (own, other) = scores(outcome, side, rules)
  @points += points_for(club_verdict, rules)
  @score_for += own
  @score_against += other
}

// Returns the points that a club has lost by the end of a round, and those that it loses later.
fn deductions_of(season: Season, club: ClubId, round: Int) -> (Total, Total) {
  claim result.0 == deducted_points(season, club, round)
  claim result.1 == deducted_ahead(season, club, round)

  var so_far = 0, later = 0
  for deduction in season.deductions {
    if deduction.club != club { continue }
    if deduction.is_made_by(round) { so_far += deduction.points } else { later += deduction.points }
  }

  (so_far, later)
}

pub fn tally_after(season: Season, club: ClubId, round: Int) -> Tally {
  claim is_true_tally(result, season, club, round)

  var tally = Tally {}
  for at, game in season.games {
    invariant has_true_scores(tally, season.games[..at], season.rules, club, round)
    invariant has_true_counts(tally, season.games[..at], club, round)
    invariant tally.points
      == season.games[..at].sum(done => game_points(done, season.rules, club, round))

    side = game.side_of(club) else continue
    if game.outcome_after(round) is some(outcome) {
      tally.add(outcome, side, season.rules)
    } else {
      tally.games_left += 1
    }
  }

  tally.byes = season.byes.count(bye => bye.club == club and bye.round <= round)
  tally.byes_left = season.byes.count(bye => bye.club == club and bye.round > round)
  tally.points += tally.byes * season.rules.bye
  (deducted, to_be_deducted) = deductions_of(season, club, round)
  Tally { ..tally, points: tally.points - deducted, deducted, to_be_deducted }
}

// The rest of this file says what a tally should be, without calling any of the code above.

pub spec fn is_true_tally(tally: Tally, season: Season, club: Int, round: Int) -> Bool {
  tally.points == earned_points(season, club, round)
    and tally.to_be_deducted == deducted_ahead(season, club, round)
    and tally.deducted == deducted_points(season, club, round)
    and has_true_scores(tally, season.games, season.rules, club, round)
    and has_true_counts(tally, season.games, club, round)
    and tally.byes == byes_taken_by(season.byes, club, round)
    and tally.byes_left == byes_left_after(season.byes, club, round)
}

spec fn has_true_scores(tally: Tally, games: [Game], rules: Rules, club: Int, round: Int) -> Bool {
  tally.score_for == games.sum(game => scored(game, rules, club, round))
    and tally.score_against == games.sum(game => conceded(game, rules, club, round))
}

spec fn has_true_counts(tally: Tally, games: [Game], club: Int, round: Int) -> Bool {
  tally.won == games.count(game => counted_as(game, club, round) is :won)
    and tally.drawn == games.count(game => counted_as(game, club, round) is :drawn)
    and tally.lost == games.count(game => counted_as(game, club, round) is :lost)
    and tally.cancelled == games.count(game => counted_as(game, club, round) is :cancelled)
    and tally.games_left == games_left_after(games, club, round)
}

type CountedAs = won | drawn | lost | cancelled | uncounted

// A forfeit is a win and a loss, whatever score it's recorded as.
spec fn counted_as(game: Game, club: Int, round: Int) -> CountedAs {
  if not plays_in(game, club) or not is_decided(game, round) { return :uncounted }
  match game.outcome {
    some(:played(home, away)) => {
      lead = (home.goals - away.goals) * 6 + home.behinds - away.behinds
      if lead == 0 { :drawn } else if (lead > 0) == (game.home == club) { :won } else { :lost }
    }
    some(:forfeited(by)) => if (by is :home) == (game.home == club) { :lost } else { :won }
    some(:cancelled) | none => :cancelled
  }
}

pub spec fn is_won(game: Game, club: Int, round: Int) -> Bool {
  counted_as(game, club, round) is :won
}

pub spec fn is_decided(game: Game, round: Int) -> Bool {
  game.outcome is not none and match game.timing {
    :on_time | :postponed => game.round <= round
    :postponed_to(later) => later <= round
  }
}

pub spec fn plays_in(game: Game, club: Int) -> Bool { game.home == club or game.away == club }

pub spec fn is_to_come(game: Game, club: Int, round: Int) -> Bool {
  plays_in(game, club) and not is_decided(game, round)
}

pub spec fn games_left_after(games: [Game], club: Int, round: Int) -> Int {
  games.count(game => is_to_come(game, club, round))
}

pub spec fn byes_taken_by(byes: [Bye], club: Int, round: Int) -> Int {
  byes.count(bye => bye.club == club and bye.round <= round)
}

pub spec fn byes_left_after(byes: [Bye], club: Int, round: Int) -> Int {
  byes.count(bye => bye.club == club and bye.round > round)
}

pub proof fn byes_only_pass(byes: [Bye], club: Int, round: Int, later: Int) {
  claim byes_taken_by(byes, club, round) + byes_left_after(byes, club, round)
    == byes_taken_by(byes, club, later) + byes_left_after(byes, club, later)
}

spec fn side_score(game: Game, rules: Rules, is_home: Bool) -> Int {
  match game.outcome {
    some(:played(home, away)) => {
      if is_home { home.goals * 6 + home.behinds } else { away.goals * 6 + away.behinds }
    }
    some(:forfeited(by)) => {
      if (by is :home) == is_home { rules.forfeit_loser_score } else { rules.forfeit_winner_score }
    }
    some(:cancelled) | none => 0
  }
}

pub spec fn scored(game: Game, rules: Rules, club: Int, round: Int) -> Int {
  if not plays_in(game, club) or not is_decided(game, round) { return 0 }
  side_score(game, rules, game.home == club)
}

pub spec fn conceded(game: Game, rules: Rules, club: Int, round: Int) -> Int {
  if not plays_in(game, club) or not is_decided(game, round) { return 0 }
  side_score(game, rules, game.home != club)
}

pub spec fn game_points(game: Game, rules: Rules, club: Int, round: Int) -> Int {
  if not plays_in(game, club) or not is_decided(game, round) { return 0 }
  if game.outcome is some(:cancelled) { return rules.cancelled }
  if game.outcome is some(:forfeited(by)) {
    return if (by is :home) == (game.home == club) { rules.forfeit_loss } else { rules.forfeit_win }
  }

  margin = scored(game, rules, club, round) - conceded(game, rules, club, round)
  if margin > 0 { rules.win } else if margin < 0 { rules.loss } else { rules.draw }
}

pub spec fn earned_points(season: Season, club: Int, round: Int) -> Int {
  season.games.sum(game => game_points(game, season.rules, club, round))
    + byes_taken_by(season.byes, club, round) * season.rules.bye
    - deducted_points(season, club, round)
}

pub spec fn deducted_points(season: Season, club: Int, round: Int) -> Int {
  season.deductions.sum(lost => if lost.club == club and lost.round <= round {
    lost.points
  } else {
    0
  })
}

// All that the file takes from a club, in any round.
pub spec fn deducted_in_all(season: Season, club: Int) -> Int {
  season.deductions.sum(lost => if lost.club == club { lost.points } else { 0 })
}

// The file can't tell when a deduction was announced, so every later one counts.
pub spec fn deducted_ahead(season: Season, club: Int, round: Int) -> Int {
  season.deductions.sum(lost => if lost.club == club and lost.round > round {
    lost.points
  } else {
    0
  })
}

pub proof fn deductions_are_past_or_ahead(season: Season, club: Int, round: Int) {
  claim deducted_points(season, club, round) + deducted_ahead(season, club, round)
    == deducted_in_all(season, club)
}
