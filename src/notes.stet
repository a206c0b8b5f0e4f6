// Words the notes below the ladder: the league's rules, each game that didn't go to plan, and each
// deduction. The poster has them all, and the text has just the deductions to come.
import ./history { History }
import ./season { Deduction, Game, Season }

fn ladder_rules(season: Season) -> List<Text> {
  rules = season.rules
  byes = if rules.bye > 0 { ", counting byes to come," } else { "" }
  var notes: List<Text> = [
    "Clubs are ranked by points, then by percentage: scores for divided by scores against.",
    "Points: win {rules.win}, draw {rules.draw}, loss {rules.loss}, bye {rules.bye}, cancelled game {rules.cancelled}.",
    "A forfeit is scored {rules.forfeit_winner_score}–{rules.forfeit_loser_score}. Points: winner {rules.forfeit_win}, forfeiting club {rules.forfeit_loss}.",
    "A club is safe once too few rivals can reach its points{byes} to push it out of the top {season.finals_places}.",
  ]
  if rules.forfeit_loss < 0 {
    notes.push("Safety allows for a club forfeiting its games left.")
  }

  notes
}

fn run_home_rules(history: History) -> List<Text> {
  if not history.shows_run_home { return [] }

  var notes: List<Text> = [
    "A club is out once enough rivals to fill the top {history.season.finals_places} are each sure of more points than it can reach.",
    "“Win 2 of 3”: any 2 wins from a club’s 3 games left would make it safe, and likewise for other numbers.",
    "“In the hunt”: a club isn’t out, but even winning all of its games left wouldn’t make it safe.",
    "These labels are cautious. They ignore percentage, and that rivals play each other.",
  ]
  rules = history.season.rules
  if rules.forfeit_win < rules.win or rules.forfeit_loss > rules.loss {
    notes.push("Wins needed allow for games won by forfeit.")
  }

  notes
}

pub fn rules_notes(history: History) -> List<Text> {
  ladder_rules(history.season) + run_home_rules(history)
}

// Says only what was known after `round`.
fn game_note(season: Season, game: Game, round: Int) -> Text? {
  if game.round > round { return none }
  home = season.clubs[game.home].name
  away = season.clubs[game.away].name
  var events = List<Text>()
  match game.timing {
    :on_time => {}
    :postponed if game.outcome is none => events.push("postponed, with no new date")
    :postponed => events.push("postponed")
    :postponed_to(later) => events.push("postponed to round {later}")
  }

  match game.outcome_after(round) {
    some(:forfeited(by)) => events.push("forfeited by {if by is :home { home } else { away }}")
    some(:cancelled) => events.push("cancelled")
    some(:played(_, _)) if game.timing is :postponed => events.push("played later")
    some(:played(_, _)) | none => {}
  }

  if events.is_empty() { return none }
  "Round {game.round}: {home} v {away} was {events.join(", and ")}."
}

fn points_lost(deduction: Deduction) -> Text {
  if deduction.points == 1 { "1 point" } else { "{deduction.points} points" }
}

fn deduction_note(season: Season, deduction: Deduction) -> Text {
  club = season.clubs[deduction.club].name
  reason = if deduction.reason.is_empty() { "" } else { " ({deduction.reason})" }
  "Round {deduction.round}: {club} lost {points_lost(deduction)}{reason}."
}

// Until its round, a deduction is noted only to explain the marks that it holds back.
pub fn deductions_to_come(season: Season, round: Int) -> List<Text> {
  season.deductions.filter_map(deduction => {
    if deduction.is_made_by(round) { return none }
    club = season.clubs[deduction.club].name
    "Allowed for: {club} will lose {points_lost(deduction)} in round {deduction.round}."
  })
}

pub type Interruption = game(Text) | deduction(Text)

// What had happened by the end of `round`, in order, with each round's games before its deductions.
// The deductions to come are last.
pub fn interruptions(season: Season, round: Int) -> List<Interruption> {
  var so_far = season.games.filter_map(game => {
    (game.round, Interruption.game(try game_note(season, game, round)))
  })

  for deduction in season.deductions {
    if deduction.is_made_by(round) {
      so_far.push((deduction.round, :deduction(deduction_note(season, deduction))))
    }
  }

  so_far.sorted_by(note => note.0).map(note => note.1)
    + deductions_to_come(season, round).map(text => Interruption.deduction(text))
}
