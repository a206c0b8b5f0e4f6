// Words the notes on deductions, for the poster and the text.
import ./season { Deduction, Season }

// Until its round, a deduction is noted only to explain the marks that it holds back.
pub fn deduction_note(season: Season, deduction: Deduction, last_round: Int) -> Text {
  club = season.clubs[deduction.club].name
  points = if deduction.points == 1 { "1 point" } else { "{deduction.points} points" }
  if deduction.round > last_round {
    return "Allowed for: {club} will lose {points} in round {deduction.round}."
  }

  reason = if deduction.reason.is_empty() { "" } else { " ({deduction.reason})" }
  "Round {deduction.round}: {club} lost {points}{reason}."
}
