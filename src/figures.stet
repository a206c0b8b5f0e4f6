// The columns of the ladder's table, which the poster and the text share.
import ./ladder { Ladder, Standing }

pub table Column | title: Str {
  played         | "P"
  won            | "W"
  lost           | "L"
  drawn          | "D"
  cancelled      | "C"
  byes           | "B"
  score_for      | "For"
  score_against  | "Agst"
  percentage     | "%"
  deducted       | "Ded"
  points         | "Pts"
}

pub fn Column.cell(self, standing: Standing) -> Text {
  tally = standing.tally
  match self {
    :played => "{tally.won + tally.lost + tally.drawn}"
    :won => "{tally.won}"
    :lost => "{tally.lost}"
    :drawn => "{tally.drawn}"
    :cancelled => "{tally.cancelled}"
    :byes => "{tally.byes}"
    :score_for => "{tally.score_for}"
    :score_against => "{tally.score_against}"
    :percentage => standing.ratio().percentage()
    :deducted => "{tally.deducted}"
    :points => "{tally.points}"
  }
}

// Leaves out cancelled games, byes and deductions if there haven't been any.
pub fn columns_for(ladder: Ladder) -> List<Column> {
  Column.all.filter(column => {
    column is not (:cancelled | :byes | :deducted)
      or ladder.rows.any(row => column.cell(row) != "0")
  })
}

// A shared position is written as "=3".
pub fn position_label(ladder: Ladder, standing: Standing) -> Text {
  position = ladder.position(standing)
  if ladder.last_position(standing) > position { "={position}" } else { "{position}" }
}
