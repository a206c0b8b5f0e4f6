// The latest ladder as a table of figures.
import unicode { Align }
import ./games_to_come { round_label, runs_home }
import ./history { History }
import ./ladder { Ladder, Standing }
import ./notes { deductions_to_come }

pub table Column | title: Str {
  played         | "P"
  won            | "W"
  lost           | "L"
  drawn          | "D"
  cancelled      | "C"
  byes           | "B"
  score_for      | "For"
  score_against  | "Agst"
  percentage     | "%"
  deducted       | "Ded"
  points         | "Pts"
}

pub fn Column.cell(self, standing: Standing) -> Text {
  tally = standing.tally
  match self {
    :played => "{tally.won + tally.lost + tally.drawn}"
    :won => "{tally.won}"
    :lost => "{tally.lost}"
    :drawn => "{tally.drawn}"
    :cancelled => "{tally.cancelled}"
    :byes => "{tally.byes}"
    :score_for => "{tally.score_for}"
    :score_against => "{tally.score_against}"
    :percentage => standing.ratio().percentage()
    :deducted => "{tally.deducted}"
    :points => "{tally.points}"
  }
}

// Leaves out cancelled games, byes and deductions if there haven't been any.
pub fn columns_for(ladder: Ladder) -> List<Column> {
  Column.all.filter(column => {
    column is not (:cancelled | :byes | :deducted)
      or ladder.rows.any(row => column.cell(row) != "0")
  })
}

// A shared position is written as "=3".
pub fn position_label(ladder: Ladder, standing: Standing) -> Text {
  position = ladder.position(standing)
  if ladder.last_position(standing) > position { "={position}" } else { "{position}" }
}

fn deductions_as_text(history: History) -> Text {
  lines = deductions_to_come(history.season, history.latest().round)
  if lines.is_empty() { "" } else { "\n{lines.join("\n")}\n" }
}

fn run_home_as_text(history: History) -> Text {
  season = history.season
  lines = runs_home(history).map(run => {
    games = run.engagements.map(next => "{round_label(next.round)} {next.meeting.label(season)}")
    "{season.clubs[run.club].name}: {games.join(", ")}\n"
  })

  if lines.is_empty() { "" } else { "\nThe run home\n{lines.join("")}" }
}

pub fn as_text(history: History) -> Text {
  ladder = history.latest()
  columns = columns_for(ladder)
  var titles: List<Text> = ["", "Club"], alignments: List<Align> = [:right, :left]
  for column in columns {
    titles.push(column.title)
    alignments.push(:right)
  }

  var rows: List<List<Text>> = [titles + ["Finals"]]
  for standing in ladder.rows {
    var row: List<Text> = [
      position_label(ladder, standing),
      history.season.clubs[standing.club].name,
    ]
    row.append(columns.map(column => column.cell(standing)))
    rows.push(row + [history.finals_note(standing)])
  }

  figures = unicode.format_table(rows, alignments + [:left])
  below = deductions_as_text(history) + run_home_as_text(history)
  "{history.title()}\n{history.subtitle()}\n\n{figures}{below}"
}
