// Writes what --text gives: the latest ladder, any deductions to come, and any run home.
import unicode { Align }
import ./figures { columns_for, position_label }
import ./games_to_come { round_label, runs_home }
import ./history { History }
import ./notes { deductions_to_come }

fn table_as_text(history: History) -> Text {
  ladder = history.latest()
  columns = columns_for(ladder)
  var titles: List<Text> = ["", "Club"], alignments: List<Align> = [:right, :left]
  for column in columns {
    titles.push(column.title)
    alignments.push(:right)
  }

  var rows: List<List<Text>> = [titles + ["Finals"]]
  for standing in ladder.rows {
    var row: List<Text> = [
      position_label(ladder, standing),
      history.season.clubs[standing.club].name,
    ]
    row.append(columns.map(column => column.cell(standing)))
    rows.push(row + [history.finals_note(standing)])
  }

  unicode.format_table(rows, alignments + [:left])
}

fn deductions_as_text(history: History) -> Text {
  lines = deductions_to_come(history.season, history.latest().round)
  if lines.is_empty() { "" } else { "\n{lines.join("\n")}\n" }
}

fn run_home_as_text(history: History) -> Text {
  season = history.season
  lines = runs_home(history).map(run => {
    games = run.engagements.map(next => "{round_label(next.round)} {next.meeting.label(season)}")
    "{season.clubs[run.club].name}: {games.join(", ")}\n"
  })

  if lines.is_empty() { "" } else { "\nThe run home\n{lines.join("")}" }
}

pub fn as_text(history: History) -> Text {
  body = table_as_text(history) + deductions_as_text(history) + run_home_as_text(history)
  "{history.title()}\n{history.subtitle()}\n\n{body}"
}
