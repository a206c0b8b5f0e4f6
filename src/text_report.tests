import ./model { League, RoundNumber, names, round_count }
import ./season_file { read_season }

// Each line of the printed ladder, without the spaces that line up its columns.
fn printed(league: League, round: Int, run_home: Bool = false) -> List<Text> {
  as_text(History(read_season(league.file()), round, run_home))
    .lines()
    .map(line => line.words().list().join(" "))
}

fn expected(league: League, round: Int, run_home: Bool = false) -> List<Text> {
  columns = league.table(round, run_home)
  var lines: List<Text> = ["Wimmera 1999", league.subtitle(round), ""]
  lines.push(columns.map(column => column.title).join(" ").trim())
  for row in 0..league.club_count {
    lines.push(columns.map(column => column.cells[row]).join(" ").trim())
  }

  notes = league.allowed_for(round)
  if not notes.is_empty() { lines.push("") }
  lines.extend(notes)
  if not run_home or league.is_over(round) { return lines }

  lines.extend(["", "The run home"])
  for row in league.ladders(round)[round - 1] {
    games = league.to_come(row.club, round).map(((when, game)) => "{when} {game}")
    if not games.is_empty() { lines.push("{names[row.club]}: {games.join(", ")}") }
  }

  lines
}

test "the printed ladder agrees with the model" (league: League, last: RoundNumber) {
  expect printed(league, last) == expected(league, last)
  expect printed(league.finished(), round_count) == expected(league.finished(), round_count)
}

test "the printed run home agrees with the model" (league: League, last: RoundNumber) {
  for season in [league, league.with_usual_points()] {
    expect printed(season, last, true) == expected(season, last, true)
    expect printed(season.finished(), round_count, true)
      == expected(season.finished(), round_count, true)
  }
}

test "an earlier round's run home is the one that was printed at the time" (
  league: League,
  other: League,
  past: RoundNumber,
) {
  changed = league.with_future_of(other, past)
  at_the_time = as_text(History(read_season(league.file(played: past)), past, true))
  expect as_text(History(read_season(league.file()), past, true)) == at_the_time
  expect as_text(History(read_season(changed.file()), past, true)) == at_the_time
}
