import ./model { League, RoundNumber, round_count }
import ./season_file { read_season }

// Each line of the printed ladder, without the spaces that line up its columns.
fn printed(league: League, round: Int, run_home: Bool = false) -> List<Text> {
  as_text(History(read_season(league.file()), round, run_home))
    .lines()
    .map(line => line.words().list().join(" "))
}

fn expected(league: League, round: Int, run_home: Bool = false) -> List<Text> {
  columns = league.table(round, run_home)
  var lines: List<Text> = ["Wimmera 1999", league.subtitle(round), ""]
  lines.push(columns.map(column => column.title).join(" ").trim())
  for row in 0..league.club_count {
    lines.push(columns.map(column => column.cells[row]).join(" ").trim())
  }

  lines
}

test "the printed ladder agrees with the model" (league: League, last: RoundNumber) {
  expect printed(league, last) == expected(league, last)
  expect printed(league.finished(), round_count) == expected(league.finished(), round_count)
}

test "the printed run home agrees with the model" (league: League, last: RoundNumber) {
  for season in [league, league.with_usual_points()] {
    expect printed(season, last, true) == expected(season, last, true)
    expect printed(season.finished(), round_count, true)
      == expected(season.finished(), round_count, true)
  }
}
