// Compares the poster's table with the model, on generated seasons.
import ./model { League, RoundNumber, TableColumn, round_count }
import ./viewer { Poster }

// The columns from left to right, with each cell taken from the level of a row of the chart.
fn drawn_columns(poster: Poster) -> List<TableColumn> {
  texts = poster.svg.with_class("table")[0].with_tag("text").sorted_by(text => text.point())
  var columns = List<TableColumn>()
  for column in texts.chunks_by(text => text.point().0) {
    var title = "", cells: List<Text> = poster.row_ys.map(_ => "")
    for text in column {
      (x, y) = text.point()
      if x <= poster.round_xs[poster.round_xs.size - 1] { panic("the table is on the chart") }
      if y < poster.row_ys[0] {
        title += text.text
      } else {
        cells[poster.row_ys.find(y) else panic("this cell isn't in a row")] += text.text
      }
    }

    columns.push(TableColumn { title, cells })
  }

  columns
}

fn expected_columns(league: League, round: Int, run_home: Bool = false) -> List<TableColumn> {
  league.table(round, run_home).filter(column => column.cells.any(cell => not cell.is_empty()))
}

test "each club's figures are at the end of its line" (league: League, last: RoundNumber) {
  expect drawn_columns(Poster(league.file(), last)) == expected_columns(league, last)
}

test "the final table says how each club got into the finals" (league: League) {
  finished = league.finished()
  expect drawn_columns(Poster(finished.file(), round_count))
    == expected_columns(finished, round_count)
}

test "the run home's labels are in the table, and only bad news is grey and not bold" (
  league: League,
  last: RoundNumber,
) {
  usual = league.with_usual_points()
  for (season, round) in [(usual, Int(last)), (league.finished(), round_count)] {
    poster = Poster(season.file(), round, run_home: true)
    expect drawn_columns(poster) == expected_columns(season, round, run_home: true)
    for text in poster.svg.with_class("table")[0].with_tag("text") {
      look = "{text.get("font-weight")} {text.get("fill")}"
      match text.text.cut(' ').0 {
        "Safe" | "On" | "Tied" => expect look == "bold #1c6e42"
        "Win" | "In" => expect look == "bold #2a66b0"
        "Out" | "Missed" => expect look == "normal #666b68"
        else => {}
      }
    }
  }
}
