// Draws the latest ladder's figures, with each club's row at the end of its line.
import markup
import ./figures { columns_for, position_label }
import ./history { History }
import ./ladder { Standing }
import ./layout { Layout, name_font }
import ./lettering { Anchor, Font }
import ./palette

const title_font = Font { size: 15, weight: :bold, color: palette.faint_ink }
const figure_font = Font { size: 19 }
const good_news_font = Font { size: 17, weight: :bold, color: palette.green }
const chance_font = Font { size: 17, weight: :bold, color: palette.blue }
const bad_news_font = Font { size: 17, color: palette.faint_ink }
const gap = 16

type Cell { text: Text, font: Font }
type TableColumn { title: Text, cells: List<Cell>, anchor: Anchor = :end }

fn TableColumn.width(self) -> Int {
  widest = @cells.map(cell => cell.font.width(cell.text)).max() else 0
  max(title_font.width(@title), widest) + gap
}

fn finals_cell(history: History, standing: Standing) -> Cell {
  proved require history.latest().rows.has(standing)

  font = match history.prospect(standing) {
    none => good_news_font
    some(:needs_wins(_) | :in_the_hunt) => chance_font
    some(:out_from(_) | :missed_on_percentage) => bad_news_font
  }

  Cell { text: history.finals_note(standing), font }
}

pub type ResultsTable { columns: List<TableColumn> }

pub fn ResultsTable.new(history: History) -> ResultsTable {
  ladder = history.latest()
  position_font = Font { ..figure_font, color: palette.faint_ink }
  positions =
    ladder.rows.map(row => Cell { text: position_label(ladder, row), font: position_font })
  names =
    ladder.rows.map(row => Cell { text: history.season.clubs[row.club].name, font: name_font })
  var columns: List<TableColumn> = [
    TableColumn { title: "", cells: positions },
    TableColumn { title: "Club", cells: names, anchor: :start },
  ]
  for column in columns_for(ladder) {
    font = if column is :points { name_font } else { figure_font }
    columns.push(TableColumn {
      title: column.title,
      cells: ladder.rows.map(row => Cell { text: column.cell(row), font }),
    })
  }

  notes = ladder.rows.map(row => finals_cell(history, row))
  if notes.any(note => not note.text.is_empty()) {
    columns.push(TableColumn { title: "Finals", cells: notes })
  }

  ResultsTable { columns }
}

pub fn ResultsTable.width(self) -> Int { @columns.sum(column => column.width()) }

pub fn ResultsTable.draw(self, layout: Layout) -> Html {
  var parts = List<Html>(), left = layout.chart_right()
  for row in 0..=layout.rows {
    y = layout.row_top(row)
    parts.push("""
      <line x1="{left}" y1="{y}" x2="{left + @width()}" y2="{y}" stroke="{palette.ink}" stroke-opacity="0.12"/>

      """)
  }

  for column in @columns {
    x = if column.anchor is :start { left } else { left + column.width() - gap }
    parts.push(title_font.draw(column.title, x, layout.row_top(0) - 20, column.anchor))
    for row, cell in column.cells {
      parts.push(cell.font.draw(cell.text, x, layout.row_y(row), column.anchor))
    }

    left += column.width()
  }

  """
    <g class="table">{parts}</g>

    """
}
