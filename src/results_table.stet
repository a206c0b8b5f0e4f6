// Draws the latest ladder's figures, with each club's row at the end of its line.
import markup
import ./figures { columns_for, position_label }
import ./history { History }
import ./layout { Layout, name_font }
import ./lettering { Anchor, Font }
import ./palette

const title_font = Font { size: 15, weight: :bold, color: palette.faint_ink }
const figure_font = Font { size: 19 }
const note_font = Font { size: 17, weight: :bold, color: palette.green }
const gap = 16

type TableColumn { title: Text, cells: List<Text>, font: Font, anchor: Anchor = :end }

fn TableColumn.width(self) -> Int { max(title_font.width(@title), @font.widest(@cells)) + gap }

pub type ResultsTable { columns: List<TableColumn> }

pub fn ResultsTable.new(history: History) -> ResultsTable {
  ladder = history.latest()
  positions = ladder.rows.map(row => position_label(ladder, row))
  names = ladder.rows.map(row => history.season.clubs[row.club].name)
  var columns: List<TableColumn> = [
    TableColumn {
      title: "",
      cells: positions,
      font: Font { ..figure_font, color: palette.faint_ink },
    },
    TableColumn { title: "Club", cells: names, font: name_font, anchor: :start },
  ]
  for column in columns_for(ladder) {
    font = if column is :points { name_font } else { figure_font }
    columns.push(TableColumn {
      title: column.title,
      cells: ladder.rows.map(row => column.cell(row)),
      font,
    })
  }

  notes = ladder.rows.map(row => history.finals_note(row))
  if notes.any(note => not note.is_empty()) {
    columns.push(TableColumn { title: "Finals", cells: notes, font: note_font })
  }

  ResultsTable { columns }
}

pub fn ResultsTable.width(self) -> Int { @columns.sum(column => column.width()) }

pub fn ResultsTable.draw(self, layout: Layout) -> Html {
  var parts = List<Html>(), left = layout.chart_right()
  for row in 0..=layout.rows {
    y = layout.row_top(row)
    parts.push("""
      <line x1="{left}" y1="{y}" x2="{left + @width()}" y2="{y}" stroke="{palette.ink}" stroke-opacity="0.12"/>

      """)
  }

  for column in @columns {
    x = if column.anchor is :start { left } else { left + column.width() - gap }
    parts.push(title_font.draw(column.title, x, layout.row_top(0) - 20, column.anchor))
    for row, cell in column.cells {
      parts.push(column.font.draw(cell, x, layout.row_y(row), column.anchor))
    }

    left += column.width()
  }

  """
    <g class="table">{parts}</g>

    """
}
