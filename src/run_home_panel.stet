// Draws the games to come as a grid, with a column for each club and a row for each round, so that
// a club's run is all in one place. Clubs that don't fit across the poster go in a grid below.
import markup
import ./chart { guernsey_of }
import ./games_to_come { Meeting, RunHome, round_label, runs_home }
import ./history { History }
import ./layout { margin }
import ./lettering { Font }
import ./palette
import ./season { ClubId }

const title_font = Font { size: 26, weight: :bold, color: palette.green }
const hint_font = Font { size: 15, color: palette.faint_ink }
const heading_font = Font { size: 17, weight: :bold }
const game_font = Font { size: 16 }
const bye_font = Font { size: 16, color: palette.faint_ink }
const line_height = 24
const padding = 12

// `cells` has the club's games in each row.
type Column { club: ClubId, cells: List<List<Meeting>> }

// Each round to come has a row, and so do the games with no date, if there are any.
fn row_titles(history: History, runs: [RunHome]) -> List<Text> {
  last = history.latest().round
  var titles = List.filled_by(history.season.round_count() - last, at => round_label(last + 1 + at))
  if runs.any(run => run.engagements.any(next => next.round is none)) {
    titles.push(round_label(none))
  }

  titles
}

fn column_of(run: RunHome, first_round: Int, row_count: Size) -> Column {
  var cells = List.filled(row_count, List<Meeting>())
  for next in run.engagements {
    row = if next.round is some(round) { round - first_round } else { row_count - 1 }
    cells[row].push(next.meeting)
  }

  Column { club: run.club, cells }
}

// It's drawn downward, and `bottom` is where the next part goes.
pub type Panel {
  parts: List<Html> = [],
  pub readonly bottom: Int,
  titles_width: Int,
  column_width: Int,
}

fn Panel.column_x(self, at: Int) -> Int { margin + @titles_width + at * @column_width }

// Each club's name, over a bar of its color.
fn Panel.add_names(edit self, history: History, columns: [Column]) {
  for at, column in columns {
    x = @column_x(at) + padding
    @parts.push(
      heading_font.draw(history.season.clubs[column.club].name, x, @bottom + line_height / 2)
    )
    @parts.push("""
      <rect class="swatch" x="{x}" y="{@bottom + line_height}" width="{@column_width - 2 * padding}" height="6" fill="{guernsey_of(history, column.club).body}" stroke="{palette.ink}"/>

      """)
  }

  @bottom += line_height + padding
}

fn Panel.add_row(edit self, history: History, title: Str, row: Size, columns: [Column]) {
  lines = columns.map(column => column.cells[row].size).max() else panic("a grid has a column")
  height = max(lines, 1) * line_height + padding
  if row % 2 == 0 {
    @parts.push("""
      <rect x="{margin}" y="{@bottom}" width="{@column_x(columns.size) - margin}" height="{height}" fill="{palette.ink}" fill-opacity="0.06"/>

      """)
  }

  y = @bottom + (line_height + padding) / 2
  @parts.push(heading_font.draw(title, margin + padding, y))
  for at, column in columns {
    x = @column_x(at) + padding
    for line, meeting in column.cells[row] {
      font = if meeting is :bye { bye_font } else { game_font }
      @parts.push(font.draw(meeting.label(history.season), x, y + line * line_height))
    }
  }

  @bottom += height
}

fn Panel.add_grid(edit self, history: History, titles: [Text], columns: [Column]) {
  @bottom += 2 * padding
  top = @bottom
  @add_names(history, columns)
  for row, title in titles { @add_row(history, title, row, columns) }
  for at in 0..columns.size {
    @parts.push("""
      <line x1="{@column_x(at)}" y1="{top}" x2="{@column_x(at)}" y2="{@bottom}" stroke="{palette.ink}" stroke-opacity="0.2"/>

      """)
  }
}

// It's none if there's no run home to show.
pub fn Panel.of(history: History, top: Int, width: Int) -> Panel? {
  runs = runs_home(history)
  if runs.is_empty() { return none }

  season = history.season
  titles = row_titles(history, runs)
  names = runs.map(run => season.clubs[run.club].name)
  games = runs.flat_map(run => run.engagements.map(next => next.meeting.label(season)))
  var panel = Panel {
    bottom: top + 76,
    titles_width: heading_font.widest(titles) + 2 * padding,
    column_width: max(heading_font.widest(names), game_font.widest(games)) + 2 * padding,
  }

  hint = "“v” is at home and “at” is away. TBA is a postponed game with no new date."
  panel.parts.push(title_font.draw("The run home", margin, top + 40))
  panel.parts.push(hint_font.draw(hint, margin, top + 72))

  // One column always fits, since the chart and its table have each name twice, in larger type.
  columns = runs.map(run => column_of(run, history.latest().round + 1, titles.size))
  grid_count = columns.size.ceil_div((width - panel.titles_width) / panel.column_width)
  for grid in columns.chunks(columns.size.ceil_div(grid_count)) {
    panel.add_grid(history, titles, grid)
  }

  panel
}

pub fn Panel.draw(self) -> Html {
  """
    <g class="run-home">{@parts}</g>

    """
}
