// Where the rounds and the rows fall on the poster, which grows to fit the season.
import ./history { History }
import ./lettering { Font }
import ./palette

pub const margin = 60
pub const banner_height = 190
pub const name_font = Font { size: 22, weight: :bold }
pub const date_font = Font { size: 13, color: palette.faint_ink }

pub data Point { x: Int, y: Int }

// `left_room` is between the margin and round 1, and `right_room` is after the last round.
pub data Layout {
  left_room: Int,
  right_room: Int,
  round_width: Int,
  row_height: Int,
  rounds: Int,
  rows: Int,
}

// This keeps the captions "ROUND" and "FINALS: TOP 4" out of round 1's column.
const captions_width = 135

// The sign between two tied clubs has to clear a safe tag or a diamond above it, and a crown below.
const min_row_height = 100

pub fn Layout.new(history: History) -> Layout {
  season = history.season
  rounds = history.ladders.size
  narrowest = max(70, date_font.widest(season.round_dates[..rounds]) + 10)
  round_width = max(narrowest, min(1260 / rounds, 220))
  numbers_and_names = 56 + name_font.widest(season.clubs.map(club => club.name)) + 44
  Layout {
    left_room: max(numbers_and_names, captions_width + round_width / 2),
    right_room: max(48, date_font.width(season.round_dates[rounds - 1]) / 2),
    round_width,
    row_height: (900 / season.clubs.size).clamp(min_row_height, 110),
    rounds,
    rows: season.clubs.size,
  }
}

pub fn Layout.round_x(self, round: Int) -> Int { margin + @left_room + (round - 1) * @round_width }

pub fn Layout.chart_right(self) -> Int { @round_x(@rounds) + @right_room }

pub fn Layout.row_top(self, row: Int) -> Int { banner_height + 110 + row * @row_height }

pub fn Layout.row_y(self, row: Int) -> Int { @row_top(row) + @row_height / 2 }

pub fn Layout.chart_bottom(self) -> Int { @row_top(@rows) }

pub fn Layout.point(self, round: Int, row: Int) -> Point {
  Point { x: @round_x(round), y: @row_y(row) }
}
