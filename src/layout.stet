// Where the rounds and the rows fall on the poster, which grows to fit the season.
import ./history { History }
import ./lettering { Font }
import ./palette

pub const margin = 60
pub const banner_height = 190
pub const name_font = Font { size: 22, weight: :bold }
pub const date_font = Font { size: 13, color: palette.faint_ink }

pub data Point { x: Int, y: Int }

pub data Layout { names_width: Int, round_width: Int, row_height: Int, rounds: Int, rows: Int }

pub fn Layout.new(history: History) -> Layout {
  season = history.season
  rounds = history.ladders.size
  narrowest = max(70, date_font.widest(season.round_dates[..rounds]) + 10)
  Layout {
    names_width: name_font.widest(season.clubs.map(club => club.name)),
    round_width: max(narrowest, min(1260 / rounds, 220)),
    row_height: (900 / season.clubs.size).clamp(84, 110),
    rounds,
    rows: season.clubs.size,
  }
}

// To the left of round 1 are the row numbers and then the clubs' names.
pub fn Layout.round_x(self, round: Int) -> Int {
  margin + 56 + @names_width + 44 + (round - 1) * @round_width
}

pub fn Layout.chart_right(self) -> Int { @round_x(@rounds) + 48 }

pub fn Layout.row_top(self, row: Int) -> Int { banner_height + 110 + row * @row_height }

pub fn Layout.row_y(self, row: Int) -> Int { @row_top(row) + @row_height / 2 }

pub fn Layout.chart_bottom(self) -> Int { @row_top(@rows) }

pub fn Layout.point(self, round: Int, row: Int) -> Point {
  Point { x: @round_x(round), y: @row_y(row) }
}
