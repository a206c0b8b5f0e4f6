// Draws the bump chart: the shaded finals places, the rounds, and each club's line.
import colors { Color }
import markup
import ./history { History }
import ./layout { Layout, Point, date_font, margin, name_font }
import ./lettering { Font }
import ./palette { Guernsey }

pub fn guernsey_of(history: History, club: Size) -> Guernsey {
  Guernsey(history.season.clubs[club], club)
}

// A club's colors in one round, and on its line from there to the next.
pub fn guernsey_at(history: History, club: Size, round: Int) -> Guernsey {
  guernsey = guernsey_of(history, club)
  if history.shows_as_out(club, round) { guernsey.muted() } else { guernsey }
}

// This runs across the whole poster, as far as `right`.
pub fn draw_finals_band(history: History, layout: Layout, right: Int) -> Html {
  places = history.season.finals_places
  top = layout.row_top(0)
  cut = layout.row_top(places)
  caption = Font { size: 14, weight: :bold, color: palette.green }.draw(
    "FINALS: TOP {places}",
    margin + 12,
    cut - 13,
  )
  """
    <rect class="finals" x="{margin}" y="{top}" width="{right - margin}" height="{cut - top}" fill="{palette.finals_shade}"/>
    <line x1="{margin}" y1="{cut}" x2="{right}" y2="{cut}" stroke="{palette.green}" stroke-width="2" stroke-dasharray="9 6"/>
    {caption}
    """
}

pub fn draw_axes(history: History, layout: Layout) -> Html {
  top = layout.row_top(0)
  round_font = Font { size: 22, weight: :bold }
  var parts: List<Html> = [
    date_font.draw("ROUND", layout.round_x(1) - layout.round_width / 2 - 4, top - 46, :end),
  ]
  for ladder in history.ladders {
    x = layout.round_x(ladder.round)
    parts.push("""
      <line x1="{x}" y1="{top}" x2="{x}" y2="{layout.chart_bottom()}" stroke="{palette.ink}" stroke-opacity="0.1"/>

      """)
    parts.push(round_font.draw("{ladder.round}", x, top - 46, :middle))
    date = history.season.round_dates[ladder.round - 1]
    parts.push(date_font.draw(date, x, top - 20, :middle))
  }

  row_font = Font { size: 26, color: palette.faint_ink }
  for row, standing in history.ladders[0].rows {
    y = layout.row_y(row)
    parts.push(row_font.draw("{row + 1}", margin + 26, y, :middle))
    parts.push(
      name_font.draw(history.season.clubs[standing.club].name, layout.round_x(1) - 36, y, :end)
    )
  }

  Html.join(parts)
}

fn draw_stroke(from: Point, to: Point, color: Color, width: Int) -> Html {
  bend = (from.x + to.x) / 2
  """
    <path d="M{from.x} {from.y}C{bend} {from.y} {bend} {to.y} {to.x} {to.y}" stroke="{color}" stroke-width="{width}"/>
    """
}

table RibbonStyle | halo: Int | edge: Int | body: Int | stripe: Int | edge_color: Color {
  full            | 16        | 11        | 9         | 2           | palette.ink
  muted           | 10        | 6         | 4         | 1           | palette.faint_ink
}

// The dark edge keeps a pale club visible, and the halo shows which line passes over.
fn draw_ribbon(from: Point, to: Point, guernsey: Guernsey, style: RibbonStyle) -> Html {
  var strokes: List<Html> = [
    draw_stroke(from, to, palette.paper, style.halo),
    draw_stroke(from, to, style.edge_color, style.edge),
    draw_stroke(from, to, guernsey.body, style.body),
  ]
  if guernsey.stripe is some(stripe) { strokes.push(draw_stroke(from, to, stripe, style.stripe)) }
  """
    <g class="ribbon" fill="none">{strokes}</g>

    """
}

// Between two rounds, the club that climbs passes over the one that falls.
pub fn draw_lines(history: History, layout: Layout) -> Html {
  var ribbons = List<Html>()
  for at in 1..history.ladders.size {
    before = history.ladders[at - 1]
    after = history.ladders[at]
    var moves = List<(Int, Int)>()
    for row, standing in after.rows { moves.push((before.row_of(standing.club), row)) }
    for (from, to) in moves.sorted_by(move => move.0 - move.1) {
      club = before.rows[from].club
      guernsey = guernsey_at(history, club, before.round)
      style: RibbonStyle = if history.shows_as_out(club, before.round) { :muted } else { :full }
      ribbons.push(
        draw_ribbon(
          layout.point(before.round, from),
          layout.point(after.round, to),
          guernsey,
          style,
        )
      )
    }
  }

  Html.join(ribbons)
}
