// The shapes that mark a club's place in a round. Each is drawn around the origin, so that the
// chart and its key can share them.
import colors { Color }
import markup
import ./layout { Point }
import ./lettering { Font }
import ./palette { Guernsey }

// Something other than an ordinary game that happened to a club in a round.
pub table Event | letter: Str | color: Color {
  postponed     | "P"         | palette.orange
  made_up       | "+"         | palette.orange
  bye           | "B"         | palette.faint_ink
  forfeit       | "F"         | palette.ink
  cancelled     | "C"         | palette.blue
  deducted      | "−"         | palette.red
}

pub fn place(shape: Html, kind: Str, at: Point) -> Html {
  """
    <g class="{kind}" transform="translate({at.x} {at.y})">{shape}</g>

    """
}

fn points_label(points: Str, guernsey: Guernsey) -> Html {
  Font { size: 16, weight: :bold, color: guernsey.lettering() }.fitted(points, 27)
    .draw(points, 0, 0, :middle)
}

pub fn disc(points: Str, guernsey: Guernsey) -> Html {
  """
    <circle r="16" fill="{guernsey.body}" stroke="{palette.ink}" stroke-width="1.5"/>{points_label(points, guernsey)}
    """
}

pub fn shield(points: Str, guernsey: Guernsey) -> Html {
  outline = "M-16 -16H16V3Q16 15 0 22Q-16 15 -16 3Z"
  """
    <path d="{outline}" stroke="{palette.green}" stroke-width="10" stroke-linejoin="round"/><path d="{outline}" fill="{guernsey.body}" stroke="{palette.white}" stroke-width="3" stroke-linejoin="round"/>{points_label(points, guernsey)}
    """
}

// This hangs below a shield.
pub fn safe_tag() -> Html {
  label = Font { size: 13, weight: :bold, color: palette.white }.draw("SAFE", 0, 33, :middle)
  """
    <rect x="-25" y="23" width="50" height="20" rx="10" fill="{palette.green}" stroke="{palette.white}" stroke-width="1.5"/>{label}
    """
}

// This hangs below a disc. It's pale and pointed, where the safe tag is dark and round.
pub fn percentage_diamond() -> Html {
  label = Font { size: 15, weight: :bold }.draw("%", 0, 26, :middle)
  """
    <path d="M0 11L19 26L0 41L-19 26Z" fill="{palette.white}" stroke="{palette.ink}" stroke-width="2.5" stroke-linejoin="round"/>{label}
    """
}

// This hangs below a disc. It needs no color or letter to be told from the other marks.
pub fn out_cross() -> Html {
  strokes = "M-8 22L8 38M8 22L-8 38"
  """
    <path d="{strokes}" stroke="{palette.white}" stroke-width="9" stroke-linecap="round"/><path d="{strokes}" stroke="{palette.red}" stroke-width="5" stroke-linecap="round"/>
    """
}

// This sits on top of a disc or a shield.
pub fn crown() -> Html {
  """
    <path d="M-10 -19L-13 -34L-6 -27L0 -37L6 -27L13 -34L10 -19Z" fill="{palette.gold}" stroke="{palette.ink}" stroke-width="1.2" stroke-linejoin="round"/>
    """
}

pub fn badge(event: Event) -> Html {
  label = Font { size: 13, weight: :bold, color: palette.white }.draw(event.letter, 0, 0, :middle)
  """
    <circle r="10" fill="{event.color}" stroke="{palette.white}" stroke-width="1.5"/>{label}
    """
}

// Goes around a number of clubs, from the origin down.
pub fn tie_loop(clubs: Size, row_height: Int) -> Html {
  drop = (clubs - 1) * row_height
  signs = List.filled_by(clubs - 1, gap => {
    Font { size: 22, weight: :bold }.draw("=", 0, gap * row_height + row_height / 2, :middle)
  })

  """
    <rect x="-23" y="-23" width="46" height="{drop + 46}" rx="23" fill="{palette.white}" stroke="{palette.ink}" stroke-width="1.5" stroke-dasharray="4 3"/>{signs}
    """
}
