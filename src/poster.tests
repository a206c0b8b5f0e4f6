// These tests read the finished SVG, as a viewer would.
import ./helpers { played, season_of }
import ./season { Season }

// A leads after round 1 and B after rounds 2 and 3. B is safe after round 2.
fn sample() -> Season {
  season_of(4, 2, [
    played(1, 0, 30, 3, 10),
    played(1, 1, 20, 2, 10),
    played(2, 1, 20, 0, 10),
    played(2, 2, 10, 3, 10),
    played(3, 1, 20, 3, 10),
    played(3, 2, 20, 0, 10),
  ])
}

// What follows each `opening`, up to the next `closing`.
fn between(svg: Str, opening: Str, closing: Str) -> List<Text> {
  svg.split_text(opening).list()[1..].map(rest => "{rest.cut_text(closing).0}")
}

test "the shade covers the finals places and no others" {
  history = History(sample(), 3)
  layout = Layout(history)
  band = between(as_svg(history), `class="finals"`, "/>")[0]
  expect between(band, ` y="`, `"`) == ["{layout.row_top(0)}"]
  expect between(band, `height="`, `"`) == ["{2 * layout.row_height}"]
}

test "each club's line runs through its row in each round" {
  history = History(sample(), 3)
  layout = Layout(history)
  ribbons = between(as_svg(history), `class="ribbon"`, "</g>")
  expect ribbons.size == 8

  rows_by_club = [[0, 1, 2], [1, 0, 0], [2, 2, 1], [3, 3, 3]]
  for club, rows in rows_by_club {
    color = chart.guernsey_of(history, club).body
    own = ribbons.filter(ribbon => ribbon.contains(`"` + "{color}"))
    expect own.size == 2
    for at, ribbon in own {
      (from, to) = (layout.point(at + 1, rows[at]), layout.point(at + 2, rows[at + 1]))
      path = between(ribbon, ` d="`, `"`)[0]
      expect path.starts_with("M{from.x} {from.y}C") and path.ends_with(" {to.x} {to.y}")
    }
  }
}

test "names can't break the markup" {
  var season = sample()
  season.league = "</title><script>"
  season.clubs[0].name = "<b> & Co"
  svg = as_svg(History(season, 3))
  expect svg.contains("&lt;b&gt; &amp; Co")
    and not svg.contains("<b>")
    and not svg.contains("<script")
}
