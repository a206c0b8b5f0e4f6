// Compares the chart's frame and lines with the model, on generated seasons.
import ./model { League, RoundNumber, body_color, date, names, round_count, stripe_color }
import ./viewer { Poster, faded }

test "each round so far has its number and its own date" (league: League, last: RoundNumber) {
  poster = Poster(league.file(), last)
  expect poster.round_xs.size == last
  for at, x in poster.round_xs {
    above = poster.labels.filter(label => label.x == x and label.y < poster.row_ys[0])
    expect above.sorted_by(label => label.y).map(label => label.text).join(" ").trim()
      == "{at + 1} {date(at + 1) else ""}".trim()
  }
}

test "the names beside round 1 are in round 1's order" (league: League, last: RoundNumber) {
  poster = Poster(league.file(), last)
  beside = poster.row_ys.map(y => {
    poster.labels
      .filter(label => label.y == y and label.x < poster.round_xs[0])
      .sorted_by(label => label.x)
      .map(label => label.text)
      .join(" ")
  })

  rows = league.ladders(1)[0]
  expect beside == List.filled_by(rows.size, at => "{at + 1} {names[rows[at].club]}")
}

test "the shade and the dashed line end under the last finals place" (
  league: League,
  last: RoundNumber,
) {
  poster = Poster(league.file(), last)
  half_row = (poster.row_ys[1] - poster.row_ys[0]) / 2
  cut = poster.row_ys[league.finals() - 1] + half_row
  [shade] = poster.svg.with_class("finals") else panic("there's one shaded band")
  expect shade.number("y") == poster.row_ys[0] - half_row
  expect shade.number("y") + shade.number("height") == cut

  (left, right) = (shade.number("x"), shade.number("x") + shade.number("width"))
  expect poster.round_xs.all(x => left < x < right)
  dashed = poster.svg.with_tag("line").filter(line => line.get("stroke-dasharray") != "")
  expect dashed.map(line => ["x1", "y1", "x2", "y2"].map(name => line.number(name)))
    == [[left, cut, right, cut]]

  caption = poster.labels.first_where(label => label.text.starts_with("FINALS"))
    else panic("the band has a caption")
  expect caption.text == "FINALS: TOP {league.finals()}" and cut - half_row < caption.y < cut
}

// A piece of a line, from one round and row to another.
data Stretch { from: (Int, Int), to: (Int, Int), colors: List<Text>, is_thin: Bool }

fn check_lines(league: League, last: Int, run_home: Bool) {
  poster = Poster(league.file(), last, run_home)
  var drawn = List<Stretch>()
  for ribbon in poster.svg.with_class("ribbon") {
    strokes = ribbon.children
    expect strokes.all(stroke => stroke.get("d") == strokes[0].get("d"))
    expect strokes.map(stroke => -stroke.number("stroke-width")).is_sorted()
    (from, to) = poster.ends(ribbon)
    colors = strokes[2..].map(stroke => stroke.get("stroke"))  // inside the halo and the edge
    is_thin = strokes[2].number("stroke-width") < 5
    drawn.push(Stretch { from, to, colors, is_thin })
  }

  var expected = List<Stretch>()
  ladders = league.ladders(last)
  for round in 1..last {
    for from, row in ladders[round - 1] {
      to = ladders[round].find_where(later => later.club == row.club) else panic("it has a row")
      var colors: List<Text> = [body_color(row.club)]
      if stripe_color(row.club) is some(stripe) { colors.push(stripe) }
      is_thin = run_home and row.is_out
      if is_thin { colors = colors.map(color => faded(color)) }
      expected.push(Stretch { from: (round, from + 1), to: (round + 1, to + 1), colors, is_thin })
    }
  }

  expect drawn.sorted_by(stretch => stretch.from) == expected
  expect drawn.map(stretch => (stretch.from.0, stretch.from.1 - stretch.to.1)).is_sorted()
}

test "a line in each club's colours joins its rows, over any that it passes" (
  league: League,
  last: RoundNumber,
) {
  check_lines(league, last, run_home: false)
}

test "with the run home, a club's line is thin and faded from the round that it's out" (
  league: League,
) {
  check_lines(league.with_usual_points(), round_count, run_home: true)
}
