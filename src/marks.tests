// Compares the marks with the model, on generated seasons. A mark means what the poster's own key
// says that its shape means.
import ./model {
  League, RoundNumber, body_color, first_out_round, first_safe_round, names, round_count,
}
import ./viewer { Element, Poster, faded }

fn outline(shape: [Element]) -> Text { "{shape[0].tag} {shape[0].get("r")} {shape[0].get("d")}" }

// A shape that's painted differently from the key's is described with its color and its text.
fn meaning(mark: Element, key: [(List<Element>, Text)]) -> Text {
  if key.first_where(entry => entry.0 == mark.children) is some((_, caption)) { return caption }

  text = mark.with_tag("text").map(label => label.text).join(" ")
  (_, caption) =
    key.first_where(entry => outline(entry.0) == outline(mark.children)) else return text
  fill = mark.children.first_where(part => part.get("fill") != "")?.get("fill") else "none"
  "{caption}: {fill} {text}"
}

// All that's drawn for a club in a round. `title` is what a browser shows under the pointer.
data Spot { place: (Int, Int), title: Text, marks: List<Text> }

fn drawn_spots(poster: Poster) -> List<Spot> {
  key = poster.key()
  poster.spots().map(group => {
    marks = group.with_tag("g")
    Spot {
      place: poster.place(marks[0].point()),
      title: group.with_tag("title")[0].text,
      marks: marks.map(mark => meaning(mark, key)).sorted(),
    }
  })
}

fn expected_events(league: League, club: Int, round: Int) -> Set<Text> {
  var events = Set<Text>()
  if league.has_bye(club, round) { events.add("Bye") }
  if league.deducted(club, round, round) > 0 { events.add("Points deducted") }
  for game in league.fixtures() {
    if club != game.home and club != game.away { continue }
    due = game.counted.map(counted => counted.0)
    if game.round == round and game.is_postponed { events.add("Game postponed") }
    if due != round { continue }

    match game.ending_by(round) {
      some(:kicked(_, _, _, _)) if game.is_postponed => events.add("Postponed game played")
      some(:home_forfeit) if club == game.home => events.add("Forfeited")
      some(:away_forfeit) if club == game.away => events.add("Forfeited")
      some(:washout) => events.add("Game cancelled")
      else => {}
    }
  }

  events
}

const out_caption = "Out of the finals, with a faded line from here"

fn expected_spots(league: League, last: Int, run_home: Bool = false) -> List<Spot> {
  var spots = List<Spot>()
  ladders = league.ladders(last)
  for round in 1..=last {
    for at, row in ladders[round - 1] {
      var marks = expected_events(league, row.club, round).keys()
      shape = if row.is_safe { "Safe in the finals" } else { "Premiership points" }

      color = if run_home and row.is_out {
        faded(body_color(row.club))
      } else {
        body_color(row.club)
      }

      marks.push("{shape}: {color} {row.record.points}")
      if run_home and first_out_round(ladders, row.club) == round { marks.push(out_caption) }
      if first_safe_round(ladders, row.club) == round { marks.push("SAFE") }
      if league.is_over(round) and not row.is_safe and row.last <= league.finals() {
        marks.push("In the finals on percentage")
      }

      if row.first == 1 { marks.push("Ladder leader") }

      figures = "position {row.first}, {row.record.points} points, {row.record.percentage()}%"
      title = "{names[row.club]}, round {round}: {figures}"
      spots.push(Spot { place: (round, at + 1), title, marks: marks.sorted() })
    }
  }

  spots
}

test "each club has its own colour, points and marks in each round" (
  league: League,
  last: RoundNumber,
) {
  drawn = drawn_spots(Poster(league.file(), last)).sorted_by(spot => spot.place)
  expected = expected_spots(league, last)
  expect drawn.size == expected.size
  for at, spot in drawn { expect spot == expected[at] }
}

test "with the run home, a club has a cross when it's first out, and keeps its other marks" (
  league: League,
  last: RoundNumber,
) {
  for season in [league, league.with_usual_points()] {
    poster = Poster(season.file(), last, run_home: true)
    expected = expected_spots(season, last, run_home: true)
    expect drawn_spots(poster).sorted_by(spot => spot.place) == expected
    expect poster.key().count(entry => entry.1 == out_caption)
      == Int(expected.any(spot => spot.marks.has(out_caption)))
    expect poster.misprints() == []
  }
}

test "without the run home, the key has no cross" (league: League) {
  expect Poster(league.with_usual_points().file(), round_count)
    .key()
    .all(entry => entry.1 != out_caption)
}

test "the key has the minus badge just when the chart does" (league: League, last: RoundNumber) {
  expect Poster(league.file(), last).key().count(entry => entry.1 == "Points deducted")
    == Int(league.deductions().any(lost => lost.round <= last))
}

test "a final poster has no shield for a club that missed out, and no cross for one that didn't" (
  league: League,
) {
  finished = league.with_usual_points().finished()
  ladders = finished.ladders(round_count)
  for spot in drawn_spots(Poster(finished.file(), round_count, run_home: true)) {
    club = ladders[spot.place.0 - 1][spot.place.1 - 1].club
    ending =
      ladders[round_count - 1].first_where(row => row.club == club) else panic("it has a row")
    if spot.marks.any(mark => mark.starts_with("Safe in")) { expect ending.last <= league.finals() }
    if spot.marks.has(out_caption) { expect ending.first > league.finals() }
  }
}

test "once the season is over, the marks show just which clubs have a finals place of their own" (
  league: League,
) {
  finished = league.finished()
  poster = Poster(finished.file(), round_count)
  rows = finished.ladders(round_count)[round_count - 1]
  notes = finished.table(round_count).last()?.cells else panic("the table has columns")
  for spot in drawn_spots(poster) {
    (round, row) = spot.place
    shields = spot.marks.count(mark => mark.starts_with("Safe in the finals"))
    diamonds = spot.marks.count(mark => mark == "In the finals on percentage")
    expect diamonds == Int(round == round_count and notes[row - 1] == "On percentage")
    if round == round_count {
      expect shields + diamonds == Int(rows[row - 1].last <= league.finals())
    }
  }

  expect poster.key().any(entry => entry.1.contains("on percentage")) == notes.has("On percentage")
  expect poster.misprints() == []
}

test "every mark is on its club's disc, and no badge hides another" (
  league: League,
  last: RoundNumber,
) {
  for group in Poster(league.file(), last).spots() {
    marks = group.with_tag("g")
    (x, y) = marks[0].point()
    badges = marks[1..].filter(mark => mark.children[0].tag == "circle").map(mark => mark.point())

    // Only four fit on the disc, so a fifth goes just to its right.
    outside =
      marks.map(mark => mark.point()).filter(at => (at.0 - x).abs() >= 20 or (at.1 - y).abs() >= 20)
    expect outside == if badges.size == 5 { [(x + 34, y)] } else { [] }
    expect Set.of(badges).size == badges.size and not badges.has((x, y))
  }
}

test "a loop goes around each set of fully tied clubs, and no others" (
  league: League,
  last: RoundNumber,
) {
  poster = Poster(league.file(), last)
  var drawn = List<((Int, Int), (Int, Int))>()
  for tie in poster.svg.with_class("tied") {
    (x, y) = tie.point()
    ring = tie.with_tag("rect")[0]
    (top, bottom) = (y + ring.number("y"), y + ring.number("y") + ring.number("height"))
    inside = poster.row_ys.filter(row_y => top < row_y < bottom)
    drawn.push((poster.place((x, inside[0])), poster.place((x, inside[inside.size - 1]))))

    signs = tie.with_tag("text").filter(sign => sign.text == "=").map(sign => y + sign.point().1)
    expect signs == List.filled_by(inside.size - 1, at => (inside[at] + inside[at + 1]) / 2)
  }

  var expected = List<((Int, Int), (Int, Int))>()
  for at, rows in league.ladders(last) {
    for row in rows {
      if row.first < row.last {
        expected.push_unique(((at + 1, row.first), (at + 1, row.last)))
      }
    }
  }

  expect drawn.sorted() == expected
}
