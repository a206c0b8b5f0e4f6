// These tests read the finished poster through viewer.tests. Only those of its markup and its bytes
// look at the SVG itself.
import ./helpers { played, season_of }
import ./model { League, RoundNumber, round_count }
import ./palette { Guernsey }
import ./season { Bye, Deduction, Game, Season }
import ./season_file { read_season }
import ./season_text { ClubCount, Letters, Rounds, byes, long_names, numbered, season_text }
import ./viewer { Poster }

// A leads after round 1 and B after rounds 2 and 3. B is safe after round 2.
fn sample() -> Season {
  season_of(4, 2, [
    played(1, 0, 30, 3, 10),
    played(1, 1, 20, 2, 10),
    played(2, 1, 20, 0, 10),
    played(2, 2, 10, 3, 10),
    played(3, 1, 20, 3, 10),
    played(3, 2, 20, 0, 10),
  ])
}

test "the shade covers the finals places and no others" {
  poster = Poster.of(sample(), 3)
  row_height = poster.row_ys[1] - poster.row_ys[0]
  bands = poster.svg.with_class("finals")
  expect bands.map(band => (band.number("y"), band.number("height")))
    == [(poster.row_ys[0] - row_height / 2, 2 * row_height)]
}

// The colour of a club in `sample`, which gives them none of their own.
fn default_color(club: Size) -> Text { "{Guernsey(sample().clubs[club], club).body}" }

test "each club's line runs through its row in each round" {
  poster = Poster.of(sample(), 3)
  ribbons = poster.svg.with_class("ribbon")
  expect ribbons.size == 8

  for club, rows in [[1, 2, 3], [2, 1, 1], [3, 3, 2], [4, 4, 4]] {
    color = default_color(club)
    own = ribbons.filter(ribbon => ribbon.children.any(stroke => stroke.get("stroke") == color))
    expect own.map(ribbon => poster.ends(ribbon))
      == [((1, rows[0]), (2, rows[1])), ((2, rows[1]), (3, rows[2]))]
  }
}

test "names can't break the markup" {
  var season = sample()
  season.league = "</title><script>"
  season.clubs[0].name = "<b> & Co"
  svg = as_svg(History(season, 3))
  expect svg.contains("&lt;b&gt; &amp; Co")
    and not svg.contains("<b>")
    and not svg.contains("<script")
}

test "leaders are crowned, and a safe club has a shield from the round that it became safe" {
  poster = Poster.of(sample(), 3)
  expect poster.marked("leader") == "1A 2B 3B"
  expect poster.marked("became-safe") == "2B 3C"
  expect poster.marked("safe") == "2B 3B 3C"
  expect poster.marked("disc") == "1A 1B 1C 1D 2A 2C 2D 3A 3D"
  expect poster.marked("tied") == ""
}

// B has 12 points after round 3, C 6, A 4 and D 2, until B loses some.
fn sample_with_deduction(points: Int) -> Season {
  Season { ..sample(), deductions: [Deduction { round: 3, club: 1, points }] }
}

test "a club has its shields from the round that it could afford its deduction" {
  poster = Poster.of(sample_with_deduction(1), 3)
  expect poster.marked("became-safe") == "2B 3C"
  expect poster.marked("safe") == "2B 3B 3C"
  expect Poster.of(sample_with_deduction(each(2, 7)), 3).marked(each("safe", "became-safe"))
    == "3B 3C"
}

test "a deduction that would cost a club its safety keeps its shields off every round's poster" {
  poster = Poster.of(sample_with_deduction(each(8, 12)), each(2, 3))
  expect not poster.marked(each("safe", "became-safe")).contains("B")
}

test "a club has no cross while a rival's deduction to come could let it in" {
  var season = sample()
  season.finals_places = 1
  expect Poster.of(season, 3, run_home: true).marked("became-out") == "2C 2D 3A"

  season.deductions = [Deduction { round: 3, club: 1, points: 8 }]
  expect Poster.of(season, 3, run_home: true).marked("became-out") == "3A 3B 3D"
  expect Poster.of(season, 2, run_home: true).marked("became-out") == ""
}

test "fully tied clubs each have their own disc, and share the lead" {
  poster = Poster.of(season_of(4, 2, [played(1, 0, 9, 1, 9), played(1, 2, 5, 3, 5)]), 1)
  expect poster.marked("tied") == "1A"
  expect poster.svg.with_class("tied")[0].children.count(sign => sign.text == "=") == 3
  expect poster.marked("disc") == "1A 1B 1C 1D"
  expect poster.marked("leader") == "1A 1B 1C 1D"
}

// A, C and E win, and the first two are fully tied.
fn three_winners(finals_places: Size) -> Season {
  games = [played(1, 0, 9, 1, 1), played(1, 2, 9, 3, 1), played(1, 4, 5, 5, 1)]
  Season { ..season_of(6, finals_places, games), round_dates: [""] }
}

test "a finalist on percentage has a diamond, and a club that's tied for a place has none" {
  expect Poster.of(three_winners(1), 1).marked("on-percentage") == ""
  expect Poster.of(three_winners(2), 1).marked("on-percentage") == "1A 1C"
  expect Poster.of(three_winners(2), 1).marked("safe") == ""
  expect Poster.of(three_winners(3), 1).marked("on-percentage") == ""
  expect Poster.of(three_winners(3), 1).marked("safe") == "1A 1C 1E"
}

test "there's no diamond, even in the key, while a game is still to be played" {
  var season = three_winners(2)
  season.games[2] = Game { round: 1, home: 4, away: 5, timing: :postponed }
  poster = Poster.of(season, 1)
  expect poster.marked("on-percentage") == ""
  expect not poster.lettering().any(words => words.text.contains("on percentage"))
}

fn disrupted() -> Season {
  var season = season_of(5, 2, [
    Game { ..played(1, 0, 9, 1, 5), timing: :postponed_to(3) },
    Game { round: 1, home: 2, away: 3, outcome: :forfeited(:away) },
    Game { round: 2, home: 0, away: 2, timing: :postponed },
    Game { round: 2, home: 1, away: 4, outcome: :cancelled },
    Game { round: 3, home: 2, away: 4, outcome: :forfeited(:home) },
    played(3, 1, 9, 3, 5),
  ])
  season.byes = [Bye { round: 1, club: 4 }, Bye { round: 2, club: 3 }, Bye { round: 3, club: 0 }]
  season
}

test "postponed games, byes, forfeits and cancellations are marked where they happened" {
  poster = Poster.of(disrupted(), 3)
  expect poster.marked("postponed") == "1A 1B 2A 2C"
  expect poster.marked("made_up") == "3A 3B"
  expect poster.marked("bye") == "1E 2D 3A"
  expect poster.marked("forfeit") == "1D 3C"
  expect poster.marked("cancelled") == "2B 2E"
}

test "a postponed last-round game keeps its mark, beside the one for its result" {
  poster = Poster.of(
    season_of(6, 2, [
      Game { ..played(3, 0, 9, 1, 5), timing: :postponed },
      Game { round: 3, home: 2, away: 3, timing: :postponed, outcome: :forfeited(:away) },
      Game { round: 3, home: 4, away: 5, timing: :postponed, outcome: :cancelled },
    ]),
    3,
  )
  expect poster.marked("postponed") == "3A 3B 3C 3D 3E 3F"
  expect poster.marked("made_up") == "3A 3B"
  expect poster.marked("forfeit") == "3D"
  expect poster.marked("cancelled") == "3E 3F"
}

test "a club can have a mark at every corner" {
  var season = season_of(2, 1, [
    Game { ..played(1, 0, 9, 1, 5), timing: :postponed_to(4) },
    Game { round: 2, home: 0, away: 1, timing: :postponed_to(4), outcome: :forfeited(:home) },
    Game { round: 3, home: 0, away: 1, timing: :postponed_to(4), outcome: :cancelled },
    Game { round: 4, home: 0, away: 1, timing: :postponed },
  ])
  season.games[3].outcome = season.games[each(0..=3)].outcome
  season.round_dates.push("")
  expect Poster.of(season, 4)
    .marked(each("made_up", "forfeit", "cancelled", "postponed"))
    .contains("4A")
}

test "a deduction has a badge in its round, which the key explains from then on" {
  var season = sample()
  season.deductions = List.filled(each(1, 2), Deduction { round: 2, club: 3, points: 1 })
  expect Poster.of(season, 3).marked("deducted") == "2D"
  expect Poster.of(season, each(2, 3)).lettering().count(words => words.text == "Points deducted")
    == 1
  expect Poster.of(season, 1).marked("deducted") == ""
  expect not Poster.of(season, 1).lettering().any(words => words.text is "Points deducted" | "Ded")
}

test "a deduction's badge covers nothing, even when every corner is taken" {
  last = each(4, 19, 20)
  endings = ["A 1.0 v B 0.0", "A v B, A forfeited", "A v B, cancelled"]
  rounds = List.filled_by(20, at => {
    game = if at < 3 { "{endings[at]}, postponed to round {last}" } else { "A v B, postponed" }
    "{game}\ndeduct: A, 1"
  })

  poster = Poster(season_text(["A", "B"], numbered(rounds)), 20)
  spots = poster.spots()
  expect spots.count(
    spot => spot.with_tag("g").count(mark => mark.children[0].get("r") == "10") == 5
  ) == 1
  expect poster.misprints() == []

  circles =
    spots.flat_map(spot => spot.with_tag("g")).filter(mark => mark.children[0].tag == "circle")
  minus_signs = circles.filter(mark => mark.get("class") == "deducted")
  expect minus_signs.size == 20
  for badge in minus_signs {
    (x, y) = badge.point()
    expect badge.with_tag("text")[0].text == "−"
    expect circles.count(
      mark => (mark.point().0 - x).pow(2) + (mark.point().1 - y).pow(2) <= 20 * 20
    ) == 1
  }
}

test "the table has the latest figures, in the order that the lines end" {
  cells = Poster.of(sample(), 3).svg.with_class("table")[0].with_tag("text").map(cell => cell.text)
  expect cells.join(" ")
    == [
      "1 2 3 4",
      "Club B C A D",
      "P 3 3 3 3",
      "W 3 1 1 0",
      "L 0 1 2 2",
      "D 0 1 0 1",
      "For 60 40 50 30",
      "Agst 30 40 50 60",
      "% 200.00 100.00 100.00 50.00",
      "Pts 12 6 4 2",
      "Finals Safe from R2 Safe from R3",
    ].join(" ")
}

test "a club with no colours of its own has discs that match its line" {
  spots = Poster.of(sample(), 3).spots()
  for id, club in sample().clubs {
    color = default_color(id)
    own = spots.filter(
      spot => spot.with_tag("g")[0].children.any(part => part.get("fill") == color)
    )
    expect own.map(spot => spot.club_name()) == List.filled(3, club.name)
  }
}

test "the banner names the season, and calls only a finished ladder final" (
  league: League,
  last: RoundNumber,
) {
  for season in [league, league.finished()] {
    poster = Poster(season.file(), last)
    expect poster.svg.with_tag("title")[0].text == "Wimmera 1999. {season.subtitle(last)}"
    expect poster.svg.with_tag("g")[0].children[0].text == "Wimmera 1999"
    expect poster.labels[0].text == season.subtitle(last)
  }
}

test "all of the words start on the page, and the key is below the chart" (
  league: League,
  last: RoundNumber,
) {
  poster = Poster(league.file(), last)
  (width, height) = (poster.svg.number("width"), poster.svg.number("height"))
  expect poster.svg.numbers("viewBox") == [0, 0, width, height]

  texts = poster.svg.with_tag("text") + poster.svg.with_class("table")[0].with_tag("text")
  points = texts.map(text => text.point())
  expect points.all(((x, y)) => 0 < x < width and 0 < y < height)
  expect Set.of(points).size == points.size

  half_row = (poster.row_ys[1] - poster.row_ys[0]) / 2
  bottom = poster.row_ys[league.club_count - 1] + half_row
  expect poster.svg.with_class("key").all(entry => entry.point().1 > bottom)
}

test "an earlier round's poster is the one that was drawn at the time" (
  league: League,
  other: League,
  past: RoundNumber,
) {
  changed = league.with_future_of(other, past)
  for run_home in [false, true] {
    at_the_time = as_svg(History(read_season(league.file(played: past)), past, run_home))
    expect as_svg(History(read_season(league.file()), past, run_home)) == at_the_time
    expect as_svg(History(read_season(changed.file()), past, run_home)) == at_the_time
  }
}

// What's later in an SVG is painted over what's earlier.
test "the shade, the ties and the lines are painted in turn, under the discs" {
  season = season_of(4, 2, [played(1, 0, 9, 1, 9), played(1, 2, 5, 3, 5), played(2, 0, 9, 2, 5)])
  layers: List<Text> = ["finals", "ROUND", "tied", "ribbon", "spot", "table"]
  var painted: List<Text> = Poster.of(season, 2).svg.children
    .map(part => if part.is_spot() { "spot" } else { "{part.get("class")}{part.text}" })
    .filter(name => layers.has(name))
  painted.dedup()
  expect painted == layers
}

// Every club has a bye in every round, so they're all fully tied throughout.
fn all_idle(
  clubs: [Text],
  rounds: Size,
  date: Str = "",
  finals: Int = 1,
  league: Str = "L",
) -> Poster {
  fixture = numbered(List.filled(rounds, byes(clubs)), date)
  Poster(season_text(clubs, fixture, finals, league: league), rounds)
}

test "a crowded poster grows, so that tied clubs and their marks stay apart" {
  date = each("", "Saturday 11 April and Sunday 12 April")
  poster = all_idle(List.filled_by(24, id => "Club {id}"), 30, date)
  discs = poster.spots().flat_map(spot => spot.with_class("disc"))
  expect Set.of(discs.map(disc => poster.place(disc.point()))).size == 24 * 30

  // A crown reaches 37 up, a safe tag 43 down, and a badge 29 to either side.
  expect poster.row_ys[1] - poster.row_ys[0] > 37 + 43
  round_width = poster.round_xs[1] - poster.round_xs[0]
  expect round_width > 2 * 29

  dates = poster.lettering().filter(words => words.text == date)
  expect dates.size == if date.is_empty() { 0 } else { 30 }
  expect dates.all(words => words.right - words.left < round_width)
}

test "a long date stays clear of the table, and leaves the rounds' title on the page" {
  date = "Good Friday 3 April, Saturday 4 April and Easter Monday 6 April"
  expect all_idle(["Yea", "Moe"], 2, date).misprints() == []
}

test "a safe tag doesn't cover the sign between tied clubs" {
  expect all_idle(List.filled_by(12, id => "Club {id}"), 1, finals: 12).misprints() == []
}

test "a long title shrinks to fit the page" {
  league = "The Greater Northern Mallee and Wimmera Districts Football and Netball League"
  poster = all_idle(["A", "B"], 1, league: league)
  title = poster.svg.with_tag("g")[0].children[0]
  end = title.number("x") + Font { size: title.number("font-size") }.width(league)
  expect title.text == league and poster.svg.number("width") / 2 < end < poster.svg.number("width")
}

test "points are dark on a pale disc, and white on a dark one" {
  poster = all_idle(["A, white", "B, black"], 1)
  discs = poster.spots().flat_map(spot => spot.with_class("disc"))
  expect discs.map(disc => disc.children.map(part => part.get("fill")).join(" "))
    == ["#ffffff #1d262b", "#000000 #ffffff"]
}

test "no words run into each other or off the page, whatever the marks and dates" (
  league: League,
  last: RoundNumber,
  date_sizes: [Letters; round_count],
) {
  var file = league.file()
  for at, size in date_sizes { file = file.replace("{at + 11} May", "a".repeat(size)) }
  expect Poster(file, last).misprints() == []
}

test "no words run into each other or off the page, whatever the size of the league" (
  club_count: ClubCount,
  rounds: Rounds,
  name_size: Letters,
  date_size: Letters,
  are_all_safe: Bool,
) {
  clubs = long_names(club_count, name_size)
  finals = if are_all_safe { club_count } else { 1 }
  expect all_idle(clubs, rounds, "a".repeat(date_size), finals, "N".repeat(name_size)).misprints()
    == []
}
