import ./helpers { played, season_of }

// Each club's name and position, from the top row down.
fn summary(season: Season, round: Size) -> Text {
  ladder = ladders_through(season, round)[round - 1]
  ladder.rows.map(row => "{season.clubs[row.club].name}{ladder.position(row)}").join(" ")
}

test "points come first, and then the ratio and not the margin" {
  season = season_of(4, 2, [played(1, 0, 150, 1, 100), played(1, 2, 10, 3, 20)])
  expect summary(season, 1) == "D1 A2 B3 C4"
}

test "ratios that print alike still decide the order" {
  season = season_of(4, 2, [played(1, 0, 1002, 1, 1001), played(1, 2, 1001, 3, 1000)])
  rows = ladders_through(season, 1)[0].rows
  expect rows[0].ratio().percentage() == rows[1].ratio().percentage()
  expect summary(season, 1) == "C1 A2 B3 D4"
}

test "fully tied clubs share a position, and keep the order that they had" {
  season = season_of(4, 2, [
    played(1, 0, 20, 1, 10),
    played(1, 2, 30, 3, 10),
    played(2, 0, 40, 3, 20),
    played(2, 2, 30, 1, 20),
  ])
  expect summary(season, 1) == "C1 A2 B3 D4"
  expect summary(season, 2) == "C1 A1 B3 D4"

  ladder = ladders_through(season, 2)[1]
  expect ladder.rows.map(row => ladder.last_position(row)) == [2, 2, 3, 4]
}

test "a club that hasn't played stands between the winners and the losers" {
  expect summary(season_of(3, 1, [played(1, 0, 10, 1, 11)]), 1) == "B1 C2 A3"
}
