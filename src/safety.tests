import ./helpers { played, season_of }
import ./ladder { ladders_through }
import ./season { Bye }

fn safe_clubs(season: Season, round: Size) -> Text {
  rows = ladders_through(season, round)[round - 1].rows
  rows.filter(row => row.is_safe).map(row => season.clubs[row.club].name).join(" ")
}

// After two rounds A has 8 points, and the others have 2, 4 and 2 with a game each to come.
fn two_rounds(finals_places: Size) -> Season {
  season_of(4, finals_places, [
    played(1, 0, 9, 1, 1),
    played(1, 2, 5, 3, 5),
    played(2, 0, 9, 3, 1),
    played(2, 1, 5, 2, 5),
    Game { round: 3, home: 0, away: 2 },
    Game { round: 3, home: 1, away: 3 },
  ])
}

test "a rival that can only draw level is still a threat" {
  expect safe_clubs(two_rounds(1), 2) == ""
  expect safe_clubs(two_rounds(2), 2) == "A"
}

test "a postponed game is still within a rival's reach" {
  var season = two_rounds(2)
  season.games[1] = Game { round: 1, home: 2, away: 3, timing: :postponed }
  expect safe_clubs(season, 2) == ""
}

test "a rival's bye to come counts against a club, and its own counts for it" {
  var season = two_rounds(2)
  season.rules.bye = 2
  season.byes = [Bye { round: 3, club: 1 }]
  expect safe_clubs(season, 2) == ""

  season.byes.push(Bye { round: 3, club: 0 })
  expect safe_clubs(season, 2) == "A"
}

test "a club can be safe from below the finals line, if its bye earns more than any game" {
  var season = season_of(3, 1, [played(1, 0, 1, 1, 9), Game { round: 2, home: 1, away: 2 }])
  season.rules.bye = 9
  season.byes = [Bye { round: 2, club: 0 }]
  expect ladders_through(season, 1)[0].rows.map(row => (row.club, row.is_safe))
    == [(1, false), (2, false), (0, true)]
}

test "a club that could lose points by forfeiting isn't safe yet" {
  var season = two_rounds(2)
  season.rules.forfeit_loss = -2
  expect safe_clubs(season, 2) == ""
}

test "a forfeit that's worth more than a win is within reach" {
  var season = two_rounds(2)
  season.rules.forfeit_win = 6
  expect safe_clubs(season, 2) == ""
}

test "later results don't make a club safe any sooner" {
  var season = two_rounds(1)
  season.games[4] = played(3, 0, 9, 2, 1)
  season.games[5] = played(3, 1, 9, 3, 1)
  expect safe_clubs(season, 2) == ""
  expect safe_clubs(season, 3) == "A"
}

fn out_clubs(season: Season, round: Size) -> Text {
  rows = ladders_through(season, round)[round - 1].rows
  rows.filter(row => row.is_out).map(row => season.clubs[row.club].name).sorted().join(" ")
}

test "a club is out once the finals are filled beyond its reach, but not if it could draw level" {
  expect out_clubs(two_rounds(1), 2) == "B D"
  expect out_clubs(two_rounds(2), 2) == ""
}

test "a postponed game, a bye to come or a rival's penalty can keep a club from being out" {
  var postponed = two_rounds(1), with_bye = two_rounds(1), with_penalty = two_rounds(1)
  postponed.games[1] = Game { round: 1, home: 2, away: 3, timing: :postponed }
  expect out_clubs(postponed, 2) == "B"

  with_bye.rules.bye = 2
  with_bye.byes = [Bye { round: 3, club: 1 }]
  expect out_clubs(with_bye, 2) == "D"

  with_penalty.rules.forfeit_loss = -2
  expect out_clubs(with_penalty, 2) == ""
}
