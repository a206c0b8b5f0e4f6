import ./helpers { season_of }
import ./model { League, RoundNumber }
import ./season_file { read_season }
import ./tally { tally_after }

// What club 0 needs, given each club's points and the games to come, at four points a win.
fn needed(
  finals_places: Size,
  points: [Int],
  games: [(ClubId, ClubId)],
  rules: Rules = Rules {},
) -> Int? {
  fixture = games.map(((home, away)) => Game { round: 2, home, away })
  season = Season { ..season_of(points.size, finals_places, fixture), rules }
  tallies = List.filled_by(points.size, club => Tally {
    ..tally_after(season, club, 1),
    points: points[club],
  })

  wins_needed(season, tallies, 0, 1)
}

test "a rival that's beaten can't also win that game" {
  expect needed(1, [8, 8, 0], [(0, 1)]) == 1
  expect needed(1, [8, 8, 0], [(0, 2), (1, 2)]) is none
}

test "the wins have to do whichever games they come in" {
  // Beating club 1 would be enough, but beating only club 2 wouldn't.
  expect needed(1, [8, 8, 0], [(0, 1), (2, 0)]) == 2
}

test "one slip can't let two rivals through" { expect needed(2, [8, 8, 8], [(0, 1), (2, 0)]) == 1 }

test "a win counts as the lesser kind, and the rival's defeat as the greater" {
  expect needed(1, [8, 10], [(0, 1)]) == 1
  expect needed(1, [8, 10], [(0, 1)], each(Rules { forfeit_win: 2 }, Rules { win: 2 })) is none
  expect needed(1, [8, 10], [(0, 1)], each(Rules { loss: 2 }, Rules { forfeit_loss: 2 })) is none
}

test "a game that isn't won could still be forfeited" {
  expect needed(1, [8, 10, 0], [(0, 2), (2, 0)]) == 1
  expect needed(1, [8, 10, 0], [(0, 2), (2, 0)], Rules { forfeit_loss: -2 }) == 2
}

test "the wins needed agree with trying every choice of games" (
  league: League,
  round: RoundNumber,
) {
  for variant in [league, league.with_usual_points()] {
    season = read_season(variant.file())
    tallies = variant.clubs().map(club => tally_after(season, club, round))
    expect variant.clubs().map(club => wins_needed(season, tallies, club, round))
      == variant.clubs().map(club => variant.wins_needed(club, round))
  }
}

type Meetings = Int where 0 <= it <= 3
type Lead = Int where -24 <= it <= 8
type Places = Int where 1 <= it <= 4

// The model's seasons are too short for a club to meet several rivals several times each.
test "the wins needed agree with trying every way to share them among four rivals" (
  rivals: [(Lead, Meetings); 4],
  places: Places,
) {
  var games = List<(ClubId, ClubId)>(), points: List<Int> = [0]
  for at, (lead, meetings) in rivals {
    games.grow_by(meetings, (0, at + 1))
    points.push(lead + 12)
  }

  var most_that_fail = -1
  for choice in 0..256 {
    beaten = List.filled_by(4, at => min((choice >> (2 * at)) & 3, rivals[at].1))
    totals = List.filled_by(4, at => points[at + 1] + 4 * (rivals[at].1 - beaten[at]))
    if totals.count(total => total >= 4 * beaten.sum()) >= places {
      most_that_fail = max(most_that_fail, beaten.sum())
    }
  }

  expect needed(places, points, games)
    == if most_that_fail < games.size { most_that_fail + 1 } else { none }
}
