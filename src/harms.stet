// What must never happen to someone who trusts the poster, said of the ladders that it draws. Each
// promise holds unless the league goes on to make a deduction that isn't in the file.
import ./enough_wins { enough_wins_make_a_club_safe, wins_will_do }
import ./history { History, has_ended }
import ./ladder {
  Ladder, best_place, has_each_club_once, is_ranked, positions_match_rows, worst_place,
}
import ./safety {
  bye_beats_every_game, eliminated_clubs_miss_the_finals, has_no_new_deduction, is_continuation,
  rivals_have_no_new_deduction, safe_clubs_make_the_finals,
}
import ./season { Season }
import ./tally { Tally, earned_points, is_true_tally }
import ./whole_fixture { has_whole_fixture }

// A club has the safe mark on one poster. However the season goes on, the last round's ladder
// doesn't have it below the finals line, or sharing a position with a club that is. Nor does any
// ladder on the way, unless a bye earns more than any game.
pub proof fn marked_clubs_stay_in_the_finals(
  now: History,
  round: Size,
  row: Size,
  then: History,
  later: Size,
  later_row: Size,
) {
  require 1 <= round <= now.ladders.size, round <= later <= then.ladders.size
  require row < now.ladders[round - 1].rows.size, later_row < then.ladders[later - 1].rows.size
  require is_continuation(then.season, now.season, round)
  require has_no_new_deduction(then.season, now.season, now.ladders[round - 1].rows[row].club)
  require then.season.clubs.size == now.season.clubs.size, has_whole_fixture(then.season)
  require later == then.season.round_dates.size or not bye_beats_every_game(now.season.rules)

  spec marked = now.ladders[round - 1].rows[row]
  spec ladder = then.ladders[later - 1]
  spec standing = ladder.rows[later_row]
  claim if marked.is_safe and standing.club == marked.club {
    later_row < worst_place(ladder, standing.tally) <= now.season.finals_places
  }

  if marked.is_safe and standing.club == marked.club {
    safe_clubs_make_the_finals(now.season, marked.club, round, then.season, later)
    positions_match_rows(ladder, later_row, later_row)
    place_is_limited_by_points(then.season, ladder, later_row)
  }
}

// A club is marked out on one poster. However the season goes on, the last round's ladder has it
// below the finals line, and not sharing a position with a club that's above it. So does any ladder
// on the way, unless a bye earns more than any game.
pub proof fn clubs_marked_out_stay_out(
  now: History,
  round: Size,
  row: Size,
  then: History,
  later: Size,
  later_row: Size,
) {
  require 1 <= round <= now.ladders.size, round <= later <= then.ladders.size
  require row < now.ladders[round - 1].rows.size, later_row < then.ladders[later - 1].rows.size
  require is_continuation(then.season, now.season, round)
  require rivals_have_no_new_deduction(
    then.season,
    now.season,
    now.ladders[round - 1].rows[row].club,
  )
  require then.season.clubs.size == now.season.clubs.size, has_whole_fixture(then.season)
  require later == then.season.round_dates.size or not bye_beats_every_game(now.season.rules)

  spec marked = now.ladders[round - 1].rows[row]
  spec ladder = then.ladders[later - 1]
  spec standing = ladder.rows[later_row]
  claim if marked.is_out and standing.club == marked.club {
    now.season.finals_places < best_place(ladder, standing.tally) <= later_row + 1
  }

  if marked.is_out and standing.club == marked.club {
    eliminated_clubs_miss_the_finals(now.season, marked.club, round, then.season, later)
    clubs_with_more_points_are_above(then.season, ladder, later_row)
  }
}

// A club is told how many wins will do. However the season goes on, it's safe on any later ladder
// on which it has that many more, and so it's inside the finals places on the last round's.
pub proof fn clubs_that_get_their_wins_make_the_finals(
  now: History,
  row: Size,
  wins: Int,
  then: History,
  later: Size,
  later_row: Size,
) {
  spec round = now.ladders.size

  require round <= later <= then.ladders.size
  require row < now.ladders[round - 1].rows.size, later_row < then.ladders[later - 1].rows.size
  require is_continuation(then.season, now.season, round), has_whole_fixture(then.season)
  require has_no_new_deduction(then.season, now.season, now.ladders[round - 1].rows[row].club)
  require then.season.clubs.size == now.season.clubs.size
  require then.season.finals_places == now.season.finals_places

  spec told = now.ladders[round - 1].rows[row]
  spec ladder = then.ladders[later - 1]
  spec standing = ladder.rows[later_row]
  spec has_the_wins = standing.club == told.club and standing.tally.won >= told.tally.won + wins
  claim if now.prospect(told) returns label {
    if label is some(:needs_wins(needed)) and needed == wins and has_the_wins {
      standing.is_safe
        and if later == then.season.round_dates.size {
          later_row < worst_place(ladder, standing.tally) <= now.season.finals_places
        }
    }
  }

  if wins >= 0 and wins_will_do(now.season, told.club, round, wins) and has_the_wins {
    enough_wins_make_a_club_safe(now.season, told.club, round, wins, then.season, later)
    if later == then.season.round_dates.size {
      marked_clubs_stay_in_the_finals(then, later, later_row, then, later, later_row)
    }
  }
}

// Once the season is over, a club has a shield or a diamond just if a finals place is its own.
pub proof fn final_marks_show_the_finalists(history: History, row: Size) {
  spec last = history.ladders.size
  spec ladder = history.ladders[last - 1]

  require has_whole_fixture(history.season), has_ended(history.season, last), row < ladder.rows.size

  spec standing = ladder.rows[row]
  claim if history.qualification(standing) returns label {
    (standing.is_safe or label is some(:on_percentage))
      == (worst_place(ladder, standing.tally) <= history.season.finals_places)
  }

  marked_clubs_stay_in_the_finals(history, last, row, history, last, row)
}

// A club can only be level with or below those that have at least its points.
proof fn place_is_limited_by_points(season: Season, ladder: Ladder, row: Size) {
  require is_ranked(ladder, season), has_each_club_once(ladder, season), row < ladder.rows.size

  spec club = ladder.rows[row].club
  spec own = ladder.rows[row].tally
  spec round = ladder.round
  spec ids = range_list(0, season.clubs.size)
  claim worst_place(ladder, own)
    <= 1 + ids.count(rival => {
      rival != club and earned_points(season, rival, round) >= earned_points(season, club, round)
    })

  spec clubs = ladder.rows.map(standing => standing.club).map(id => Int(id))
  prove worst_place(ladder, own) <= ladder.rows.count(rival => rival.tally.points >= own.points)
  prove ladder.rows.count(rival => rival.tally.points >= own.points)
    == with_at_least(own.points, clubs, season, round)
  order_is_ignored(own.points, clubs, ids, season, round)
  one_is_the_club(club, season.clubs.size, season, round)
}

proof fn clubs_with_more_points_are_above(season: Season, ladder: Ladder, row: Size) {
  require is_ranked(ladder, season), has_each_club_once(ladder, season), row < ladder.rows.size

  spec club = ladder.rows[row].club
  spec own = ladder.rows[row].tally
  spec round = ladder.round
  spec ids = range_list(0, season.clubs.size)
  claim best_place(ladder, own)
    > ids.count(rival => earned_points(season, rival, round) > earned_points(season, club, round))

  spec clubs = ladder.rows.map(standing => standing.club).map(id => Int(id))
  prove best_place(ladder, own) > ladder.rows.count(rival => rival.tally.points > own.points)
  prove ladder.rows.count(rival => rival.tally.points > own.points)
    == with_at_least(own.points + 1, clubs, season, round)
  order_is_ignored(own.points + 1, clubs, ids, season, round)
}

spec fn with_at_least(points: Int, clubs: [Int], season: Season, round: Int) -> Int {
  clubs.count(club => earned_points(season, club, round) >= points)
}

proof fn order_is_ignored(points: Int, a: [Int], b: [Int], season: Season, round: Int) {
  require is_permutation(a, b)
  claim with_at_least(points, a, season, round) == with_at_least(points, b, season, round)
}

proof fn one_is_the_club(club: Int, count: Int, season: Season, round: Int) {
  require count >= 0

  spec ids = range_list(0, count)
  claim with_at_least(earned_points(season, club, round), ids, season, round)
    == Int(0 <= club < count) + ids.count(rival => {
      rival != club and earned_points(season, rival, round) >= earned_points(season, club, round)
    })

  if count > 0 { one_is_the_club(club, count - 1, season, round) }
}

// One deduction is added to a season, anywhere among the others. Its club has just that many fewer
// points from its round on, and no other figure in any club's row changes, in any round.
pub proof fn a_deduction_takes_just_its_points(
  without: Season,
  with_it: Season,
  at: Size,
  club: Int,
  round: Int,
  before: Tally,
  after: Tally,
) {
  require with_it.rules == without.rules,
    with_it.games == without.games,
    with_it.byes == without.byes
  require at < with_it.deductions.size
  require without.deductions == with_it.deductions[..at] + with_it.deductions[at + 1..]
  require is_true_tally(before, without, club, round), is_true_tally(after, with_it, club, round)

  spec added = with_it.deductions[at]
  spec taken = if added.club == club and added.round <= round { Int(added.points) } else { 0 }
  claim after.points == before.points - taken and after.deducted == before.deducted + taken
  claim before == Tally {
    ..after,
    points: before.points,
    deducted: before.deducted,
    to_be_deducted: before.to_be_deducted,
  }
}
