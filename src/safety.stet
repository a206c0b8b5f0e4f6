// Decides when a place in the finals is certain, or is lost, from points alone. README.md
// speaks of the points that a club is "sure of", and those that it can "reach". The rules for
// those two, and for `is_safe` and `is_out`, are further down, under the same names with `_after`.
import ./season { ClubId, Game, Rules, Season }
import ./tally {
  Tally, byes_left_after, byes_only_pass, deducted_ahead, deducted_in_all, deducted_points,
  deductions_are_past_or_ahead, earned_points, game_points, games_left_after, is_decided,
  is_true_tally,
}
import ./whole_fixture { each_round_left_has_a_listing, has_whole_fixture }

// A league's rules needn't make a win the most valuable result.
pub fn best_result(rules: Rules) -> Int {
  // The claims below call this too, so it needs its own.
  spec results = [
    rules.win,
    rules.draw,
    rules.loss,
    rules.cancelled,
    rules.forfeit_win,
    rules.forfeit_loss,
  ]
  claim results.has(result) and every points in results { points <= result }

  max(
    max(max(rules.win, rules.draw), max(rules.loss, rules.cancelled)),
    max(rules.forfeit_win, rules.forfeit_loss),
  )
}

// A club's points with the best result in every game left, and its byes to come.
pub fn reachable_points(tally: Tally, rules: Rules) -> Int {
  tally.points + tally.games_left * best_result(rules) + tally.byes_left * rules.bye
}

// A club's points and those for its byes to come, less any penalties for forfeiting all of its
// remaining games, and its deductions in later rounds.
pub fn sure_points(tally: Tally, rules: Rules) -> Int {
  tally.points
    + tally.games_left * min(rules.forfeit_loss, 0)
    + tally.byes_left * rules.bye
    - tally.to_be_deducted
}

// `tallies` has every club's, by its id. A rival that can draw level counts as a threat, since it
// could pass on percentage.
pub fn is_safe(season: Season, tallies: [Tally], club: ClubId) -> Bool {
  claim every round: Int {
    if are_true_tallies(tallies, season, round) { result == is_safe_after(season, club, round) }
  }

  sure = sure_points(tallies[club], season.rules)
  var threats = 0
  for rival, tally in tallies {
    invariant every round: Int {
      if are_true_tallies(tallies, season, round) {
        threats == threats_among(rival, season, club, round)
      }
    }

    if rival != club and reachable_points(tally, season.rules) >= sure { threats += 1 }
  }

  threats < season.finals_places
}

// A club that can draw level isn't out, since it could pass on percentage.
pub fn is_out(season: Season, tallies: [Tally], club: ClubId) -> Bool {
  claim every round: Int {
    if are_true_tallies(tallies, season, round) { result == is_out_after(season, club, round) }
  }

  reach = reachable_points(tallies[club], season.rules)
  tallies.count(rival => sure_points(rival, season.rules) > reach) >= season.finals_places
}

pub spec fn are_true_tallies(tallies: [Tally], season: Season, round: Int) -> Bool {
  tallies.size == season.clubs.size
    and every club, tally in tallies { is_true_tally(tally, season, club, round) }
}

// The rule: too few rivals could still reach the club's points to push it out.
pub spec fn is_safe_after(season: Season, club: Int, round: Int) -> Bool {
  threats_among(season.clubs.size, season, club, round) < season.finals_places
}

spec fn threats_among(club_count: Int, season: Season, club: Int, round: Int) -> Int {
  range_list(0, club_count).count(rival => {
    rival != club
      and reachable_points_after(season, rival, round) >= sure_points_after(season, club, round)
  })
}

// The rule: enough rivals to fill the finals are each sure of more than the club can reach.
pub spec fn is_out_after(season: Season, club: Int, round: Int) -> Bool {
  range_list(0, season.clubs.size).count(
    rival => sure_points_after(season, rival, round) > reachable_points_after(season, club, round)
  ) >= season.finals_places
}

pub spec fn reachable_points_after(season: Season, club: Int, round: Int) -> Int {
  earned_points(season, club, round)
    + games_left_after(season.games, club, round) * best_result(season.rules)
    + byes_left_after(season.byes, club, round) * season.rules.bye
}

pub spec fn sure_points_after(season: Season, club: Int, round: Int) -> Int {
  earned_points(season, club, round)
    + games_left_after(season.games, club, round) * min(season.rules.forfeit_loss, 0)
    + byes_left_after(season.byes, club, round) * season.rules.bye
    - deducted_ahead(season, club, round)
}

// `future` is any way that the season could go on. Each game that was still to come after `round`
// may have any outcome or none, at any time, and later rounds may have any deductions.
pub spec fn is_continuation(future: Season, season: Season, round: Int) -> Bool {
  future.rules == season.rules
    and future.byes == season.byes
    and games_continue(future.games, season.games, round)
    and every club: Int {
      deducted_points(future, club, round) == deducted_points(season, club, round)
    }
}

// The club loses no more points in `future` than `season` already has it lose, in whichever round.
// No promise could survive whatever the league may yet add to the file.
pub spec fn has_no_new_deduction(future: Season, season: Season, club: Int) -> Bool {
  deducted_in_all(future, club) <= deducted_in_all(season, club)
}

pub spec fn rivals_have_no_new_deduction(future: Season, season: Season, club: Int) -> Bool {
  every rival in 0..season.clubs.size {
    rival == club or has_no_new_deduction(future, season, rival)
  }
}

pub spec fn games_continue(future: [Game], games: [Game], round: Int) -> Bool {
  future.size == games.size and every at, game in games {
    future[at].home == game.home
      and future[at].away == game.away
      and (not is_decided(game, round) or future[at] == game)
  }
}

// With such rules, a club that's counting on its byes can be behind a rival that can't catch it.
pub spec fn bye_beats_every_game(rules: Rules) -> Bool {
  rules.bye > rules.win
    and rules.bye > rules.draw
    and rules.bye > rules.loss
    and rules.bye > rules.cancelled
    and rules.bye > rules.forfeit_win
    and rules.bye > rules.forfeit_loss
}

// The harm that must never happen: a club is called safe, and then enough clubs to fill the finals
// get level with it or pass it.
pub proof fn safe_clubs_make_the_finals(
  season: Season,
  club: Int,
  round: Int,
  future: Season,
  later: Int,
) {
  require is_safe_after(season, club, round), 0 <= club < season.clubs.size
  require has_no_new_deduction(future, season, club)
  require is_continuation(future, season, round), later >= round >= 0
  require has_whole_fixture(future), future.clubs.size == season.clubs.size
  require later == future.round_dates.size or not bye_beats_every_game(future.rules)
  claim range_list(0, season.clubs.size).count(rival => {
    rival != club and earned_points(future, rival, later) >= earned_points(future, club, later)
  }) < season.finals_places

  bounds_only_narrow(season, club, round, future, later)
  prove every rival in 0..season.clubs.size {
    if earned_points(future, rival, later) >= earned_points(future, club, later) {
      reachable_points_after(season, rival, round) >= sure_points_after(season, club, round)
    }
  } by {
    bounds_only_narrow(season, rival, round, future, later)
    clubs_ahead_are_threats(future, club, rival, later)
  }
}

// The other harm: a club is told that it's out, and then too few clubs stay ahead of it to fill the
// finals.
pub proof fn eliminated_clubs_miss_the_finals(
  season: Season,
  club: Int,
  round: Int,
  future: Season,
  later: Int,
) {
  require is_out_after(season, club, round), 0 <= club < season.clubs.size
  require rivals_have_no_new_deduction(future, season, club)
  require is_continuation(future, season, round), later >= round >= 0
  require has_whole_fixture(future), future.clubs.size == season.clubs.size
  require later == future.round_dates.size or not bye_beats_every_game(future.rules)
  claim range_list(0, season.clubs.size).count(rival => {
    earned_points(future, rival, later) > earned_points(future, club, later)
  }) >= season.finals_places

  bounds_only_narrow(season, club, round, future, later)
  prove every rival in 0..season.clubs.size {
    if sure_points_after(season, rival, round) > reachable_points_after(season, club, round) {
      earned_points(future, rival, later) > earned_points(future, club, later)
    }
  } by {
    bounds_only_narrow(season, rival, round, future, later)
    clubs_ahead_are_threats(future, rival, club, later)
  }
}

// A rival has a game or a bye in each round that the club has a bye, so it can keep any lead.
proof fn clubs_ahead_are_threats(season: Season, club: Int, rival: Int, round: Int) {
  require has_whole_fixture(season), round >= 0
  require 0 <= club < season.clubs.size, 0 <= rival < season.clubs.size
  require round == season.round_dates.size or not bye_beats_every_game(season.rules)
  claim reachable_points_after(season, rival, round) - earned_points(season, rival, round)
    >= sure_points_after(season, club, round) - earned_points(season, club, round)

  each_round_left_has_a_listing(season, club, round)
  each_round_left_has_a_listing(season, rival, round)
  spec own_byes = byes_left_after(season.byes, club, round)
  spec byes = byes_left_after(season.byes, rival, round)
  spec games = games_left_after(season.games, rival, round)
  prove games
    >= season.games.count(game => game.round > round and (game.home == rival or game.away == rival))
  prove own_byes <= games + byes
}

// A club that's been found safe is found safe in every later round of the same file.
pub proof fn safety_lasts(season: Season, club: Int, round: Int, later: Int) {
  require later >= round
  claim if is_safe_after(season, club, round) { is_safe_after(season, club, later) }

  bounds_only_narrow(season, club, round, season, later)
  prove every rival in 0..season.clubs.size {
    reachable_points_after(season, rival, later) <= reachable_points_after(season, rival, round)
  } by {
    bounds_only_narrow(season, rival, round, season, later)
  }
}

// A club that's been found out is found out in every later round of the same file.
pub proof fn elimination_lasts(season: Season, club: Int, round: Int, later: Int) {
  require later >= round
  claim if is_out_after(season, club, round) { is_out_after(season, club, later) }

  bounds_only_narrow(season, club, round, season, later)
  prove every rival in 0..season.clubs.size {
    rival == club
      or sure_points_after(season, rival, later) >= sure_points_after(season, rival, round)
  } by {
    bounds_only_narrow(season, rival, round, season, later)
  }
}

pub proof fn bounds_only_narrow(season: Season, club: Int, round: Int, future: Season, later: Int) {
  require is_continuation(future, season, round), later >= round
  claim if has_no_new_deduction(future, season, club) {
    sure_points_after(season, club, round) <= sure_points_after(future, club, later)
  }

  claim reachable_points_after(future, club, later) <= reachable_points_after(season, club, round)

  games_narrow_the_bounds(season.games, season.rules, club, round, future.games, later)
  byes_only_pass(season.byes, club, round, later)
  deductions_only_grow(future, club, round, later)

  // Sure points leave out all of a club's deductions, whichever rounds they're in.
  deductions_are_past_or_ahead(season, club, round)
  deductions_are_past_or_ahead(future, club, later)
}

pub proof fn deductions_only_grow(season: Season, club: Int, round: Int, later: Int) {
  require later >= round
  claim deducted_points(season, club, round) <= deducted_points(season, club, later)
}

proof fn games_narrow_the_bounds(
  games: [Game],
  rules: Rules,
  club: Int,
  round: Int,
  future: [Game],
  later: Int,
) {
  require games_continue(future, games, round), later >= round

  spec played = games_left_after(games, club, round) - games_left_after(future, club, later)
  spec gain = future.sum(game => game_points(game, rules, club, later))
    - games.sum(game => game_points(game, rules, club, round))
  claim played * min(rules.forfeit_loss, 0) <= gain <= played * best_result(rules)

  if games.size > 0 {
    last = games.size - 1
    games_narrow_the_bounds(games[..last], rules, club, round, future[..last], later)
  }
}
