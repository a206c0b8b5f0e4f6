// Decides when a place in the finals is certain, from points alone.
import ./season { ClubId, Game, Rules, Season }
import ./tally { Tally, earned_points, game_points, is_decided, is_to_come, is_true_tally }

// A league's rules needn't make a win the most valuable result.
fn best_result(rules: Rules) -> Int {
  // The claims below call this too, so it needs its own.
  spec results = [
    rules.win,
    rules.draw,
    rules.loss,
    rules.cancelled,
    rules.forfeit_win,
    rules.forfeit_loss,
  ]
  claim results.has(result) and every points in results { points <= result }

  max(
    max(max(rules.win, rules.draw), max(rules.loss, rules.cancelled)),
    max(rules.forfeit_win, rules.forfeit_loss),
  )
}

fn points_within_reach(tally: Tally, rules: Rules) -> Int {
  tally.points + tally.games_left * best_result(rules) + tally.byes_left * rules.bye
}

// A club's points, less any penalties for forfeiting all of its remaining games.
fn points_secured(tally: Tally, rules: Rules) -> Int {
  tally.points + tally.games_left * min(rules.forfeit_loss, 0)
}

// `tallies` has every club's, by its id. A rival that can draw level counts as a threat, since it
// could pass on percentage.
pub fn is_safe(season: Season, tallies: [Tally], club: ClubId) -> Bool {
  claim every round: Int {
    if are_true_tallies(tallies, season, round) { result == is_out_of_reach(season, club, round) }
  }

  secured = points_secured(tallies[club], season.rules)
  var threats = 0
  for rival, tally in tallies {
    invariant every round: Int {
      if are_true_tallies(tallies, season, round) {
        threats == threats_among(rival, season, club, round)
      }
    }

    if rival != club and points_within_reach(tally, season.rules) >= secured { threats += 1 }
  }

  threats < season.finals_places
}

pub spec fn are_true_tallies(tallies: [Tally], season: Season, round: Int) -> Bool {
  tallies.size == season.clubs.size
    and every club, tally in tallies { is_true_tally(tally, season, club, round) }
}

// The rule: too few rivals could still reach the club's points to push it out.
pub spec fn is_out_of_reach(season: Season, club: Int, round: Int) -> Bool {
  threats_among(season.clubs.size, season, club, round) < season.finals_places
}

spec fn threats_among(club_count: Int, season: Season, club: Int, round: Int) -> Int {
  range_list(0, club_count).count(rival => {
    rival != club and ceiling(season, rival, round) >= floor(season, club, round)
  })
}

spec fn ceiling(season: Season, club: Int, round: Int) -> Int {
  earned_points(season, club, round)
    + season.games.count(game => is_to_come(game, club, round)) * best_result(season.rules)
    + season.byes.count(bye => bye.club == club and bye.round > round) * season.rules.bye
}

spec fn floor(season: Season, club: Int, round: Int) -> Int {
  earned_points(season, club, round)
    + season.games.count(game => is_to_come(game, club, round)) * min(season.rules.forfeit_loss, 0)
}

// `future` is any way that the season could go on. Each game that was still to come after `round`
// may have any outcome or none, at any time.
pub spec fn is_continuation(future: Season, season: Season, round: Int) -> Bool {
  future.rules == season.rules
    and future.byes == season.byes
    and games_continue(future.games, season.games, round)
}

spec fn games_continue(future: [Game], games: [Game], round: Int) -> Bool {
  future.size == games.size and every at, game in games {
    future[at].home == game.home
      and future[at].away == game.away
      and (not is_decided(game, round) or future[at] == game)
  }
}

// The harm that must never happen: a club is called safe, and then enough clubs to fill the finals
// get level with it or pass it.
pub proof fn safe_clubs_make_the_finals(
  season: Season,
  club: Int,
  round: Int,
  future: Season,
  later: Int,
) {
  require is_out_of_reach(season, club, round)
  require is_continuation(future, season, round), later >= round
  claim range_list(0, season.clubs.size).count(rival => {
    rival != club and earned_points(future, rival, later) >= earned_points(future, club, later)
  }) < season.finals_places

  points_stay_in_bounds(season, club, round, future, later)
  prove every rival in 0..season.clubs.size {
    earned_points(future, rival, later) <= ceiling(season, rival, round)
  } by {
    points_stay_in_bounds(season, rival, round, future, later)
  }
}

// A club that's been found safe is found safe in every later round too.
pub proof fn safety_lasts(season: Season, club: Int, round: Int, later: Int) {
  require later >= round
  claim if is_out_of_reach(season, club, round) { is_out_of_reach(season, club, later) }

  bounds_only_narrow(season, club, round, later)
  prove every rival in 0..season.clubs.size {
    ceiling(season, rival, later) <= ceiling(season, rival, round)
  } by {
    bounds_only_narrow(season, rival, round, later)
  }
}

proof fn bounds_only_narrow(season: Season, club: Int, round: Int, later: Int) {
  require later >= round
  claim floor(season, club, round) <= floor(season, club, later)
  claim ceiling(season, club, later) <= ceiling(season, club, round)

  games_narrow_the_bounds(season.games, season.rules, club, round, later)
  spec taken = season.byes.count(bye => bye.club == club and bye.round <= round)
  spec left = season.byes.count(bye => bye.club == club and bye.round > round)
  spec taken_later = season.byes.count(bye => bye.club == club and bye.round <= later)
  spec left_later = season.byes.count(bye => bye.club == club and bye.round > later)
  prove taken <= taken_later and taken + left == taken_later + left_later
}

proof fn games_narrow_the_bounds(games: [Game], rules: Rules, club: Int, round: Int, later: Int) {
  require later >= round

  spec played = games.count(game => is_to_come(game, club, round))
    - games.count(game => is_to_come(game, club, later))
  spec gain = games.sum(game => game_points(game, rules, club, later))
    - games.sum(game => game_points(game, rules, club, round))
  claim played * min(rules.forfeit_loss, 0) <= gain <= played * best_result(rules)

  if games.size > 0 {
    games_narrow_the_bounds(games[..games.size - 1], rules, club, round, later)
  }
}

proof fn points_stay_in_bounds(season: Season, club: Int, round: Int, future: Season, later: Int) {
  require is_continuation(future, season, round), later >= round
  claim floor(season, club, round) <= earned_points(future, club, later)
  claim earned_points(future, club, later) <= ceiling(season, club, round)

  games_stay_in_bounds(season.games, season.rules, club, round, future.games, later)
  spec taken = season.byes.count(bye => bye.club == club and bye.round <= round)
  spec left = season.byes.count(bye => bye.club == club and bye.round > round)
  spec taken_later = season.byes.count(bye => bye.club == club and bye.round <= later)
  prove taken <= taken_later <= taken + left
}

proof fn games_stay_in_bounds(
  games: [Game],
  rules: Rules,
  club: Int,
  round: Int,
  future: [Game],
  later: Int,
) {
  require games_continue(future, games, round), later >= round

  spec left = games.count(game => is_to_come(game, club, round))
  spec gain = future.sum(game => game_points(game, rules, club, later))
    - games.sum(game => game_points(game, rules, club, round))
  claim left * min(rules.forfeit_loss, 0) <= gain <= left * best_result(rules)

  if games.size > 0 {
    last = games.size - 1
    games_stay_in_bounds(games[..last], rules, club, round, future[..last], later)
  }
}
