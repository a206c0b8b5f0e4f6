// What it means for some number of wins to be enough, and why a club that gets them is then safe. A
// game that the club doesn't win is a slip.
import ./safety {
  best_result, reachable_points_after, deductions_only_grow, sure_points_after, games_continue,
  has_no_new_deduction, is_continuation, is_safe_after,
}
import ./season { Game, Rules, Season }
import ./tally {
  byes_only_pass, deductions_are_past_or_ahead, game_points, games_left_after, is_to_come, is_won,
}

spec fn opponent(game: Game, club: Int) -> Int {
  if game.home == club { game.away } else { game.home }
}

pub spec fn meetings_to_come(games: [Game], club: Int, rival: Int, round: Int) -> Int {
  games.count(game => is_to_come(game, club, round) and opponent(game, club) == rival)
}

spec fn least_gain(rules: Rules) -> Int {
  min(rules.win, rules.forfeit_win) - min(rules.forfeit_loss, 0)
}

spec fn least_drop(rules: Rules) -> Int { best_result(rules) - max(rules.loss, rules.forfeit_loss) }

// The slips against a rival that would keep it a threat, or else more than the club can make.
pub spec fn slips_for(season: Season, club: Int, rival: Int, round: Int, wins: Int) -> Int {
  lead = reachable_points_after(season, rival, round)
    - sure_points_after(season, club, round)
    - wins * least_gain(season.rules)
  if rival == club or lead < 0 { return games_left_after(season.games, club, round) + 1 }
  if least_drop(season.rules) == 0 { return 0 }
  max(meetings_to_come(season.games, club, rival, round) - lead / least_drop(season.rules), 0)
}

pub spec fn slips_by_rival(season: Season, club: Int, round: Int, wins: Int) -> [Int] {
  range_list(0, season.clubs.size).map(rival => slips_for(season, club, rival, round, wins))
}

// The club can't slip often enough to let through enough rivals to fill the finals.
pub spec fn wins_will_do(season: Season, club: Int, round: Int, wins: Int) -> Bool {
  season.finals_places > season.clubs.size
    or are_beyond_budget(
      slips_by_rival(season, club, round, wins),
      season.finals_places,
      games_left_after(season.games, club, round) - wins,
    )
}

pub spec fn is_fewest_wins(answer: Int?, season: Season, club: Int, round: Int) -> Bool {
  left = games_left_after(season.games, club, round)
  (if answer is some(wins) {
    0 <= wins <= left and wins_will_do(season, club, round, wins)
  } else {
    true
  }) and every fewer in 0..(answer else (left + 1)) { not wins_will_do(season, club, round, fewer) }
}

// Any `count` of the costs add up to more than the budget. To say so without sorting, take each to
// cost some price, and then allow for all of those that are cheaper.
pub spec fn are_beyond_budget(costs: [Int], count: Int, budget: Int) -> Bool {
  any price: Int {
    price >= 0 and count * price - discounts(costs, price) > budget
  }
}

spec fn discounts(costs: [Int], price: Int) -> Int { costs.sum(cost => max(price - cost, 0)) }

pub proof fn cheapest_come_first(costs: [Int], sorted: [Int], count: Int, budget: Int) {
  require is_permutation(sorted, costs), count >= 0
  require every j in 0..sorted.size {
    every i in 0..j { sorted[i] <= sorted[j] }
  }

  claim if count <= costs.size and every cost in costs { cost >= 0 } {
    are_beyond_budget(costs, count, budget) == (sorted[..count].sum() > budget)
  }

  if count <= costs.size and every cost in costs { cost >= 0 } {
    prove every price: Int {
      discounts(costs, price) == discounts(sorted, price)
        and discounts(sorted, price) >= count * price - sorted[..count].sum()
    } by {
      // Sorting the costs leaves their discounts the same.
      permutation_sum(sorted, costs, cost => max(price - cost, 0))
      discounts_of_the_first(sorted, count, price)
    }

    // The dearest of the cheapest costs is the price that makes the bound exact.
    spec dearest = if count == 0 { 0 } else { sorted[count - 1] }

    // A price can't be negative, and this one isn't.
    prove every cost in sorted { cost >= 0 }
    discounts_of_the_first(sorted, count, dearest)

    // At that price, the bound is just the sum of the cheapest costs.
    prove discounts(costs, dearest) == count * dearest - sorted[..count].sum()
  }
}

proof fn discounts_of_the_first(costs: [Int], count: Int, price: Int) {
  require 0 <= count <= costs.size
  claim discounts(costs, price) >= count * price - costs[..count].sum()
  claim if every at, cost in costs {
    if at < count { cost <= price } else { cost >= price }
  } {
    discounts(costs, price) == count * price - costs[..count].sum()
  }

  if costs.size > 0 {
    discounts_of_the_first(costs[..costs.size - 1], min(count, costs.size - 1), price)
  }
}

pub spec fn wins_of(games: [Game], club: Int, round: Int) -> Int {
  games.count(game => is_won(game, club, round))
}

spec fn wins_over(games: [Game], club: Int, rival: Int, round: Int) -> Int {
  games.count(game => is_won(game, club, round) and opponent(game, club) == rival)
}

// However the season goes on, a club that has had those wins, and no new deduction, is found safe.
pub proof fn enough_wins_make_a_club_safe(
  season: Season,
  club: Int,
  round: Int,
  wins: Int,
  future: Season,
  later: Int,
) {
  require wins_will_do(season, club, round, wins), wins >= 0
  require has_no_new_deduction(future, season, club)
  require is_continuation(future, season, round), later >= round
  require future.clubs.size == season.clubs.size, future.finals_places == season.finals_places
  require wins_of(future.games, club, later) >= wins_of(season.games, club, round) + wins
  claim is_safe_after(future, club, later)

  spec ids = range_list(0, season.clubs.size)
  spec costs = slips_by_rival(season, club, round, wins)
  spec slips = ids.map(rival => slips_made(season.games, club, rival, round, future.games, later))
  slips_are_limited(season.games, club, round, future.games, later, season.clubs.size)
  prove every rival in 0..season.clubs.size {
    slips[rival] >= 0
      and if rival != club
          and reachable_points_after(future, rival, later)
            >= sure_points_after(future, club, later) {
              slips[rival] >= costs[rival]
            }
  } by {
    threats_take_slips(season, club, rival, round, wins, future, later)
  }

  // The club has made too few slips to pay for enough threats to fill the finals.
  prove slips.sum() <= games_left_after(season.games, club, round) - wins
  prove every price: Int {
    if price >= 0 {
      slips.sum() >= ids.count(at => slips[at] >= costs[at]) * price - discounts(costs, price)
    }
  } by {
    payments_cover_the_costs(costs, slips, price, season.clubs.size)
  }

  prove ids.count(at => slips[at] >= costs[at]) < season.finals_places
}

// The games to come against a rival that the club hasn't won by `later`.
spec fn slips_made(
  games: [Game],
  club: Int,
  rival: Int,
  round: Int,
  future: [Game],
  later: Int,
) -> Int {
  meetings_to_come(games, club, rival, round)
    - wins_over(future, club, rival, later)
    + wins_over(games, club, rival, round)
}

proof fn payments_cover_the_costs(costs: [Int], paid: [Int], price: Int, size: Int) {
  require 0 <= size <= costs.size,
    paid.size == costs.size,
    price >= 0,
    every amount in paid { amount >= 0 }
  claim paid[..size].sum()
    >= range_list(0, size).count(at => paid[at] >= costs[at]) * price
      - discounts(costs[..size], price)

  if size > 0 { payments_cover_the_costs(costs, paid, price, size - 1) }
}

// Each slip is against just one rival.
proof fn slips_are_limited(
  games: [Game],
  club: Int,
  round: Int,
  future: [Game],
  later: Int,
  club_count: Int,
) {
  require games_continue(future, games, round), later >= round, club_count >= 0
  claim range_list(0, club_count).sum(rival => slips_made(games, club, rival, round, future, later))
    <= games_left_after(games, club, round)
      - wins_of(future, club, later)
      + wins_of(games, club, round)

  if games.size > 0 {
    last = games.size - 1
    slips_are_limited(games[..last], club, round, future[..last], later, club_count)
    last_game_is_one_slip_at_most(games, club, round, future, later, club_count)
  }
}

proof fn last_game_is_one_slip_at_most(
  games: [Game],
  club: Int,
  round: Int,
  future: [Game],
  later: Int,
  club_count: Int,
) {
  require games_continue(future, games, round), later >= round, club_count >= 0, games.size > 0

  spec last = games.size - 1
  spec is_slip = is_to_come(games[last], club, round) and not is_won(future[last], club, later)
  claim range_list(0, club_count).sum(rival => slips_made(games, club, rival, round, future, later))
    == range_list(0, club_count)
        .sum(rival => slips_made(games[..last], club, rival, round, future[..last], later))
      + Int(is_slip and opponent(games[last], club) < club_count)

  if club_count > 0 {
    last_game_is_one_slip_at_most(games, club, round, future, later, club_count - 1)
  }
}

proof fn threats_take_slips(
  season: Season,
  club: Int,
  rival: Int,
  round: Int,
  wins: Int,
  future: Season,
  later: Int,
) {
  require is_continuation(future, season, round), later >= round
  require wins_of(future.games, club, later) >= wins_of(season.games, club, round) + wins
  require has_no_new_deduction(future, season, club)

  spec slips = slips_made(season.games, club, rival, round, future.games, later)
  claim slips >= 0
  claim if rival != club
      and reachable_points_after(future, rival, later) >= sure_points_after(future, club, later) {
    slips >= slips_for(season, club, rival, round, wins)
  }

  wins_raise_sure_points(season.games, season.rules, club, round, future.games, later)
  defeats_lower_reachable_points(
    season.games, season.rules, club, rival, round, future.games, later,
  )
  byes_only_pass(season.byes, club, round, later)
  byes_only_pass(season.byes, rival, round, later)
  deductions_only_grow(future, rival, round, later)
  deductions_are_past_or_ahead(season, club, round)
  deductions_are_past_or_ahead(future, club, later)
  spec defeats =
    wins_over(future.games, club, rival, later) - wins_over(season.games, club, rival, round)
  prove sure_points_after(future, club, later)
    >= sure_points_after(season, club, round) + wins * least_gain(season.rules)
  prove if rival != club {
    reachable_points_after(future, rival, later)
      <= reachable_points_after(season, rival, round) - defeats * least_drop(season.rules)
  }
}

proof fn wins_raise_sure_points(
  games: [Game],
  rules: Rules,
  club: Int,
  round: Int,
  future: [Game],
  later: Int,
) {
  require games_continue(future, games, round), later >= round

  spec played = games_left_after(games, club, round) - games_left_after(future, club, later)
  spec won = wins_of(future, club, later) - wins_of(games, club, round)
  spec gain = future.sum(game => game_points(game, rules, club, later))
    - games.sum(game => game_points(game, rules, club, round))
  claim gain >= played * min(rules.forfeit_loss, 0) + won * least_gain(rules)

  if games.size > 0 {
    last = games.size - 1
    wins_raise_sure_points(games[..last], rules, club, round, future[..last], later)
  }
}

proof fn defeats_lower_reachable_points(
  games: [Game],
  rules: Rules,
  club: Int,
  rival: Int,
  round: Int,
  future: [Game],
  later: Int,
) {
  require games_continue(future, games, round), later >= round

  spec played = games_left_after(games, rival, round) - games_left_after(future, rival, later)
  spec defeats = wins_over(future, club, rival, later) - wins_over(games, club, rival, round)
  spec gain = future.sum(game => game_points(game, rules, rival, later))
    - games.sum(game => game_points(game, rules, rival, round))
  claim 0 <= defeats <= meetings_to_come(games, club, rival, round)
  claim if rival != club {
    gain <= played * best_result(rules) - defeats * least_drop(rules)
  }

  if games.size > 0 {
    last = games.size - 1
    defeats_lower_reachable_points(games[..last], rules, club, rival, round, future[..last], later)
  }
}
