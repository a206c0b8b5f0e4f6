// Finds the fewest wins that would make a club safe, whichever of its remaining games they came in.
import ./enough_wins {
  cheapest_come_first, is_fewest_wins, meetings_to_come, slips_by_rival, wins_will_do,
}
import ./safety { are_true_tallies, best_result, sure_points, reachable_points }
import ./season { ClubId, Game, Rules, Season }
import ./tally { Tally }

// What a win adds to a club's sure points. It may come by forfeit, and it rules out a penalty.
fn gain_from_a_win(rules: Rules) -> Size {
  min(rules.win, rules.forfeit_win) - min(rules.forfeit_loss, 0)
}

// What a defeat takes from a rival's reach.
fn cost_of_a_defeat(rules: Rules) -> Size {
  best_result(rules) - max(rules.loss, rules.forfeit_loss)
}

// The fewest meetings that the club has to slip up in, by not winning them, for a rival to still
// reach `points`. It's none if the rival can't reach them anyway.
fn slips_to_reach(points: Int, reach: Int, meetings: Int, defeat_cost: Size) -> Int? {
  if reach < points { return none }
  if defeat_cost == 0 { 0 } else { max(meetings - (reach - points) / defeat_cost, 0) }
}

// A slip helps only one rival, so the worst case spends them on the rivals that need the fewest.
// That saves trying every choice of games. `meetings` has the club's games left against each club.
fn are_enough(wins: Size, season: Season, tallies: [Tally], club: ClubId, meetings: [Int]) -> Bool {
  claim every round: Int {
    if are_true_tallies(tallies, season, round)
        and are_true_meetings(meetings, season, club, round) {
      result == wins_will_do(season, club, round, wins)
    }
  }

  own = tallies[club]
  sure = sure_points(own, season.rules) + wins * gain_from_a_win(season.rules)
  defeat_cost = cost_of_a_defeat(season.rules)
  too_many = own.games_left + 1  // for those that can't be a threat
  slips = List.filled_by(tallies.size, rival => {
    if rival == club { return too_many }
    reach = reachable_points(tallies[rival], season.rules)
    slips_to_reach(sure, reach, meetings[rival], defeat_cost) else too_many
  })

  prove every round: Int {
    if are_true_tallies(tallies, season, round)
        and are_true_meetings(meetings, season, club, round) {
      slips == slips_by_rival(season, club, round, wins)
    }
  }

  slips_allowed = own.games_left - wins
  spec by_rival = slips
  cheapest_first = slips.sorted()
  proof cheapest_come_first(by_rival, cheapest_first, season.finals_places, slips_allowed)
  cheapest_first.first_items(season.finals_places).sum() > slips_allowed
}

fn opponent_to_come(game: Game, club: ClubId, round: Int) -> ClubId? {
  if game.outcome_after(round) is not none { return none }
  side = try game.side_of(club)
  if side is :home { game.away } else { game.home }
}

fn meetings_left(season: Season, club: ClubId, round: Int) -> List<Int> {
  claim are_true_meetings(result, season, club, round)

  var meetings = List.filled(season.clubs.size, 0)
  for game in season.games {
    if opponent_to_come(game, club, round) is some(rival) { meetings[rival] += 1 }
  }

  meetings
}

spec fn are_true_meetings(meetings: [Int], season: Season, club: Int, round: Int) -> Bool {
  meetings.size == season.clubs.size and every rival, count in meetings {
    count == meetings_to_come(season.games, club, rival, round)
  }
}

// `tallies` has every club's after `round`, by its id. It's none if winning them all won't do.
pub fn wins_needed(season: Season, tallies: [Tally], club: ClubId, round: Int) -> Int? {
  claim if are_true_tallies(tallies, season, round) { is_fewest_wins(result, season, club, round) }

  meetings = meetings_left(season, club, round)
  for wins in 0..tallies[club].games_left + 1 {
    if are_enough(wins, season, tallies, club, meetings) { return wins }
  }

  none
}
