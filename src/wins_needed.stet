// Finds the fewest wins that would make a club safe, whichever of its remaining games they came in.
import ./safety { best_result, points_secured, points_within_reach }
import ./season { ClubId, Game, Rules, Season }
import ./tally { Tally }

// `meetings` is how many games it still has against the club.
data Rival { reach: Int, meetings: Int }

// What a win adds to a club's secured points. It may come by forfeit, and it rules out a penalty.
fn gain_from_a_win(rules: Rules) -> Size {
  min(rules.win, rules.forfeit_win) - min(rules.forfeit_loss, 0)
}

// What a defeat takes from a rival's reach.
fn cost_of_a_defeat(rules: Rules) -> Size {
  best_result(rules) - max(rules.loss, rules.forfeit_loss)
}

// The fewest meetings that the club has to slip up in, by not winning them, for this rival to still
// reach `points`. It's none if the rival can't reach them anyway.
fn Rival.slips_to_reach(self, points: Int, defeat_cost: Size) -> Int? {
  if @reach < points { return none }
  if defeat_cost == 0 { 0 } else { max(@meetings - (@reach - points) / defeat_cost, 0) }
}

// A slip helps only one rival, so the worst case spends them on the rivals that need the fewest.
// That saves trying every choice of games.
fn are_enough(wins: Int, season: Season, own: Tally, rivals: [Rival]) -> Bool {
  secured = points_secured(own, season.rules) + wins * gain_from_a_win(season.rules)
  defeat_cost = cost_of_a_defeat(season.rules)
  slips = rivals.filter_map(rival => rival.slips_to_reach(secured, defeat_cost)).sorted()
  slips.size < season.finals_places or slips[..season.finals_places].sum() > own.games_left - wins
}

fn opponent_to_come(game: Game, club: ClubId, round: Int) -> ClubId? {
  if game.outcome_after(round) is not none { return none }
  side = try game.side_of(club)
  if side is :home { game.away } else { game.home }
}

// `tallies` has every club's after `round`, by its id. It's none if winning them all won't do.
pub fn wins_needed(season: Season, tallies: [Tally], club: ClubId, round: Int) -> Int? {
  opponents = season.games.filter_map(game => opponent_to_come(game, club, round))
  var rivals = List<Rival>()
  for rival, tally in tallies {
    if rival == club { continue }
    reach = points_within_reach(tally, season.rules)
    rivals.push(Rival { reach, meetings: opponents.count(opponent => opponent == rival) })
  }

  for wins in 0..tallies[club].games_left + 1 {
    if are_enough(wins, season, tallies[club], rivals) { return wins }
  }

  none
}
