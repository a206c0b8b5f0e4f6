// Proves that entering a later result can't change what a round showed.
import ./enough_wins { is_fewest_wins, meetings_to_come, slips_for, wins_will_do }
import ./history { History }
import ./safety {
  is_continuation, is_out_after, is_safe_after, reachable_points_after, sure_points_after,
}
import ./season { Season }
import ./tally {
  Tally, deducted_ahead, deducted_in_all, deductions_are_past_or_ahead, earned_points,
  games_left_after, is_true_tally,
}

// Two seasons differ only in what was still to come after a round, and not in the points that each
// club loses.
pub spec fn differ_only_after(a: Season, b: Season, round: Int) -> Bool {
  is_continuation(a, b, round)
    and is_continuation(b, a, round)
    and a.clubs.size == b.clubs.size
    and a.finals_places == b.finals_places
    and every club: Int { deducted_in_all(a, club) == deducted_in_all(b, club) }
}

// A club's figures after that round are the same in both, and so is whether it's safe or out.
pub proof fn later_results_are_hidden(a: Season, b: Season, round: Int, club: Int) {
  require differ_only_after(a, b, round)
  claim every tally: Tally {
    is_true_tally(tally, a, club, round) == is_true_tally(tally, b, club, round)
  }

  claim is_safe_after(a, club, round) == is_safe_after(b, club, round)
  claim is_out_after(a, club, round) == is_out_after(b, club, round)

  club_is_the_same(a, b, round, club)
  prove every rival in 0..a.clubs.size {
    sure_points_after(a, rival, round) == sure_points_after(b, rival, round)
      and reachable_points_after(a, rival, round) == reachable_points_after(b, rival, round)
  } by {
    club_is_the_same(a, b, round, rival)
  }
}

// However far each of their charts goes on, that round's shields and crosses are the same.
pub proof fn later_scores_leave_marks_alone(a: History, b: History, round: Int, club: Size) {
  require differ_only_after(a.season, b.season, round), a.shows_run_home == b.shows_run_home
  require 1 <= round <= min(a.ladders.size, b.ladders.size), club < a.season.clubs.size
  claim a.shows_as_safe(club, round) == b.shows_as_safe(club, round)
  claim a.shows_as_out(club, round) == b.shows_as_out(club, round)

  later_results_are_hidden(a.season, b.season, round, club)
}

// A club needs the same wins after that round in both.
pub proof fn wins_needed_hide_later_results(
  a: Season,
  b: Season,
  round: Int,
  club: Int,
  answer: Int?,
) {
  require differ_only_after(a, b, round)
  claim is_fewest_wins(answer, a, club, round) == is_fewest_wins(answer, b, club, round)

  club_is_the_same(a, b, round, club)
  prove every wins: Int {
    wins_will_do(a, club, round, wins) == wins_will_do(b, club, round, wins)
  } by {
    prove every rival in 0..a.clubs.size {
      slips_for(a, club, rival, round, wins) == slips_for(b, club, rival, round, wins)
    } by {
      club_is_the_same(a, b, round, rival)
    }
  }
}

proof fn club_is_the_same(a: Season, b: Season, round: Int, club: Int) {
  require differ_only_after(a, b, round)
  claim earned_points(a, club, round) == earned_points(b, club, round)
  claim deducted_ahead(a, club, round) == deducted_ahead(b, club, round)
  claim games_left_after(a.games, club, round) == games_left_after(b.games, club, round)
  claim sure_points_after(a, club, round) == sure_points_after(b, club, round)
  claim reachable_points_after(a, club, round) == reachable_points_after(b, club, round)
  claim every rival: Int {
    meetings_to_come(a.games, club, rival, round) == meetings_to_come(b.games, club, rival, round)
  }

  // The club loses as much in all in both seasons, and as much by this round.
  deductions_are_past_or_ahead(a, club, round)

  // So it has as much still to lose.
  deductions_are_past_or_ahead(b, club, round)
}
