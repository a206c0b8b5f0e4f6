// Ranks the clubs after each round.
import ./ratio { Ratio }
import ./safety
import ./season { ClubId, Season }
import ./tally { Tally, is_true_tally, tally_after }

pub data Standing { club: ClubId, tally: Tally, is_safe: Bool, is_out: Bool }

// Every club's standing after one round, from the top row down.
pub data Ladder { round: Int, rows: List<Standing> }

pub fn Standing.ratio(self) -> Ratio { Ratio(@tally.score_for, @tally.score_against) }

pub fn Standing.is_ahead_of(self, other: Standing) -> Bool {
  claim result == outranks(@tally, other.tally)

  if @tally.points != other.tally.points { return @tally.points > other.tally.points }
  @ratio().is_above(other.ratio())
}

// The ranking rule, in exact arithmetic. A club with no score either way counts as 1 to 1.
pub spec fn outranks(a: Tally, b: Tally) -> Bool {
  a_blank = Int(a.score_for == 0 and a.score_against == 0)
  b_blank = Int(b.score_for == 0 and b.score_against == 0)
  a.points > b.points
    or (a.points == b.points
      and (a.score_for + a_blank) * (b.score_against + b_blank)
        > (b.score_for + b_blank) * (a.score_against + a_blank))
}

// Fully tied clubs share the best of the positions that they cover.
pub fn Ladder.position(self, standing: Standing) -> Int {
  claim result == best_place(self, standing.tally)

  1 + @rows.count(rival => rival.is_ahead_of(standing))
}

// The worst of the positions that a club covers, along with any that it's fully tied with.
pub fn Ladder.last_position(self, standing: Standing) -> Int {
  claim result == worst_place(self, standing.tally)

  @rows.count(rival => not standing.is_ahead_of(rival))
}

pub spec fn best_place(ladder: Ladder, tally: Tally) -> Int {
  1 + ladder.rows.count(rival => outranks(rival.tally, tally))
}

pub spec fn worst_place(ladder: Ladder, tally: Tally) -> Int {
  ladder.rows.size - ladder.rows.count(rival => outranks(tally, rival.tally))
}

pub fn Ladder.row_of(self, club: ClubId) -> Size {
  claim result < @rows.size and @rows[result].club == club

  @rows.find_where(standing => standing.club == club) else panic("every club is on the ladder")
}

// Fully tied clubs keep the order that they have in `clubs`.
fn ladder_after(season: Season, round: Int, clubs: [ClubId]) -> Ladder {
  claim result.round == round and is_ranked(result, season)
  claim is_permutation(result.rows.map(standing => standing.club), clubs)

  tallies = List.filled_by(season.clubs.size, club => tally_after(season, club, round))
  var rows = clubs.map(club => {
    Standing {
      club,
      tally: tallies[club],
      is_safe: safety.is_safe(season, tallies, club),
      is_out: safety.is_out(season, tallies, club),
    }
  })

  rows.sort_with((a, b) => a.is_ahead_of(b))
  Ladder { round, rows }
}

// The ladders after rounds 1 to `last_round`. Each starts from the order of the one before, so that
// lines only cross when one club has really passed another.
pub fn ladders_through(season: Season, last_round: Size) -> List<Ladder> {
  claim result.size == last_round
  claim every at, ladder in result {
    ladder.round == at + 1 and is_ranked(ladder, season) and has_each_club_once(ladder, season)
  }

  var ladders = List<Ladder>()
  var order: List<ClubId> = List.filled_by(season.clubs.size, club => club)
  for done in 0..last_round {
    // Each round only reorders the clubs, so none is ever lost or repeated.
    invariant lists_each_once(order, season.clubs.size)

    ladder = ladder_after(season, done + 1, order)

    // Without this step, the proof needs a long search.
    proof reordering_keeps_each(
      ladder.rows.map(standing => standing.club),
      order,
      season.clubs.size,
    )
    order = ladder.rows.map(standing => standing.club)
    ladders.push(ladder)
  }

  ladders
}

pub spec fn has_each_club_once(ladder: Ladder, season: Season) -> Bool {
  lists_each_once(ladder.rows.map(standing => standing.club), season.clubs.size)
}

spec fn lists_each_once(clubs: [ClubId], club_count: Int) -> Bool {
  is_permutation(clubs.map(club => Int(club)), range_list(0, club_count))
    and clubs.size == club_count
    and (every club in clubs { club < club_count })
    and every club in 0..club_count { clubs.has(club) }
}

proof fn reordering_keeps_each(after: [ClubId], before: [ClubId], club_count: Int) {
  require is_permutation(after, before), lists_each_once(before, club_count)
  claim lists_each_once(after, club_count)
}

// Each row has its club's true figures and marks, and none outranks a row above it.
pub spec fn is_ranked(ladder: Ladder, season: Season) -> Bool {
  (every standing in ladder.rows {
    is_true_tally(standing.tally, season, standing.club, ladder.round)
      and standing.is_safe == safety.is_safe_after(season, standing.club, ladder.round)
      and standing.is_out == safety.is_out_after(season, standing.club, ladder.round)
  }) and is_in_order(ladder)
}

pub spec fn is_in_order(ladder: Ladder) -> Bool {
  every lower in 0..ladder.rows.size {
    every upper in 0..lower {
      not outranks(ladder.rows[lower].tally, ladder.rows[upper].tally)
    }
  }
}

// The positions that a club covers are just the rows of the clubs that it's fully tied with, its
// own among them. So its position never disagrees with where it's drawn.
pub proof fn positions_match_rows(ladder: Ladder, row: Size, other: Size) {
  require is_in_order(ladder), row < ladder.rows.size, other < ladder.rows.size

  spec own = ladder.rows[row].tally
  spec theirs = ladder.rows[other].tally
  claim (other + 1 < best_place(ladder, own)) == outranks(theirs, own)
  claim (other + 1 > worst_place(ladder, own)) == outranks(own, theirs)

  rows_above_come_first(ladder, own, other)
  rows_below_come_last(ladder, own, other)
}

proof fn rows_above_come_first(ladder: Ladder, own: Tally, at: Size) {
  require is_in_order(ladder), at < ladder.rows.size
  claim (at + 1 < best_place(ladder, own)) == outranks(ladder.rows[at].tally, own)
}

proof fn rows_below_come_last(ladder: Ladder, own: Tally, at: Size) {
  require is_in_order(ladder), at < ladder.rows.size
  claim (at + 1 > worst_place(ladder, own)) == outranks(own, ladder.rows[at].tally)
}
