// A season and its ladders up to some round, which is all that's printed or drawn.
import ./enough_wins { is_fewest_wins }
import ./ladder {
  Ladder, Standing, best_place, has_each_club_once, is_ranked, ladders_through, worst_place,
}
import ./safety { is_eliminated, is_out_of_reach }
import ./season { ClubId, Round, Season, is_awaited_in }
import ./tally { is_decided, is_to_come }
import ./whole_fixture { has_whole_fixture }
import ./wins_needed { wins_needed }

// A deduction can overturn a club's safety, or let a rival back in. So a club's marks go back from
// the latest ladder only as far as they've held without a break.
type Settled { safe_since: Int?, out_since: Int? }

// The first round of the run of trues at the end of `by_round`.
fn unbroken_since(by_round: [Bool]) -> Int? {
  claim if result is some(since) { 1 <= since <= by_round.size }
  claim if result is some(since) {
    (every at in since - 1..by_round.size { by_round[at] })
      and (since == 1 or not by_round[since - 2])
  } else {
    by_round.size == 0 or not by_round[by_round.size - 1]
  }

  rounds_before = by_round.find_last(false).map(at => at + 1) else 0
  if rounds_before < by_round.size { rounds_before + 1 } else { none }
}

// The club has been safe in every round from `answer` to `last`, and wasn't in the one before.
// It's none if the club isn't safe after `last`.
spec fn is_safe_since(answer: Int?, season: Season, club: Int, last: Int) -> Bool {
  since = answer else return not is_out_of_reach(season, club, last)
  1 <= since <= last
    and (every round in since..last + 1 { is_out_of_reach(season, club, round) })
    and (since == 1 or not is_out_of_reach(season, club, since - 1))
}

spec fn is_out_since(answer: Int?, season: Season, club: Int, last: Int) -> Bool {
  since = answer else return not is_eliminated(season, club, last)
  1 <= since <= last
    and (every round in since..last + 1 { is_eliminated(season, club, round) })
    and (since == 1 or not is_eliminated(season, club, since - 1))
}

spec fn is_settled(settled: Settled, season: Season, club: Int, last: Int) -> Bool {
  is_safe_since(settled.safe_since, season, club, last)
    and is_out_since(settled.out_since, season, club, last)
}

fn Settled.new(season: Season, ladders: [Ladder], club: ClubId) -> Settled {
  proved require ladders.size >= 1
  proved require every at, ladder in ladders {
    ladder.round == at + 1 and is_ranked(ladder, season)
  }

  claim is_settled(result, season, club, ladders.size)

  standings = ladders.map(ladder => ladder.rows[ladder.row_of(club)])
  safe = standings.map(standing => standing.is_safe)
  out = standings.map(standing => standing.is_out)
  prove every round in 1..ladders.size + 1 {
    safe[round - 1] == is_out_of_reach(season, club, round)
      and out[round - 1] == is_eliminated(season, club, round)
  }

  Settled { safe_since: unbroken_since(safe), out_since: unbroken_since(out) }
}

pub type History {
  pub readonly season: Season,
  pub readonly ladders: List<Ladder>,
  pub readonly shows_run_home: Bool,
  settled: List<Settled>,  // by club
}
  claim @ladders.size >= 1
  claim every at, ladder in @ladders {
    ladder.round == at + 1 and is_ranked(ladder, @season) and has_each_club_once(ladder, @season)
  }
  claim @settled.size == @season.clubs.size
  claim every club, settled in @settled { is_settled(settled, @season, club, @ladders.size) }
  // A round that's only partly played is never shown.
  claim every game in @season.games {
    every round in 1..@ladders.size + 1 { not is_awaited_in(game, round) }
  }

pub fn History.new(
  take season: Season,
  last_round: Round,
  shows_run_home: Bool = false,
) -> History {
  require last_round <= season.finished_rounds()
  claim identical(result.season, season) and result.ladders.size == last_round
  claim result.shows_run_home == shows_run_home

  ladders = ladders_through(season, last_round)
  settled = List.filled_by(season.clubs.size, club => Settled(season, ladders, club))
  History { season, ladders, shows_run_home, settled }
}

pub fn History.latest(self) -> read Ladder { @ladders[@ladders.size - 1] }

pub fn History.is_season_over(self) -> Bool {
  claim if has_whole_fixture(@season) { result == has_ended(@season, @ladders.size) }

  proof games_left_show_all_games(@season, @ladders[@ladders.size - 1])
  @ladders.size == @season.round_count() and @latest().rows.all(row => row.tally.games_left == 0)
}

pub spec fn has_ended(season: Season, round: Int) -> Bool {
  round == season.round_dates.size and every game in season.games { is_decided(game, round) }
}

proof fn games_left_show_all_games(season: Season, ladder: Ladder) {
  require is_ranked(ladder, season), has_each_club_once(ladder, season)
  claim if has_whole_fixture(season) {
    ladder.rows.all(row => row.tally.games_left == 0)
      == every game in season.games { is_decided(game, ladder.round) }
  }

  prove every game in season.games {
    if game.home < season.clubs.size and not is_decided(game, ladder.round) {
      not ladder.rows.all(row => row.tally.games_left == 0)
    }
  }
}

// The round after which a club's place in the finals became certain, and has stayed so.
pub fn History.safe_since(self, club: ClubId) -> Int? {
  claim is_safe_since(result, @season, club, @ladders.size)

  @settled[club].safe_since
}

// The round after which a club could no longer make the finals, and hasn't been able to since.
pub fn History.out_since(self, club: ClubId) -> Int? {
  claim is_out_since(result, @season, club, @ladders.size)

  @settled[club].out_since
}

pub fn History.shows_as_safe(self, club: ClubId, round: Int) -> Bool {
  claim if 1 <= round <= @ladders.size {
    result == every later in round..@ladders.size + 1 { is_out_of_reach(@season, club, later) }
  }

  @safe_since(club) is some(since) and since <= round
}

pub fn History.shows_as_out(self, club: ClubId, round: Int) -> Bool {
  claim if 1 <= round <= @ladders.size {
    result
      == (@shows_run_home
        and every later in round..@ladders.size + 1 { is_eliminated(@season, club, later) })
  }

  @shows_run_home and @out_since(club) is some(since) and since <= round
}

// A club is `tied` if it's fully tied across the finals line, so that the league has to decide.
pub type Qualification = safe_from(Int) | on_percentage | tied

// What the latest ladder says about a club's place in the finals.
pub fn History.qualification(self, standing: Standing) -> Qualification? {
  proved require @latest().rows.has(standing)

  spec ladder = @ladders[@ladders.size - 1]
  spec places = @season.finals_places
  spec is_safe = is_out_of_reach(@season, standing.club, @ladders.size)
  spec is_settled_by_ratio = has_ended(@season, @ladders.size) and not is_safe
  claim (result is some(:safe_from(_))) == is_safe
  claim if result is some(:safe_from(round)) { @safe_since(standing.club) == round }
  claim if has_whole_fixture(@season) {
    (result is some(:on_percentage))
      == (is_settled_by_ratio and worst_place(ladder, standing.tally) <= places)
  }

  claim if has_whole_fixture(@season) {
    (result is some(:tied))
      == (is_settled_by_ratio
        and best_place(ladder, standing.tally) <= places < worst_place(ladder, standing.tally))
  }

  if @safe_since(standing.club) is some(round) { return :safe_from(round) }
  if not @is_season_over() or @latest().position(standing) > @season.finals_places { return none }
  if @latest().last_position(standing) <= @season.finals_places { :on_percentage } else { :tied }
}

pub type Prospect = out_from(Int) | missed_on_percentage | needs_wins(Int) | in_the_hunt

// What the run home says about a club that hasn't qualified.
pub fn History.prospect(self, standing: Standing) -> Prospect? {
  proved require @latest().rows.has(standing)

  spec is_out = is_eliminated(@season, standing.club, @ladders.size)
  claim (result is not none) == (@shows_run_home and @qualification(standing) is none)
  claim if result is some(prospect) { (prospect is :out_from(_)) == is_out }
  claim if result is some(:out_from(round)) { @out_since(standing.club) == round }
  claim if result is some(prospect) and has_whole_fixture(@season) {
    (prospect is :missed_on_percentage) == (has_ended(@season, @ladders.size) and not is_out)
  }

  claim if result is some(:needs_wins(wins)) {
    is_fewest_wins(wins, @season, standing.club, @ladders.size)
  }

  claim if result is some(:in_the_hunt) {
    is_fewest_wins(none, @season, standing.club, @ladders.size)
  }

  if not @shows_run_home or @qualification(standing) is not none { return none }
  if @out_since(standing.club) is some(round) { return :out_from(round) }
  if @is_season_over() { return :missed_on_percentage }

  latest = @latest()
  tallies = List.filled_by(@season.clubs.size, club => latest.rows[latest.row_of(club)].tally)
  wins = wins_needed(@season, tallies, standing.club, latest.round) else return :in_the_hunt
  :needs_wins(wins)
}

pub fn History.finals_note(self, standing: Standing) -> Text {
  proved require @latest().rows.has(standing)

  match @qualification(standing) {
    some(:safe_from(round)) => "Safe from R{round}"
    some(:on_percentage) => "On percentage"
    some(:tied) => "Tied"
    none => match @prospect(standing) {
      some(:out_from(round)) => "Out from R{round}"
      some(:missed_on_percentage) => "Missed on percentage"
      some(:needs_wins(wins)) => "Win {wins} of {standing.tally.games_left}"
      some(:in_the_hunt) => "In the hunt"
      none => ""
    }
  }
}

pub fn History.title(self) -> Text { "{@season.league} {@season.year}".trim() }

pub fn History.subtitle(self) -> Text {
  rounds = @season.round_count()
  if @is_season_over() {
    return "The final ladder, after {rounds.with_noun("round", "rounds")}"
  }

  "The ladder after round {@ladders.size} of {rounds}"
}
