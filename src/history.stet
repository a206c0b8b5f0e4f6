// A season and its ladders up to some round, which is all that's printed or drawn.
import ./enough_wins { is_fewest_wins }
import ./ladder {
  Ladder, Standing, best_place, has_each_club_once, is_ranked, ladders_through, worst_place,
}
import ./safety { elimination_lasts, is_out_after, is_safe_after, safety_lasts }
import ./season { ClubId, Round, Season, is_awaited_in }
import ./tally { games_left_after, is_decided }
import ./whole_fixture { has_whole_fixture }
import ./wins_needed { wins_needed }

// The first round after which a club was safe, or was out. It stays so from then on.
type Settled { safe_since: Int?, out_since: Int? }

// Up to round `last`, the club is safe in just the rounds from `answer` on.
spec fn is_safe_since(answer: Int?, season: Season, club: Int, last: Int) -> Bool {
  1 <= (answer else last) <= last and every round in 1..last + 1 {
    is_safe_after(season, club, round) == (answer is some(since) and since <= round)
  }
}

spec fn is_out_since(answer: Int?, season: Season, club: Int, last: Int) -> Bool {
  1 <= (answer else last) <= last and every round in 1..last + 1 {
    is_out_after(season, club, round) == (answer is some(since) and since <= round)
  }
}

spec fn is_settled(settled: Settled, season: Season, club: Int, last: Int) -> Bool {
  is_safe_since(settled.safe_since, season, club, last)
    and is_out_since(settled.out_since, season, club, last)
}

fn Settled.new(season: Season, ladders: [Ladder], club: ClubId) -> Settled {
  proved require ladders.size >= 1
  proved require every at, ladder in ladders {
    ladder.round == at + 1 and is_ranked(ladder, season)
  }

  claim is_settled(result, season, club, ladders.size)

  standings = ladders.map(ladder => ladder.rows[ladder.row_of(club)])
  safe_since = standings.find_where(standing => standing.is_safe).map(at => at + 1)
  out_since = standings.find_where(standing => standing.is_out).map(at => at + 1)
  prove every round in 1..ladders.size + 1 {
    is_safe_after(season, club, round) == (safe_since is some(since) and since <= round)
  } by {
    prove standings[round - 1].is_safe == is_safe_after(season, club, round)
    if safe_since is some(since) and since <= round { safety_lasts(season, club, since, round) }
  }

  prove every round in 1..ladders.size + 1 {
    is_out_after(season, club, round) == (out_since is some(since) and since <= round)
  } by {
    prove standings[round - 1].is_out == is_out_after(season, club, round)
    if out_since is some(since) and since <= round { elimination_lasts(season, club, since, round) }
  }

  Settled { safe_since, out_since }
}

pub type History {
  pub readonly season: Season,
  pub readonly ladders: List<Ladder>,
  pub readonly shows_run_home: Bool,
  settled: List<Settled>,  // by club
}
  claim @ladders.size >= 1
  claim every at, ladder in @ladders {
    ladder.round == at + 1 and is_ranked(ladder, @season) and has_each_club_once(ladder, @season)
  }
  claim @settled.size == @season.clubs.size
  claim every club, settled in @settled { is_settled(settled, @season, club, @ladders.size) }
  // A round that's only partly played is never shown.
  claim every game in @season.games {
    every round in 1..@ladders.size + 1 { not is_awaited_in(game, round) }
  }

pub fn History.new(
  take season: Season,
  last_round: Round,
  shows_run_home: Bool = false,
) -> History {
  require last_round <= season.finished_rounds()
  claim identical(result.season, season) and result.ladders.size == last_round
  claim result.shows_run_home == shows_run_home

  ladders = ladders_through(season, last_round)
  settled = List.filled_by(season.clubs.size, club => Settled(season, ladders, club))
  History { season, ladders, shows_run_home, settled }
}

pub fn History.latest(self) -> read Ladder { @ladders[@ladders.size - 1] }

pub fn History.is_season_over(self) -> Bool {
  claim if has_whole_fixture(@season) { result == has_ended(@season, @ladders.size) }

  proof games_left_show_all_games(@season, @ladders[@ladders.size - 1])
  @ladders.size == @season.round_count() and @latest().rows.all(row => row.tally.games_left == 0)
}

pub spec fn has_ended(season: Season, round: Int) -> Bool {
  round == season.round_dates.size and every game in season.games { is_decided(game, round) }
}

proof fn games_left_show_all_games(season: Season, ladder: Ladder) {
  require is_ranked(ladder, season), has_each_club_once(ladder, season)
  claim if has_whole_fixture(season) {
    ladder.rows.all(row => row.tally.games_left == 0)
      == every game in season.games { is_decided(game, ladder.round) }
  }

  prove every game in season.games {
    if game.home < season.clubs.size and not is_decided(game, ladder.round) {
      not ladder.rows.all(row => row.tally.games_left == 0)
    }
  } by {
    prove is_decided(game, ladder.round)
      or games_left_after(season.games, game.home, ladder.round) > 0
  }
}

// The round after which a club's place in the finals became certain.
pub fn History.safe_since(self, club: ClubId) -> Int? {
  claim is_safe_since(result, @season, club, @ladders.size)

  @settled[club].safe_since
}

// The round after which a club could no longer make the finals.
pub fn History.out_since(self, club: ClubId) -> Int? {
  claim is_out_since(result, @season, club, @ladders.size)

  @settled[club].out_since
}

pub fn History.shows_as_safe(self, club: ClubId, round: Int) -> Bool {
  claim if 1 <= round <= @ladders.size { result == is_safe_after(@season, club, round) }

  @safe_since(club) is some(since) and since <= round
}

pub fn History.shows_as_out(self, club: ClubId, round: Int) -> Bool {
  claim if 1 <= round <= @ladders.size {
    result == (@shows_run_home and is_out_after(@season, club, round))
  }

  @shows_run_home and @out_since(club) is some(since) and since <= round
}

// A club is `tied` if it's fully tied across the finals line, so that the league has to decide.
pub type Qualification = safe_from(Int) | on_percentage | tied

// What the latest ladder says about a club's place in the finals.
pub fn History.qualification(self, standing: Standing) -> Qualification? {
  proved require @latest().rows.has(standing)

  spec ladder = @ladders[@ladders.size - 1]
  spec places = @season.finals_places
  spec is_safe = is_safe_after(@season, standing.club, @ladders.size)
  spec is_settled_by_ratio = has_ended(@season, @ladders.size) and not is_safe
  claim (result is some(:safe_from(_))) == is_safe
  claim if result is some(:safe_from(round)) { @safe_since(standing.club) == round }
  claim if has_whole_fixture(@season) {
    (result is some(:on_percentage))
      == (is_settled_by_ratio and worst_place(ladder, standing.tally) <= places)
  }

  claim if has_whole_fixture(@season) {
    (result is some(:tied))
      == (is_settled_by_ratio
        and best_place(ladder, standing.tally) <= places < worst_place(ladder, standing.tally))
  }

  if @safe_since(standing.club) is some(round) { return :safe_from(round) }
  if not @is_season_over() or @latest().position(standing) > @season.finals_places { return none }
  if @latest().last_position(standing) <= @season.finals_places { :on_percentage } else { :tied }
}

pub type Prospect = out_from(Int) | missed_on_percentage | needs_wins(Int) | in_the_hunt

// What the run home says about a club that hasn't qualified.
pub fn History.prospect(self, standing: Standing) -> Prospect? {
  proved require @latest().rows.has(standing)

  spec is_out = is_out_after(@season, standing.club, @ladders.size)
  claim (result is not none) == (@shows_run_home and @qualification(standing) is none)
  claim if result is some(prospect) { (prospect is :out_from(_)) == is_out }
  claim if result is some(:out_from(round)) { @out_since(standing.club) == round }
  claim if result is some(prospect) and has_whole_fixture(@season) {
    (prospect is :missed_on_percentage) == (has_ended(@season, @ladders.size) and not is_out)
  }

  claim if result is some(:needs_wins(wins)) {
    is_fewest_wins(wins, @season, standing.club, @ladders.size)
  }

  claim if result is some(:in_the_hunt) {
    is_fewest_wins(none, @season, standing.club, @ladders.size)
  }

  if not @shows_run_home or @qualification(standing) is not none { return none }
  if @out_since(standing.club) is some(round) { return :out_from(round) }
  if @is_season_over() { return :missed_on_percentage }

  latest = @latest()
  tallies = List.filled_by(@season.clubs.size, club => latest.rows[latest.row_of(club)].tally)
  wins = wins_needed(@season, tallies, standing.club, latest.round) else return :in_the_hunt
  :needs_wins(wins)
}

pub fn History.finals_note(self, standing: Standing) -> Text {
  proved require @latest().rows.has(standing)

  match @qualification(standing) {
    some(:safe_from(round)) => "Safe from R{round}"
    some(:on_percentage) => "On percentage"
    some(:tied) => "Tied"
    none => match @prospect(standing) {
      some(:out_from(round)) => "Out from R{round}"
      some(:missed_on_percentage) => "Missed on percentage"
      some(:needs_wins(wins)) => "Win {wins} of {standing.tally.games_left}"
      some(:in_the_hunt) => "In the hunt"
      none => ""
    }
  }
}

pub fn History.title(self) -> Text { "{@season.league} {@season.year}".trim() }

pub fn History.subtitle(self) -> Text {
  rounds = @season.round_count()
  if @is_season_over() {
    return "The final ladder, after {rounds.with_noun("round", "rounds")}"
  }

  "The ladder after round {@ladders.size} of {rounds}"
}
