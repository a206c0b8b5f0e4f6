// A season and its ladders up to some round, which is all that's printed or drawn.
import ./ladder { Ladder, Standing, has_each_club_once, is_ranked, ladders_through }
import ./season { ClubId, Round, Season, is_awaited_in }
import ./tally { is_decided, is_to_come }
import ./whole_fixture { has_whole_fixture }

pub type History { pub readonly season: Season, pub readonly ladders: List<Ladder> }
  claim @ladders.size >= 1
  claim every at, ladder in @ladders {
    ladder.round == at + 1 and is_ranked(ladder, @season) and has_each_club_once(ladder, @season)
  }
  // A round that's only partly played is never shown.
  claim every game in @season.games {
    every round in 1..@ladders.size + 1 { not is_awaited_in(game, round) }
  }

pub fn History.new(take season: Season, last_round: Round) -> History {
  require last_round <= season.finished_rounds()
  claim identical(result.season, season) and result.ladders.size == last_round

  ladders = ladders_through(season, last_round)
  History { season, ladders }
}

pub fn History.latest(self) -> read Ladder { @ladders[@ladders.size - 1] }

pub fn History.is_season_over(self) -> Bool {
  claim if has_whole_fixture(@season) { result == has_ended(@season, @ladders.size) }

  proof games_left_show_all_games(@season, @ladders[@ladders.size - 1])
  @ladders.size == @season.round_count() and @latest().rows.all(row => row.tally.games_left == 0)
}

spec fn has_ended(season: Season, round: Int) -> Bool {
  round == season.round_dates.size and every game in season.games { is_decided(game, round) }
}

proof fn games_left_show_all_games(season: Season, ladder: Ladder) {
  require is_ranked(ladder, season), has_each_club_once(ladder, season)
  claim if has_whole_fixture(season) {
    ladder.rows.all(row => row.tally.games_left == 0)
      == every game in season.games { is_decided(game, ladder.round) }
  }

  prove every game in season.games {
    if game.home < season.clubs.size and not is_decided(game, ladder.round) {
      not ladder.rows.all(row => row.tally.games_left == 0)
    }
  } by {
    prove ladder.rows.map(row => row.club).has(game.home)
    prove is_to_come(game, game.home, ladder.round)
    prove season.games.count(other => is_to_come(other, game.home, ladder.round)) > 0
  }
}

// The round after which a club's place in the finals became certain.
pub fn History.safe_since(self, club: ClubId) -> Int? {
  @ladders.first_where(ladder => ladder.rows[ladder.row_of(club)].is_safe)?.round
}

// What the latest ladder says about a club's place in the finals.
pub fn History.finals_note(self, standing: Standing) -> Text {
  if @safe_since(standing.club) is some(round) { return "Safe from R{round}" }
  if not @is_season_over() or @latest().position(standing) > @season.finals_places { return "" }
  if @latest().last_position(standing) <= @season.finals_places { "On percentage" } else { "Tied" }
}

pub fn History.title(self) -> Text { "{@season.league} {@season.year}".trim() }

pub fn History.subtitle(self) -> Text {
  rounds = @season.round_count()
  if @is_season_over() {
    return "The final ladder, after {rounds.with_noun("round", "rounds")}"
  }

  "The ladder after round {@ladders.size} of {rounds}"
}
