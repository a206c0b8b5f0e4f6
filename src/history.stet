// A season and its ladders up to some round, which is all that's printed or drawn.
import ./ladder { Ladder, Standing, ladders_through }
import ./season { ClubId, Round, Season }

pub type History { pub readonly season: Season, pub readonly ladders: List<Ladder> }

pub fn History.new(take season: Season, last_round: Round) -> History {
  require last_round <= season.finished_rounds()

  ladders = ladders_through(season, last_round)
  History { season, ladders }
}

pub fn History.latest(self) -> read Ladder { @ladders[@ladders.size - 1] }

pub fn History.is_season_over(self) -> Bool {
  @ladders.size == @season.round_count() and @latest().rows.all(row => row.tally.games_left == 0)
}

// The round after which a club's place in the finals became certain.
pub fn History.safe_since(self, club: ClubId) -> Int? {
  @ladders.first_where(ladder => ladder.rows[ladder.row_of(club)].is_safe)?.round
}

// What the latest ladder says about a club's place in the finals.
pub fn History.finals_note(self, standing: Standing) -> Text {
  if @safe_since(standing.club) is some(round) { return "Safe from R{round}" }
  if not @is_season_over() or @latest().position(standing) > @season.finals_places { return "" }
  if @latest().last_position(standing) <= @season.finals_places { "On percentage" } else { "Tied" }
}

pub fn History.title(self) -> Text { "{@season.league} {@season.year}".trim() }

pub fn History.subtitle(self) -> Text {
  rounds = @season.round_count()
  if @is_season_over() {
    return "The final ladder, after {rounds.with_noun("round", "rounds")}"
  }

  "The ladder after round {@ladders.size} of {rounds}"
}
