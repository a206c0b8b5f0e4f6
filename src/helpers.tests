// Builds small seasons for tests.
import ./season { Club, ClubId, Game, Round, Score, Season }

// A season of three rounds, whose clubs are named A, B, C and so on.
pub fn season_of(club_count: Size, finals_places: Size, games: [Game]) -> Season {
  Season {
    finals_places,
    clubs: List.filled_by(club_count, id => Club { name: "{Char(u8(65 + id))}" }),
    round_dates: ["", "", ""],
    games: copy games,
  }
}

// A game in which only behinds were kicked, so that the scores are the totals.
pub fn played(round: Round, home: ClubId, home_score: Int, away: ClubId, away_score: Int) -> Game {
  Game {
    round,
    home,
    away,
    outcome: :played(
      Score { goals: 0, behinds: home_score },
      Score { goals: 0, behinds: away_score },
    ),
  }
}
