// What it means for a season's fixture to be whole. Safety is worked out from the games to come, so
// it's only right if none is missing.
import ./season { Bye, ClubId, Game, Season }
import ./tally { byes_left_after }

pub spec fn has_whole_fixture(season: Season) -> Bool {
  is_listed_through(season, season.round_dates.size)
}

// Each club is once in each round up to `last`, and there are no other games or byes.
pub spec fn is_listed_through(season: Season, last: Int) -> Bool {
  fits(season, last) and every round in 1..last + 1 {
    every club in 0..season.clubs.size { listings(season.games, season.byes, club, round) == 1 }
  }
}

// The earlier rounds are whole, and so far `round` has just the `listed` clubs, once each.
pub spec fn is_partly_listed(season: Season, round: Int, listed: Set<ClubId>) -> Bool {
  fits(season, round)
    and (every earlier in 1..round {
      every club in 0..season.clubs.size { listings(season.games, season.byes, club, earlier) == 1 }
    })
    and every club: ClubId {
      listings(season.games, season.byes, club, round) == Int(listed.has(club))
    }
}

spec fn listings(games: [Game], byes: [Bye], club: Int, round: Int) -> Int {
  games.count(game => game.round == round and (game.home == club or game.away == club))
    + byes.count(bye => bye.round == round and bye.club == club)
}

spec fn fits(season: Season, last: Int) -> Bool {
  (every game in season.games {
    game.round <= last and is_possible(game, season.clubs.size, season.round_dates.size)
  }) and every bye in season.byes { bye.round <= last and bye.club < season.clubs.size }
}

// It's between two different clubs of the league, and any result counts in one of the season's
// rounds, though never before its own.
pub spec fn is_possible(game: Game, club_count: Int, round_count: Int) -> Bool {
  game.home < club_count
    and game.away < club_count
    and game.home != game.away
    and match game.timing {
      :on_time => true
      :postponed => game.outcome is none or game.round == round_count
      :postponed_to(later) => game.round < later <= round_count
    }
}

pub proof fn each_round_left_has_a_listing(season: Season, club: Int, round: Int) {
  require has_whole_fixture(season), 0 <= club < season.clubs.size, round >= 0
  decreases season.round_dates.size - round
  claim listings_after(season.games, season.byes, club, round)
    == max(season.round_dates.size - round, 0)

  if round < season.round_dates.size {
    each_round_left_has_a_listing(season, club, round + 1)
    prove listings_after(season.games, season.byes, club, round)
      == listings(season.games, season.byes, club, round + 1)
        + listings_after(season.games, season.byes, club, round + 1)
  }
}

pub spec fn listings_after(games: [Game], byes: [Bye], club: Int, round: Int) -> Int {
  games.count(game => game.round > round and (game.home == club or game.away == club))
    + byes_left_after(byes, club, round)
}
