// Lists the games and byes that each club has to come, as they were known after a round.
import ./history { History }
import ./season { ClubId, Game, Round, Season, max_number }
import ./tally { is_decided }

pub type Meeting = hosts(ClubId) | visits(ClubId) | bye

// `round` is none for a postponed game that has no new date.
pub data Engagement { round: Round?, meeting: Meeting }

pub fn Meeting.label(self, season: Season) -> Text {
  match self {
    :hosts(club) => "v {season.clubs[club].name}"
    :visits(club) => "at {season.clubs[club].name}"
    :bye => "bye"
  }
}

pub fn round_label(round: Round?) -> Text {
  if round is some(number) { "R{number}" } else { "TBA" }
}

fn meeting_of(game: Game, club: ClubId) -> Meeting? {
  match try game.side_of(club) {
    :home => :hosts(game.away)
    :away => :visits(game.home)
  }
}

// A game of a later round stays in that round, since nothing that happened to it is known yet.
fn as_fixtured(game: Game, club: ClubId, round: Int) -> Engagement? {
  if game.round <= round { return none }
  Engagement { round: game.round, meeting: try meeting_of(game, club) }
}

fn as_postponed(game: Game, club: ClubId, round: Int) -> Engagement? {
  if game.round > round or game.outcome_after(round) is not none { return none }
  Engagement { round: game.due_round(), meeting: try meeting_of(game, club) }
}

fn engagements_after(season: Season, club: ClubId, round: Int) -> List<Engagement> {
  fixtured = season.games.filter_map(game => as_fixtured(game, club, round))
  byes = season.byes
    .filter(bye => bye.club == club and bye.round > round)
    .map(bye => Engagement { round: bye.round, meeting: :bye })
  postponed = season.games.filter_map(game => as_postponed(game, club, round))

  // The sort is stable, so postponed games follow a round's own, and keep their fixture order.
  (fixtured + byes + postponed).sorted_by(engagement => engagement.round else (max_number + 1))
}

pub data RunHome { club: ClubId, engagements: List<Engagement> }

// In ladder order, for each club that has something to come. It's empty without --run-home.
pub fn runs_home(history: History) -> List<RunHome> {
  if not history.shows_run_home { return [] }

  latest = history.latest()
  latest.rows
    .map(row => RunHome {
      club: row.club,
      engagements: engagements_after(history.season, row.club, latest.round),
    })
    .filter(run => not run.engagements.is_empty())
}

// The fixture is the same, and so is what was known after `round` of the games up to then.
spec fn looks_the_same(a: Game, b: Game, round: Int) -> Bool {
  a.round == b.round
    and a.home == b.home
    and a.away == b.away
    and (a.round > round or (a.timing == b.timing and is_decided(a, round) == is_decided(b, round)))
}

// No result, and nothing that has happened to a later round's game, changes the games to come.
pub proof fn games_to_come_hide_later_news(a: Season, b: Season, club: ClubId, round: Round) {
  require a.byes == b.byes, a.games.size == b.games.size
  require every at, game in a.games { looks_the_same(game, b.games[at], round) }
  claim engagements_after(a, club, round) == engagements_after(b, club, round)

  listings_are_the_same(a.games, b.games, club, round)
}

proof fn listings_are_the_same(a: [Game], b: [Game], club: ClubId, round: Round) {
  require a.size == b.size, every at, game in a { looks_the_same(game, b[at], round) }
  claim a.filter_map(game => as_fixtured(game, club, round))
    == b.filter_map(game => as_fixtured(game, club, round))
  claim a.filter_map(game => as_postponed(game, club, round))
    == b.filter_map(game => as_postponed(game, club, round))

  if a.size > 0 {
    listings_are_the_same(a[..a.size - 1], b[..b.size - 1], club, round)
  }
}
