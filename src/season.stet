// A season as the secretary describes it: the rules, the clubs, the fixture and the results so far.
import colors { Color }

// These ranges are far beyond any real game. They keep a season's totals inside an Int.
pub const max_number = 1_000_000
pub type Count = Int where 0 <= it <= max_number
pub type SignedCount = Int where -max_number <= it <= max_number
pub type DeductedPoints = Int where 1 <= it <= max_number

pub type Total = Int where it >= 0
pub type Round = Int where 1 <= it <= max_number

// A club's index in `Season.clubs`.
pub type ClubId = Size

pub data Club { name: Text, colors: List<Color> = [] }

// The premiership points for each result. Only the club that forfeits can lose points.
pub data Rules {
  win: Count = 4,
  draw: Count = 2,
  loss: Count = 0,
  bye: Count = 0,
  cancelled: Count = 2,
  forfeit_win: Count = 4,
  forfeit_loss: SignedCount = 0,
  // The score that a forfeit is recorded as, which goes into both clubs' ratios.
  forfeit_winner_score: Count = 0,
  forfeit_loser_score: Count = 0,
}

pub data Score { goals: Count, behinds: Count }

pub fn Score.total(self) -> Int { 6 * @goals + @behinds }

pub type Side = home | away
pub type Outcome = played(home: Score, away: Score) | forfeited(by: Side) | cancelled

// A game that's `postponed` has no new date yet, unless it has an outcome. Only a last-round game
// can have both, since it has no later round to go to, and it counts in its own.
pub type Timing = on_time | postponed | postponed_to(Round)

pub data Game {
  round: Round,  // where the fixture first had it
  home: ClubId,
  away: ClubId,
  timing: Timing = :on_time,
  outcome: Outcome? = none,
}

pub data Bye { round: Round, club: ClubId }

// Premiership points that the league takes from a club.
pub data Deduction {
  round: Round,  // the first whose ladder is without them
  club: ClubId,
  points: DeductedPoints,
  reason: Text = "",
}

pub data Season {
  league: Text = "",
  year: Text = "",
  finals_places: Size,
  rules: Rules = Rules {},
  clubs: List<Club>,
  round_dates: List<Text>,  // one for each round, and empty where none was given
  games: List<Game> = [],
  byes: List<Bye> = [],
  deductions: List<Deduction> = [],  // in the file's order, and so by round
}

pub fn Game.side_of(self, club: ClubId) -> Side? {
  if club == @home { :home } else if club == @away { :away } else { none }
}

// The round whose ladder first includes this game.
pub fn Game.due_round(self) -> Round? {
  match @timing {
    :on_time => @round
    :postponed => if @outcome is none { none } else { @round }
    :postponed_to(round) => round
  }
}

// The outcome as it was known after a round. All that the ladders know of results comes from here.
pub fn Game.outcome_after(self, round: Int) -> Outcome? {
  if @due_round() is some(due) and due <= round { @outcome } else { none }
}

// Otherwise it's still to come after that round.
pub fn Deduction.is_made_by(self, round: Int) -> Bool { @round <= round }

pub fn Season.round_count(self) -> Size { @round_dates.size }

// The number of rounds, from the first, in which every game has a result or was postponed.
pub fn Season.finished_rounds(self) -> Size {
  claim every game in @games {
    every round in 1..result + 1 { not is_awaited_in(game, round) }
  }

  claim result == @round_dates.size or any game in @games { is_awaited_in(game, result + 1) }

  open_rounds =
    @games.filter_map(game => if game.outcome is none { game.due_round() } else { none })
  if open_rounds.min() is some(first) { first - 1 } else { @round_count() }
}

// The game should be played in this round, and has no result yet.
pub spec fn is_awaited_in(game: Game, round: Int) -> Bool {
  game.outcome is none and match game.timing {
    :on_time => game.round == round
    :postponed => false
    :postponed_to(later) => later == round
  }
}
