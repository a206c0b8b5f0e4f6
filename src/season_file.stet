// Reads a whole season file. A club's safety depends on every game to come, so the fixture has to
// be complete: each round is there, and has each club once.
import ./game_line { ClubIndex, read_game }
import ./heading { read_heading }
import ./lines { Line, Mistake, meaningful_lines }
import ./season { Bye, Club, ClubId, Deduction, Round, Season, is_awaited_in, max_number }
import ./tally { is_decided }
import ./whole_fixture { has_whole_fixture, is_listed_through, is_partly_listed }

// The number on a line such as "round 3" or "round 3: 18 Apr".
fn round_number(line: Line) -> Int? { line.key_and_value().0.strip_prefix("round ")?.to_int() }

// Reads "Club, points" or "Club, points, reason". The reason may have commas of its own.
fn read_deduction(line: Line, value: Str, round: Round, clubs: ClubIndex) -> Deduction {
  (name, some(rest)) = value.cut(',')
    else fail line.mistake("expected a club and its points, as in \"deduct: Club, 4, reason\"")
  (number, after) = rest.cut(',')
  club = clubs.find(line, name.trim())
  points = line.unsigned_number(number.trim(), 1, max_number)
  reason = after else ""
  if reason.get(0) is some('0'..='9') {
    fail line.mistake("write the points without a comma, or put a space before the reason")
  }

  Deduction { round, club, points, reason: reason.trim() }
}

// Reads "Club" or "Club, Club, ...".
fn read_byes(line: Line, value: Str, round: Round, clubs: ClubIndex) -> List<Bye> {
  claim if succeeds {
    every bye in result { bye.round == round and bye.club < clubs.size }
  }

  value.split(',').map(name => Bye { round, club: clubs.find(line, name.trim()) })
}

// Checks that each club has just one game or bye in a round.
type RollCall { round: Round, listed: Set<ClubId> = Set() }

fn RollCall.add(edit self, line: Line, club: ClubId, clubs: [Club]) {
  if @listed.has(club) {
    fail line.mistake("{clubs[club].name} is in round {@round} twice")
  }

  @listed.add(club)
}

fn RollCall.check_none_is_missing(self, title: Line, clubs: [Club]) {
  for id, club in clubs {
    if not @listed.has(id) {
      fail title.mistake("{club.name} has no game or bye in round {@round}")
    }
  }
}

// Returns the line of each game that it adds.
fn read_round(
  edit season: Season,
  round: Round,
  title: Line,
  body: [Line],
  clubs: ClubIndex,
) -> List<Line> {
  proved require is_listed_through(season, round - 1) and clubs.size == season.clubs.size
  claim if succeeds { is_listed_through(season, round) }
  claim season.clubs.size == old season.clubs.size
    and season.finals_places == old season.finals_places
  claim season.round_dates.size == old season.round_dates.size

  var roll = RollCall { round }, game_lines = List<Line>()
  for line in body {
    invariant is_partly_listed(season, round, roll.listed)

    match line.key_and_value() {
      ("deduct", some(value)) => season.deductions.push(read_deduction(line, value, round, clubs))
      ("bye", some(value)) => for bye in read_byes(line, value, round, clubs) {
        invariant is_partly_listed(season, round, roll.listed)

        roll.add(line, bye.club, season.clubs)
        season.byes.push(bye)
      }
      else => {
        game = read_game(line, round, season.round_count(), clubs)
        roll.add(line, game.home, season.clubs)
        roll.add(line, game.away, season.clubs)
        season.games.push(game)
        game_lines.push(line)
      }
    }
  }

  roll.check_none_is_missing(title, season.clubs)
  season.round_dates[round - 1] = title.key_and_value().1 else ""
  game_lines
}

// A game with no result, when later rounds have been played, has been overlooked. Forfeits and
// cancellations don't show that, since they can be known weeks ahead.
fn check_no_result_is_missing(season: Season, game_lines: [Line]) {
  claim if succeeds and has_whole_fixture(season) { not has_overlooked_result(season) }

  open_round = season.finished_rounds() + 1
  is_overtaken = season.games.any(game => {
    game.outcome is some(:played(_, _)) and game.outcome_after(open_round) is none
  })

  if not is_overtaken { return }

  at = season.games.find_where(game => game.outcome is none and game.due_round() == open_round)
    else panic("an unfinished round has a game with no result")
  if season.games[at].timing is :postponed_to(round) {
    advice = `give its result, a later round, or plain "postponed"`
    fail game_lines[at].mistake(
      "this game was postponed to round {round}, and later rounds have scores, so {advice}"
    )
  }

  fail game_lines[at].mistake(
    "later rounds have scores, so give this game's result or mark it postponed"
  )
}

// One game is waiting for its result, and another has a score that counts in a later round.
pub spec fn has_overlooked_result(season: Season) -> Bool {
  any round in 1..season.round_dates.size + 1 {
    (any game in season.games { is_awaited_in(game, round) }) and any game in season.games {
      game.outcome is some(:played(_, _)) and not is_decided(game, round)
    }
  }
}

pub fn read_season(file: Str) -> Season {
  claim if succeeds {
    has_whole_fixture(result) and not has_overlooked_result(result)
  }

  claim if succeeds {
    result.clubs.size >= 2 and 1 <= result.finals_places <= result.clubs.size
  }

  lines = meaningful_lines(file)
  var starts = List<Size>()
  for at, line in lines {
    if round_number(line) is not none { starts.push(at) }
  }

  var season = read_heading(lines[..starts.first() else lines.size])
  clubs = ClubIndex(season.clubs)
  round_count = season.round_count()
  var game_lines = List<Line>()
  for done, start in starts {
    invariant is_listed_through(season, done) and done <= round_count

    title = lines[start]
    if done == round_count {
      fail title.mistake("the season has only {round_count.with_noun("round", "rounds")}")
    }

    if round_number(title) != done + 1 { fail title.mistake("expected round {done + 1}") }
    body = lines[start + 1..starts.get(done + 1) else lines.size]
    game_lines.append(read_round(edit season, done + 1, title, body, clubs))
  }

  if starts.size < round_count {
    fail Mistake {
      line: none,
      message: "round {starts.size + 1} is missing. List every round, even those still to be played",
    }
  }

  check_no_result_is_missing(season, game_lines)
  season
}

// True of every season that can be read, and of most that have a mistake. It takes two lines, since
// a printed ladder's title could look like either one.
pub fn looks_like_season(file: Str) -> Bool {
  lines = meaningful_lines(file) catch _ { return false }
  ["league", "club"].all(key => lines.any(line => line.key_and_value().0 == key))
}
