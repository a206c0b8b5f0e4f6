// Reads a whole season file. A club's safety depends on every game to come, so the fixture has to
// be complete: each round is there, and has each club once.
import ./game_line { ClubIndex, read_game }
import ./heading { read_heading }
import ./lines { Line, Mistake, meaningful_lines }
import ./season { Bye, ClubId, Round, Season }

// The number on a line such as "round 3" or "round 3: 18 Apr".
fn round_number(line: Line) -> Int? { line.key_and_value().0.strip_prefix("round ")?.to_int() }

// Returns the line of each game that it adds.
fn read_round(
  edit season: Season,
  round: Round,
  title: Line,
  body: [Line],
  clubs: ClubIndex,
) -> List<Line> {
  var listed = Set<ClubId>(), game_lines = List<Line>()
  for line in body {
    var named = List<ClubId>()
    if line.key_and_value() is ("bye", some(names)) {
      named = names.split(',').map(name => clubs.find(line, name.trim()))
      for club in named { season.byes.push(Bye { round, club }) }
    } else {
      game = read_game(line, round, season.round_count(), clubs)
      named = [game.home, game.away]
      season.games.push(game)
      game_lines.push(line)
    }

    for club in named {
      if listed.has(club) {
        fail line.mistake("{season.clubs[club].name} is in round {round} twice")
      }

      listed.add(club)
    }
  }

  for id, club in season.clubs {
    if not listed.has(id) {
      fail title.mistake("{club.name} has no game or bye in round {round}")
    }
  }

  season.round_dates[round - 1] = title.key_and_value().1 else ""
  game_lines
}

// A game with no result, when later rounds have been played, has been overlooked. Forfeits and
// cancellations don't show that, since they can be known weeks ahead.
fn check_no_result_is_missing(season: Season, game_lines: [Line]) {
  open_round = season.finished_rounds() + 1
  is_overtaken = season.games.any(game => {
    game.outcome is some(:played(_, _)) and game.outcome_after(open_round) is none
  })

  if not is_overtaken { return }

  at = season.games.find_where(game => game.outcome is none and game.due_round() == open_round)
    else panic("an unfinished round has a game with no result")
  fail game_lines[at].mistake(
    "later rounds have scores, so give this game's result or mark it postponed"
  )
}

pub fn read_season(file: Str) -> Season {
  lines = meaningful_lines(file)
  var starts = List<Size>()
  for at, line in lines {
    if round_number(line) is not none { starts.push(at) }
  }

  var season = read_heading(lines[..starts.first() else lines.size])
  clubs = ClubIndex(season.clubs)
  round_count = season.round_count()
  var game_lines = List<Line>()
  for done, start in starts {
    title = lines[start]
    if done == round_count {
      fail title.mistake("the season has only {round_count.with_noun("round", "rounds")}")
    }

    if round_number(title) != done + 1 { fail title.mistake("expected round {done + 1}") }
    body = lines[start + 1..starts.get(done + 1) else lines.size]
    game_lines.append(read_round(edit season, done + 1, title, body, clubs))
  }

  if starts.size < round_count {
    fail Mistake {
      line: none,
      message: "round {starts.size + 1} is missing. List every round, even those still to be played",
    }
  }

  check_no_result_is_missing(season, game_lines)
  season
}
