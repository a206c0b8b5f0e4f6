// Reads one game, as in "Boort 12.8 (80) v Donald 9.11 (65), postponed to round 9".
import unicode
import ./heading { looks_like_score }
import ./lines { Line }
import ./season { Club, ClubId, Game, Outcome, Round, Score, Timing }
import ./whole_fixture { is_possible }

// Finds clubs by name, in any case.
pub type ClubIndex { ids: Map<Text, ClubId>, pub readonly size: Size }
  claim every _, id in @ids { id < @size }

pub fn ClubIndex.new(clubs: [Club]) -> ClubIndex {
  claim result.size == clubs.size

  var ids = Map<Text, ClubId>()
  for id, club in clubs { ids[unicode.name_key(club.name)] = id }
  ClubIndex { ids, size: clubs.size }
}

pub fn ClubIndex.find(self, line: Line, name: Str) -> ClubId {
  claim if succeeds { result < @size }

  @ids.get(unicode.name_key(name)) else fail line.mistake("no club is called \"{name}\"")
}

// Reads "12.8" or "12.8 (80)". The total is only there to catch a slip.
fn read_score(line: Line, words: [Str]) -> Score {
  if words[0].cut('.') is (goals, some(behinds)) and words.size <= 2 {
    score = Score { goals: line.count(goals), behinds: line.count(behinds) }
    if words.get(1) is some(total) and total != "({score.total()})" {
      fail line.mistake("{words[0]} makes ({score.total()}), not {total}")
    }

    return score
  }

  fail line.mistake("expected a score such as 12.8 or 12.8 (80), but found \"{words.join(" ")}\"")
}

fn read_side(line: Line, words: [Str], clubs: ClubIndex) -> (ClubId, Score?) {
  name_end = words.find_where(word => looks_like_score(word)) else words.size
  club = clubs.find(line, words[..name_end].join(" "))
  if name_end == words.size { (club, none) } else { (club, read_score(line, words[name_end..])) }
}

fn read_timing(line: Line, note: Str, round: Round, round_count: Int) -> Timing? {
  if note == "postponed" { return :postponed }
  later = try note.strip_prefix("postponed to round ")
  if round == round_count {
    fail line.mistake("there's no later round, so write just \"postponed\", with any result")
  }

  :postponed_to(line.whole_number(later, round + 1, round_count))
}

fn read_outcome(line: Line, note: Str, game: Game, clubs: ClubIndex) -> Outcome {
  if note == "cancelled" { return :cancelled }
  name = note.strip_suffix(" forfeited") else fail line.mistake(
    "expected postponed, postponed to round N, cancelled or CLUB forfeited, but found \"{note}\""
  )
  side = game.side_of(clubs.find(line, name))
    else fail line.mistake("the club that forfeited isn't in this game")
  :forfeited(side)
}

pub fn read_game(line: Line, round: Round, round_count: Int, clubs: ClubIndex) -> Game {
  claim if succeeds {
    result.round == round and is_possible(result, clubs.size, round_count)
  }

  parts = line.text.split(',').list()
  words = parts[0].words().list()
  versus = words.find_where(word => word.equals_no_case_ascii("v"))
    else fail line.mistake("expected a game such as \"Home v Away\", \"bye: Club\" or a round")
  (home, home_score) = read_side(line, words[..versus], clubs)
  (away, away_score) = read_side(line, words[versus + 1..], clubs)
  if home == away { fail line.mistake("a club can't play itself") }

  outcome: Outcome? = match (home_score, away_score) {
    (some(first), some(second)) => :played(first, second)
    (none, none) => none
    else => fail line.mistake("only one club has a score")
  }

  var game = Game { round, home, away, outcome }
  for part in parts[1..] {
    note = part.trim().lower_ascii()
    if read_timing(line, note, round, round_count) is some(timing) {
      if game.timing is not :on_time { fail line.mistake("the game is postponed twice") }
      game.timing = timing
    } else {
      noted = read_outcome(line, note, game, clubs)
      if game.outcome is not none { fail line.mistake("the game has two results") }
      game.outcome = noted
    }
  }

  if game.timing is :postponed and game.outcome is not none and round != round_count {
    fail line.mistake("say when this result counts, with \"postponed to round N\"")
  }

  game
}
