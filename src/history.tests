// Checks the whole way from a file's text to its ladders against a plain model, which calls none of
// the program. Five clubs play each other once, with scores so small that ties are common.
import ./season_file { read_season }

type Small = Int where 0 <= it <= 2
type Points = Int where 0 <= it <= 4
type Penalty = Int where -2 <= it <= 1
type Places = Int where 1 <= it <= 5

type Ending = kicked(Small, Small, Small, Small) | home_forfeit | away_forfeit | washout
type Fate = on_time(Ending) | next_round(Ending) | never_played

data League {
  finals: Places,
  win: Points,
  draw: Points,
  loss: Points,
  bye: Points,
  washout: Points,
  forfeit_win: Points,
  forfeit_loss: Penalty,
  fates: [Fate; 10],
}

// Games 0 and 1 are in round 1, and so on. Club r - 1 has the bye in round r.
fn pairing(game: Int) -> (Int, Int) {
  gap = game % 2 + 1
  ((game / 2 + gap) % 5, (game / 2 + 5 - gap) % 5)
}

// The round in which a game counts, and how it ended.
fn League.ending(self, game: Int) -> (Int, Ending)? {
  match @fates[game] {
    :on_time(ending) => (game / 2 + 1, ending)
    :next_round(ending) => (min(game / 2 + 2, 5), ending)
    :never_played => none
  }
}

fn League.game_line(self, game: Int) -> Text {
  (home, away) = pairing(game)
  (round, ending) = @ending(game) else return "C{home} v C{away}, postponed"
  note = if round > game / 2 + 1 { ", postponed to round {round}" } else { "" }
  match ending {
    :kicked(a, b, c, d) => "C{home} {a}.{b} v C{away} {c}.{d}{note}"
    :home_forfeit => "C{home} v C{away}{note}, C{home} forfeited"
    :away_forfeit => "C{home} v C{away}{note}, C{away} forfeited"
    :washout => "C{home} v C{away}{note}, cancelled"
  }
}

fn League.file(self) -> Text {
  var text = "league: L\nrounds: 5\nfinals: {@finals}\nwin: {@win}\ndraw: {@draw}\nloss: {@loss}\n"
  text += "bye: {@bye}\ncancelled: {@washout}\nforfeit win: {@forfeit_win}\n"
  text += "forfeit loss: {@forfeit_loss}\nforfeit score: 6-1\n"
  for club in 0..5 { text += "club: C{club}\n" }
  for at in 0..5 {
    text += "round {at + 1}\n{@game_line(2 * at)}\n{@game_line(2 * at + 1)}\nbye: C{at}\n"
  }

  text
}

data Record { points: Int = 0, scored: Int = 0, conceded: Int = 0, to_play: Int = 0 }

// The points and the score of the home club, and then of the away club.
fn League.rewards(self, ending: Ending) -> (Int, Int, Int, Int) {
  match ending {
    :kicked(a, b, c, d) => {
      (home, away) = (6 * a + b, 6 * c + d)
      if home == away { return (@draw, home, @draw, away) }
      if home > away { (@win, home, @loss, away) } else { (@loss, home, @win, away) }
    }
    :home_forfeit => (@forfeit_loss, 1, @forfeit_win, 6)
    :away_forfeit => (@forfeit_win, 6, @forfeit_loss, 1)
    :washout => (@washout, 0, @washout, 0)
  }
}

fn League.record(self, club: Int, round: Int) -> Record {
  var record = Record { points: if club < round { @bye } else { 0 } }
  for game in 0..10 {
    (home, away) = pairing(game)
    if club != home and club != away { continue }
    if @ending(game) is some((counted, ending)) and counted <= round {
      (home_points, home_score, away_points, away_score) = @rewards(ending)
      record.points += if club == home { home_points } else { away_points }
      record.scored += if club == home { home_score } else { away_score }
      record.conceded += if club == home { away_score } else { home_score }
    } else {
      record.to_play += 1
    }
  }

  record
}

// Floats order these small ratios exactly.
fn Record.rank_key(self) -> (Int, F64) {
  (@points, if @scored + @conceded == 0 { 1.0 } else { F64(@scored) / F64(@conceded) })
}

fn Record.beats(self, other: Record) -> Bool {
  (mine, theirs) = (@rank_key(), other.rank_key())
  mine.0 > theirs.0 or (mine.0 == theirs.0 and mine.1 > theirs.1)
}

fn League.is_safe(self, club: Int, round: Int) -> Bool {
  results: List<Int> = [@win, @draw, @loss, @washout, @forfeit_win, @forfeit_loss]
  own = @record(club, round)
  least = own.points + own.to_play * min(@forfeit_loss, 0)
  [0, 1, 2, 3, 4].count(rival => {
    record = @record(rival, round)
    bye = if rival >= round { @bye } else { 0 }
    rival != club and results.any(points => record.points + record.to_play * points + bye >= least)
  }) < @finals
}

test "every ladder agrees with the model" (league: League) {
  for ladder in History(read_season(league.file()), 5).ladders {
    records = [0, 1, 2, 3, 4].map(club => league.record(club, ladder.round))
    expect ladder.rows.map(row => row.club).sorted() == [0, 1, 2, 3, 4]
    expect ladder.rows.map(row => ladder.position(row)).is_sorted()
    for row in ladder.rows {
      record = records[row.club]
      expect record == Record {
        points: row.tally.points,
        scored: row.tally.score_for,
        conceded: row.tally.score_against,
        to_play: row.tally.games_left,
      }

      expect ladder.position(row) == 1 + records.count(rival => rival.beats(record))
      expect ladder.last_position(row) == 5 - records.count(rival => record.beats(rival))
      expect row.is_safe == league.is_safe(row.club, ladder.round)
    }
  }
}

test "a club that's safe stays safe, and inside the finals places" (league: League) {
  history = History(read_season(league.file()), 5)
  for club in 0..5 {
    since = history.safe_since(club) else continue
    for ladder in history.ladders[since - 1..] {
      row = ladder.row_of(club)
      expect ladder.rows[row].is_safe and row < league.finals
    }
  }
}

test "later results don't change an earlier ladder" (
  league: League,
  other: [Fate; 10],
  past: Places,
) {
  var changed = copy league
  for game in 2 * past..10 { changed.fates[game] = other[game] }
  expect History(read_season(league.file()), 5).ladders[..past]
    == History(read_season(changed.file()), 5).ladders[..past]
}
