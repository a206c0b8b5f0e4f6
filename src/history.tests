// Checks the whole way from a file's text to its ladders against the plain model.
import ./model { League, Record, RoundNumber, Row, round_count }
import ./season_file { read_season }
import ./tally { Tally }

fn as_row(ladder: Ladder, standing: Standing) -> Row {
  tally = standing.tally
  Row {
    club: standing.club,
    record: Record {
      won: tally.won,
      drawn: tally.drawn,
      lost: tally.lost,
      washouts: tally.cancelled,
      byes: tally.byes,
      points: tally.points,
      deducted: tally.deducted,
      to_lose: tally.to_be_deducted,
      scored: tally.score_for,
      conceded: tally.score_against,
      to_play: tally.games_left,
      byes_to_come: tally.byes_left,
    },
    first: ladder.position(standing),
    last: ladder.last_position(standing),
    is_safe: standing.is_safe,
    is_out: standing.is_out,
  }
}

test "every ladder agrees with the model" (league: League) {
  ladders = History(read_season(league.file()), round_count).ladders
  expect ladders.map(ladder => ladder.rows.map(standing => as_row(ladder, standing)))
    == league.ladders(round_count)
}

test "a club that's safe stays safe, and inside the finals places" (league: League) {
  history = History(read_season(league.file()), round_count)
  results = [
    league.win,
    league.draw,
    league.loss,
    league.washout,
    league.forfeit_win,
    league.forfeit_loss,
  ]
  is_bye_best = results.all(points => league.bye > points)
  for club in league.clubs() {
    since = history.safe_since(club) else continue
    for ladder in history.ladders[since - 1..] {
      row = ladder.row_of(club)
      may_be_below = is_bye_best and ladder.rows[row].tally.byes_left > 0
      expect ladder.rows[row].is_safe and (row < league.finals() or may_be_below)
    }
  }
}

test "a club that's out stays out, and ends below the finals places" (league: League) {
  history = History(read_season(league.finished().file()), round_count)
  final = history.latest()
  for standing in final.rows {
    since = history.out_since(standing.club) else continue
    expect final.position(standing) > league.finals()
    for ladder in history.ladders {
      expect ladder.rows[ladder.row_of(standing.club)].is_out == (ladder.round >= since)
    }
  }
}

// The chart of each round, from each week's file that reaches it.
fn weekly_charts(league: League) -> List<History> {
  var charts = List<History>()
  for played in 1..=round_count {
    season = read_season(league.file(played))
    for round in 1..=season.finished_rounds() {
      charts.push(History(season, round, shows_run_home: true))
    }
  }

  charts
}

test "every chart's promises are kept, whatever deductions are in the file" (league: League) {
  for variant in [league.finished(), league.finished().with_usual_points()] {
    final = variant.ladders(round_count)[round_count - 1]
    for history in weekly_charts(variant) {
      for standing in history.latest().rows {
        ending = final.first_where(row => row.club == standing.club) else panic("it has a row")
        if history.safe_since(standing.club) is not none { expect ending.last <= league.finals() }
        if history.out_since(standing.club) is not none { expect ending.first > league.finals() }
        if history.prospect(standing) is some(:needs_wins(wins)) {
          expect 1 <= wins <= standing.tally.games_left
          expect ending.is_safe or ending.record.won < standing.tally.won + wins
        }
      }
    }
  }
}

fn labels(history: History) -> List<Text> {
  history.latest().rows.map(standing => history.finals_note(standing))
}

fn marks(history: History, round: Int) -> List<(Bool, Bool)> {
  history.ladders[round - 1].rows.map(standing => {
    (history.shows_as_safe(standing.club, round), history.shows_as_out(standing.club, round))
  })
}

test "entering later scores never changes a round's marks or labels" (league: League) {
  for variant in [league, league.with_usual_points()] {
    charts = weekly_charts(variant)
    for chart in charts {
      for round in 1..=chart.ladders.size {
        first = charts.first_where(other => other.ladders.size == round)
          else panic("each round has a chart")
        expect marks(chart, round) == marks(first, round)
        if round == chart.ladders.size { expect labels(chart) == labels(first) }
      }
    }
  }
}

test "later results don't change an earlier ladder" (
  league: League,
  other: League,
  past: RoundNumber,
) {
  changed = league.with_future_of(other, past)
  expect History(read_season(league.file()), round_count).ladders[..past]
    == History(read_season(changed.file()), round_count).ladders[..past]
}

test "until its round, a deduction changes no figure or position, and makes no club safe or out" (
  league: League,
  past: RoundNumber,
) {
  for variant in [league, league.with_usual_points()] {
    allowing = History(read_season(variant.file()), past).ladders
    unaware = History(read_season(variant.without_deductions_after(past).file()), past).ladders
    for at, ladder in allowing {
      for row, standing in ladder.rows {
        other = unaware[at].rows[row]
        expect standing.club == other.club
        expect Tally { ..standing.tally, to_be_deducted: other.tally.to_be_deducted } == other.tally
        expect (other.is_safe or not standing.is_safe) and (other.is_out or not standing.is_out)
      }
    }
  }
}

test "on the final ladder, a label explains each place in the finals" (league: League) {
  history = History(read_season(league.finished().file()), round_count)
  rows = history.latest().rows
  left_out = rows[league.finals()..]
  for row, standing in rows {
    note = history.finals_note(standing)
    level = left_out.filter(rival => rival.tally.points == standing.tally.points)
    if row >= league.finals() {
      is_tied = not rows[league.finals() - 1].is_ahead_of(standing)
      expect note == if is_tied { "Tied" } else { "" }
    } else if level.is_empty() {
      expect note.starts_with("Safe from R")
    } else {
      expect note == if standing.is_ahead_of(level[0]) { "On percentage" } else { "Tied" }
    }
  }
}
