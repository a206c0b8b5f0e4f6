// A plain model of a season, for tests to generate. It writes its own file and works out its own
// ladders, and it must call none of the program. Scores are so small that ties are common.

pub const round_count = 5

pub type RoundNumber = Int where 1 <= it <= round_count
type ClubCount = Int where 2 <= it <= 6
type Places = Int where 1 <= it <= 6
type Small = Int where 0 <= it <= 2
type Points = Int where 0 <= it <= 4
type ForfeitPoints = Int where -2 <= it <= 1
type Delay = Int where 1 <= it < round_count

pub type Ending = kicked(Small, Small, Small, Small) | home_forfeit | away_forfeit | washout
pub type Fate = on_time(Ending) | delayed(Delay, Ending) | never_played

type DeductedPoints = Int where 1 <= it <= 9
pub data Sanction { round: RoundNumber, club: u8, points: DeductedPoints, has_reason: Bool }

// Many seasons have no deductions at all.
pub type Conduct = clean | sanctioned([Sanction?; 5])

pub data League {
  club_count: ClubCount,
  places: Places,
  win: Points,
  draw: Points,
  loss: Points,
  bye: Points,
  washout: Points,
  forfeit_win: Points,
  forfeit_loss: ForfeitPoints,
  fates: [[Fate; 3]; round_count],  // of each game in each round
  conduct: Conduct,
}

pub const names: List<Text> = ["Nhill", "Sea Lake", "Avoca", "Wyche", "Boort", "Donald"]

pub fn body_color(club: Int) -> Text { "#{club + 1}00000" }

pub fn stripe_color(club: Int) -> Text? {
  if club % 2 == 1 { "#0000{club}0" } else { none }
}

pub fn date(round: Int) -> Text? {
  if round == 3 { none } else { "{round + 10} May" }
}

pub fn League.finals(self) -> Int { min(@places, @club_count) }

pub fn League.clubs(self) -> List<Int> { List.filled_by(@club_count, club => club) }

// `counted` is the round in which the game counts, and how it ended.
pub data Fixture { round: Int, home: Int, away: Int, is_postponed: Bool, counted: (Int, Ending)? }

// The clubs move around a circle. The one that's left over has the bye, or if there's an even
// number, plays the last club.
pub fn League.fixtures(self) -> List<Fixture> {
  circle = @club_count - 1 + @club_count % 2
  var fixtures = List<Fixture>()
  for at in 0..round_count {
    for gap in @club_count % 2..=circle / 2 {
      counted: (Int, Ending)? = match @fates[at][gap] {
        :on_time(ending) => (at + 1, ending)
        :delayed(delay, ending) => (min(at + 1 + delay, round_count), ending)
        :never_played => none
      }

      away = if gap == 0 { circle } else { (at + circle - gap) % circle }
      is_postponed = @fates[at][gap] is not :on_time(_)
      fixtures.push(Fixture {
        round: at + 1,
        home: (at + gap) % circle,
        away,
        is_postponed,
        counted,
      })
    }
  }

  fixtures
}

pub fn League.has_bye(self, club: Int, round: Int) -> Bool {
  @club_count % 2 == 1 and (round - 1) % @club_count == club
}

pub data Deduction { round: Int, club: Int, points: Int, reason: Text? }

fn League.sanctions(self) -> [Sanction?; 5] {
  if @conduct is :sanctioned(sanctions) { sanctions } else { [none; 5] }
}

pub fn League.deductions(self) -> List<Deduction> {
  @sanctions().filter_map(entry => {
    sanction = try entry
    Deduction {
      round: sanction.round,
      club: Int(sanction.club) % @club_count,
      points: sanction.points,
      reason: if sanction.has_reason { "Melee, at half time" } else { none },
    }
  })
}

// The points that a club loses in the rounds from `first` to `last`.
pub fn League.deducted(self, club: Int, first: Int, last: Int = round_count) -> Int {
  @deductions()
    .filter(lost => lost.club == club and first <= lost.round <= last)
    .sum(lost => lost.points)
}

// The notes on the deductions after round `last`.
pub fn League.allowed_for(self, last: Int) -> List<Text> {
  var notes = List<Text>()
  for round in last + 1..=round_count {
    for lost in @deductions().filter(lost => lost.round == round) {
      points = "{lost.points} point{if lost.points > 1 { "s" } else { "" }}"
      notes.push("Allowed for: {names[lost.club]} will lose {points} in round {round}.")
    }
  }

  notes
}

// The same season up to round `past`. After it, the games go another way, and the deductions have
// other reasons.
pub fn League.with_future_of(self, other: League, past: Int) -> League {
  var league = copy self
  for at in past..round_count { league.fates[at] = other.fates[at] }

  var sanctions = @sanctions()
  for edit entry in sanctions {
    if edit entry is some(lost) and lost.round > past { lost.has_reason = not lost.has_reason }
  }

  league.conduct = :sanctioned(sanctions)
  league
}

pub fn League.without_deductions_after(self, past: Int) -> League {
  var sanctions = @sanctions()
  for edit entry in sanctions {
    if entry is some(lost) and lost.round > past { entry = none }
  }

  League { ..self, conduct: :sanctioned(sanctions) }
}

pub fn Fixture.ending_by(self, round: Int) -> Ending? {
  (due, ending) = try @counted
  if due <= round { ending } else { none }
}

fn Fixture.line(self, played: Int) -> Text {
  (home, away) = (names[@home], names[@away])
  (due, _) = @counted else return "{home} v {away}, postponed"
  note = if due > @round {
    ", postponed to round {due}"
  } else if @is_postponed and due <= played {
    ", postponed"
  } else {
    ""
  }

  match @ending_by(played) {
    some(:kicked(a, b, c, d)) => "{home} {a}.{b} v {away} {c}.{d}{note}"
    some(:home_forfeit) => "{home} v {away}{note}, {home} forfeited"
    some(:away_forfeit) => "{home} v {away}{note}, {away} forfeited"
    some(:washout) => "{home} v {away}{note}, cancelled"
    none => "{home} v {away}{note}"
  }
}

// The file as the secretary had it after `played` rounds, with any later deductions entered ahead.
pub fn League.file(self, played: Int = round_count) -> Text {
  var text = "league: Wimmera\nseason: 1999\nrounds: {round_count}\nfinals: {@finals()}\n"
  text += "win: {@win}\ndraw: {@draw}\nloss: {@loss}\nbye: {@bye}\ncancelled: {@washout}\n"
  text += "forfeit win: {@forfeit_win}\nforfeit loss: {@forfeit_loss}\nforfeit score: 6-1\n"
  for club in @clubs() {
    stripe = stripe_color(club).map(color => ", {color}") else ""
    text += "club: {names[club]}, {body_color(club)}{stripe}\n"
  }

  for round in 1..=round_count {
    text += "round {round}{date(round).map(day => ": {day}") else ""}\n"
    for lost in @deductions() {
      if lost.round != round { continue }
      reason = lost.reason.map(words => ", {words}") else ""
      text += "deduct: {names[lost.club]}, {lost.points}{reason}\n"
    }

    for game in @fixtures() {
      if game.round == round { text += "{game.line(played)}\n" }
    }

    for club in @clubs() {
      if @has_bye(club, round) { text += "bye: {names[club]}\n" }
    }
  }

  text
}

pub data Record {
  won: Int = 0,
  drawn: Int = 0,
  lost: Int = 0,
  washouts: Int = 0,
  byes: Int = 0,
  points: Int = 0,
  deducted: Int = 0,
  to_lose: Int = 0,
  scored: Int = 0,
  conceded: Int = 0,
  to_play: Int = 0,
  byes_to_come: Int = 0,
}

// The points and the score of the home club, and then of the away club.
fn League.rewards(self, ending: Ending) -> (Int, Int, Int, Int) {
  match ending {
    :kicked(a, b, c, d) => {
      (home, away) = (6 * a + b, 6 * c + d)
      if home == away { return (@draw, home, @draw, away) }
      if home > away { (@win, home, @loss, away) } else { (@loss, home, @win, away) }
    }
    :home_forfeit => (@forfeit_loss, 1, @forfeit_win, 6)
    :away_forfeit => (@forfeit_win, 6, @forfeit_loss, 1)
    :washout => (@washout, 0, @washout, 0)
  }
}

fn League.record(self, club: Int, round: Int) -> Record {
  var record = Record {}
  for bye_round in 1..=round_count {
    if not @has_bye(club, bye_round) { continue }
    if bye_round <= round { record.byes += 1 } else { record.byes_to_come += 1 }
  }

  record.deducted = @deducted(club, 1, round)
  record.to_lose = @deducted(club, round + 1)
  record.points = record.byes * @bye - record.deducted
  for game in @fixtures() {
    if club != game.home and club != game.away { continue }
    ending = game.ending_by(round) else {
      record.to_play += 1
      continue
    }

    (home_points, home_score, away_points, away_score) = @rewards(ending)
    (own, other) = if club == game.home {
      (home_score, away_score)
    } else {
      (away_score, home_score)
    }

    record.points += if club == game.home { home_points } else { away_points }
    record.scored += own
    record.conceded += other
    record.won += Int(own > other)
    record.lost += Int(own < other)
    if ending is :washout { record.washouts += 1 } else if own == other { record.drawn += 1 }
  }

  record
}

// Floats order these small ratios exactly.
fn Record.rank_key(self) -> (Int, F64) {
  (@points, if @scored + @conceded == 0 { 1.0 } else { F64(@scored) / F64(@conceded) })
}

fn Record.beats(self, other: Record) -> Bool {
  (mine, theirs) = (@rank_key(), other.rank_key())
  mine.0 > theirs.0 or (mine.0 == theirs.0 and mine.1 > theirs.1)
}

fn League.is_safe(self, club: Int, records: [Record]) -> Bool {
  results: List<Int> = [@win, @draw, @loss, @washout, @forfeit_win, @forfeit_loss]
  least = @sure_points(records[club])
  @clubs().count(rival => {
    record = records[rival]
    with_byes = record.points + record.byes_to_come * @bye
    rival != club and results.any(points => with_byes + record.to_play * points >= least)
  }) < @finals()
}

pub fn League.is_safe_unless_it_forfeits(self, club: Int, round: Int) -> Bool {
  records = @clubs().map(each_club => @record(each_club, round))
  League { ..self, forfeit_loss: max(@forfeit_loss, 0) }.is_safe(club, records)
}

fn League.sure_points(self, record: Record) -> Int {
  penalties = record.to_play * min(@forfeit_loss, 0)
  record.points + record.byes_to_come * @bye + penalties - record.to_lose
}

fn League.is_out(self, club: Int, records: [Record]) -> Bool {
  results: List<Int> = [@win, @draw, @loss, @washout, @forfeit_win, @forfeit_loss]
  own = records[club]
  with_byes = own.points + own.byes_to_come * @bye
  @clubs().count(rival => {
    rival != club
      and results.all(points => @sure_points(records[rival]) > with_byes + own.to_play * points)
  }) >= @finals()
}

// The records once a club has won some more games, each in the way that helps it least, or else
// on the field.
fn League.after_wins(
  self,
  take records: List<Record>,
  club: Int,
  games: [Fixture],
  on_the_field: Bool,
) -> List<Record> {
  (won, lost): (Int, Int) = if on_the_field {
    (@win, @loss)
  } else {
    (min(@win, @forfeit_win), max(@loss, @forfeit_loss))
  }

  for game in games {
    for side in [game.home, game.away] {
      records[side].to_play -= 1
      records[side].points += if side == club { won } else { lost }
    }
  }

  records
}

// Tries every choice of the games that a club has left.
pub fn League.wins_needed(self, club: Int, round: Int, on_the_field: Bool = false) -> Int? {
  records = @clubs().map(each_club => @record(each_club, round))
  left =
    @fixtures().filter(game => [game.home, game.away].has(club) and game.ending_by(round) is none)
  var choices: List<List<Fixture>> = [[]]
  for game in left { choices.append(choices.map(choice => choice + [game])) }

  failures =
    choices.filter(won => not @is_safe(club, @after_wins(records, club, won, on_the_field)))
  List
    .filled_by(left.size + 1, wins => wins)
    .first_where(wins => failures.all(won => won.size != wins))
}

// A club and any that it's fully tied with cover the positions from `first` to `last`.
pub data Row { club: Int, record: Record, first: Int, last: Int, is_safe: Bool, is_out: Bool }

// The rows after each round from 1 to `last_round`, from the top down.
pub fn League.ladders(self, last_round: Int) -> List<List<Row>> {
  var ladders = List<List<Row>>(), order = @clubs()
  for round in 1..=last_round {
    records = @clubs().map(club => @record(club, round))
    rows = order
      .map(club => Row {
        club,
        record: records[club],
        first: 1 + records.count(rival => rival.beats(records[club])),
        last: @club_count - records.count(rival => records[club].beats(rival)),
        is_safe: @is_safe(club, records),
        is_out: @is_out(club, records),
      })
      .sorted_by(row => row.first)
    order = rows.map(row => row.club)
    ladders.push(rows)
  }

  ladders
}

// By long division, with a half rounded up.
pub fn Record.percentage(self) -> Text {
  if @conceded == 0 {
    return if @scored == 0 { "100.00" } else { "∞" }
  }

  hundredths = @scored * 10_000 / @conceded + Int(@scored * 10_000 % @conceded * 2 >= @conceded)
  "{hundredths / 100}.{hundredths / 10 % 10}{hundredths % 10}"
}

pub fn first_safe_round(ladders: [List<Row>], club: Int) -> Int? {
  ladders.find_where(rows => rows.any(row => row.club == club and row.is_safe)).map(at => at + 1)
}

pub fn first_out_round(ladders: [List<Row>], club: Int) -> Int? {
  ladders.find_where(rows => rows.any(row => row.club == club and row.is_out)).map(at => at + 1)
}

pub fn League.is_over(self, round: Int) -> Bool {
  round == round_count and @fixtures().all(game => game.counted is not none)
}

pub fn League.subtitle(self, round: Int) -> Text {
  if @is_over(round) { return "The final ladder, after {round_count} rounds" }
  "The ladder after round {round} of {round_count}"
}

// The same season, with each game that was never played called off, so that it comes to an end.
pub fn League.finished(self) -> League {
  var league = copy self
  for edit round in league.fates {
    for edit fate in round {
      if fate is :never_played { fate = :on_time(:washout) }
    }
  }

  league
}

// Generated points often make a win worth little, so that few clubs are ever safe or out.
pub fn League.with_usual_points(self) -> League {
  League { ..self, win: 4, draw: 2, loss: 0, washout: 2, forfeit_win: 4, forfeit_loss: 0 }
}

pub data TableColumn { title: Text, cells: List<Text> }

// The table of figures after a round. Its last column is for the finals.
pub fn League.table(self, round: Int, run_home: Bool = false) -> List<TableColumn> {
  ladders = @ladders(round)
  rows = ladders[round - 1]
  records = rows.map(row => row.record)
  notes: List<Text> = rows.map(row => {
    if first_safe_round(ladders, row.club) is some(since) { return "Safe from R{since}" }
    if @is_over(round) and row.last <= @finals() { return "On percentage" }
    if @is_over(round) and row.first <= @finals() { return "Tied" }
    if not run_home { return "" }
    if first_out_round(ladders, row.club) is some(since) { return "Out from R{since}" }
    if @is_over(round) { return "Missed on percentage" }
    wins = @wins_needed(row.club, round) else return "In the hunt"
    "Win {wins} of {row.record.to_play}"
  })

  columns: List<(Text, List<Text>)> = [
    ("", rows.map(row => "{if row.first < row.last { "=" } else { "" }}{row.first}")),
    ("Club", rows.map(row => names[row.club])),
    ("P", records.map(record => "{record.won + record.lost + record.drawn}")),
    ("W", records.map(record => "{record.won}")),
    ("L", records.map(record => "{record.lost}")),
    ("D", records.map(record => "{record.drawn}")),
    ("C", records.map(record => "{record.washouts}")),
    ("B", records.map(record => "{record.byes}")),
    ("For", records.map(record => "{record.scored}")),
    ("Agst", records.map(record => "{record.conceded}")),
    ("%", records.map(record => record.percentage())),
    ("Ded", records.map(record => "{record.deducted}")),
    ("Pts", records.map(record => "{record.points}")),
    ("Finals", notes),
  ]
  columns
    .filter(((title, cells)) => not (title is "C" | "B" | "Ded" and cells.all(cell => cell == "0")))
    .map(((title, cells)) => TableColumn { title, cells })
}

// What a club has to come after `last`, as in ("R4", "v Nhill"), going through the rounds in turn.
pub fn League.to_come(self, club: Int, last: Int) -> List<(Text, Text)> {
  own = @fixtures().filter(game => club == game.home or club == game.away)
  held_over = own.filter(game => game.round <= last and game.is_postponed)
  var listed = List<(Text, Text)>()
  for round in last + 1..=round_count {
    if @has_bye(club, round) { listed.push(("R{round}", "bye")) }
    moved_here = held_over.filter(game => game.counted is some((due, _)) and due == round)
    for game in own.filter(game => game.round == round) + moved_here {
      listed.push(("R{round}", game.seen_by(club)))
    }
  }

  for game in held_over {
    if game.counted is none { listed.push(("TBA", game.seen_by(club))) }
  }

  listed
}

fn Fixture.seen_by(self, club: Int) -> Text {
  if club == @home { "v {names[@away]}" } else { "at {names[@home]}" }
}
