// The key to the marks, any run home, the league's rules, and a note on each game that didn't go to
// plan and on each deduction.
import markup
import unicode
import unicode/wrapping
import ./deduction_notes { deduction_note }
import ./history { History }
import ./layout { Point, margin }
import ./lettering { Font }
import ./palette { Guernsey }
import ./run_home_panel { Panel }
import ./season { Game, Season }
import ./symbols { Event, place }

const font = Font { size: 17 }
const title_font = Font { size: 15, weight: :bold, color: palette.green }
const line_height = 26
const key_line_height = 46
const narrowest_column = 620

table caption(event: Event) -> Str {
  :postponed => "Game postponed"
  :made_up   => "Postponed game played"
  :bye       => "Bye"
  :forfeit   => "Forfeited"
  :cancelled => "Game cancelled"
  :deducted  => "Points deducted"
}

fn key_entries(history: History) -> List<(Html, Text)> {
  plain = Guernsey { body: palette.white, stripe: none }
  var entries: List<(Html, Text)> = [
    (symbols.disc("12", plain), "Premiership points"),
    (place(symbols.crown(), "key", Point { x: 0, y: 27 }), "Ladder leader"),
    (symbols.shield("", plain), "Safe in the finals"),
  ]
  if history.latest().rows.any(row => history.qualification(row) is some(:on_percentage)) {
    diamond = place(symbols.percentage_diamond(), "key", Point { x: 0, y: -26 })
    entries.push((diamond, "In the finals on percentage"))
  }

  if history.latest().rows.any(row => history.shows_as_out(row.club, history.latest().round)) {
    cross = place(symbols.out_cross(), "key", Point { x: 0, y: -30 })
    entries.push((cross, "Out of the finals, with a faded line from here"))
  }

  entries.push(
    (Font { size: 22, weight: :bold }.draw("=", 0, 0, :middle), "Level on points and percentage")
  )
  has_deduction = history.latest().rows.any(row => row.tally.deducted > 0)
  for event in Event.all {
    if event is :deducted and not has_deduction { continue }
    entries.push((symbols.badge(event), "{caption(event)}"))
  }

  entries
}

fn rules_notes(season: Season) -> List<Text> {
  rules = season.rules
  byes = if rules.bye > 0 { ", counting byes to come," } else { "" }
  var notes: List<Text> = [
    "Clubs are ranked by points, then by percentage: scores for divided by scores against.",
    "Points: win {rules.win}, draw {rules.draw}, loss {rules.loss}, bye {rules.bye}, cancelled game {rules.cancelled}.",
    "A forfeit is scored {rules.forfeit_winner_score}–{rules.forfeit_loser_score}. Points: winner {rules.forfeit_win}, forfeiting club {rules.forfeit_loss}.",
    "A club is safe once too few rivals can reach its points{byes} to push it out of the top {season.finals_places}.",
  ]
  if rules.forfeit_loss < 0 {
    notes.push("Safety allows for a club forfeiting its games left.")
  }

  notes
}

fn run_home_notes(history: History) -> List<Text> {
  if not history.shows_run_home { return [] }

  var notes: List<Text> = [
    "A club is out once enough rivals to fill the top {history.season.finals_places} are each sure of more points than it can reach.",
    "“Win 2 of 3”: any 2 wins from a club’s 3 games left would make it safe, and likewise for other numbers.",
    "“In the hunt”: a club isn’t out, but even winning all of its games left wouldn’t make it safe.",
    "These labels are cautious. They ignore percentage, and that rivals play each other.",
  ]
  rules = history.season.rules
  if rules.forfeit_win < rules.win or rules.forfeit_loss > rules.loss {
    notes.push("Wins needed allow for games won by forfeit.")
  }

  notes
}

// Says only what was known after `round`.
fn game_note(season: Season, game: Game, round: Int) -> Text? {
  if game.round > round { return none }
  home = season.clubs[game.home].name
  away = season.clubs[game.away].name
  var events = List<Text>()
  match game.timing {
    :on_time => {}
    :postponed if game.outcome is none => events.push("postponed, with no new date")
    :postponed => events.push("postponed")
    :postponed_to(later) => events.push("postponed to round {later}")
  }

  match game.outcome_after(round) {
    some(:forfeited(by)) => events.push("forfeited by {if by is :home { home } else { away }}")
    some(:cancelled) => events.push("cancelled")
    some(:played(_, _)) if game.timing is :postponed => events.push("played later")
    some(:played(_, _)) | none => {}
  }

  if events.is_empty() { return none }
  "Round {game.round}: {home} v {away} was {events.join(", and ")}."
}

// Puts line feeds in a word that's wider than `room`, such as a web address in a reason.
fn broken_to_fit(word: Str, room: Int) -> Text {
  if font.width(word) <= room { return word }

  var text = "", used = 0
  for letter in unicode.graphemes(word) {
    width = font.width(letter)
    if used + width > room {
      text.add("\n")
      used = 0
    }

    text.add(letter)
    used += width
  }

  text
}

// In order of round, with a round's games before its deductions. So those to come are last.
fn interruptions(season: Season, round: Int, room: Int) -> List<Text> {
  var notes = season.games.filter_map(game => (game.round, try game_note(season, game, round)))
  for deduction in season.deductions {
    note = deduction_note(season, deduction, round)
    notes.push((deduction.round, note.words().map(word => broken_to_fit(word, room)).join(" ")))
  }

  notes.sorted_by(note => note.0).map(note => note.1)
}

// It's drawn downward, and `bottom` is where the next part goes.
pub type Footer { parts: List<Html> = [], pub readonly bottom: Int, width: Int }

fn Footer.add_key(edit self, history: History) {
  var x = 0
  for (shape, text) in key_entries(history) {
    needed = 50 + font.width(text)
    if x + needed > @width {
      x = 0
      @bottom += key_line_height
    }

    y = @bottom + key_line_height / 2
    @parts.push(place(shape, "key", Point { x: margin + x + 22, y }))
    @parts.push(font.draw(text, margin + x + 50, y))
    x += needed + 24
  }

  @bottom += key_line_height
}

fn Footer.column_count(self) -> Int { max(@width / narrowest_column, 1) }

fn Footer.column_width(self) -> Int { @width / @column_count() }

// The notes run down one column and then the next.
fn Footer.add_notes(edit self, title: Str, notes: [Text]) {
  if notes.is_empty() { return }

  @parts.push(title_font.draw(title, margin, @bottom + 34))
  top = @bottom + 62
  column_width = @column_width()
  per_column = notes.size.ceil_div(@column_count())
  var y = top
  for at, note in notes {
    if at % per_column == 0 { y = top }
    for line in wrapping.at_spaces(note, F64(column_width), text => F64(font.width(text))) {
      @parts.push(font.draw(line, margin + at / per_column * column_width, y))
      @bottom = max(@bottom, y + line_height / 2)
      y += line_height
    }
  }
}

pub fn Footer.new(history: History, top: Int, width: Int) -> Footer {
  season = history.season
  var footer = Footer { bottom: top, width }
  footer.add_key(history)
  if Panel.of(history, footer.bottom, width) is some(panel) {
    footer.parts.push(panel.draw())
    footer.bottom = panel.bottom
  }

  footer.add_notes("THE RULES", rules_notes(season) + run_home_notes(history))
  footer.add_notes(
    "INTERRUPTIONS",
    interruptions(season, history.latest().round, footer.column_width()),
  )
  footer
}

pub fn Footer.draw(self) -> Html { Html.join(@parts) }
