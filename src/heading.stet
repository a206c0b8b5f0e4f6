// Reads the top of a season file, which has the league's rules and its clubs.
import colors { Color }
import unicode
import ./lines { Line, Mistake }
import ./season { Club, Rules, Season, max_number }

const setting_names: List<Text> = [
  "league", "season", "rounds", "finals", "win", "draw", "loss", "bye", "cancelled", "forfeit win",
  "forfeit loss", "forfeit score",
]

type Setting { line: Line, value: Text }
type Settings { by_name: Map<Text, Setting> = Map() }

fn Settings.required(self, name: Str) -> Setting {
  @by_name.get(name) else fail Mistake {
    line: none,
    message: "there has to be a line for \"{name}:\" above round 1",
  }
}

fn Setting.number(self, low: Int, high: Int = max_number) -> Int {
  @line.whole_number(@value, low, high)
}

fn Settings.points(self, name: Str, default: Int, low: Int = 0) -> Int {
  if @by_name.get(name) is some(setting) { setting.number(low) } else { default }
}

fn Settings.forfeit_score(self) -> (Int, Int) {
  setting = @by_name.get("forfeit score") else return (0, 0)
  if setting.value.cut('-') is (first, some(second)) {
    winner = setting.line.count(first.trim())
    loser = setting.line.count(second.trim())
    if winner >= loser { return (winner, loser) }
  }

  fail setting.line.mistake("expected the winner's total and then the loser's, as in 60-0")
}

fn Settings.rules(self) -> Rules {
  win = @required("win").number(0)
  draw = @required("draw").number(0)
  (forfeit_winner_score, forfeit_loser_score) = @forfeit_score()
  Rules {
    win,
    draw,
    loss: @points("loss", 0),
    bye: @points("bye", 0),
    cancelled: @points("cancelled", draw),
    forfeit_win: @points("forfeit win", win),
    forfeit_loss: @points("forfeit loss", 0, low: -max_number),
    forfeit_winner_score,
    forfeit_loser_score,
  }
}

// These would be mistaken for the other parts of a fixture's line.
fn is_reserved(word: Str) -> Bool {
  word.equals_no_case_ascii("v")
    or word.contains(":")
    or word.starts_with("#")
    or looks_like_score(word)
}

pub fn looks_like_score(word: Str) -> Bool {
  (goals, behinds) = word.cut('.')
  (behinds is not none and goals.to_int() is not none)
    or word.strip_prefix("(")?.strip_suffix(")")?.to_int() is not none
}

// Reads "Name", "Name, color" or "Name, color, color".
fn read_club(line: Line, value: Str) -> Club {
  parts = value.split(',').map(part => part.trim())
  name = parts[0]
  if unicode.name_key(name).is_empty() { fail line.mistake("the club needs a name") }
  if name.words().first_where(word => is_reserved(word)) is some(word) {
    fail line.mistake("a club's name can't include \"{word}\"")
  }

  if parts.size > 3 { fail line.mistake("a club can have up to two colours") }

  Club { name, colors: parts[1..].map(part => read_color(line, part)) }
}

fn read_color(line: Line, text: Str) -> Color {
  if colors.parse(text.replace(" ", "")) is some(color) and color.alpha() == 255 { return color }
  fail line.mistake("expected a solid colour such as navy or #1a2b6d, but found \"{text}\"")
}

// Returns a season with no fixture yet.
pub fn read_heading(lines: [Line]) -> Season {
  claim if succeeds { result.games.is_empty() and result.byes.is_empty() }
  claim if succeeds {
    result.clubs.size >= 2 and 1 <= result.finals_places <= result.clubs.size
  }

  var settings = Settings {}, clubs = List<Club>(), name_keys = Set<Text>()
  for line in lines {
    (key, some(value)) = line.key_and_value()
      else fail line.mistake("expected a setting such as \"win: 4\", a club, or \"round 1\"")

    if key == "club" {
      club = read_club(line, value)
      name_key = unicode.name_key(club.name)
      if name_keys.has(name_key) { fail line.mistake("{club.name} is listed twice") }
      name_keys.add(name_key)
      clubs.push(club)
    } else if key == "deduct" {
      fail line.mistake("a deduction goes in the round that it counts from, not above round 1")
    } else if not setting_names.has(key) {
      fail line.mistake("\"{key}\" isn't a setting. Use club, {setting_names.join(", ")}")
    } else if settings.by_name.has(key) {
      fail line.mistake("\"{key}\" is set twice")
    } else if value.is_empty() {
      fail line.mistake("\"{key}\" needs a value")
    } else {
      settings.by_name[key] = Setting { line, value }
    }
  }

  league = settings.required("league").value
  if clubs.size < 2 {
    fail Mistake { line: none, message: "a league needs at least two clubs" }
  }

  Season {
    league,
    year: settings.by_name.get("season")?.value else "",
    finals_places: settings.required("finals").number(1, clubs.size),
    rules: settings.rules(),
    round_dates: List.filled(settings.required("rounds").number(1), ""),
    clubs,
  }
}
