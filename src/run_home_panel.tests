// Reads the panel back from the poster, by the names across it and the rounds down its side.
import ./model { League, RoundNumber, body_color, names, round_count }
import ./season_text { ClubCount, Letters, Rounds, byes, long_names, numbered, season_text }
import ./viewer { Element, Poster }

// Each club in turn, with its games, as in ("R4", "v Nhill"), in the order they're read.
fn drawn_runs(panel: Element) -> List<(Text, List<(Text, Text)>)> {
  texts = panel.with_tag("text").sorted_by(text => (text.point().1, text.point().0))
  expect texts[0].text == "The run home" and texts[1].text.contains("is at home")

  side = texts[2..].map(text => text.point().0).min() else panic("the panel has a grid")
  var runs = List<(Text, List<(Text, Text)>)>(), club_at = Map<Int, Size>(), round = ""
  for text in texts[2..] {
    x = text.point().0
    if x == side {
      round = text.text
    } else if text.get("font-weight") == "bold" {
      club_at[x] = runs.size
      runs.push((text.text, []))
    } else {
      club = club_at.get(x) else panic("this game isn't under a club")
      runs[club].1.push((round, text.text))
    }
  }

  runs
}

fn check_panel(league: League, last: Int) {
  poster = Poster(league.file(), last, run_home: true)
  expect poster.misprints() == []
  expect poster.svg.with_class("run-home").size == Int(not league.is_over(last))

  panel = poster.svg.with_class("run-home").first() else return
  clubs = league.ladders(last)[last - 1]
    .map(row => row.club)
    .filter(club => not league.to_come(club, last).is_empty())
  expect drawn_runs(panel) == clubs.map(club => (names[club], league.to_come(club, last)))
  expect panel.with_class("swatch").map(swatch => swatch.get("fill"))
    == clubs.map(club => body_color(club))
}

test "the panel has each club's games to come, until the season is over" (
  league: League,
  last: RoundNumber,
) {
  check_panel(league, last)
  check_panel(league.finished(), round_count)
  expect Poster(league.file(), last).svg.with_class("run-home").is_empty()
}

// The first two clubs meet in every round, and the rest have byes. Round 1's game is postponed.
test "a long run home is all there, and no words run into each other or off the page" (
  club_count: ClubCount,
  rounds_to_come: Rounds,
  name_size: Letters,
  has_new_date: Bool,
) {
  rounds = 1 + rounds_to_come
  clubs = long_names(club_count, name_size)
  note = if has_new_date { ", postponed to round {rounds}" } else { ", postponed" }
  fixture = numbered(List.filled_by(rounds, at => {
    "{clubs[0]} v {clubs[1]}{if at == 0 { note } else { "" }}\n{byes(clubs[2..])}"
  }))

  poster = Poster(season_text(clubs, fixture, league: "L"), 1, run_home: true)
  expect poster.misprints() == []

  var expected = List<(Text, List<(Text, Text)>)>()
  for id, club in clubs {
    game = if id == 0 { "v {clubs[1]}" } else if id == 1 { "at {clubs[0]}" } else { "bye" }
    var games = List.filled_by(rounds_to_come, at => ("R{at + 2}", game))
    if id < 2 {
      games.push((if has_new_date { "R{rounds}" } else { "TBA" }, game))
    }

    expected.push((club, games))
  }

  expect drawn_runs(poster.svg.with_class("run-home")[0]) == expected
}
