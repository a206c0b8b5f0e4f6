import ./lines { meaningful_lines }

const least = "league: L\nrounds: 2\nfinals: 1\nwin: 2\ndraw: 1\nclub: A\nclub: B\n"

fn read(text: Str) -> Season { read_heading(meaningful_lines(text)) }

fn complaint(text: Str) -> Text {
  _ = read(text) catch mistake { return "{mistake.line else 0}: {mistake.message}" }
  "accepted"
}

test "a forfeit is worth a win and a cancelled game a draw, unless the league says otherwise" {
  expect read(least).rules == Rules { win: 2, draw: 1, cancelled: 1, forfeit_win: 2 }
}

test "every setting is read" {
  season = read(
    least + """
      Season: 2026
      loss: 3
      bye: 4
      cancelled: 5
      Forfeit Win: 6
      forfeit loss: -7
      forfeit score: 60 - 8
      club: St. Arnaud (Reserves) 2, Sky Blue, #fff
      """
  )
  expect (season.league, season.year, season.round_count(), season.finals_places)
    == ("L", "2026", 2, 1)
  expect season.rules == Rules {
    win: 2,
    draw: 1,
    loss: 3,
    bye: 4,
    cancelled: 5,
    forfeit_win: 6,
    forfeit_loss: -7,
    forfeit_winner_score: 60,
    forfeit_loser_score: 8,
  }

  expect season.clubs[2] == Club {
    name: "St. Arnaud (Reserves) 2",
    colors: [colors.rgb(135, 206, 235), colors.rgb(255, 255, 255)],
  }
}

test "a mistake is refused with its line" {
  expect complaint(least + "win: 4") == `8: "win" is set twice`
  expect complaint(least + "wins: 4").starts_with(`8: "wins" isn't a setting`)
  expect complaint(least + "bye 4").starts_with("8: expected a setting")
  expect complaint(least + "bye:") == `8: "bye" needs a value`
  expect complaint(least + "bye: -1") == `8: expected a number from 0 to 1000000, but found "-1"`
  expect complaint(least + "forfeit score: " + each("60", "0-60"))
    .starts_with("8: expected the winner's")
  expect complaint(least + "club: a") == "8: a is listed twice"
  expect complaint(least + "club: , red") == "8: the club needs a name"
  expect complaint(least + "club: C " + each("v", "1.2", "(3)", "x:"))
    .starts_with("8: a club's name can't")
  expect complaint(least + "club: C, " + each("gould", "transparent"))
    .starts_with("8: expected a solid")
  expect complaint(least + "club: C, red, white, blue") == "8: a club can have up to two colours"
  expect complaint(least.replace("finals: 1", "finals: 3"))
    == `3: expected a number from 1 to 2, but found "3"`
  expect complaint(least.replace("club: B", "")) == "0: a league needs at least two clubs"
  expect complaint(least.replace("win: 2", ""))
    == `0: there has to be a line for "win:" above round 1`
}

test "no setting can be given twice, even with the same value" {
  (name, value) = each(
    ("league", "L"),
    ("season", "2026"),
    ("rounds", "2"),
    ("finals", "1"),
    ("win", "2"),
    ("draw", "1"),
    ("loss", "0"),
    ("bye", "4"),
    ("cancelled", "1"),
    ("forfeit win", "2"),
    ("forfeit loss", "-2"),
    ("forfeit score", "60-0"),
  )
  once = if least.contains("{name}:") {
    "{least}# It's set above."
  } else {
    "{least}{name}: {value}"
  }

  expect complaint(once) == "accepted"
  expect complaint("{once}\n{name}: {value}") == "9: \"{name}\" is set twice"
}
