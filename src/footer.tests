import ./notes { interrupted }
import ./season_text { two_clubs }
import ./viewer { Poster }

test "notes fill the columns, and the footer grows to hold them" {
  var footer = Footer { bottom: 0, width: 2 * narrowest_column }
  footer.add_notes("T", ["one", "two", "three", "four", "five"])
  expect footer.bottom == 62 + 2 * line_height + line_height / 2
  expect footer.draw().text().count(`x="` + "{margin + narrowest_column}") == 2
}

test "the key says what each shape and letter stands for" {
  key = Poster(two_clubs(1, played: 1), 1).key().map(((shape, caption)) => {
    "{shape.map(part => if part.tag == "text" { part.text } else { part.tag }).join(" ")}: {caption}"
  })

  expect key == [
    "circle 12: Premiership points",
    "path: Ladder leader",
    "path path: Safe in the finals",
    "=: Level on points and percentage",
    "circle P: Game postponed",
    "circle +: Postponed game played",
    "circle B: Bye",
    "circle F: Forfeited",
    "circle C: Game cancelled",
  ]
}

type Repeats = Int where 1 <= it <= 400

test "a long reason is all there, and runs into nothing, even if it has no spaces" (
  repeats: Repeats,
) {
  for piece in ["late team sheet ", "W", "x/", "資格"] {
    reason = piece.repeat(repeats).trim()
    line = "deduct: Boort, 2, {reason}"
    poster = Poster(interrupted(line, line), 3)
    expect poster.misprints() == []

    notes = poster.section("INTERRUPTIONS") else panic("there are notes")
    expect notes.replace(" ", "").count("lost2points({reason.replace(" ", "")}).") == 2
  }
}

test "a long word is broken in a deduction's note, and not in a game's" {
  name = "W".repeat(100)
  file = interrupted("deduct: Boort, 2", "").replace("Boort", name)
  poster = Poster(file, 1)
  notes = poster.section("INTERRUPTIONS") else panic("there are notes")
  expect notes.count(name) == 1 and notes.replace(" ", "").count(name) == 2
}
