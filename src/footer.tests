import ./notes { interrupted }
import ./viewer { Poster }

test "notes fill the columns, and the footer grows to hold them" {
  var footer = Footer { bottom: 0, width: 2 * narrowest_column }
  footer.add_notes("T", ["one", "two", "three", "four", "five"])
  expect footer.bottom == 62 + 2 * line_height + line_height / 2
  expect footer.draw().text().count(`x="` + "{margin + narrowest_column}") == 2
}

type Repeats = Int where 1 <= it <= 400

test "a long reason is all there, and runs into nothing, even if it has no spaces" (
  repeats: Repeats,
) {
  for piece in ["late team sheet ", "W", "x/", "資格"] {
    reason = piece.repeat(repeats).trim()
    line = "deduct: Boort, 2, {reason}"
    poster = Poster(interrupted(line, line), 3)
    expect poster.misprints() == []

    notes = poster.section("INTERRUPTIONS") else panic("there are notes")
    expect notes.replace(" ", "").count("lost2points({reason.replace(" ", "")}).") == 2
  }
}

test "a long word is broken in a deduction's note, and not in a game's" {
  name = "W".repeat(100)
  file = interrupted("deduct: Boort, 2", "").replace("Boort", name)
  poster = Poster(file, 1)
  notes = poster.section("INTERRUPTIONS") else panic("there are notes")
  expect notes.count(name) == 1 and notes.replace(" ", "").count(name) == 2
}
