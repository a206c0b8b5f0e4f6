import ./season_text { two_clubs }
import ./viewer { Poster }

test "the key says what each shape and letter stands for" {
  key = Poster(two_clubs(1, played: 1), 1).key().map(((shape, caption)) => {
    "{shape.map(part => if part.tag == "text" { part.text } else { part.tag }).join(" ")}: {caption}"
  })

  expect key == [
    "circle 12: Premiership points",
    "path: Ladder leader",
    "path path: Safe in the finals",
    "=: Level on points and percentage",
    "circle P: Game postponed",
    "circle +: Postponed game played",
    "circle B: Bye",
    "circle F: Forfeited",
    "circle C: Game cancelled",
  ]
}
