// The poster's key: each shape that the chart uses, and what it stands for.
import markup
import ./history { History }
import ./layout { Point }
import ./lettering { Font }
import ./palette { Guernsey }
import ./symbols { Event, place }

table caption(event: Event) -> Str {
  :postponed => "Game postponed"
  :made_up   => "Postponed game played"
  :bye       => "Bye"
  :forfeit   => "Forfeited"
  :cancelled => "Game cancelled"
  :deducted  => "Points deducted"
}

pub fn key_entries(history: History) -> List<(Html, Text)> {
  plain = Guernsey { body: palette.white, stripe: none }
  var entries: List<(Html, Text)> = [
    (symbols.disc("12", plain), "Premiership points"),
    (place(symbols.crown(), "key", Point { x: 0, y: 27 }), "Ladder leader"),
    (symbols.shield("", plain), "Safe in the finals"),
  ]
  if history.latest().rows.any(row => history.qualification(row) is some(:on_percentage)) {
    diamond = place(symbols.percentage_diamond(), "key", Point { x: 0, y: -26 })
    entries.push((diamond, "In the finals on percentage"))
  }

  if history.latest().rows.any(row => history.shows_as_out(row.club, history.latest().round)) {
    cross = place(symbols.out_cross(), "key", Point { x: 0, y: -30 })
    entries.push((cross, "Out of the finals, with a faded line from here"))
  }

  entries.push(
    (Font { size: 22, weight: :bold }.draw("=", 0, 0, :middle), "Level on points and percentage")
  )
  has_deduction = history.latest().rows.any(row => row.tally.deducted > 0)
  for event in Event.all {
    if event is :deducted and not has_deduction { continue }
    entries.push((symbols.badge(event), "{caption(event)}"))
  }

  entries
}
