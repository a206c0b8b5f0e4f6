// Marks each club's place in each round: its points, and any lead, tie, finals place, unusual
// game or deduction.
import markup
import ./chart { guernsey_at }
import ./history { History }
import ./ladder { Ladder }
import ./layout { Layout, Point }
import ./season { ClubId, Game, Season, Side }
import ./symbols { Event, place }

// What a game's outcome meant for one of its clubs.
fn outcome_event(game: Game, side: Side) -> Event? {
  match try game.outcome {
    :played(_, _) => if game.timing is :on_time { none } else { :made_up }
    :forfeited(by) => if by == side { :forfeit } else { none }
    :cancelled => :cancelled
  }
}

pub fn events_of(season: Season, club: ClubId, round: Int) -> List<Event> {
  claim result.has(:deducted)
    == any lost in season.deductions { lost.club == club and lost.round == round }

  var events = List<Event>()
  if season.byes.any(bye => bye.club == club and bye.round == round) { events.push(:bye) }
  for game in season.games {
    side = game.side_of(club) else continue
    if game.round == round and game.timing is not :on_time { events.push_unique(:postponed) }
    if game.due_round() == round and outcome_event(game, side) is some(event) {
      events.push_unique(event)
    }
  }

  if season.deductions.any(deduction => deduction.club == club and deduction.round == round) {
    events.push(:deducted)
  }

  events
}

// A club can't have both a bye and a postponement in a round, and the games that count in it can be
// made up, forfeited or cancelled. So those fit the four corners. If a deduction makes five, it
// goes on the right, clear of the others and of the next round's.
const badge_spots = [(19, -15), (19, 15), (-19, -15), (-19, 15), (34, 0)]

fn draw_marks_of_row(history: History, layout: Layout, ladder: Ladder, row: Size) -> Html {
  standing = ladder.rows[row]
  at = layout.point(ladder.round, row)
  guernsey = guernsey_at(history, standing.club, ladder.round)
  points = "{standing.tally.points}"
  var marks = List<Html>()
  if history.shows_as_safe(standing.club, ladder.round) {
    marks.push(place(symbols.shield(points, guernsey), "safe", at))
    if history.safe_since(standing.club) == ladder.round {
      marks.push(place(symbols.safe_tag(), "became-safe", at))
    }
  } else {
    marks.push(place(symbols.disc(points, guernsey), "disc", at))
  }

  if history.shows_run_home and history.out_since(standing.club) == ladder.round {
    marks.push(place(symbols.out_cross(), "became-out", at))
  }

  latest = history.latest()
  if ladder.round == latest.round
      and history.qualification(latest.rows[row]) is some(:on_percentage) {
    marks.push(place(symbols.percentage_diamond(), "on-percentage", at))
  }

  if ladder.position(standing) == 1 { marks.push(place(symbols.crown(), "leader", at)) }
  for spot, event in events_of(history.season, standing.club, ladder.round) {
    (across, down) = badge_spots[spot]
    marks.push(place(symbols.badge(event), event.name, Point { x: at.x + across, y: at.y + down }))
  }

  name = history.season.clubs[standing.club].name
  """
    <g><title>{name}, round {ladder.round}: position {ladder.position(standing)}, {points} points, {standing.ratio().percentage()}%</title>
    {marks}</g>

    """
}

pub fn draw_marks(history: History, layout: Layout) -> Html {
  var marks = List<Html>()
  for ladder in history.ladders {
    for row in 0..ladder.rows.size { marks.push(draw_marks_of_row(history, layout, ladder, row)) }
  }

  Html.join(marks)
}

pub fn draw_ties(history: History, layout: Layout) -> Html {
  var loops = List<Html>()
  for ladder in history.ladders {
    for row, standing in ladder.rows {
      clubs = ladder.last_position(standing) - row
      if ladder.position(standing) == row + 1 and clubs > 1 {
        shape = symbols.tie_loop(clubs, layout.row_height)
        loops.push(place(shape, "tied", layout.point(ladder.round, row)))
      }
    }
  }

  Html.join(loops)
}
