// Lays out what goes below the chart: the key, any run home, the rules and the interruptions.
import markup
import unicode
import unicode/wrapping
import ./history { History }
import ./key { key_entries }
import ./layout { Point, margin }
import ./lettering { Font }
import ./notes { Interruption, interruptions, rules_notes }
import ./palette
import ./run_home_panel { Panel }
import ./symbols { place }

const font = Font { size: 17 }
const title_font = Font { size: 15, weight: :bold, color: palette.green }
const line_height = 26
const key_line_height = 46
const narrowest_column = 620

// Puts line feeds in a word that's wider than `room`, such as a web address in a reason.
fn broken_to_fit(word: Str, room: Int) -> Text {
  if font.width(word) <= room { return word }

  var text = "", used = 0
  for letter in unicode.graphemes(word) {
    width = font.width(letter)
    if used + width > room {
      text.add("\n")
      used = 0
    }

    text.add(letter)
    used += width
  }

  text
}

// Only a deduction's note has its long words broken, since its reason can be any text at all.
fn fitted(note: Interruption, room: Int) -> Text {
  match note {
    :game(text) => text
    :deduction(text) => text.words().map(word => broken_to_fit(word, room)).join(" ")
  }
}

// It's drawn downward, and `bottom` is where the next part goes.
pub type Footer { parts: List<Html> = [], pub readonly bottom: Int, width: Int }

fn Footer.add_key(edit self, history: History) {
  var x = 0
  for (shape, text) in key_entries(history) {
    needed = 50 + font.width(text)
    if x + needed > @width {
      x = 0
      @bottom += key_line_height
    }

    y = @bottom + key_line_height / 2
    @parts.push(place(shape, "key", Point { x: margin + x + 22, y }))
    @parts.push(font.draw(text, margin + x + 50, y))
    x += needed + 24
  }

  @bottom += key_line_height
}

fn Footer.column_count(self) -> Int { max(@width / narrowest_column, 1) }

fn Footer.column_width(self) -> Int { @width / @column_count() }

// The notes run down one column and then the next.
fn Footer.add_notes(edit self, title: Str, notes: [Text]) {
  if notes.is_empty() { return }

  @parts.push(title_font.draw(title, margin, @bottom + 34))
  top = @bottom + 62
  column_width = @column_width()
  per_column = notes.size.ceil_div(@column_count())
  var y = top
  for at, note in notes {
    if at % per_column == 0 { y = top }
    for line in wrapping.at_spaces(note, F64(column_width), text => F64(font.width(text))) {
      @parts.push(font.draw(line, margin + at / per_column * column_width, y))
      @bottom = max(@bottom, y + line_height / 2)
      y += line_height
    }
  }
}

pub fn Footer.new(history: History, top: Int, width: Int) -> Footer {
  var footer = Footer { bottom: top, width }
  footer.add_key(history)
  if Panel.of(history, footer.bottom, width) is some(panel) {
    footer.parts.push(panel.draw())
    footer.bottom = panel.bottom
  }

  footer.add_notes("THE RULES", rules_notes(history))
  room = footer.column_width()
  footer.add_notes(
    "INTERRUPTIONS",
    interruptions(history.season, history.latest().round).map(note => fitted(note, room)),
  )
  footer
}

pub fn Footer.draw(self) -> Html { Html.join(@parts) }
