// Sets a line of text, and estimates how much room it needs.
import colors { Color }
import markup
import unicode
import ./palette

pub type Anchor = start | middle | end
pub type Weight = normal | bold

pub data Font { size: Int, weight: Weight = :normal, color: Color = palette.ink }

// In hundredths of the font's size. The viewer chooses the typeface, so these are a little wider
// than bold Helvetica's.
table char_width(c: Char) -> Int {
  ' ' or 'i' or 'j' or 'l' or 'I' or '.' or ',' or '\'' => 30
  'f' or 'r' or 't' or '-' or '(' or ')' or ':' => 40
  'm' or 'w' or 'M' or 'W' or '%' or '@' => 98
  'a'..='z' or '0'..='9'                 => 60
  '!'..='~'                              => 78
  else                                   => 105
}

pub fn Font.width(self, text: Str) -> Int {
  (
    unicode.nfd(text).char_list().filter(c => unicode.char_width(c) > 0).sum(c => char_width(c))
      * @size
  ).ceil_div(100)
}

pub fn Font.widest(self, texts: [Text]) -> Int { texts.map(text => @width(text)).max() else 0 }

// Shrinks the font if the text would be wider than `room`.
pub fn Font.fitted(self, text: Str, room: Size) -> Font {
  needed = @width(text)
  if needed > room { Font { ..self, size: @size * room / needed } } else { self }
}

// `y` is the middle of the capitals, and not the baseline.
pub fn Font.draw(self, text: Str, x: Int, y: Int, anchor: Anchor = :start) -> Html {
  if text.is_empty() { return "" }

  """
    <text x="{x}" y="{y + @size * 36 / 100}" font-size="{@size}" font-weight="{@weight}" fill="{@color}" text-anchor="{anchor}">{text}</text>

    """
}

expect Font { size: 10 }.width("Mil") == 16
expect Font { size: 10 }.width("é") == Font { size: 10 }.width("e")
expect Font { size: 10 }.draw("<B&B>", 0, 0).text().contains(">&lt;B&amp;B&gt;</text>")
