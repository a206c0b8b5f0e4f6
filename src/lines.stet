// Splits a season file into lines, and reports a mistake in one.
import unicode
import ./season { Count, max_number }

// `text` has no space at its ends, and just one between words.
pub data Line { number: Int, text: Text }

pub data Mistake { line: Int?, message: Text }

pub fn Line.mistake(self, message: Str) -> Mistake { Mistake { line: @number, message } }

// An editor may show any of these as the end of a line. CR LF is first, so that it counts once.
const line_breaks: List<Text> = ["\r\n", "\r", "\u{b}", "\u{c}", "\u{85}", "\u{2028}", "\u{2029}"]

fn with_line_feeds(file: Str) -> Text {
  var text: Text = file
  for line_break in line_breaks { text = text.replace(line_break, "\n") }
  text
}

// It's UTF-8, and has no control character but tabs and line breaks, even in a comment.
pub fn is_plain_text(file: [u8]) -> Bool {
  text = file.utf8() else return false
  for c in with_line_feeds(text).chars {
    if c.is_unsafe_to_print() and c is not ('\t' | '\n') { return false }
  }

  true
}

// Leaves out blank lines and comments.
pub fn meaningful_lines(file: Str) -> List<Line> {
  var lines = List<Line>()
  for at, raw in with_line_feeds(file.trim_prefix("\u{feff}")).lines() {
    line = Line { number: at + 1, text: unicode.words(raw).join(" ") }
    if line.text.is_empty() or line.text.starts_with("#") { continue }
    if line.text.char_list().any(c => c.is_unsafe_to_print()) {
      fail line.mistake("this line has a control character")
    }

    lines.push(line)
  }

  lines
}

// Splits "Key: value" into the key in lower case and the value, if there's a colon.
pub fn Line.key_and_value(self) -> (Text, Str?) {
  (key, value) = @text.cut(':')
  (key.trim().lower_ascii(), value.map(text => text.trim()))
}

fn Line.in_range(self, number: Int?, text: Str, low: Int, high: Int) -> Int {
  if number is some(value) and low <= value <= high { return value }
  fail @mistake("expected a number from {low} to {high}, but found \"{text}\"")
}

pub fn Line.whole_number(self, text: Str, low: Int, high: Int) -> Int {
  @in_range(text.to_int(), text, low, high)
}

// For a number that's taken away, where "+4" could be meant to add.
pub fn Line.unsigned_number(self, text: Str, low: Int, high: Int) -> Int {
  @in_range(text.parse_digits(10), text, low, high)
}

pub fn Line.count(self, text: Str) -> Count { @whole_number(text, 0, max_number) }

expect meaningful_lines("\u{feff}# A comment\r\n\r\n  win: \t4 \r\n")
  == [Line { number: 3, text: "win: 4" }]

expect meaningful_lines("\nclub: \u{1b}[2J") fails Mistake { line: 2, .. }
