// Reads a finished poster as a viewer would. It finds the rounds and the rows from the numbers that
// are printed along the chart's edges, and knows nothing of the program's layout.
import colors
import ./history { History }
import ./lettering { Font }
import ./palette { Guernsey }
import ./poster { as_svg }
import ./season { Season }
import ./season_file { read_season }

pub data Element { tag: Text, attributes: Map<Text, Text>, text: Text, children: List<Element> }

pub fn Element.get(self, name: Str) -> Text { @attributes.get(name) else "" }

const separators = ascii_set_where(c => not c.is_digit() and c != '-')

// All of the whole numbers in an attribute, such as a path's.
pub fn Element.numbers(self, name: Str) -> List<Int> {
  @get(name).split_in(separators).filter_map(word => word.to_int())
}

pub fn Element.number(self, name: Str) -> Int { @numbers(name)[0] }

// Where a group was moved to, or a text's anchor at the middle of its capitals.
pub fn Element.point(self) -> (Int, Int) {
  if @numbers("transform") is [x, y] { return (x, y) }
  (@number("x"), @number("y") - @number("font-size") * 36 / 100)
}

pub fn Element.with_tag(self, tag: Str) -> List<Element> {
  @children.filter(child => child.tag == tag)
}

pub fn Element.with_class(self, class: Str) -> List<Element> {
  @children.filter(child => child.get("class") == class)
}

// This panics unless every tag is closed in order.
fn parse(svg: Str) -> Element {
  var open: List<Element> = [Element { tag: "", attributes: Map(), text: "", children: [] }]
  for piece in svg.split('<').list()[1..] {
    (tag, some(text)) = piece.cut('>') else panic("a tag has no end")
    if not tag.starts_with("/") {
      var attributes = Map<Text, Text>()
      parts = tag.split('"').list()
      for at in 1..parts.size by 2 {
        attributes[(parts[at - 1].cut_last(' ').1 else "").trim_suffix("=")] = parts[at]
      }

      open.push(Element { tag: tag.cut(' ').0, attributes, text: text.trim(), children: [] })
    }

    if tag.starts_with("/") or tag.ends_with("/") {
      closed = open.pop() else panic("there's nothing to close")
      if tag.starts_with("/") and tag[1..] != closed.tag { panic("the wrong tag is closed") }
      open[open.size - 1].children.push(closed)
    }
  }

  if open.size != 1 or open[0].children.size != 1 { panic("this isn't one whole element") }
  open[0].children[0]
}

// A line of text outside any group.
pub data Label { text: Text, x: Int, y: Int }

pub data Poster { svg: Element, labels: List<Label>, round_xs: List<Int>, row_ys: List<Int> }

// The labels 1, 2, 3 and so on.
fn numbering(labels: [Label]) -> List<Label> {
  numbers = labels.filter(label => label.text.to_int() is not none)
  for at, label in numbers {
    if label.text != "{at + 1}" { panic("the numbers along an edge don't count up from 1") }
  }

  numbers
}

// The poster of a season file after a round.
pub fn Poster.new(file: Str, round: Int, run_home: Bool = false) -> Poster {
  Poster.of(read_season(file), round, run_home)
}

pub fn Poster.of(season: Season, round: Int, run_home: Bool = false) -> Poster {
  svg = parse(as_svg(History(season, round, run_home)))
  labels = svg.with_tag("text").map(text => {
    (x, y) = text.point()
    Label { text: text.text, x, y }
  })

  corner = labels.first_where(label => label.text == "ROUND") else panic("the rounds have no title")
  across = labels.filter(label => label.y == corner.y).sorted_by(label => label.x)
  down =
    labels.filter(label => label.x < corner.x and label.y > corner.y).sorted_by(label => label.y)
  Poster {
    round_xs: numbering(across).map(label => label.x),
    row_ys: numbering(down).map(label => label.y),
    svg,
    labels,
  }
}

// The round and the row, from 1, that a point is exactly on.
pub fn Poster.place(self, point: (Int, Int)) -> (Int, Int) {
  column = @round_xs.find(point.0) else panic("this isn't under a round's number")
  row = @row_ys.find(point.1) else panic("this isn't beside a row's number")
  (column + 1, row + 1)
}

// The places that a piece of a club's line runs from and to.
pub fn Poster.ends(self, ribbon: Element) -> ((Int, Int), (Int, Int)) {
  [x, y, _, _, _, _, end_x, end_y] = ribbon.children[0].numbers("d") else panic("it's one curve")
  (@place((x, y)), @place((end_x, end_y)))
}

// A spot is all that's drawn for a club in a round. It has a title, which a browser shows under the
// pointer, and then its marks, starting with the disc or the shield.
pub fn Element.is_spot(self) -> Bool { @tag == "g" and not @with_tag("title").is_empty() }

pub fn Element.club_name(self) -> Text { @with_tag("title")[0].text.cut(',').0 }

pub fn Poster.spots(self) -> List<Element> { @svg.children.filter(child => child.is_spot()) }

// The round and the club nearest to each mark of one kind, as in "1A 2B".
pub fn Poster.marked(self, class: Str) -> Text {
  spots = @spots()
  marks = @svg.with_class(class) + spots.flat_map(spot => spot.with_class(class))
  found: List<Text> = marks.map(mark => {
    (x, y) = mark.point()
    nearest = spots.min_by(spot => {
      (spot_x, spot_y) = spot.with_tag("g")[0].point()
      (spot_x - x).abs() + (spot_y - y).abs()
    }) else panic("the chart has a spot")

    "{@place(nearest.with_tag("g")[0].point()).0}{nearest.club_name()}"
  })

  found.sorted().join(" ")
}

// Each shape in the key, with the words to the right of it.
pub fn Poster.key(self) -> List<(List<Element>, Text)> {
  @svg.with_class("key").map(entry => {
    (x, y) = entry.point()
    caption = @labels.filter(label => label.y == y and label.x > x).min_by(label => label.x)
      else panic("a shape in the key has no caption")
    (entry.with_tag("g").first()?.children else entry.children, caption.text)
  })
}

// The words from one title to the next or to the end, however they're wrapped.
pub fn Poster.section(self, title: Str) -> Text? {
  start = try @labels.find_where(label => label.text == title)
  rest = @labels[start + 1..]
  lines = rest[..rest.find_where(label => label.text == "INTERRUPTIONS") else rest.size]
  lines.sorted_by(label => (label.x, label.y)).map(label => label.text).join(" ")
}

// The box around a text's capitals. With no typeface at hand, its width is the program's estimate.
pub data Lettering { text: Text, left: Int, right: Int, top: Int, bottom: Int }

fn Element.lettering(self, origin: (Int, Int)) -> List<Lettering> {
  if @tag != "text" {
    (across, down) = if @get("transform").is_empty() { (0, 0) } else { @point() }
    return @children.flat_map(child => child.lettering((origin.0 + across, origin.1 + down)))
  }

  size = @number("font-size")
  width = Font { size }.width(@text)
  left = origin.0 + @number("x") - match @get("text-anchor") {
    "middle" => width / 2
    "end" => width
    else => 0
  }

  bottom = origin.1 + @number("y")
  [Lettering { text: @text, left, right: left + width, top: bottom - size * 72 / 100, bottom }]
}

// Every text on the poster, in a group or not.
pub fn Poster.lettering(self) -> List<Lettering> { @svg.lettering((0, 0)) }

// Each text that runs off the page or into another.
pub fn Poster.misprints(self) -> List<Text> {
  boxes = @lettering().sorted_by(box => box.top)
  (width, height) = (@svg.number("width"), @svg.number("height"))
  var found = List<Text>()
  for at, box in boxes {
    if box.left < 0 or box.right > width or box.top < 0 or box.bottom > height {
      found.push("{box.text} is off the page")
    }

    for other in boxes[at + 1..] {
      if other.top >= box.bottom { break }
      if other.left < box.right and box.left < other.right {
        found.push("{box.text} runs into {other.text}")
      }
    }
  }

  found
}

// How a colour is written once its club is out.
pub fn faded(color: Str) -> Text {
  body = colors.parse(color) else panic("this isn't a colour")
  "{Guernsey { body, stripe: none }.muted().body}"
}
