// Reads a finished page back, as a person would see it. The SVG has one element on each line.
import unicode
import ./svg { Area, Font }

pub fn between(text: Str, before: Str, after: Str) -> Text {
  (text.cut_text(before).1 else panic("it's missing")).cut_text(after).0
}

pub data Element { source: Text }

pub fn Element.is_a(self, tag: Str) -> Bool { @source.starts_with("<{tag} ") }

pub fn Element.attribute(self, name: Str) -> Text { between(@source, " {name}=\"", "\"") }

pub fn Element.number(self, name: Str) -> F64 { @attribute(name).to_float() else panic("a number") }

pub fn Element.words(self) -> Text {
  between(@source, ">", "<").replace("&gt;", ">").replace("&lt;", "<")
}

// A printed figure without its punctuation, so "−1,234.50" is -123450.
pub fn Element.figure(self) -> Int {
  @words().replace("−", "-").replace(",", "").replace(".", "").to_int() else panic("a figure")
}

// What an axis label comes to in cents. With a suffix it's in the reporting currency, and without
// one it's in the page's unit, or in whole ones if the page is exact.
pub fn Element.cents(self, cents_in_unit: Int) -> i128 {
  var words = @words().replace("−", "-").replace(",", "")
  for (suffix, power) in [("M", "e6"), ("B", "e9"), ("T", "e12")] {
    words = words.replace(suffix, power)
  }

  (digits, zeros) = words.cut('e')
  written = if digits.has('.') { digits.replace(".", "") } else { "{digits}00" }
  var cents = i128(written.to_int() else panic("a number"))
  power = zeros else return cents * max(cents_in_unit, 100) / 100
  for _ in 0..(power.to_int() else panic("a power")) { cents *= 10 }
  cents
}

fn elements_in(text: Str) -> List<Element> { text.lines().map(source => Element { source }) }

// The height at which a bar or a line of text is centered.
pub fn Element.middle(self) -> F64 {
  @number("y") + if @is_a("rect") { @number("height") / 2.0 } else { -0.35 * @number("font-size") }
}

// The room that a line of text takes.
pub fn Element.area(self) -> Area {
  size = @number("font-size")
  font = Font { size, weight: if @attribute("font-weight") == "bold" { :bold } else { :normal } }
  width = font.width(@words())
  before = match @attribute("text-anchor") {
    "end" => width
    "middle" => width / 2.0
    else => 0.0
  }

  Area { x: @number("x") - before, y: @middle() - size / 2.0, width, height: size }
}

fn overlap(a: Area, b: Area) -> Bool {
  a.x < b.right() and b.x < a.right() and a.y < b.bottom() and b.y < a.bottom()
}

pub data Point { x: F64, y: F64 }

// The path starts at the diamond's top, and its first stroke ends level with the center.
fn center_of(diamond: Element) -> Point {
  numbers = diamond.attribute("d")
    .trim_prefix("M")
    .replace("l", " ")
    .words()
    .list()[..4]
    .map(word => word.to_float() else panic("a number"))
  Point { x: numbers[0], y: numbers[1] + numbers[3] }
}

pub data Row {
  tooltip: Text,
  name: Element,
  // the budget, the actual, and the operating, currency and total difference
  figures: List<Element>,
  flag: Element?,
  percent: Element,
  bars: List<Element>,  // the actual bar, the budget marker and the difference's parts
  diamond: Point?,
}

fn row_in(group: Str) -> Row {
  elements = elements_in(group)
  texts = elements.filter(each => each.is_a("text"))
  Row {
    tooltip: between(group, "<title>", "</title>"),
    name: texts[0],
    figures: texts[1..6],
    flag: if texts.size == 8 { texts[6] } else { none },
    percent: texts[texts.size - 1],
    bars: elements.filter(each => each.is_a("rect") and each.number("height") > 1.0),
    diamond: elements.first_where(each => each.is_a("path")).map(path => center_of(path)),
  }
}

// The tooltip has the names in full, where the page may cut them short.
pub fn Row.division(self) -> Text { @tooltip.cut(',').0 }
pub fn Row.account(self) -> Text { between(@tooltip, ", ", ": budget") }

// A row of the bridge. Only a driver has a division.
pub data BridgeRow {
  tooltip: Text,
  division: Element?,
  name: Element,
  figure: Element,
  flag: Element?,
  bars: List<Element>,
  texts: List<Element>,
}

fn bridge_row_in(group: Str) -> BridgeRow {
  elements = elements_in(group)
  texts = elements.filter(each => each.is_a("text"))
  labels = texts.count(each => each.attribute("text-anchor") == "start")
  BridgeRow {
    tooltip: between(group, "<title>", "</title>"),
    division: if labels == 2 { texts[0] } else { none },
    name: texts[labels - 1],
    figure: texts[labels],
    flag: texts.get(labels + 1),
    bars: elements.filter(each => each.is_a("rect") and each.number("height") > 1.0),
    texts,
  }
}

// `frame` has all that's outside the rows, such as headings, axes and the legend.
pub data Page { bridge: List<BridgeRow>, rows: List<Row>, frame: List<Element> }

pub fn Page.of(picture: Str) -> Page {
  pieces = picture.split_text("<g>").list()
  groups = pieces[1..].map(piece => piece.cut_text("</g>").0)

  // A statement's row has at least a name and six figures.
  first_row = groups.find_where(group => group.count("<text ") >= 7) else panic("a statement")
  Page {
    bridge: groups[..first_row].map(group => bridge_row_in(group)),
    rows: groups[first_row..].map(group => row_in(group)),
    frame: pieces.flat_map(piece => elements_in(piece.cut_text("</g>").1 else piece)),
  }
}

pub fn Page.texts(self) -> List<Element> { @frame.filter(each => each.is_a("text")) }

pub fn Page.text(self, words: Str) -> Element {
  @texts().first_where(each => each.words() == words) else panic("no text has those words")
}

pub fn Page.summary(self) -> Text {
  (@texts().first_where(each => each.number("font-size") == 14.0) else panic("a summary")).words()
}

// The footnote about exchange rates, which is the last text on the page.
pub fn Page.rate_lines(self) -> List<Element> {
  texts = @texts()
  other_note = texts.find_where(each => each.words().starts_with("n/m: ")) else panic("a note")
  texts[other_note + 1..]
}

// Whether this text is inside the page's edges, and clear of all other text.
pub fn Page.is_legible(self, text: Element) -> Bool {
  area = text.area()
  all = @texts()
    + @rows.flat_map(row => [row.name, row.percent] + row.figures)
    + @bridge.flat_map(row => row.texts)
  0.0 < area.x
    and area.right() < @frame[0].number("width")
    and 0.0 < area.y
    and area.bottom() < @frame[0].number("height")
    and all.count(each => overlap(each.area(), area)) == 1
}

// The axis labels of the amounts, and those of the differences.
pub fn Page.axes(self) -> (List<Element>, List<Element>) {
  labels = @texts().filter(each => each.attribute("text-anchor") == "middle")
  divide = @text("Operating").number("x")
  (
    labels.filter(each => each.number("x") < divide),
    labels.filter(each => each.number("x") > divide),
  )
}

// Whether there's at least a space between each label and the next.
pub fn are_spaced(labels: [Element]) -> Bool {
  for at in 1..labels.size {
    space = Font { size: labels[at].number("font-size") }.width(" ")
    if labels[at].area().x - labels[at - 1].area().right() < space { return false }
  }

  true
}

// Where the grid lines are that cross a row, from left to right.
pub fn Page.grid_at(self, middle: F64) -> List<F64> {
  @frame.filter_map(each => {
    if not each.is_a("rect") or each.number("width") != 1.0 { return none }
    if (each.middle() - middle).abs() > each.number("height") / 2.0 { return none }
    each.number("x") + 0.5
  })
}

// ## Text that runs from right to left

pub fn visible(words: Str) -> Text {
  var shown = ""
  for letter in words.chars {
    if not unicode.is_default_ignorable(letter) { shown.push_char(letter) }
  }

  shown
}

const right_to_left: List<unicode.Script> = [
  :arabic,
  :hebrew,
  :syriac,
  :thaana,
  :nko,
  :mandaic,
  :phoenician,
  :adlam,
]

// The stretches of a line that a browser may reorder. This is a cautious outline of Unicode's
// bidirectional algorithm. A right-to-left letter draws in each digit or letter like it that
// follows, up to the next left-to-right letter or mark. A control draws in everything until it's
// closed.
pub fn reordered_in(words: Str) -> List<Text> {
  var stretches = List<Text>(), since = "", is_turning = false, open = List<Char>()
  for letter in words.chars {
    if letter is '\u{202a}' | '\u{202b}' | '\u{202d}' | '\u{202e}' | '\u{2066}'..='\u{2068}' {
      open.push(letter)
    }

    turns = not open.is_empty() or letter == '\u{200f}' or right_to_left.has(unicode.script(letter))
    if turns and not is_turning {
      stretches.push("")
      since.clear()
    }

    is_turning = turns or (is_turning and letter != '\u{200e}' and not unicode.is_letter(letter))
    since.push_char(letter)
    if turns or (is_turning and letter.is_digit()) {
      stretches[stretches.size - 1].add(replace(edit since, ""))
    }

    isolate = open.find_last_where(control => control >= '\u{2066}')
    if letter == '\u{2069}' and isolate is some(at) { open.truncate(at) }
    if letter == '\u{202c}' and isolate != open.size - 1 { _ = open.pop() }
  }

  stretches.map(stretch => visible(stretch))
}
