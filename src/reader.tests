// Reads a finished page back, as a person would see it. The SVG has one element on each line.

pub fn between(text: Str, before: Str, after: Str) -> Text {
  (text.cut_text(before).1 else panic("it's missing")).cut_text(after).0
}

pub data Element { source: Text }

pub fn Element.is_a(self, tag: Str) -> Bool { @source.starts_with("<{tag} ") }

pub fn Element.attribute(self, name: Str) -> Text { between(@source, " {name}=\"", "\"") }

pub fn Element.number(self, name: Str) -> F64 { @attribute(name).to_float() else panic("a number") }

pub fn Element.words(self) -> Text {
  between(@source, ">", "<").replace("&gt;", ">").replace("&lt;", "<")
}

// A printed figure without its punctuation, so "−1,234.50" is -123450.
pub fn Element.figure(self) -> Int {
  @words().replace("−", "-").replace(",", "").replace(".", "").to_int() else panic("a figure")
}

fn elements_in(text: Str) -> List<Element> { text.lines().map(source => Element { source }) }

pub data Row {
  tooltip: Text,
  name: Element,
  // the budget, the actual, and the operating, currency and total difference
  figures: List<Element>,
  flag: Element?,
  percent: Element,
  bars: List<Element>,  // the actual bar, the budget marker and the difference's parts
}

fn row_in(group: Str) -> Row {
  elements = elements_in(group)
  texts = elements.filter(each => each.is_a("text"))
  Row {
    tooltip: between(group, "<title>", "</title>"),
    name: texts[0],
    figures: texts[1..6],
    flag: if texts.size == 8 { texts[6] } else { none },
    percent: texts[texts.size - 1],
    bars: elements.filter(each => each.is_a("rect") and each.number("height") > 1.0),
  }
}

// The tooltip has the names in full, where the page may cut them short.
pub fn Row.division(self) -> Text { @tooltip.cut(',').0 }
pub fn Row.account(self) -> Text { between(@tooltip, ", ", ": budget") }

pub data Page { rows: List<Row> }

pub fn Page.of(picture: Str) -> Page {
  pieces = picture.split_text("<g>").list()
  Page { rows: pieces[1..].map(piece => row_in(piece.cut_text("</g>").0)) }
}
