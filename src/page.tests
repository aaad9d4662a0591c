// Reads finished pages back, and compares what a reader would see with a plain model that's
// worked out from the entries alone.
import ./folding
import ./samples { Entry, Leaf }

const teal = "#0b7f74"
const red = "#cf3f1e"
const gray = "#66727f"

// ## The model

fn leaves_of(name: Str) -> List<Leaf> {
  if name.cut_text(": ").1 is some(names) {
    return names.split(',').list().flat_map(each => leaves_of(each.trim()))
  }

  match name {
    "Profit" => Leaf.all.map(leaf => leaf)
    "Revenue" => [:goods, :services, :returns]
    "Costs" => [:wages, :rent, :power, :travel]
    else => [Leaf.from_name(name.lower_ascii()) else panic("there's no such account")]
  }
}

// The planned and the actual price of one unit, in cents.
table cents_for(currency: samples.Currency) -> (Int, Int) {
  :usd => (100, 100)
  :eur => (125, 150)
  :gbp => (200, 175)
}

// What some entries do to profit, in cents.
data Profit { budget: Int = 0, actual: Int = 0, operating: Int = 0, currency: Int = 0 }

fn profit_of(entries: [Entry]) -> Profit {
  var profit = Profit {}
  for entry in entries {
    sign = if entry.account is :goods | :services | :grants { 1 } else { -1 }
    (planned, actual) = cents_for(entry.currency)
    profit.budget += sign * entry.budget * planned
    profit.actual += sign * entry.actual * actual
    profit.operating += sign * (Int(entry.actual) - entry.budget) * planned
    profit.currency += sign * entry.actual * (actual - planned)
  }

  profit
}

fn color_for(gain: Int) -> Str {
  if gain > 0 { teal } else if gain < 0 { red } else { gray }
}

// ## Reading the page, which has one element on each line

fn between(text: Str, before: Str, after: Str) -> Text {
  (text.cut_text(before).1 else panic("it's missing")).cut_text(after).0
}

fn attribute(element: Str, name: Str) -> Text { between(element, " {name}=\"", "\"") }

fn number(element: Str, name: Str) -> F64 {
  attribute(element, name).to_float() else panic("a number")
}

// A printed figure without its punctuation, so "−1,234.50" is -123450.
fn figure(element: Str) -> Int {
  digits = between(element, ">", "<").replace("−", "-").replace(",", "").replace(".", "")
  digits.trim_suffix("%").to_int() else panic("a figure")
}

// `texts` has the name, the budget, the actual, the three differences, a flag if there is one,
// and the percentage. `bars` has the actual bar, the budget marker and the difference's parts.
data Drawn { division: Text, name: Text, texts: List<Text>, bars: List<Text> }

fn rows_on_page(entries: [Entry], limit: Int, unit: Unit) -> List<Drawn> {
  fitted = folding.fit(samples.statements_of(samples.csv_rows(entries)), limit)
  picture = draw(Sheet.of(fitted, unit), Caption { title: "Test", currency: "USD", rates: Map() })
  picture.split_text("<g>").list()[1..].map(piece => {
    elements = piece.cut_text("</g>").0.lines().map(line => Text(line))
    Drawn {
      division: between(piece, "<title>", ", "),
      name: between(piece, ", ", ": budget"),
      texts: elements.filter(each => each.starts_with("<text")),
      bars: elements.filter(each => each.starts_with("<rect") and number(each, "height") > 1.0),
    }
  })
}

fn Drawn.entries(self, all: [Entry]) -> List<Entry> {
  leaves = leaves_of(@name)
  all.filter(
    entry => leaves.has(entry.account)
      and (@division == "All divisions" or @division == entry.division.name)
  )
}

// -1 if the row is written as a cost.
fn Drawn.direction(self) -> Int {
  kinds = @name.cut_text(": ").1 else @name
  is_cost = kinds.split(',')
    .all(name => leaves_of(name.trim()).all(leaf => leaf is not :goods | :services | :grants))
  if is_cost { -1 } else { 1 }
}

// ## Tests

// There are four divisions, so each of them has at least a row.
type Limit = Int where 5 <= it <= 60

test "every row has the model's figures, colors and percentage" (
  first: Entry,
  more: List<Entry>,
  limit: Limit,
) {
  entries = samples.without_repeats([first] + more)
  rows = rows_on_page(entries, limit, :exact)
  expect rows.size <= limit
  for row in rows {
    profit = profit_of(row.entries(entries))
    gain = profit.actual - profit.budget
    expect row.texts[1..6].map(each => row.direction() * figure(each))
      == [profit.budget, profit.actual, profit.operating, profit.currency, gain]

    expect row.texts[3..6].map(each => attribute(each, "fill"))
      == [profit.operating, profit.currency, gain].map(part => Text(color_for(part)))
    if gain != 0 {
      expect between(row.texts[6], ">", "<") == if gain > 0 { "F" } else { "U" }
    }

    percent = row.texts[row.texts.size - 1]
    expect percent.contains("n/m") == (profit.budget == 0 or profit.budget * profit.actual < 0)
    expect [gray, color_for(gain)].has(attribute(percent, "fill"))
    if not percent.contains("n/m") and not percent.contains("t;") {
      exact = 1000.0 * F64(row.direction() * gain) / F64(profit.budget.abs())
      expect (F64(figure(percent)) - exact).abs() <= 0.500001
    }
  }
}

test "printed rows add up in any unit" (first: Entry, more: List<Entry>, limit: Limit, unit: Unit) {
  for row in rows_on_page(samples.without_repeats([first] + more), limit, unit) {
    [budget, actual, operating, currency, total] =
      row.texts[1..6].map(each => figure(each)) else panic("five")
    expect operating + currency == total and actual - budget == total
  }
}

test "every entry is in one innermost row of its division" (
  first: Entry,
  more: List<Entry>,
  limit: Limit,
) {
  entries = samples.without_repeats([first] + more)
  rows = rows_on_page(entries, limit, :ones)
  var counted = List<Entry>()
  for at, row in rows {
    is_open = at > 0 and number(rows[at - 1].texts[0], "x") > number(row.texts[0], "x")
    if not is_open and row.division != "All divisions" { counted.append(row.entries(entries)) }
  }

  expect counted.size == entries.size and entries.all(entry => counted.has(entry))
}

// Whether one straight line goes through all of these pairs of an amount and a position.
fn is_one_scale(points: [(Int, F64)]) -> Bool {
  (low, left) = points.min_by(point => point.0) else return true
  (high, right) = points.max_by(point => point.0) else return true
  slope = if low == high { 0.0 } else { (right - left) / F64(high - low) }
  (low == high or 200.0 < right - left < 270.0)
    and points.all(((amount, x)) => (left + slope * F64(amount - low) - x).abs() < 0.03)
}

fn ends(bar: Str, from: Int, to: Int) -> List<(Int, F64)> {
  [(min(from, to), number(bar, "x")), (max(from, to), number(bar, "x") + number(bar, "width"))]
}

test "all the divisions' bars are on one scale, and colored by profit" (
  first: Entry,
  more: List<Entry>,
  limit: Limit,
) {
  entries = samples.without_repeats([first] + more)
  var amounts = List<(Int, F64)>(), differences = List<(Int, F64)>()
  for row in rows_on_page(entries, limit, :ones) {
    profit = profit_of(row.entries(entries))
    sign = row.direction()
    amounts.append(ends(row.bars[0], 0, sign * profit.actual))
    amounts.push((sign * profit.budget, number(row.bars[1], "x") + 1.0))

    expect row.bars.size == 2 + Int(profit.operating != 0) + Int(profit.currency != 0)
    if profit.operating != 0 {
      expect attribute(row.bars[2], "fill") == color_for(profit.operating)
      differences.append(ends(row.bars[2], 0, sign * profit.operating))
    }

    if profit.currency != 0 {
      hatched = row.bars[row.bars.size - 1]
      expect attribute(hatched, "fill")
        == if profit.currency > 0 { "url(#hatch-favorable)" } else { "url(#hatch-unfavorable)" }
      expect attribute(hatched, "stroke") == color_for(profit.currency)
      start = if profit.operating * profit.currency > 0 { profit.operating } else { 0 }
      differences.append(ends(hatched, sign * start, sign * (start + profit.currency)))
    }
  }

  expect is_one_scale(amounts) and is_one_scale(differences)
}
