// Reads finished pages back, and compares what a reader would see with a plain model that's
// worked out from the entries alone.
import random { Rng }
import unicode
import ./companies { Company, Count, Entry, Limit, Recipe }
import ./folding
import ./model
import ./rates_file
import ./reader { Element, Page }
import ./samples
import ./statements

const teal = "#0b7f74"
const red = "#cf3f1e"
const gray = "#66727f"

fn color_for(gain: i128) -> Text {
  if gain > 0 { teal } else if gain < 0 { red } else { gray }
}

table cents_in(unit: Unit) -> Int {
  :exact     => 1
  :ones      => 100
  :thousands => 1000_00
  :millions  => 1_000_000_00
}

fn written(figure: i128, unit: Unit, plus: Str = "") -> Text {
  sign = if figure < 0 { "−" } else if figure > 0 { plus } else { "" }
  size = Int(figure.abs())
  if unit != :exact { return "{sign}{size.with_commas()}" }
  "{sign}{(size / 100).with_commas()}.{(size % 100).zero_pad(2)}"
}

// The budget, the actual and the three differences.
fn figures_for(row: model.Row, unit: Unit) -> List<Text> {
  profit = row.profit.in_steps_of(cents_in(unit))
  [profit.budget, profit.actual].map(amount => written(row.signed(amount), unit))
    + profit.differences().map(gain => written(row.signed(gain), unit, "+"))
}

const plain_caption = Caption { title: "Test", currency: "USD", rates: Map() }

// The page has a bridge if it's given a `count` of drivers.
fn svg_of(company: Company, limit: Limit, unit: Unit?, count: Count?, caption: Caption) -> Text {
  (chart, books) = company.books()
  sheet = Sheet.of(folding.fit(statements.build(chart, books), limit.rows()), unit)
  draw(sheet, caption, count.map(drivers => Bridge.of(chart, books, drivers, sheet.unit)))
}

fn page_of(
  company: Company,
  limit: Limit,
  unit: Unit?,
  count: Count? = none,
  caption: Caption = plain_caption,
) -> Page {
  Page.of(svg_of(company, limit, unit, count, caption))
}

// A generated page, and the rows that it should have.
fn drawn(recipe: Recipe, limit: Limit, unit: Unit) -> (Page, List<model.Row>) {
  company = Company.of(recipe)
  page = page_of(company, limit, unit)
  expected = model.rows_of(company, limit.rows())
  expect page.rows.size <= limit.rows()
  expect page.rows.map(row => (row.division(), row.account()))
    == expected.map(row => (row.division, row.name))

  (page, expected)
}

// ## Figures

test "every row has the model's figures, in the colors of their effect on profit" (
  recipe: Recipe,
  limit: Limit,
  unit: Unit,
) {
  (page, expected) = drawn(recipe, limit, unit)
  for at, row in page.rows {
    expect row.figures.map(each => each.words()) == figures_for(expected[at], unit)

    // A figure is gray if it reads zero, and otherwise it has the color of the unrounded change.
    gains = expected[at].profit.differences()
    for part, figure in row.figures[2..] {
      expect figure.attribute("fill")
        == color_for(if figure.figure() == 0 { 0 } else { gains[part] })
    }

    expect (row.flag is none) == (row.figures[4].figure() == 0)
    if row.flag is some(flag) {
      expect flag.words() == if gains[2] > 0 { "F" } else { "U" }
      expect flag.attribute("fill") == color_for(gains[2])
    }
  }
}

fn percent_for(tenths: i128) -> Text {
  size = Int(tenths.abs())
  if size >= 1000_0 {
    return if tenths > 0 { ">+999%" } else { "<−999%" }
  }

  "{if tenths > 0 { "+" } else if tenths < 0 { "−" } else { "" }}{size / 10}.{size % 10}%"
}

test "a percentage comes from the unrounded amounts, or is withheld" (
  recipe: Recipe,
  limit: Limit,
  unit: Unit,
) {
  (page, expected) = drawn(recipe, limit, unit)
  for at, row in page.rows {
    profit = expected[at].profit
    shown = (row.percent.words(), row.percent.attribute("fill"))
    if profit.budget == 0 or profit.budget.sign() * profit.actual.sign() < 0 {
      expect shown == ("n/m", gray)
    } else {
      tenths = model.rounded(1000 * profit.total(), profit.budget.abs())
      expect shown == (percent_for(expected[at].signed(tenths)), color_for(tenths))
    }
  }
}

// This doesn't use the model's conversion, which could share a mistake in the rule.
test "a plan to break even has no budget and no percentage, whatever the rates" (
  recipe: Recipe,
  limit: Limit,
  unit: Unit,
) {
  company = Company.of(recipe).planned_to_break_even()
  bottom_lines =
    page_of(company, limit, unit).rows.filter(row => row.account() == company.accounts[0].name)
  expect not bottom_lines.is_empty()
  for row in bottom_lines {
    expect row.figures[0].figure() == 0 and row.percent.words() == "n/m"
  }
}

test "printed rows add up in any unit" (recipe: Recipe, limit: Limit, unit: Unit) {
  for row in page_of(Company.of(recipe), limit, unit).rows {
    [budget, actual, operating, currency, total] =
      row.figures.map(each => each.figure()) else panic("five")
    expect operating + currency == total and actual - budget == total
  }
}

// The entries that a row stands for, going by its names alone.
fn entries_named(company: Company, page: Page, row: reader.Row) -> List<Entry> {
  account = row.account()
  names = (account.cut_text(": ").1 else account).split_text(", ").list()
  entries = names.flat_map(name => model.entries_under(company, name))
  if row.division() == "All divisions" { return entries }
  if row.division().ends_with(" other divisions") {
    return entries.filter(entry => page.rows.all(other => other.division() != entry.division))
  }

  entries.filter(entry => entry.division == row.division())
}

// This doesn't use the model's folding, which could share a mistake in the rule.
test "every entry is in one innermost row of its division, and in one of the company's" (
  recipe: Recipe,
  limit: Limit,
) {
  company = Company.of(recipe)
  page = page_of(company, limit, :exact)
  var in_divisions = List<Entry>(), in_company = List<Entry>()
  for at, row in page.rows {
    entries = entries_named(company, page, row)
    profit = model.profit_of(company, entries).in_steps_of(1)
    expect row.figures[..2].map(each => i128(each.figure().abs()))
      == [profit.budget.abs(), profit.actual.abs()]

    is_open = at > 0 and page.rows[at - 1].name.number("x") > row.name.number("x")
    edit counted = if row.division() == "All divisions" { in_company } else { in_divisions }
    if not is_open { counted.append(entries) }
  }

  all = company.entries
  expect in_divisions.size == all.size and all.all(entry => in_divisions.has(entry))
  if all.any(entry => entry.division != all[0].division) {
    expect in_company.size == all.size and all.all(entry => in_company.has(entry))
  }
}

test "a tooltip has the exact figures, whatever the unit" (
  recipe: Recipe,
  limit: Limit,
  unit: Unit,
) {
  (page, expected) = drawn(recipe, limit, unit)
  for at, row in page.rows {
    [budget, actual, operating, currency, total] =
      figures_for(expected[at], :exact) else panic("five")
    expect row.tooltip.cut_text(": budget ").1
      == "{budget}, actual {actual}, operating {operating}, currency {currency}, total {total}"
  }
}

test "the summary is about all of the entries" (recipe: Recipe, limit: Limit, unit: Unit) {
  company = Company.of(recipe)
  bottom_line = company.accounts[0]
  sign = if bottom_line.kind == :income { 1 } else { -1 }
  unrounded = model.profit_of(company, company.entries)
  profit = unrounded.in_steps_of(cents_in(unit))
  cents = unrounded.in_steps_of(1).total()
  standing = match (Int(sign * profit.total().sign()), Int(sign * cents.sign())) {
    (0, 0) => "on"
    (0, 1) => "less than 1 above"
    (0, _) => "less than 1 below"
    (1, _) => "{written(profit.total().abs(), unit)} above"
    else => "{written(profit.total().abs(), unit)} below"
  }

  unit_name = if cents_in(unit) <= 100 { "USD" } else { "USD {unit.name}" }
  page = page_of(company, limit, unit)
  expect page.summary()
    == "{bottom_line.name} is {standing} budget: "
      + "{written(sign * profit.operating(), unit, "+")} from operations and "
      + "{written(sign * profit.currency(), unit, "+")} from currency, in {unit_name}."
  expect page.texts().any(heading => heading.words() == unit_name)
}

test "the summary is on the right side of the budget, in any unit" (recipe: Recipe, unit: Unit) {
  company = Company.of(recipe)
  gain = model.profit_of(company, company.entries).total()
  is_above = (gain > 0) == (company.accounts[0].kind == :income)
  summary = page_of(company, :tight(3), unit).summary()
  if summary.contains(" on budget") {
    expect gain.abs() < samples.cents(1)
  } else {
    expect gain != 0 and summary.contains(if is_above { " above budget" } else { " below budget" })
  }
}

// ## Bars

// Whether one straight line goes through all of these pairs of an amount and a position.
fn is_one_scale(points: [(i128, F64)]) -> Bool {
  (low, left) = points.min_by(point => point.0) else return true
  (high, right) = points.max_by(point => point.0) else return true
  slope = if low == high { 0.0 } else { (right - left) / F64(high - low) }
  (low == high or 200.0 < right - left < 270.0)
    and points.all(((amount, x)) => (left + slope * F64(amount - low) - x).abs() < 0.03)
}

fn ends(bar: Element, from: i128, to: i128) -> List<(i128, F64)> {
  [(min(from, to), bar.number("x")), (max(from, to), bar.number("x") + bar.number("width"))]
}

test "all the divisions' bars and both axes are to scale, and colored by profit" (
  recipe: Recipe,
  limit: Limit,
  unit: Unit,
) {
  (page, expected) = drawn(recipe, limit, unit)
  (amounts, differences) = plotted(page, expected, unit)
  expect is_one_scale(amounts) and is_one_scale(differences)
}

// Checks the statements' bars, and returns what they and the axes put on each of the two scales.
fn plotted(
  page: Page,
  expected: [model.Row],
  unit: Unit,
) -> (List<(i128, F64)>, List<(i128, F64)>) {
  (amount_labels, difference_labels) = page.axes()
  var amounts = amount_labels.map(label => (label.cents(cents_in(unit)), label.number("x")))
  var differences = difference_labels.map(label => (label.cents(cents_in(unit)), label.number("x")))
  expect amounts.any(point => point.0 == 0) and differences.any(point => point.0 == 0)

  for at, row in page.rows {
    line = model.Row { ..expected[at], profit: expected[at].profit.in_steps_of(1) }
    (operating, currency) = (line.profit.operating(), line.profit.currency())
    amounts.append(ends(row.bars[0], 0, line.signed(line.profit.actual)))
    amounts.push((line.signed(line.profit.budget), row.bars[1].number("x") + 1.0))

    expect row.bars.size == 2 + Int(operating != 0) + Int(currency != 0)
    if operating != 0 {
      expect row.bars[2].attribute("fill") == color_for(operating)
      differences.append(ends(row.bars[2], 0, line.signed(operating)))
    }

    if currency != 0 {
      hatched = row.bars[row.bars.size - 1]
      expect hatched.attribute("fill")
        == if currency > 0 { "url(#hatch-favorable)" } else { "url(#hatch-unfavorable)" }
      expect hatched.attribute("stroke") == color_for(currency)
      start = if operating * currency > 0 { operating } else { 0 }
      differences.append(ends(hatched, line.signed(start), line.signed(start + currency)))
    }

    expect (row.diamond is not none) == (operating * currency < 0)
    if row.diamond is some(center) {
      differences.push((line.signed(line.profit.total()), center.x))
    }
  }

  (amounts, differences)
}

// ## Layout

fn is_near(a: F64, b: F64) -> Bool { (a - b).abs() < 0.02 }

test "a row's parts are level with its name, under their headings, and on the page" (
  recipe: Recipe,
  limit: Limit,
  unit: Unit,
) {
  (page, expected) = drawn(recipe, limit, unit)
  paper = page.frame[0]
  top = page.text("Operating").middle()
  headings = ["Budget", "Actual", "Operating", "Currency", "Total", "%"].map(words => {
    page.texts().first_where(each => each.words() == words and each.middle() == top)
      else panic("a heading")
  })

  labels = page.axes().0 + page.axes().1
  var above = top
  for at, row in page.rows {
    middle = row.name.middle()
    expect above + 19.9 < middle < paper.number("height") - 10.0
    above = middle

    figures = row.figures + [row.percent]
    expect figures.map(each => each.number("x")) == headings.map(each => each.number("x"))
    expect (figures + row.bars).all(each => is_near(each.middle(), middle))
    if row.diamond is some(center) { expect is_near(center.y, middle) }
    expect row.bars.all(bar => bar.number("x") + bar.number("width") < paper.number("width"))

    grid = page.grid_at(middle)
    expect grid.size == labels.size
    for tick, x in grid { expect is_near(x, labels[tick].number("x")) }

    // Only a long name is cut short, and a statement's title is beside its first row.
    name = row.name.words()
    expect name == expected[at].name
      or (name.size > 20
        and name.ends_with("…")
        and expected[at].name.starts_with(name.trim_suffix("…")))
    if at == 0 or expected[at - 1].depth == 0 {
      expect is_near(page.text(expected[at].division).middle(), middle)
    }
  }
}

test "every axis label is clear of other text, and a space from its neighbors" (
  recipe: Recipe,
  limit: Limit,
  count: Count,
  unit: Unit,
) {
  page = page_of(Company.of(recipe), limit, unit, count)
  for labels in [page.axes().0, page.axes().1] {
    expect reader.are_spaced(labels) and labels.all(label => page.is_legible(label))
  }
}

// Most are as short as a currency's code, and a few are wider than the table.
fn random_name(edit rng: Rng) -> Text {
  letters = "WMQAIiml0é円".char_list()
  var name = ""
  for _ in 0..=rng.below([3, 3, 3, 40, 300][rng.below(5)]) {
    name.push_char(letters[rng.below(letters.size)])
  }

  name
}

fn with_long_names(recipe: Recipe) -> Company {
  var company = Company.of(recipe), rng = random.new(recipe.seed)
  var names = Map<Text, Text>()
  for edit entry in company.entries {
    entry.division = names.get_or_insert(entry.division, "{random_name(edit rng)} {entry.division}")
  }

  for edit account in company.accounts { account.name.add(random_name(edit rng)) }
  company
}

test "every title can be read in full, beside its statement's first row" (
  recipe: Recipe,
  limit: Limit,
) {
  company = with_long_names(recipe)
  page = page_of(company, limit, :ones)
  expected = model.rows_of(company, limit.rows())
  for at, row in page.rows {
    if at > 0 and expected[at - 1].depth > 0 { continue }
    title = page.texts().first_where(each => is_near(each.middle(), row.name.middle()))
      else panic("a title")
    expect title.words() == expected[at].division and page.is_legible(title)
    expect page.rows.all(each => title.area().right() < each.name.number("x"))
  }
}

// It's written as the page should show it, with no zero at the end.
fn random_rate(edit rng: Rng) -> Text {
  places = rng.below(12)
  "{rng.below(10.pow(rng.below(7)))}.{"0".repeat(places)}{1 + rng.below(9)}"
}

test "every rate that moved can be read in full, and takes no room from the rows" (
  recipe: Recipe,
  limit: Limit,
) {
  var rng = random.new(recipe.seed), moves = List<Text>()
  var rates_csv = "currency,planned,actual\n"
  currency = random_name(edit rng)
  for at in 0..rng.below(40) {
    code = "{random_name(edit rng)}-{at}"
    planned = random_rate(edit rng)
    actual = if rng.chance(0.2) { planned } else { random_rate(edit rng) }
    rates_csv.add("{code},{planned},{actual}\n")
    if actual != planned { moves.push("{code} {planned} → {actual}") }
  }

  company = Company.of(recipe)
  caption = Caption { title: "Test", currency, rates: rates_file.parse(rates_csv, currency) }
  page = page_of(company, limit, none, caption: caption)
  lines = page.rate_lines().map(line => line.words())
  expect lines.join(" ")
    == if moves.is_empty() {
      "Every exchange rate was as planned."
    } else {
      "Planned → actual rates, in {currency}: {moves.join("; ")}."
    }

  expect lines[..lines.size - 1].all(line => line.ends_with(";"))
  expect page.rate_lines().all(line => page.is_legible(line))

  // Only a currency that's too wide by itself may widen the page.
  without_rates = page_of(company, limit, none, caption: Caption { ..caption, rates: Map() })
  expect page.rows == without_rates.rows
  expect page.rate_lines().all(line => {
    line.words().count("; ") == 0 or line.area().right() < without_rates.frame[0].number("width")
  })
}

test "the legend and the hatching give each color its meaning" {
  page = page_of(Company.of(Recipe { tree: :ladder, sizes: :tiny, seed: 0 }), :tight(3), :ones)
  (words, effect, color) =
    each(("Raises profit (F)", "favorable", teal), ("Lowers profit (U)", "unfavorable", red))
  label = page.frame.find(page.text(words)) else panic("it's in the frame")
  expect page.frame[label - 1].attribute("fill") == color
  expect page.frame.any(
    each => each.source.contains("id=\"hatch-{effect}\"") and each.source.contains(color)
  )
}

// ## The bridge

fn steps_on(page: Page) -> List<reader.BridgeRow> { page.bridge[1..page.bridge.size - 1] }

test "the bridge has the model's steps, colored and flagged by their effect on profit" (
  recipe: Recipe,
  count: Count,
  unit: Unit,
) {
  company = Company.of(recipe)
  page = page_of(company, :tight(3), unit, count)
  expected = model.bridge_of(company, count, cents_in(unit)).steps
  expect steps_on(page).size == expected.size
  for at, row in steps_on(page) {
    step = expected[at]
    expect (row.division.map(each => each.words()) else "") == step.division
    expect row.name.words() == step.name and row.figure.words() == written(step.figure, unit, "+")
    expect row.figure.attribute("fill") == color_for(step.gain)
    heading = page.text(if step.name == "Currency" { "Currency" } else { "Operating" })
    expect row.figure.number("x") == heading.number("x")
    expect (row.flag is none) == (step.gain == 0)
    if row.flag is some(flag) {
      expect flag.words() == if step.gain > 0 { "F" } else { "U" }
    }
  }
}

test "the printed bridge closes, and its ends are the company's printed bottom line" (
  recipe: Recipe,
  limit: Limit,
  count: Count,
  unit: Unit,
) {
  company = Company.of(recipe)
  page = page_of(company, limit, unit, count)
  [budget, .., actual] = page.bridge else panic("two ends")
  expect budget.figure.figure() + steps_on(page).sum(row => row.figure.figure())
    == actual.figure.figure()

  bottom_line = page.rows.first_where(row => row.account() == company.accounts[0].name)
    else panic("a bottom line")
  expect [budget.name.words(), actual.name.words()] == ["Budget", "Actual"]
  expect [budget.figure, actual.figure].map(each => (each.words(), each.number("x")))
    == bottom_line.figures[..2].map(each => (each.words(), each.number("x")))
}

test "only the bridge's two ends are bold, and they have no flag" (
  recipe: Recipe,
  count: Count,
  unit: Unit,
) {
  page = page_of(Company.of(recipe), :tight(3), unit, count)
  for at, row in page.bridge {
    is_end = at == 0 or at == page.bridge.size - 1
    expect row.texts.all(text => (text.attribute("font-weight") == "bold") == is_end)
    if is_end { expect row.flag is none }
  }
}

test "the note on the bridge follows the one on differences, and only if there's a bridge" {
  company = Company.of(Recipe { tree: :ladder, sizes: :tiny, seed: 0 })
  (count, opening) = each((Count.of(2), "The bridge is"), (none, "n/m: "))
  texts = page_of(company, :tight(3), :ones, count).texts().map(text => text.words())
  first = texts.find_where(words => words.starts_with("Differences are")) else panic("a note")
  expect texts[first + 1].starts_with(opening)
}

test "the steps' bars follow on from zero, to the cent, on the statements' scale of differences" (
  recipe: Recipe,
  limit: Limit,
  count: Count,
  unit: Unit,
) {
  company = Company.of(recipe)
  page = page_of(company, limit, unit, count)
  (amounts, in_statements) = plotted(page, model.rows_of(company, limit.rows()), unit)
  in_cents = model.bridge_of(company, count, 1).steps
  var differences = copy in_statements, reached: i128 = 0
  for at, row in steps_on(page) {
    if row.name.words() == "Rounding" {
      expect row.bars.is_empty()
      continue
    }

    step = in_cents[at]
    expect row.tooltip.contains("{step.name}: {written(step.figure, :exact, "+")} to ")
    expect row.bars.size == Int(step.figure != 0)
    for bar in row.bars {
      is_hatched = bar.attribute("fill").starts_with("url(#hatch-")
      expect is_hatched == (step.name == "Currency")
      expect bar.attribute(if is_hatched { "stroke" } else { "fill" }) == color_for(step.gain)
      expect is_near(bar.middle(), row.name.middle())
      differences.append(ends(bar, reached, reached + step.figure))
    }

    reached += step.figure
  }

  expect is_one_scale(amounts) and is_one_scale(differences)
  expect differences.all(((_, x)) => page.text("%").number("x") < x < page.frame[0].number("width"))
}

// The statements are folded so far that many of the drivers' divisions have no title.
test "the bridge is above the statements, and each driver's division can be read in full" (
  recipe: Recipe,
  count: Count,
  unit: Unit,
) {
  company = with_long_names(recipe)
  page = page_of(company, :tight(3), unit, count)
  expect page.bridge.filter_map(row => row.division.map(each => each.words()))
    == model.drivers_of(company, count).0.map(driver => driver.division)
  for row in page.bridge {
    expect row.texts.all(text => page.is_legible(text))
    expect row.name.middle() + 20.0 < page.rows[0].name.middle()
  }
}

test "a driver's code is shown in full, exactly when another account has its name" (
  recipe: Recipe,
  count: Count,
) {
  var company = with_long_names(recipe), rng = random.new(recipe.seed)
  for at in 1..company.accounts.size {
    if rng.chance(0.3) {
      company.accounts[at].name = company.accounts[rng.below(at)].name
    }
  }

  page = page_of(company, :tight(3), :ones, count)
  for at, driver in model.drivers_of(company, count).0 {
    name = company.accounts[driver.account].name
    is_shared = company.accounts.count(each => each.name == name) > 1
    code = if is_shared { " [{driver.account}]" } else { "" }
    label = steps_on(page)[at].name
    shown = label.words().strip_suffix(code) else panic("the code is whole")
    expect shown == name
      or (shown.size > 15 and shown.ends_with("…") and name.starts_with(shown.trim_suffix("…")))
    expect steps_on(page)[at].tooltip.starts_with("{driver.division}, {name}{code}: ")
    expect label.area().right() < page.rows[0].figures[0].area().x
  }
}

// ## Names in any script

// Letters and digits of several scripts, punctuation, a paragraph's end, and each direction
// control.
const any_script =
  "\u{62f}\u{625}\u{661}\u{5e9}\u{710}\u{780}\u{7ca}\u{840}\u{8a0}\u{fb2a}\u{fdfc}\u{fefb}"
    + "\u{10900}\u{1e900}a円7 .(]\u{2029}\u{61c}\u{200e}\u{200f}"
    + "\u{202a}\u{202b}\u{202c}\u{202d}\u{202e}\u{2066}\u{2067}\u{2068}\u{2069}"

// Makes a name that isn't in `names` yet, and adds it. A few are long enough to be cut short.
fn new_name(edit rng: Rng, edit names: List<Text>) -> Text {
  letters = any_script.char_list()
  var name = "#{names.size}#"
  for _ in 0..rng.below([3, 3, 8, 120][rng.below(4)]) {
    letter = letters[rng.below(letters.size)]
    name = if rng.chance(0.5) { "{name}{letter}" } else { "{letter}{name}" }
  }

  names.push(reader.visible(name))
  unicode.trim(name)
}

test "no name, in any script, reorders what's beside it on the page or in a tooltip" (
  recipe: Recipe,
  limit: Limit,
  count: Count,
  unit: Unit,
) {
  var company = Company.of(recipe), rng = random.new(recipe.seed), names = List<Text>()
  var divisions = Map<Text, Text>()
  for edit entry in company.entries {
    entry.division = divisions.get_or_insert(entry.division, new_name(edit rng, edit names))
  }

  // Some accounts share a name, so that their codes are shown.
  for at in 0..company.accounts.size {
    company.accounts[at].name = if at > 0 and rng.chance(0.3) {
      company.accounts[rng.below(at)].name
    } else {
      new_name(edit rng, edit names)
    }
  }

  var rates = Map<Text, Rates>()
  for _ in 0..count {
    rates[new_name(edit rng, edit names)] = Rates { planned: 0.25, actual: 0.28 }
  }

  title = new_name(edit rng, edit names)
  caption = Caption { title, currency: new_name(edit rng, edit names), rates }
  for line in svg_of(company, limit, unit, count, caption).lines() {
    if not line.starts_with("<text ") and not line.starts_with("<title>") { continue }
    for stretch in reader.reordered_in(Element { source: line }.words()) {
      expect names.any(name => name.contains(stretch.trim_suffix("…")))
    }
  }
}
