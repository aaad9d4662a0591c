import ./companies { Company, Count, Pick, Recipe }
import ./model
import ./samples
import ./sheet { Sheet }

fn steps_of(rows: Str, limit: DriverLimit, unit: Unit, threshold: Str = "") -> List<Text> {
  (chart, books) = samples.books_of(rows)
  Bridge.of(chart, books, limit, unit, Threshold.read(threshold)).steps
    .map(step => "{step.cause.name()} {step.rounded}")
}

// Profit goes from 6.38 to 5.61, which are both printed as 6.
test "a driver's figure is its row's, and rounding makes up the rest" {
  rows = "A,goods,USD,1.49,1.51\nA,rent,USD,0.6,1.4\nA,grants,USD,5.49,5.5\n"
  expect steps_of(rows, 3, :ones) == ["Rent 0", "Goods 1", "Grants 1", "Currency 0", "Rounding -2"]
}

test "the others are rounded once, with halves away from zero" {
  rows = "A,goods,USD,0,9\nA,rent,USD,0,0.25\nA,wages,USD,0,0.25\n"
  expect steps_of(rows, 1, :ones) == ["Goods 9", "2 others -1", "Currency 0", "Rounding 1"]
}

test "others that cancel out still have a step" {
  rows = "A,goods,USD,0,9\nA,rent,USD,0,2\nA,grants,USD,0,2\n"
  expect steps_of(rows, 1, :ones) == ["Goods 9", "2 others 0", "Currency 0"]
}

// Goods moved by 49,900 and print as 49. Grants moved by 49,200 and print as 50.
const prints_low = "A,goods,USD,100500,150400\n"
const prints_high = "A,grants,USD,100400,149600\n"

test "the threshold goes by the printed figure, and not by the exact one" {
  expect steps_of(prints_low, 1, :thousands, "49500") == ["1 other 50", "Currency 0", "Rounding -1"]
  expect steps_of(prints_high, 1, :thousands, "50000") == ["Grants 50", "Currency 0"]
}

test "a driver isn't named if a larger one falls short" {
  rows = prints_low + prints_high + "A,rent,USD,0,70000\n"
  expect steps_of(rows, 3, :thousands, "49000")
    == ["Rent -70", "Goods 49", "Grants 50", "Currency 0"]
  expect steps_of(rows, 3, :thousands, "50000") == ["Rent -70", "2 others 99", "Currency 0"]
}

test "a driver that only ties with one that falls short is named, unless it's past the limit" {
  rows = prints_low + "A,grants,USD,100000,149900\nA,rent,USD,0,1000\n"
  expect steps_of(rows, 2, :thousands, "50000")
    == ["Grants 50", "2 others 49", "Currency 0", "Rounding -1"]
  expect steps_of(rows, 1, :thousands, "50000") == ["3 others 99", "Currency 0", "Rounding -1"]
}

test "a threshold adds no others to a bridge that has no drivers" {
  expect steps_of("A,goods,EUR,4,4\n", 1, :ones, "50") == ["Currency 1"]
}

fn bridge_of(company: Company, count: Count, unit: Unit, threshold: Threshold?) -> Bridge {
  (chart, books) = company.books()
  Bridge.of(chart, books, count, unit, threshold)
}

test "the bridge is the model's" (recipe: Recipe, count: Count, unit: Unit, pick: Pick?) {
  company = Company.of(recipe)
  threshold = model.threshold_at(company, pick, unit.in_cents)
  bridge = bridge_of(company, count, unit, threshold)
  expected = model.bridge_of(company, count, unit.in_cents, threshold)
  expect (bridge.rounded.budget, bridge.rounded.actual) == (expected.budget, expected.actual)
  expect bridge.steps.map(step => (step.cause.name(), step.rounded))
    == expected.steps.map(step => (step.name, step.figure))
}

// The tests below don't compare with the model's bridge, which could share a mistake in the rule.

test "the bridge closes on the statement's bottom line, and rounding hides no cause" (
  recipe: Recipe,
  count: Count,
  unit: Unit,
  pick: Pick?,
) {
  company = Company.of(recipe)
  bridge = bridge_of(company, count, unit, model.threshold_at(company, pick, unit.in_cents))
  rows = Sheet.of(company.statements(), unit).sections[0].rows
  printed = rows[rows.size - 1].rounded
  expect bridge.rounded == printed
  expect printed.budget + bridge.steps.sum(step => step.rounded) == printed.actual

  last = bridge.steps[bridge.steps.size - 1]
  if last.cause is :rounding { expect last.rounded.abs() <= bridge.steps.size }
}

test "only the currency step depends on the actual rates" (
  recipe: Recipe,
  count: Count,
  unit: Unit,
  pick: Pick?,
  rate: u32,
) {
  company = Company.of(recipe)
  threshold = model.threshold_at(company, pick, unit.in_cents)
  var moved = copy company
  for edit currency in moved.currencies[1..] { currency.actual = 1000 * (Int(rate) + 1) }

  [before, after] = [company, moved].map(each => {
    bridge_of(each, count, unit, threshold).steps.filter(step => step.cause is not :currency)
  }) else panic("two")

  expect before == after
}
