import ./companies { Company, Count, Recipe }
import ./model
import ./samples
import ./sheet { Sheet }

fn steps_of(rows: Str, limit: DriverLimit, unit: Unit) -> List<Text> {
  (chart, books) = samples.books_of(rows)
  Bridge.of(chart, books, limit, unit).steps.map(step => "{step.cause.name()} {step.rounded}")
}

// Profit goes from 6.38 to 5.61, which are both printed as 6.
test "a driver's figure is its row's, and rounding makes up the rest" {
  rows = "A,goods,USD,1.49,1.51\nA,rent,USD,0.6,1.4\nA,grants,USD,5.49,5.5\n"
  expect steps_of(rows, 3, :ones) == ["Rent 0", "Goods 1", "Grants 1", "Currency 0", "Rounding -2"]
}

test "the others are rounded once, with halves away from zero" {
  rows = "A,goods,USD,0,9\nA,rent,USD,0,0.25\nA,wages,USD,0,0.25\n"
  expect steps_of(rows, 1, :ones) == ["Goods 9", "2 others -1", "Currency 0", "Rounding 1"]
}

test "others that cancel out still have a step" {
  rows = "A,goods,USD,0,9\nA,rent,USD,0,2\nA,grants,USD,0,2\n"
  expect steps_of(rows, 1, :ones) == ["Goods 9", "2 others 0", "Currency 0"]
}

fn bridge_of(company: Company, count: Count, unit: Unit) -> Bridge {
  (chart, books) = company.books()
  Bridge.of(chart, books, count, unit)
}

test "the bridge is the model's" (recipe: Recipe, count: Count, unit: Unit) {
  company = Company.of(recipe)
  bridge = bridge_of(company, count, unit)
  expected = model.bridge_of(company, count, unit.in_cents)
  expect (bridge.rounded.budget, bridge.rounded.actual) == (expected.budget, expected.actual)
  expect bridge.steps.map(step => (step.cause.name(), step.rounded))
    == expected.steps.map(step => (step.name, step.figure))
}

// The tests below don't use the model, which could share a mistake in the rule.

test "the bridge closes on the statement's bottom line, and rounding hides no cause" (
  recipe: Recipe,
  count: Count,
  unit: Unit,
) {
  company = Company.of(recipe)
  bridge = bridge_of(company, count, unit)
  rows = Sheet.of(company.statements(), unit).sections[0].rows
  printed = rows[rows.size - 1].rounded
  expect bridge.rounded == printed
  expect printed.budget + bridge.steps.sum(step => step.rounded) == printed.actual

  last = bridge.steps[bridge.steps.size - 1]
  if last.cause is :rounding { expect last.rounded.abs() <= bridge.steps.size }
}

test "only the currency step depends on the actual rates" (
  recipe: Recipe,
  count: Count,
  unit: Unit,
  rate: u32,
) {
  company = Company.of(recipe)
  var moved = copy company
  for edit currency in moved.currencies[1..] { currency.actual = 1000 * (Int(rate) + 1) }

  [before, after] = [company, moved].map(each => {
    bridge_of(each, count, unit).steps.filter(step => step.cause is not :currency)
  }) else panic("two")

  expect before == after
}
