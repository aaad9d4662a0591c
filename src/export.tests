import csv
import ./companies { Company, Count, Recipe }
import ./model

test "a field is quoted only for a comma, a quote or a line break" {
  plain = each("", "Rent", "a b;c\td", "=1+1", "\u{feff}East", "'x'")
  expect field(plain) == plain
  expect ["a,b", "5\" nails", "a\nb", "a\rb"].map(text => field(text))
    == ["\"a,b\"", "\"5\"\" nails\"", "\"a\nb\"", "\"a\rb\""]
}

test "any field reads back whole" (text: Text) {
  expect csv.rows("a,{field(text)},b\n", ',') == [["a", text, "b"]]
}

test "the CSV reads back as the model's bridge, and closes" (
  recipe: Recipe,
  count: Count,
  unit: Unit,
) {
  company = Company.of(recipe)
  (chart, books) = company.books()
  rows = csv.rows(to_csv(Bridge.of(chart, books, count, unit)), ',')[1..]
  expected = model.bridge_of(company, count, unit.in_cents)
  figures = rows.map(row => i128(row[4].replace(".", "").to_int() else panic("a plain number")))
  expect figures == [expected.budget] + expected.steps.map(step => step.figure) + [expected.actual]
  expect figures[..rows.size - 1].sum() == figures[rows.size - 1]
  expect rows.all(row => row[4].cut('.').1?.size == if unit == :exact { 2 } else { none })
  for at, step in expected.steps {
    expect rows[at + 1][1..4] == [step.division, step.account.map(id => "{id}") else "", step.name]
  }
}
