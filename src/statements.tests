import ./companies { Company, Recipe }
import ./model
import ./money { Amounts }
import ./samples { cents, in_cents, statements_of }

test "one division has one statement, with just the accounts that it uses" {
  [only] = statements_of("North,rent,USD,30,40\nNorth,goods,USD,100,90\n") else panic("one")
  expect only.title == "North"
  expect only.bottom_line.amounts == in_cents(70_00, 50_00, 50_00)
  expect only.bottom_line.parts.map(part => part.heading.name) == ["Revenue", "Costs"]
  expect only.bottom_line.row_count == 5
}

test "several divisions follow the whole company" {
  all = statements_of("North,goods,USD,100,90\nSouth,goods,EUR,100,120\n")
  expect all.map(statement => statement.title) == ["All divisions", "North", "South"]
  expect all[0].bottom_line.amounts == in_cents(225_00, 240_00, 270_00)
}

test "differences that cancel out still count as movement" {
  line = statements_of(
    "North,goods,EUR,120,100\nNorth,wages,USD,9,8\nNorth,rent,USD,1,2\n"
  )[0].bottom_line
  expect line.amounts.actual == line.amounts.budget
  expect line.movement == cents(25_00 + 25_00 + 1_00 + 1_00)
}

fn expect_same(company: Company, line: Line, expected: model.Line) {
  expect line.heading.name == expected.name and line.heading.kind == expected.kind
  expect line.heading.role == if expected.parts.is_empty() { :account } else { :subtotal }

  profit = model.profit_of(company, expected.entries)
  expect line.amounts
    == Amounts { budget: profit.budget, constant: profit.constant, actual: profit.actual }
  expect line.movement == model.explained_by(company, expected.entries)

  expect line.parts.size == expected.parts.size
  for at, part in line.parts { expect_same(company, part, expected.parts[at]) }
}

test "every line of every statement is the sum of its own entries" (recipe: Recipe) {
  company = Company.of(recipe)
  built = company.statements()
  expected = model.statements_of(company)
  expect built.map(each => each.title) == expected.map(each => each.title)
  for at, statement in built {
    expect_same(company, statement.bottom_line, expected[at].bottom_line)
  }
}
