// Compares the program's statements with the model's, whether or not they've been folded.
import ./companies { Company }
import ./lines { Line }
import ./model
import ./money { Amounts }
import ./statements { Statement }

pub fn expect_same_statements(company: Company, all: [Statement], expected: [model.Statement]) {
  expect all.map(each => each.title) == expected.map(each => each.title)
  for at, statement in all {
    expect_same_line(company, statement.bottom_line, expected[at].bottom_line)
  }
}

fn expect_same_line(company: Company, line: Line, expected: model.Line) {
  expect line.heading.name == expected.name and line.heading.kind == expected.kind
  expect line.heading.role == expected.role

  profit = model.profit_of(company, expected.entries)
  expect line.amounts
    == Amounts { budget: profit.budget, constant: profit.constant, actual: profit.actual }
  expect line.explains == model.explained_by(company, expected)

  expect line.parts.size == expected.parts.size
  for at, part in line.parts { expect_same_line(company, part, expected.parts[at]) }
}
