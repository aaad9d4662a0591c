fn exact(budget: Cents, actual: Cents, kind: Kind = :income) -> Figures {
  Figures.of(Amounts { budget, constant: actual, actual }, kind, :exact)
}

test "a cost that rose in euros but fell in dollars has one effect of each kind" {
  amounts = money.convert(:expense, 1000, 1020, Rates { planned: 1.10, actual: 1.05 })
  row = Figures.of(amounts, :expense, :ones)
  expect (row.budget, row.actual) == (1100, 1071)
  expect (row.operating, row.currency, row.difference) == (22, -51, -29)
  expect row.effect(row.operating) == :unfavorable
  expect row.effect(row.currency) == :favorable
  expect row.effect(row.difference) == :favorable
}

test "rounded figures still add up" {
  // Rounded one by one, these differences would read 0 + 0 = 1.
  row = Figures.of(Amounts { budget: 0, constant: 40, actual: 80 }, :income, :ones)
  expect (row.operating, row.currency, row.difference) == (0, 1, 1)
}

test "a percentage has the sign of the difference" {
  expect exact(200, 225).percent_in_tenths() == 125
  expect exact(-200, -100).percent_in_tenths() == 500
  expect exact(-200, -300, :expense).percent_in_tenths() == 500
  expect exact(300, 0).percent_in_tenths() == -1000
}

test "a percentage is withheld when the budget is zero or has the opposite sign" {
  (budget, actual) = each((0, 0), (0, 5), (0, -5), (5, -1), (-5, 1))
  expect exact(budget, actual, each(Kind.all)).percent_in_tenths() is none
}
