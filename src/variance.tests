import ./samples { in_cents }

fn percent(budget: Unrounded, actual: Unrounded, kind: Kind = :income) -> i128? {
  percent_in_tenths(Amounts { budget, constant: actual, actual }, kind)
}

test "a cost that rose in euros but fell in dollars has one effect of each kind" {
  amounts = money.convert(:expense, 1000, 1020, Rates { planned: 1.10, actual: 1.05 })
  row = Figures.of(amounts, :expense, :ones)
  expect (row.budget, row.actual) == (1100, 1071)
  expect (row.operating, row.currency, row.difference) == (22, -51, -29)
  expect row.effect(row.operating) == :unfavorable
  expect row.effect(row.currency) == :favorable
  expect row.effect(row.difference) == :favorable
}

test "half a cent rounds away from zero" {
  par = Rates { planned: 1, actual: 1 }
  half = Figures.of(money.convert(:income, 0.005, -0.005, par), :income, :exact)
  less = Figures.of(money.convert(:income, 0.004, -0.004, par), :income, :exact)
  expect (half.budget, half.actual, less.budget, less.actual) == (1, -1, 0, 0)
}

test "rounded figures still add up" {
  // Rounded one by one, these differences would read 0 + 0 = 1.
  row = Figures.of(in_cents(0, 40, 80), :income, :ones)
  expect (row.operating, row.currency, row.difference) == (0, 1, 1)
}

test "a percentage has the sign of the difference" {
  expect percent(200, 225) == 125
  expect percent(-200, -100) == 500
  expect percent(-200, -300, :expense) == 500
  expect percent(300, 0) == -1000
}

test "a percentage is withheld when the budget is zero or has the opposite sign" {
  (budget, actual) = each((0, 0), (0, 5), (0, -5), (5, -1), (-5, 1))
  expect percent(budget, actual, each(Kind.all)) is none
}
