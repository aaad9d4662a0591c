import random
import ./companies { Company, Recipe }
import ./input { Problem }
import ./rates_file
import ./samples { in_cents }

// Sales is account 1, and costs is account 2.
fn ledger_of(rows: Str) -> Ledger {
  chart = accounts.parse(
    "account,name,parent,kind\nprofit,,,income\nsales,,profit,income\ncosts,,profit,expense\n"
  )

  rates = rates_file.parse("currency,planned,actual\nEUR,1.10,1.20\nJPY,0.007,0.006\n", "USD")
  parse("division,account,currency,budget,actual\n{rows}", chart, rates)
}

test "an account's currencies are converted and added up" {
  ledger = ledger_of("West,sales,USD,5,6\nEast,costs,USD,2,1\nWest,sales,EUR,100,110\n")
  expect ledger.divisions.keys() == ["West", "East"]
  expect ledger.divisions["West"] == Map.of_pairs([(1, in_cents(115_00, 127_00, 138_00))])
  expect ledger.rates_used.keys() == ["USD", "EUR"]
}

test "names that look the same are one division, under the first spelling" {
  other = each("Sa\u{303}o Paulo", "São\u{a0}Paulo", "São  Paulo", "\u{feff}São Paulo")
  ledger = ledger_of("São Paulo,sales,USD,1,2\n{other},costs,USD,3,4\n")
  expect ledger.divisions.keys() == ["São Paulo"]
}

test "an amount that can't be placed or converted is refused" {
  (row, start) = each(
    (",sales,USD,1,1", "the division column is empty"),
    ("A,rent,USD,1,1", "'rent' isn't in the account tree"),
    ("A,Costs,USD,1,1", "'Costs' isn't in the account tree"),
    ("A,costs,eur,1,1", "there's no exchange rate for 'eur'"),
    ("A,profit,USD,1,1", "'profit' is a subtotal"),
    ("A,costs,GBP,1,1", "there's no exchange rate for 'GBP'"),
    ("A,sales,USD,2,2", "line 2 already has this division, account and currency"),
    ("A\u{a0},sales,USD,1,1", "line 2 already has this division, account and currency"),
    ("\u{3000}A, sales ,USD,1,1", "line 2 already has this division, account and currency"),
    ("A\u{200b},sales,USD,1,1", "line 2 already has this division, account and currency"),
    ("All divisions,sales,USD,1,1", "'All divisions' is the page's name for the whole company"),
    ("A,costs,USD,1,000,1", "a row has a different number of cells than the header"),
    ("A,costs,USD,1,", "the actual column is empty"),
    ("A,costs,USD,\"1,000\",1", "the budget amount has to be a number"),
    ("A,costs,USD,1,0.0001", "the actual amount has to be a number"),
    ("A,costs,USD,1,1e16", "the actual amount has to be a number"),
  )

  problem = {
    _ = ledger_of("A,sales,USD,1,1\n{row}\n")
    panic("it was accepted")
  } catch e {
    e
  }

  expect problem.line == 3 and problem.message.starts_with(start)
}

test "the converted amounts can come to 10 quintillion, whatever their signs, and no more" {
  (account, amounts) = (each("sales", "costs"), each("0,8e15", "-8e15,0"))
  var rows = ""
  for division in 0..1250 { rows.add("{division},{account},USD,{amounts}\n") }
  expect ledger_of(rows).divisions.size == 1250
  expect ledger_of(rows + "A,sales,JPY,0,0.001\n") fails Problem {
    line: 1252,
    message: "the converted amounts so far come to more than 10 quintillion",
  }
}

test "a file is refused exactly when its costs come to less than zero in both columns" (
  recipe: Recipe,
) {
  var company = Company.of(recipe), rng = random.new(recipe.seed)
  (budgets_turned, actuals_turned) = (each(0.0, 0.5, 1.0), each(0.0, 0.5, 1.0))
  for edit entry in company.entries {
    if rng.chance(budgets_turned) { entry.budget = -entry.budget }
    if rng.chance(actuals_turned) { entry.actual = -entry.actual }
  }

  if company.has_negative_costs() {
    expect company.books() fails Problem { line: none, .. }
  } else {
    _ = company.books()
  }
}

// This doesn't add anything up, so it can't share a mistake in the rule.
test "an export that writes every cost as a negative number is never drawn" (recipe: Recipe) {
  var company = Company.of(recipe), has_costs = false
  for edit entry in company.entries {
    if company.accounts[entry.account].kind == :income { continue }
    entry.budget = -1 - entry.budget.abs()
    entry.actual = -1 - entry.actual.abs()
    has_costs = true
  }

  if has_costs { expect company.books() fails Problem { line: none, .. } }
}

test "the costs are added up over all divisions, unrounded and at the planned rates" {
  (rows, is_refused) = each(
    ("A,costs,JPY,-0.001,-0.001\n", true),
    ("A,costs,USD,0,-1\n", false),
    ("A,costs,USD,-1,0\n", false),
    ("A,sales,USD,-1,-1\n", false),
    ("A,costs,USD,-5,-5\nB,costs,USD,5,4\n", false),
    ("A,costs,USD,-115,-115\nB,costs,EUR,100,100\n", true),
    ("A,costs,USD,115,115\nB,costs,EUR,-200,-100\n", false),
  )

  if is_refused {
    expect ledger_of(rows) fails Problem { line: none, .. }
  } else {
    _ = ledger_of(rows)
  }
}

expect ledger_of("") fails Problem { line: none, message: "there are no amounts" }
