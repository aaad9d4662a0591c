import ./samples { statements_of }

test "a subtotal comes below its parts" {
  rows =
    Sheet.of(statements_of("A,rent,USD,3,4\nA,goods,USD,9,8\nA,returns,USD,1,1\n"), none).rows()
  expect rows.map(row => "{row.depth} {row.heading.name} {row.rounded.actual}")
    == ["2 Goods 8", "2 Returns 1", "1 Revenue 7", "2 Rent 4", "1 Costs 4", "0 Profit 3"]
}

test "the unit suits the largest figure, unless one is chosen" {
  (amount, unit) =
    each((9_999_999, Unit.ones), (10_000_000, Unit.thousands), (10_000_000_000, Unit.millions))
  page = statements_of("A,goods,USD,1,{amount}\nA,rent,USD,1,{amount}\n")
  expect Sheet.of(page, none).unit == unit
  expect Sheet.of(page, :exact).rows()[0].rounded.actual == amount * 100
}

test "an amount that would round up to eight digits takes the next unit" {
  (amount, unit) = each(
    ("9999999.49", Unit.ones),
    ("9999999.50", Unit.thousands),
    ("-9999999499.99", Unit.thousands),
    ("-9999999500.00", Unit.millions),
  )

  expect Sheet.of(statements_of("A,goods,USD,{amount},1\n"), none).unit == unit
}
