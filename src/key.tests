import ./samples { statements_of }

test "the summary is about the whole company" {
  (rows, expected) = each(
    (
      "A,goods,EUR,1000,800\nB,rent,USD,10,20\n",
      "Profit is 60 below budget: −260 from operations and +200 from currency, in USD.",
    ),
    (
      "A,rent,USD,9,4\n",
      "Profit is 5 above budget: +5 from operations and 0 from currency, in USD.",
    ),
    (
      "A,goods,EUR,120,100\n",
      "Profit is on budget: −25 from operations and +25 from currency, in USD.",
    ),
  )

  expect summary(Sheet.of(statements_of(rows), none), "USD") == expected
}

test "a difference that rounds away isn't called on budget" {
  rows = "A,goods,USD,12000400000,12000000000\nA,rent,USD,12000000000,12000400000\n"
  expect summary(Sheet.of(statements_of(rows), none), "USD")
    == "Profit is less than 1 below budget: 0 from operations and 0 from currency, in USD millions."
}

test "the rates that moved are listed" {
  var rates = Map<Text, Rates>()
  rates["USD"] = Rates { planned: 1, actual: 1 }
  expect rate_phrases(rates, "USD") == ["Every exchange rate was as planned."]
  rates["JPY"] = Rates { planned: 0.0069, actual: 0.0062 }
  rates["XAU"] = Rates { planned: 2000, actual: 2100.5 }
  expect rate_phrases(rates, "USD")
    == ["Planned → actual rates, in USD: JPY 0.0069 → 0.0062;", "XAU 2000 → 2100.5."]
}

test "a line takes as many phrases as fit, and at least one" {
  room = small_print.width("A 1; B 2;") + 0.01
  expect wrapped(["A 1;", "B 2;", "C 3;", "A long one;", "D 4;", "E 5."], room)
    == ["A 1; B 2;", "C 3;", "A long one;", "D 4; E 5."]
}
