import ./samples { in_cents }

const euro = Rates { planned: 1.10, actual: 1.05 }

test "a budget is converted at the planned rate, and an actual amount at both rates" {
  expect convert(:income, 1000, 1200, euro) == in_cents(1100_00, 1320_00, 1260_00)
}

test "a cost lowers profit" {
  expect convert(:expense, 1000, -200, euro) == in_cents(-1100_00, 220_00, 210_00)
}

test "nothing is rounded in converting" {
  finest = Rates { planned: 0.000000000001, actual: 0.000000000003 }
  expect convert(:income, 0.001, -0.002, finest) == Amounts { budget: 1, constant: -2, actual: -6 }
}

expect [14, 15, -14, -15].map(n => divide_rounded(n, 10)) == [1, 2, -1, -2]

test "the largest amount converts at the largest rate" {
  rate: Rate = RateNumber.units(Int.max_value())
  amounts =
    convert(:expense, Local.units(Int.min_value()), 0, Rates { planned: rate, actual: rate })
  expect amounts.budget == 85_070_591_730_234_615_856_620_279_821_087_277_056
}
