const euro = Rates { planned: 1.10, actual: 1.05 }

test "a budget is converted at the planned rate, and an actual amount at both rates" {
  expect convert(:income, 1000, 1200, euro)
    == Amounts { budget: 1100_00, constant: 1320_00, actual: 1260_00 }
}

test "a cost lowers profit" {
  expect convert(:expense, 1000, -200, euro)
    == Amounts { budget: -1100_00, constant: 220_00, actual: 210_00 }
}

test "half a cent rounds away from zero" {
  par = Rates { planned: 1, actual: 1 }
  expect convert(:income, 0.005, -0.005, par) == Amounts { budget: 1, constant: -1, actual: -1 }
  expect convert(:income, 0.004, -0.004, par) == Amounts {}
  expect [14, 15, -14, -15].map(n => divide_rounded(n, 10)) == [1, 2, -1, -2]
}

test "the largest amount converts at the largest rate" {
  rate: Rate = RateNumber.units(Int.max_value())
  amounts =
    convert(:expense, Local.units(Int.min_value()), 0, Rates { planned: rate, actual: rate })
  expect amounts.budget == 8_507_059_173_023_461_585_662_028
}
