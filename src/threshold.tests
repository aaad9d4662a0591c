test "a threshold is written as the amounts are" {
  text = each("50000", "+50000.000", "50000.0000", "5e4", " 50000\u{a0}")
  expect Threshold.read(text) == Threshold { amount: 50_000 }
}

test "a threshold is a number above zero that an amount could be" {
  expect Threshold.read(each("", "0", "0.000", "-1", "0.0001", "50,000", "50k", "1e16")) is none
}

test "a figure meets the threshold if it stands for as much, whatever its sign" {
  (amount, unit, least) = each(
    ("50000", Unit.exact, 5_000_000),
    ("50000", Unit.ones, 50_000),
    ("50000", Unit.thousands, 50),
    ("50000", Unit.millions, 1),
    ("50000.001", Unit.thousands, 51),
    ("40.001", Unit.exact, 4001),
    ("0.001", Unit.exact, 1),
    ("9223372036854775.807", Unit.millions, 9_223_372_037),
  )

  threshold = Threshold.read(amount) else panic("it's valid")
  sign = each(1, -1)
  expect threshold.is_met_by(sign * least, unit)
  expect not threshold.is_met_by(sign * (least - 1), unit)
}
