import ./money { Amounts }
import ./reader
import ./svg { Font }

expect amount(1_234_567, :thousands) == "1,234,567"
expect amount(-123_405, :exact) == "−1,234.05"
expect amount(-5, :exact) == "−0.05"
expect [plain(-5, :exact), plain(0, :exact), plain(1200, :ones)] == ["-0.05", "0.00", "1200"]
expect [change(1200, :ones), change(0, :ones), change(-7, :ones)] == ["+1,200", "0", "−7"]
expect unit_name("USD", :ones) == "USD" and unit_name("EUR", :millions) == "EUR millions"
expect isolated("Île-de-France 円") == "Île-de-France 円"

test "isolating a name changes neither what's seen nor its width" (name: Text) {
  turned = "\u{202e}{name}\u{2067}\u{5d0}"
  expect reader.visible(isolated(turned)) == reader.visible(turned)
  expect Font {}.width(isolated(turned)) == Font {}.width(turned)
}

test "a percentage has one decimal place, and a huge one isn't spelled out" {
  (budget, actual, expected) = each(
    (200, 225, "+12.5%"),
    (1000, 999, "−0.1%"),
    (100_000, 99_999, "0.0%"),
    (1000, 10_999, "+999.9%"),
    (1000, 11_000, ">+999%"),
    (-1, -50, "<−999%"),
    (0, 5, "n/m"),
    (5, -5, "n/m"),
  )

  amounts = Amounts { budget, constant: actual, actual }
  expect percent(variance.percent_in_tenths(amounts, :income)) == expected
}
