// The smallest difference that the commentary explains.
import unicode
import ./money { Local, Unrounded }
import ./variance { Unit }

// It's written as a division's amounts are, but is in the reporting currency.
pub data Threshold { amount: Local } where amount > 0

Threshold is Shown {
  fn text(self) -> Text { "{@amount}" }
}

pub Threshold is FromText {
  misfit = "must be a number above zero, such as 50000, with at most 3 decimal places"

  fn read(text: Str) -> Threshold? {
    amount = try Local.read(unicode.trim(text))
    if amount > 0 { Threshold { amount } } else { none }
  }
}

// Both sides are in tenths of a cent.
pub spec fn Threshold.is_at_most(self, figure: Int, unit: Unit) -> Bool {
  @amount.units <= max(figure, -figure) * unit.in_cents * 10
}

// The last decimal place of an amount.
const thousandth: Unrounded = 1_000_000_000_000

// Whether a figure that's printed in this unit stands for at least the threshold.
pub fn Threshold.is_met_by(self, figure: i128, unit: Unit) -> Bool {
  claim result == @is_at_most(figure, unit)

  figure.abs() * unit.in_unrounded >= thousandth * @amount.units
}
