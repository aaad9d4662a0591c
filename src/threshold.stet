// The smallest figure that the bridge names a driver for, and which drivers that leaves out.
import unicode
import ./drivers { Driver, Ranking, figure_of, gain_of, operating_size, printed }
import ./money { Kind, Local, Unrounded }
import ./variance { Unit }

part proofs/threshold

// It's written as a division's amounts are, but is in the reporting currency.
pub data Threshold { amount: Local } where amount > 0

Threshold is Shown {
  fn text(self) -> Text { "{@amount}" }
}

pub Threshold is FromText {
  misfit = "must be a number above zero, such as 50000, with at most 3 decimal places"

  fn read(text: Str) -> Threshold? {
    amount = try Local.read(unicode.trim(text))
    if amount > 0 { Threshold { amount } } else { none }
  }
}

// Both sides are in tenths of a cent.
pub spec fn Threshold.is_at_most(self, figure: Int, unit: Unit) -> Bool {
  @amount.units <= max(figure, -figure) * unit.in_cents * 10
}

// The last decimal place of an amount.
const thousandth: Unrounded = 1_000_000_000_000

// Whether a figure that's printed in this unit stands for at least the threshold.
pub fn Threshold.is_met_by(self, figure: i128, unit: Unit) -> Bool {
  claim result == @is_at_most(figure, unit)

  figure.abs() * unit.in_unrounded >= thousandth * @amount.units
}

spec fn falls_short(driver: Driver, threshold: Threshold, kind: Kind, unit: Unit) -> Bool {
  not threshold.is_at_most(
    printed(driver.constant, kind, unit) - printed(driver.budget, kind, unit),
    unit,
  )
}

// Whether neither this driver nor any larger one of `named` falls short.
spec fn is_material(
  driver: Driver,
  named: [Driver],
  threshold: Threshold,
  kind: Kind,
  unit: Unit,
) -> Bool {
  not falls_short(driver, threshold, kind, unit) and every other in named {
    if falls_short(other, threshold, kind, unit) { operating_size(other) <= operating_size(driver) }
  }
}

// Moves the named drivers that fall short of the threshold to the others.
pub fn without_immaterial(
  take ranking: Ranking,
  threshold: Threshold?,
  kind: Kind,
  unit: Unit,
) -> Ranking {
  proved require ranking.is_in_order()

  // Every driver is still counted once, and none of the others is larger than one that's named.
  claim every driver: Driver {
    (result.named + result.others).count_of(driver)
      == (ranking.named + ranking.others).count_of(driver)
  }

  claim gain_of(result.named + result.others) == gain_of(ranking.named + ranking.others)
  claim result.named.size + result.others.size == ranking.named.size + ranking.others.size
  claim result.is_in_order()
  claim if threshold is some(least) {
    every driver in result.named { not falls_short(driver, least, kind, unit) }
  }

  claim match threshold {
    some(least) => result.named
      == ranking.named.filter(driver => is_material(driver, ranking.named, least, kind, unit))
    none => result == ranking
  }

  least = threshold else return ranking

  // Rounding can print a driver as larger than the one before it. If that one falls short, this one
  // has to go too, or one of the others would be larger than one that's named.
  var named = List<Driver>(), moved = List<Driver>()
  for at, driver in ranking.named {
    invariant is_shared_out(ranking.named, at, named, moved, least, kind, unit)

    proof one_more_driver(ranking.named, at, named, moved, least, kind, unit)
    is_outranked = moved.first() is some(largest) and largest.gain().abs() > driver.gain().abs()
    if not is_outranked and least.is_met_by(figure_of(driver, kind, unit), unit) {
      named.push(driver)
    } else {
      moved.push(driver)
    }
  }

  Ranking { named, others: moved + ranking.others }
}
