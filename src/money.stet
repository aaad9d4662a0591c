// Converts local amounts to the reporting currency.

// Hundredths of the reporting currency. A converted amount needs at most 84 bits, so adding up a
// file of them can't overflow.
pub type Cents = i128

// An amount in a division's own currency. Some currencies, such as the dinar, have three places.
pub type Local = Decimal(3)

pub type RateNumber = Decimal(12)

// What one unit of a currency is worth in the reporting currency.
pub type Rate = RateNumber where it > 0

pub data Rates { planned: Rate, actual: Rate }

// Whether more of something raises profit or lowers it.
pub type Kind = income | expense

// What an account adds to profit, so a cost is negative here. Differences are never stored or
// rounded by themselves. They're the gaps between these three, which is why they always add up.
pub data Amounts {
  budget: Cents = 0,    // the budget, at the planned rate
  constant: Cents = 0,  // the actual amount, at the planned rate
  actual: Cents = 0,    // the actual amount, at the actual rate
}

// Names one of the three, so that a claim about sums can be stated once for all of them.
pub type Basis = budget | constant | actual

pub spec fn Amounts.on(self, basis: Basis) -> Int {
  match basis {
    :budget => @budget
    :constant => @constant
    :actual => @actual
  }
}

pub fn Amounts.plus(self, other: Amounts) -> Amounts {
  Amounts {
    budget: @budget + other.budget,
    constant: @constant + other.constant,
    actual: @actual + other.actual,
  }
}

// Rounds to the nearest whole number, with halves away from zero, so that a cost and an income of
// the same size round alike.
pub fn divide_rounded(value: i128, divisor: i128) -> i128 {
  require divisor > 0
  claim -divisor <= 2 * (result * divisor - value) <= divisor

  size = (value.abs() + divisor / 2) / divisor
  if value < 0 { -size } else { size }
}

// A Local times a Rate has 15 places, of which cents keep 2.
const product_units_per_cent = 10_000_000_000_000

fn to_cents(amount: Local, rate: Rate) -> Cents {
  divide_rounded(i128(amount.units) * rate.units, product_units_per_cent)
}

spec fn is_nearest_cent(cents: Int, kind: Kind, amount: Local, rate: Rate) -> Bool {
  exact = if kind == :income { amount.units * rate.units } else { -amount.units * rate.units }
  -5_000_000_000_000 <= cents * 10_000_000_000_000 - exact <= 5_000_000_000_000
}

// Converts one account's budget and actual amount, where a cost is written as a positive number.
pub fn convert(kind: Kind, budget: Local, actual: Local, rates: Rates) -> Amounts {
  claim never panics
  claim is_nearest_cent(result.budget, kind, budget, rates.planned)
  claim is_nearest_cent(result.constant, kind, actual, rates.planned)
  claim is_nearest_cent(result.actual, kind, actual, rates.actual)

  sign = if kind == :income { 1 } else { -1 }
  Amounts {
    budget: sign * to_cents(budget, rates.planned),
    constant: sign * to_cents(actual, rates.planned),
    actual: sign * to_cents(actual, rates.actual),
  }
}

// A subtotal is the same however its money is spread over entries. So amounts that cancel out in
// their own currency leave nothing behind, which could pass for a budget or a saving.
pub proof fn splitting_an_entry_changes_nothing(
  kind: Kind,
  budgets: (Local, Local, Local),
  actuals: (Local, Local, Local),
  rates: Rates,
  basis: Basis,
) {
  require budgets.0.units == budgets.1.units + budgets.2.units
  require actuals.0.units == actuals.1.units + actuals.2.units
  claim convert(kind, budgets.0, actuals.0, rates).on(basis)
    == convert(kind, budgets.1, actuals.1, rates).on(basis)
      + convert(kind, budgets.2, actuals.2, rates).on(basis)
}
