// Converts local amounts to the reporting currency.

// An amount in the reporting currency, with all 15 places of a Local times a Rate. Nothing is
// rounded until it's on a row, or what rounding left over could give a subtotal the wrong sign.
pub type Unrounded = i128

// Hundredths of the reporting currency, which are the finest that the page shows.
pub type Cents = i128

// An amount in a division's own currency. Some currencies, such as the dinar, have three places.
pub type Local = Decimal(3)

pub type RateNumber = Decimal(12)

// What one unit of a currency is worth in the reporting currency.
pub type Rate = RateNumber where it > 0

pub data Rates { planned: Rate, actual: Rate }

// Whether more of something raises profit or lowers it.
pub type Kind = income | expense

// What an account adds to profit, so a cost is negative here. Differences are never stored or
// rounded by themselves. They're the gaps between these three, which is why they always add up.
pub data Amounts {
  budget: Unrounded = 0,    // the budget, at the planned rate
  constant: Unrounded = 0,  // the actual amount, at the planned rate
  actual: Unrounded = 0,    // the actual amount, at the actual rate
}

// Names one of the three, so that a claim about sums can be stated once for all of them.
pub type Basis = budget | constant | actual

pub spec fn Amounts.on(self, basis: Basis) -> Int {
  match basis {
    :budget => @budget
    :constant => @constant
    :actual => @actual
  }
}

pub fn Amounts.plus(self, other: Amounts) -> Amounts {
  Amounts {
    budget: @budget + other.budget,
    constant: @constant + other.constant,
    actual: @actual + other.actual,
  }
}

// The largest of the three, whatever its sign.
pub fn Amounts.largest(self) -> Unrounded {
  max(@budget.abs(), max(@constant.abs(), @actual.abs()))
}

// Rounds to the nearest whole number, with halves away from zero, so that a cost and an income of
// the same size round alike.
pub fn divide_rounded(value: i128, divisor: i128) -> i128 {
  require divisor > 0
  claim rounds_to(value, result, divisor)

  size = (value.abs() + divisor / 2) / divisor
  if value < 0 { -size } else { size }
}

pub spec fn rounds_to(value: Int, count: Int, step: Int) -> Bool {
  twice_the_error = 2 * (count * step - value)
  if value < 0 { -step <= twice_the_error < step } else { -step < twice_the_error <= step }
}

spec fn is_worth(profit: Int, kind: Kind, amount: Local, rate: Rate) -> Bool {
  profit == if kind == :income { amount.units * rate.units } else { -amount.units * rate.units }
}

// Converts one account's budget and actual amount, where a cost is written as a positive number.
pub fn convert(kind: Kind, budget: Local, actual: Local, rates: Rates) -> Amounts {
  claim never panics
  claim is_worth(result.budget, kind, budget, rates.planned)
  claim is_worth(result.constant, kind, actual, rates.planned)
  claim is_worth(result.actual, kind, actual, rates.actual)

  Amounts {
    budget: worth(kind, budget, rates.planned),
    constant: worth(kind, actual, rates.planned),
    actual: worth(kind, actual, rates.actual),
  }
}

fn worth(kind: Kind, amount: Local, rate: Rate) -> Unrounded {
  product = i128(amount.units) * rate.units
  if kind == :income { product } else { -product }
}

// A subtotal is the same however its money is spread over entries. So amounts that cancel out in
// their own currency leave nothing behind, which could pass for a budget or a saving.
pub proof fn splitting_an_entry_changes_nothing(
  kind: Kind,
  budgets: (Local, Local, Local),
  actuals: (Local, Local, Local),
  rates: Rates,
  basis: Basis,
) {
  require budgets.0.units == budgets.1.units + budgets.2.units
  require actuals.0.units == actuals.1.units + actuals.2.units
  claim convert(kind, budgets.0, actuals.0, rates).on(basis)
    == convert(kind, budgets.1, actuals.1, rates).on(basis)
      + convert(kind, budgets.2, actuals.2, rates).on(basis)
}
