// The steps from the whole company's budget to its actual result.
import ./accounts { Account, Chart }
import ./drivers { Driver, DriverLimit, Ranking }
import ./folding { RowLimit }
import ./ledger { Ledger }
import ./money { Amounts, Cents, Kind }
import ./variance { Figures, Unit }

pub type Cause = driver(division: Text, account: Account) | others(Int) | currency | rounding

// Both figures are signed by their effect on the bottom line.
pub data Step {
  cause: Cause,
  exact: Cents,   // for bars and tooltips. Rounding has none, since no money moved.
  rounded: i128,  // in the bridge's unit
}

pub type Bridge {
  pub readonly bottom_line: Account,
  pub readonly exact: Figures,    // the bottom line's, in cents
  pub readonly rounded: Figures,  // and in the bridge's unit
  pub readonly steps: List<Step>,
  pub readonly unit: Unit,
  pub readonly shared_names: Set<Text>,  // those that don't say which account is meant
}

// Besides its drivers, a bridge may need rows for the budget, the others, currency, rounding and
// the actual amount.
const other_rows = 5

// The rows that a bridge leaves for the statements. It's none if they're too few.
pub fn rows_left(rows: RowLimit, limit: DriverLimit) -> RowLimit? {
  RowLimit.of(try (rows - limit).checked_sub(other_rows))
}

pub fn Bridge.of(chart: Chart, books: Ledger, limit: DriverLimit, unit: Unit) -> Bridge {
  bottom_line = chart.accounts[0]
  total = total_of(books)
  exact = Figures.of(total, bottom_line.kind, :exact)
  rounded = Figures.of(total, bottom_line.kind, unit)

  ranking = Ranking.of(chart, books, limit)
  divisions = books.divisions.keys()
  var steps = ranking.named.map(driver => Step {
    cause: :driver(divisions[driver.division], chart.accounts[driver.account]),
    exact: figure_of(driver, bottom_line.kind, :exact),
    rounded: figure_of(driver, bottom_line.kind, unit),
  })

  if not ranking.others.is_empty() {
    steps.push(others_step(ranking.others, bottom_line.kind, unit))
  }

  steps.push(Step { cause: :currency, exact: exact.currency, rounded: rounded.currency })
  gap = rounded.difference - steps.sum(step => step.rounded)
  if gap != 0 {
    steps.push(Step { cause: :rounding, exact: 0, rounded: gap })
  }

  Bridge { bottom_line, exact, rounded, steps, unit, shared_names: chart.shared_names() }
}

fn total_of(books: Ledger) -> Amounts {
  balances = books.consolidated().values()
  Amounts {
    budget: balances.sum(each => each.budget),
    constant: balances.sum(each => each.constant),
    actual: balances.sum(each => each.actual),
  }
}

// As on the driver's own row, this is the gap between two rounded amounts.
fn figure_of(driver: Driver, kind: Kind, unit: Unit) -> i128 {
  variance.in_unit(driver.constant, kind, unit) - variance.in_unit(driver.budget, kind, unit)
}

// The others have no row to agree with, so their sum is rounded just once.
fn others_step(others: [Driver], kind: Kind, unit: Unit) -> Step {
  gain = others.sum(driver => driver.gain())
  Step {
    cause: :others(others.size),
    exact: variance.in_unit(gain, kind, :exact),
    rounded: variance.in_unit(gain, kind, unit),
  }
}

pub fn Cause.name(self) -> Text {
  match self {
    :driver(_, account) => account.name
    :others(count) => "{count} others"
    :currency => "Currency"
    :rounding => "Rounding"
  }
}
