// The steps from the whole company's budget to its actual result.
import ./accounts { Account, Chart }
import ./drivers { Driver, DriverLimit, Ranking, figure_of, gain_of, is_figure_of, printed }
import ./folding { RowLimit }
import ./ledger { Ledger }
import ./money { Amounts, Basis, Cents, Kind }
import ./threshold { Threshold, without_immaterial }
import ./variance { Figures, Unit, is_nearest }

part proofs/bridge

pub type Cause = driver(division: Text, account: Account) | others(Int) | currency | rounding

// Both figures are signed by their effect on the bottom line.
pub data Step {
  cause: Cause,
  exact: Cents,   // for bars and tooltips. Rounding has none, since no money moved.
  rounded: i128,  // in the bridge's unit
}

pub type Bridge {
  pub readonly bottom_line: Account,
  pub readonly exact: Figures,    // the bottom line's, in cents
  pub readonly rounded: Figures,  // and in the bridge's unit
  pub readonly steps: List<Step>,
  pub readonly unit: Unit,
  pub readonly shared_names: Set<Text>,  // those that don't say which account is meant
}
  claim @rounded.budget + @steps.sum(step => step.rounded) == @rounded.actual

// Besides its drivers, a bridge may need rows for the budget, the others, currency, rounding and
// the actual amount.
const other_rows = 5

// The rows that a bridge leaves for the statements. It's none if they're too few.
pub fn rows_left(rows: RowLimit, limit: DriverLimit) -> RowLimit? {
  claim if result is some(left) { left == rows - (limit + 5) } else { rows - (limit + 5) < 3 }

  RowLimit.of(try (rows - limit).checked_sub(other_rows))
}

// Whether these are the figures of a row that has everything in the ledger.
pub spec fn shows_whole_ledger(figures: Figures, books: Ledger, kind: Kind, unit: Unit) -> Bool {
  figures.kind == kind
    and is_nearest(figures.budget, books.total(:budget), kind, unit)
    and is_nearest(figures.budget + figures.operating, books.total(:constant), kind, unit)
    and is_nearest(figures.actual, books.total(:actual), kind, unit)
}

// The named drivers come first, then any others, and then currency. Only rounding may follow.
spec fn has_steps_for(bridge: Bridge, ranking: Ranking, chart: Chart, books: Ledger) -> Bool {
  steps = bridge.steps
  currency_at = ranking.named.size + Int(ranking.others.size > 0)
  currency_at < steps.size <= currency_at + 2
    and begins_with_drivers(steps, ranking, chart, books, bridge.rounded.kind, bridge.unit)
    and steps[currency_at].cause is :currency
    and steps[currency_at].rounded == bridge.rounded.currency
    and every step in steps[currency_at + 1..] { step.cause is :rounding }
}

spec fn begins_with_drivers(
  steps: [Step],
  ranking: Ranking,
  chart: Chart,
  books: Ledger,
  kind: Kind,
  unit: Unit,
) -> Bool {
  (named, others) = (ranking.named, ranking.others)
  named.size + Int(others.size > 0) <= steps.size
    and every at, driver in named {
      steps[at].cause is :driver(division, account)
        and books.divisions.keys().get(driver.division) == division
        and chart.accounts.get(driver.account) == account
        and is_figure_of(steps[at].rounded, driver, kind, unit)
    }
    and (others.size == 0
      or (steps[named.size].cause is :others(count)
        and count == others.size
        and is_nearest(steps[named.size].rounded, gain_of(others), kind, unit)))
}

pub fn Bridge.of(
  chart: Chart,
  books: Ledger,
  limit: DriverLimit,
  unit: Unit,
  threshold: Threshold? = none,
) -> Bridge {
  claim result.unit == unit
  claim shows_whole_ledger(result.rounded, books, chart.accounts[0].kind, unit)
  claim has_steps_for(
    result,
    without_immaterial(Ranking.of(chart, books, limit), threshold, chart.accounts[0].kind, unit),
    chart,
    books,
  )

  // No named driver's printed figure is smaller than the threshold.
  claim every step in result.steps {
    if step.cause is :driver(_, _) and threshold is some(least) {
      least.is_at_most(step.rounded, unit)
    }
  }

  // With its two ends, it fits in the rows that it reserves.
  claim result.steps.size + 2 <= limit + 5

  // Rounding can't hide a cause that was lost or counted twice.
  claim every step in result.steps {
    if step.cause is :rounding {
      step.rounded != 0 and -result.steps.size < step.rounded < result.steps.size
    }
  }

  bottom_line = chart.accounts[0]
  total = total_of(books)
  exact = Figures.of(total, bottom_line.kind, :exact)
  rounded = Figures.of(total, bottom_line.kind, unit)
  ranking = without_immaterial(Ranking.of(chart, books, limit), threshold, bottom_line.kind, unit)

  var steps = operating_steps(ranking, chart, books, bottom_line.kind, unit)
  proof operating_gap_is_small(steps, total, rounded, unit)
  steps.push(Step { cause: :currency, exact: exact.currency, rounded: rounded.currency })
  if rounding_step(steps, rounded) is some(step) { steps.push(step) }
  Bridge { bottom_line, exact, rounded, steps, unit, shared_names: chart.shared_names() }
}

fn total_of(books: Ledger) -> Amounts {
  claim every basis: Basis { result.on(basis) == books.total(basis) }

  balances = books.consolidated().values()
  Amounts {
    budget: balances.sum(each => each.budget),
    constant: balances.sum(each => each.constant),
    actual: balances.sum(each => each.actual),
  }
}

// A step for each named driver, and then one for any others.
fn operating_steps(
  ranking: Ranking,
  chart: Chart,
  books: Ledger,
  kind: Kind,
  unit: Unit,
) -> List<Step> {
  claim result.size == ranking.named.size + Int(ranking.others.size > 0)
  claim begins_with_drivers(result, ranking, chart, books, kind, unit)
  claim every at, driver in ranking.named {
    result[at].rounded == printed(driver.constant, kind, unit) - printed(driver.budget, kind, unit)
  }

  // Each step is at most one unit out, which is what keeps the step for rounding small.
  spec gain = gain_of(ranking.named + ranking.others)
  claim is_off_by_at_most(result.sum(step => step.rounded), gain, result.size, kind, unit)

  divisions = books.divisions.keys()
  var steps = ranking.named.map(driver => Step {
    cause: :driver(divisions[driver.division], chart.accounts[driver.account]),
    exact: figure_of(driver, kind, :exact),
    rounded: figure_of(driver, kind, unit),
  })

  proof errors_add_up(steps, ranking.named, kind, unit)
  if not ranking.others.is_empty() { steps.push(others_step(ranking.others, kind, unit)) }
  steps
}

// The others have no row to agree with, so their sum is rounded just once.
fn others_step(others: [Driver], kind: Kind, unit: Unit) -> Step {
  claim is_nearest(result.rounded, gain_of(others), kind, unit)
  claim is_off_by_at_most(result.rounded, gain_of(others), 1, kind, unit)

  gain = others.sum(driver => driver.gain())
  Step {
    cause: :others(others.size),
    exact: variance.in_unit(gain, kind, :exact),
    rounded: variance.in_unit(gain, kind, unit),
  }
}

// What the printed steps lack to reach the bottom line's printed difference, if anything.
fn rounding_step(steps: [Step], bottom_line: Figures) -> Step? {
  gap = bottom_line.difference - steps.sum(step => step.rounded)
  if gap == 0 { none } else { Step { cause: :rounding, exact: 0, rounded: gap } }
}

pub fn Cause.name(self) -> Text {
  match self {
    :driver(_, account) => account.name
    :others(count) => if count == 1 { "1 other" } else { "{count} others" }
    :currency => "Currency"
    :rounding => "Rounding"
  }
}
