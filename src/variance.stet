// The numbers that a row shows, and whether they're good news.
import ./money { Amounts, Kind, Local, Rates, Unrounded }

// What figures are rounded to when they're printed.
pub table Unit | in_cents: Int | in_unrounded: Unrounded {
  exact        | 1             | 10_000_000_000_000
  ones         | 100           | 1_000_000_000_000_000
  thousands    | 100_000       | 1_000_000_000_000_000_000
  millions     | 100_000_000   | 1_000_000_000_000_000_000_000
}

// A row's numbers as an accountant writes them: a cost is positive, and so is spending too much.
pub type Figures {
  pub readonly kind: Kind,
  pub readonly budget: i128,
  pub readonly actual: i128,
  pub readonly difference: i128,
  pub readonly operating: i128,
  pub readonly currency: i128,
}
  claim @operating + @currency == @difference
  claim @actual - @budget == @difference

// An amount of profit, as a row of this kind prints it.
pub fn in_unit(profit: Unrounded, kind: Kind, unit: Unit) -> i128 {
  money.divide_rounded(if kind == :income { profit } else { -profit }, unit.in_unrounded)
}

// The three amounts are rounded first and subtracted afterward. Rounding each difference by itself
// would be a little closer, but the row would no longer add up.
pub fn Figures.of(amounts: Amounts, kind: Kind, unit: Unit) -> Figures {
  claim result.shows(amounts, kind, unit)

  budget = in_unit(amounts.budget, kind, unit)
  constant = in_unit(amounts.constant, kind, unit)
  actual = in_unit(amounts.actual, kind, unit)
  Figures {
    kind,
    budget,
    actual,
    difference: actual - budget,
    operating: constant - budget,
    currency: actual - constant,
  }
}

pub spec fn Figures.shows(self, amounts: Amounts, kind: Kind, unit: Unit) -> Bool {
  @kind == kind
    and is_nearest(@budget, amounts.budget, kind, unit)
    and is_nearest(@actual, amounts.actual, kind, unit)
    and is_nearest(@budget + @operating, amounts.constant, kind, unit)
}

pub spec fn is_nearest(figure: Int, profit: Int, kind: Kind, unit: Unit) -> Bool {
  exact = if kind == :income { profit } else { -profit }
  money.rounds_to(exact, figure, unit.in_unrounded)
}

pub type Effect = favorable | unfavorable | neutral

// What one of this row's differences does to profit.
pub fn Figures.effect(self, change: i128) -> Effect {
  if change == 0 { return :neutral }
  if (change > 0) == (@kind == :income) { :favorable } else { :unfavorable }
}

// The difference in tenths of a percent of the budget's size, so it has the difference's sign even
// when the budget is a loss. It's none when a percentage would mislead.
pub fn percent_in_tenths(amounts: Amounts, kind: Kind) -> i128? {
  claim is_percent_for(result, amounts, kind)

  if amounts.budget == 0 or amounts.budget.sign() == -amounts.actual.sign() { return none }
  gain = amounts.actual - amounts.budget
  money.divide_rounded(1000 * if kind == :income { gain } else { -gain }, amounts.budget.abs())
}

pub spec fn is_percent_for(percent: i128?, amounts: Amounts, kind: Kind) -> Bool {
  budget = if kind == :income { amounts.budget } else { -amounts.budget }
  actual = if kind == :income { amounts.actual } else { -amounts.actual }
  is_withheld = budget == 0 or budget * actual < 0
  size = max(budget, -budget)
  match percent {
    some(tenths) =>
      not is_withheld and -size <= 2 * (tenths * size - 1000 * (actual - budget)) <= size
    none => is_withheld
  }
}

// Whether an effect is what a change in profit deserves. Only rounding may make it neutral.
spec fn follows_profit(effect: Effect, before: Int, after: Int, unit: Unit) -> Bool {
  match effect {
    :favorable => after > before
    :unfavorable => after < before
    :neutral => -unit.in_unrounded < after - before < unit.in_unrounded
  }
}

pub proof fn effects_follow_profit(amounts: Amounts, kind: Kind, unit: Unit) {
  claim if Figures.of(amounts, kind, unit) returns row {
    follows_profit(row.effect(row.difference), amounts.budget, amounts.actual, unit)
      and follows_profit(row.effect(row.operating), amounts.budget, amounts.constant, unit)
      and follows_profit(row.effect(row.currency), amounts.constant, amounts.actual, unit)
  }
}

// This holds even when the cost is folded into a row of the other kind, such as a profit.
pub proof fn higher_costs_are_never_good_news(
  budget: Local,
  actual: Local,
  rates: Rates,
  shown_as: Kind,
  unit: Unit,
) {
  spec row = Figures.of(money.convert(:expense, budget, actual, rates), shown_as, unit)
  claim if actual >= budget { row.effect(row.operating) != :favorable }
  claim if actual >= 0 and rates.actual >= rates.planned { row.effect(row.currency) != :favorable }
  claim if actual.units * rates.actual.units >= budget.units * rates.planned.units {
    row.effect(row.difference) != :favorable
  }

  effects_follow_profit(money.convert(:expense, budget, actual, rates), shown_as, unit)
}

pub proof fn rates_and_performance_stay_apart(
  kind: Kind,
  budget: Local,
  actual: Local,
  rates: Rates,
  unit: Unit,
) {
  spec row = Figures.of(money.convert(kind, budget, actual, rates), kind, unit)
  claim if actual == budget { row.operating == 0 }
  claim if rates.actual == rates.planned { row.currency == 0 }
}

// Wherever the rate had ended up, the operating difference would read the same. And whatever the
// budget had been, so would the currency difference.
pub proof fn neither_part_depends_on_the_other_cause(
  kind: Kind,
  budget: Local,
  actual: Local,
  rates: Rates,
  other_budget: Local,
  other_rate: money.Rate,
  unit: Unit,
) {
  spec row = Figures.of(money.convert(kind, budget, actual, rates), kind, unit)
  spec moved = Rates { ..rates, actual: other_rate }
  claim Figures.of(money.convert(kind, budget, actual, moved), kind, unit).operating
    == row.operating
  claim Figures.of(money.convert(kind, other_budget, actual, rates), kind, unit).currency
    == row.currency
}
