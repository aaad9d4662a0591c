// Reads the exchange rates and the local amounts, and converts each division's accounts.
import ./accounts { Chart }
import ./divisions { Roster }
import ./input { Record }
import ./money { Amounts, Basis, Local, Rate, RateNumber, Rates, Unrounded }

// Amounts by the account's position in the chart. An account that was never used is left out.
pub type Balances = Map<Size, Amounts>

pub data Ledger {
  divisions: Map<Text, Balances> = Map(),  // in the order that the file first names them
  rates_used: Map<Text, Rates> = Map(),
}

pub spec fn balance_in(balances: Balances, account: Size, basis: Basis) -> Int {
  if balances.get(account) is some(amounts) { amounts.on(basis) } else { 0 }
}

pub spec fn sum_of(balances: Balances, basis: Basis) -> Int {
  balances.entry_list().sum(entry => entry.value.on(basis))
}

spec fn Ledger.balance(self, division: Str, account: Size, basis: Basis) -> Int {
  if @divisions.get(division) is some(balances) { balance_in(balances, account, basis) } else { 0 }
}

pub spec fn Ledger.total(self, basis: Basis) -> Int {
  @divisions.entry_list().sum(entry => sum_of(entry.value, basis))
}

// An amount on a subtotal, or on no account at all, would be left out of every statement.
pub spec fn is_on_leaves(balances: Balances, chart: Chart) -> Bool {
  every account, _ in balances { chart.is_leaf(account) }
}

pub spec fn Ledger.uses_only_leaves(self, chart: Chart) -> Bool {
  every _, balances in @divisions { is_on_leaves(balances, chart) }
}

// Ten quintillion of the reporting currency. If a file's amounts come to no more than this, then no
// sum or difference of them overflows, even times the 1,000 that a percentage needs.
const max_turnover: Unrounded = 10_000_000_000_000_000_000 * 1_000_000_000_000_000

const par = Rates { planned: 1, actual: 1 }

// The reporting currency is always in the result, whether or not the file lists it.
pub fn parse_rates(text: Str, reporting_currency: Str) -> Map<Text, Rates> {
  var by_currency = Map<Text, Rates>()
  input.each_record(text, ["currency", "planned", "actual"], record => {
    currency = record.required("currency")
    if by_currency.has(currency) { fail record.problem("'{currency}' is listed twice") }
    rates = Rates { planned: rate_in(record, "planned"), actual: rate_in(record, "actual") }
    if currency == reporting_currency and rates != par {
      fail record.problem("'{currency}' is the reporting currency, so its rates have to be 1")
    }

    by_currency[currency] = rates
  })

  by_currency[reporting_currency] = par
  by_currency
}

fn rate_in(record: Record, column: Str) -> Rate {
  number = RateNumber.read(record.required(column)) else fail record.problem(
    "the {column} rate has to be a number such as 1.0825, with at most 12 decimal places, "
      + "and no more than about 9 million"
  )

  Rate.of(number) else fail record.problem("the {column} rate has to be above zero")
}

fn amount_in(record: Record, column: Str) -> Local {
  Local.read(record.required(column)) else fail record.problem(
    "the {column} amount has to be a number such as -1234.50, with at most 3 decimal places, "
      + "and no more than about 9 quadrillion"
  )
}

pub fn parse_amounts(text: Str, chart: Chart, rates_by_currency: Map<Text, Rates>) -> Ledger {
  claim if succeeds {
    result.uses_only_leaves(chart) and not result.divisions.is_empty()
  }

  var ledger = Ledger {}, first_lines = Map<(Text, Size, Text), Int>()
  var roster = Roster.new(), turnover: Unrounded = 0, costs = Amounts {}
  input.each_record(text, ["division", "account", "currency", "budget", "actual"], record => {
    invariant ledger.uses_only_leaves(chart)

    division = roster.name_for(record.required("division"), record.line)
    account = account_in(record, chart)
    currency = record.required("currency")
    rates = rates_by_currency.get(currency)
      else fail record.problem("there's no exchange rate for '{currency}'")

    // A repeat is more likely to have been pasted twice than to be meant as a sum.
    first_line = first_lines.get_or_insert((division, account, currency), record.line)
    if first_line != record.line {
      fail record.problem("line {first_line} already has this division, account and currency")
    }

    kind = chart.accounts[account].kind
    amounts = money.convert(kind, amount_in(record, "budget"), amount_in(record, "actual"), rates)
    turnover += amounts.largest()
    if turnover > max_turnover {
      fail record.problem("the converted amounts so far come to more than 10 quintillion")
    }

    if kind == :expense { costs = costs.plus(amounts) }
    ledger.book(division, account, amounts)
    ledger.rates_used[currency] = rates
  })

  if ledger.divisions.is_empty() { fail input.Problem { message: "there are no amounts" } }
  roster.refuse_totals()
  refuse_negative_costs(costs)
  ledger
}

// Costs that add to profit, both as planned and as spent, were exported with the wrong sign, which
// would make overspending good news.
fn refuse_negative_costs(costs: Amounts) {
  if costs.budget > 0 and costs.constant > 0 {
    fail input.Problem {
      message: "the costs add up to less than zero, in both the budget and the actual column, "
        + "so write costs as positive numbers",
    }
  }
}

fn account_in(record: Record, chart: Chart) -> Size {
  id = record.required("account")
  account = chart.find(id) else fail record.problem("'{id}' isn't in the account tree")
  if not chart.accounts[account].children.is_empty() {
    fail record.problem("'{id}' is a subtotal, so its amounts come from the accounts under it")
  }

  account
}

fn Ledger.book(edit self, division: Str, account: Size, amounts: Amounts) {
  // An entry is added to its own division's account, and to no other.
  claim every name: Text, other: Size, basis: Basis {
    added = if name == division and other == account { amounts.on(basis) } else { 0 }
    @balance(name, other, basis) == (old self).balance(name, other, basis) + added
  }

  claim every chart: Chart {
    if (old self).uses_only_leaves(chart) and chart.is_leaf(account) { @uses_only_leaves(chart) }
  }

  add_to(edit @divisions.get_or_insert(division, Map()), account, amounts)
}

fn add_to(edit balances: Balances, account: Size, amounts: Amounts) {
  claim every other: Size, basis: Basis {
    added = if other == account { amounts.on(basis) } else { 0 }
    balance_in(balances, other, basis) == balance_in(old balances, other, basis) + added
  }

  claim every basis: Basis {
    sum_of(balances, basis) == sum_of(old balances, basis) + amounts.on(basis)
  }

  edit balance = balances.get_or_insert(account, Amounts {})
  balance = balance.plus(amounts)
}

// Each account's total over all the divisions.
pub fn Ledger.consolidated(self) -> Balances {
  claim every account: Size, basis: Basis {
    balance_in(result, account, basis)
      == @divisions.entry_list().sum(entry => balance_in(entry.value, account, basis))
  }

  claim every basis: Basis { sum_of(result, basis) == @total(basis) }
  claim every account, _ in result {
    any _, balances in @divisions { balances.has(account) }
  }

  var totals: Balances = Map()
  for _, balances in @divisions {
    invariant every account: Size, basis: Basis {
      balance_in(totals, account, basis)
          + _rest.entry_list().sum(entry => balance_in(entry.value, account, basis))
        == @divisions.entry_list().sum(entry => balance_in(entry.value, account, basis))
    }

    invariant every account, _ in totals {
      any _, each in @divisions { each.has(account) }
    }

    add_all(edit totals, balances)
  }

  totals
}

fn add_all(edit totals: Balances, balances: Balances) {
  claim every account, _ in totals { (old totals).has(account) or balances.has(account) }
  claim every account: Size, basis: Basis {
    balance_in(totals, account, basis)
      == balance_in(old totals, account, basis) + balance_in(balances, account, basis)
  }

  claim every basis: Basis {
    sum_of(totals, basis) == sum_of(old totals, basis) + sum_of(balances, basis)
  }

  for account, amounts in balances {
    invariant every other, _ in totals { (old totals).has(other) or balances.has(other) }
    invariant every other: Size, basis: Basis {
      added = if _rest.has(other) { 0 } else { balance_in(balances, other, basis) }
      balance_in(totals, other, basis) == balance_in(old totals, other, basis) + added
    }

    invariant every basis: Basis {
      sum_of(totals, basis) + _rest.entry_list().sum(entry => entry.value.on(basis))
        == sum_of(old totals, basis) + sum_of(balances, basis)
    }

    add_to(edit totals, account, amounts)
  }
}
