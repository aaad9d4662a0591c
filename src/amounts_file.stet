// Reads the file of local amounts into a ledger, and refuses one that would make a misleading page.
import ./accounts { Chart }
import ./divisions { Roster }
import ./input { Record }
import ./ledger { Ledger }
import ./money { Amounts, Local, Rates, Unrounded }

// Ten quintillion of the reporting currency. If a file's amounts come to no more than this, then no
// sum or difference of them overflows, even times the 1,000 that a percentage needs.
const max_turnover: Unrounded = 10_000_000_000_000_000_000 * 1_000_000_000_000_000

pub fn parse(text: Str, chart: Chart, rates_by_currency: Map<Text, Rates>) -> Ledger {
  claim if succeeds {
    result.uses_only_leaves(chart) and not result.divisions.is_empty()
  }

  var ledger = Ledger {}, first_lines = Map<(Text, Size, Text), Int>()
  var roster = Roster.new(), turnover: Unrounded = 0, costs = Amounts {}
  input.each_record(text, ["division", "account", "currency", "budget", "actual"], record => {
    invariant ledger.uses_only_leaves(chart)

    division = roster.name_for(record.required("division"), record.line)
    account = account_in(record, chart)
    currency = record.required("currency")
    rates = rates_by_currency.get(currency)
      else fail record.problem("there's no exchange rate for '{currency}'")

    // A repeat is more likely to have been pasted twice than to be meant as a sum.
    first_line = first_lines.get_or_insert((division, account, currency), record.line)
    if first_line != record.line {
      fail record.problem("line {first_line} already has this division, account and currency")
    }

    kind = chart.accounts[account].kind
    amounts = money.convert(kind, amount_in(record, "budget"), amount_in(record, "actual"), rates)
    turnover += amounts.largest()
    if turnover > max_turnover {
      fail record.problem("the converted amounts so far come to more than 10 quintillion")
    }

    if kind == :expense { costs = costs.plus(amounts) }
    ledger.book(division, account, amounts)
    ledger.rates_used[currency] = rates
  })

  if ledger.divisions.is_empty() { fail input.Problem { message: "there are no amounts" } }
  roster.refuse_totals()
  refuse_negative_costs(costs)
  ledger
}

// Costs that add to profit, both as planned and as spent, were exported with the wrong sign, which
// would make overspending good news.
fn refuse_negative_costs(costs: Amounts) {
  if costs.budget > 0 and costs.constant > 0 {
    fail input.Problem {
      message: "the costs add up to less than zero, in both the budget and the actual column, "
        + "so write costs as positive numbers",
    }
  }
}

fn account_in(record: Record, chart: Chart) -> Size {
  id = record.required("account")
  account = chart.find(id) else fail record.problem("'{id}' isn't in the account tree")
  if not chart.accounts[account].children.is_empty() {
    fail record.problem("'{id}' is a subtotal, so its amounts come from the accounts under it")
  }

  account
}

fn amount_in(record: Record, column: Str) -> Local {
  Local.read(record.required(column)) else fail record.problem(
    "the {column} amount has to be a number such as -1234.50, with at most 3 decimal places, "
      + "and no more than about 9 quadrillion"
  )
}
