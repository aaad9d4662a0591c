// Reads the file of local amounts into a ledger, and refuses one that would make a misleading page.
import ./accounts { Chart }
import ./divisions { Roster }
import ./input { Record }
import ./ledger { Ledger }
import ./money { Amounts, Local, Rates, Unrounded }

pub fn parse(text: Str, chart: Chart, rates_by_currency: Map<Text, Rates>) -> Ledger {
  claim if succeeds {
    result.uses_only_leaves(chart) and not result.divisions.is_empty()
  }

  var ledger = Ledger {}, roster = Roster.new()
  var first_lines: FirstLines = Map(), turnover: Unrounded = 0
  input.each_record(text, ["division", "account", "currency", "budget", "actual"], record => {
    invariant ledger.uses_only_leaves(chart)

    division = roster.name_for(record.required("division"), record.line)
    account = account_in(record, chart)
    currency = record.required("currency")
    rates = rates_by_currency.get(currency)
      else fail record.problem("there's no exchange rate for '{currency}'")

    refuse_repeat(record, (division, account, currency), edit first_lines)
    kind = chart.accounts[account].kind
    amounts = money.convert(kind, amount_in(record, "budget"), amount_in(record, "actual"), rates)
    add_turnover(record, amounts, edit turnover)

    ledger.book(division, account, amounts)
    ledger.rates_used[currency] = rates
  })

  if ledger.divisions.is_empty() { fail input.Problem { message: "there are no amounts" } }
  roster.refuse_totals()
  refuse_negative_costs(ledger, chart)
  ledger
}

fn account_in(record: Record, chart: Chart) -> Size {
  id = record.required("account")
  account = chart.find(id) else fail record.problem("'{id}' isn't in the account tree")
  if not chart.accounts[account].children.is_empty() {
    fail record.problem("'{id}' is a subtotal, so its amounts come from the accounts under it")
  }

  account
}

fn amount_in(record: Record, column: Str) -> Local {
  Local.read(record.required(column)) else fail record.problem(
    "the {column} amount has to be a number such as -1234.50, with at most 3 decimal places, "
      + "and no more than about 9 quadrillion"
  )
}

// An entry's division, account and currency.
type EntryKey = (Text, Size, Text)

type FirstLines = Map<EntryKey, Int>

// A repeat is more likely to have been pasted twice than to be meant as a sum.
fn refuse_repeat(record: Record, take key: EntryKey, edit first_lines: FirstLines) {
  first_line = first_lines.get_or_insert(key, record.line)
  if first_line != record.line {
    fail record.problem("line {first_line} already has this division, account and currency")
  }
}

// Ten quintillion of the reporting currency. If a file's amounts come to no more than this, then no
// sum or difference of them overflows, even times the 1,000 that a percentage needs.
const max_turnover: Unrounded = 10_000_000_000_000_000_000 * 1_000_000_000_000_000

fn add_turnover(record: Record, amounts: Amounts, edit turnover: Unrounded) {
  turnover += amounts.largest()
  if turnover > max_turnover {
    fail record.problem("the converted amounts so far come to more than 10 quintillion")
  }
}

// Costs that are negative both as planned and as spent were exported with the wrong sign, which
// would make overspending good news.
fn refuse_negative_costs(ledger: Ledger, chart: Chart) {
  (budget, actual) = total_costs(ledger, chart)
  if budget < 0 and actual < 0 {
    fail input.Problem {
      message: "the costs add up to less than zero, in both the budget and the actual column, "
        + "so write costs as positive numbers",
    }
  }
}

// The budget and the actual amount of all the costs, at the planned rates. They have the signs that
// the file gave them, which the ledger turns around.
fn total_costs(ledger: Ledger, chart: Chart) -> (Unrounded, Unrounded) {
  var budget: Unrounded = 0, actual: Unrounded = 0
  for _, balances in ledger.divisions {
    for account, amounts in balances {
      if chart.accounts[account].kind != :expense { continue }
      budget -= amounts.budget
      actual -= amounts.constant
    }
  }

  (budget, actual)
}
