// A slow, plain version of the spec, which works out each line from its own entries. It calls none
// of the program's code, so that a slip there can't be in both.
import ./companies { Company, Entry }
import ./money { Kind }

// The nearest whole number of `step`s, with halves away from zero.
pub fn rounded(value: i128, step: i128) -> i128 {
  value / step + if 2 * (value % step).abs() >= step { value.sign() } else { 0 }
}

// What some entries do to profit, in cents. `constant` is the actual amount at the planned rate.
pub data Profit { budget: i128, constant: i128, actual: i128 }

pub fn profit_of(company: Company, entries: [Entry]) -> Profit {
  Profit {
    budget: entries.sum(each => gain(company, each, each.budget, each.currency.planned)),
    constant: entries.sum(each => gain(company, each, each.actual, each.currency.planned)),
    actual: entries.sum(each => gain(company, each, each.actual, each.currency.actual)),
  }
}

fn gain(company: Company, entry: Entry, amount: Int, rate: Int) -> i128 {
  cents = rounded(i128(amount) * rate, 10.pow(3 + 12 - 2))
  if company.accounts[entry.account].kind == :income { cents } else { -cents }
}

// How much of the difference some entries explain. They're netted only within each account.
pub fn explained_by(company: Company, entries: [Entry]) -> i128 {
  entries.group_by(entry => entry.account).values().sum(group => {
    profit = profit_of(company, group)
    (profit.constant - profit.budget).abs() + (profit.actual - profit.constant).abs()
  })
}

// The accounts on the way from the bottom line down to this one.
fn path_to(company: Company, account: Int) -> List<Int> {
  parent = company.accounts[account].parent else return [account]
  path_to(company, parent) + [account]
}

pub data Line {
  name: Text,
  kind: Kind,
  path: List<Int>,
  entries: List<Entry>,
  parts: List<Line> = [],
}

// `entries` are those that are at or below the account.
fn line_for(company: Company, account: Int, entries: [Entry]) -> Line {
  var parts = List<Line>()
  for child, each in company.accounts {
    if each.parent != account { continue }
    below = entries.filter(entry => path_to(company, entry.account).has(child))
    if not below.is_empty() { parts.push(line_for(company, child, below)) }
  }

  own = company.accounts[account]
  Line { name: own.name, kind: own.kind, path: path_to(company, account), entries, parts }
}

pub data Statement { title: Text, bottom_line: Line }

// Every statement in full.
pub fn statements_of(company: Company) -> List<Statement> {
  divisions = company.entries.group_by(entry => entry.division).map((title, entries) => {
    Statement { title, bottom_line: line_for(company, 0, entries) }
  })

  if divisions.size == 1 { return divisions }
  whole = Statement { title: "All divisions", bottom_line: line_for(company, 0, company.entries) }
  [whole] + divisions
}
