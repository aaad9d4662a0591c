// A small company for the tests to share.
import ./accounts { Chart }
import ./amounts_file
import ./ledger { Ledger }
import ./money { Amounts, Cents, Unrounded }
import ./rates_file
import ./statements { Statement }

pub const accounts_csv = """
  account,name,parent,kind
  profit,Profit,,income
  revenue,Revenue,profit,income
  goods,Goods,revenue,income
  services,Services,revenue,income
  returns,Returns,revenue,expense
  costs,Costs,profit,expense
  wages,Wages,costs,expense
  rent,Rent,costs,expense
  power,Power,costs,expense
  travel,Travel,costs,expense
  grants,Grants,profit,income
  """

pub const rates_csv = "currency,planned,actual\nEUR,1.25,1.5\nGBP,2,1.75\n"

pub const amounts_header = "division,account,currency,budget,actual\n"

pub fn cents(count: Cents) -> Unrounded { count * 10_000_000_000_000 }

pub fn in_cents(budget: Cents, constant: Cents, actual: Cents) -> Amounts {
  Amounts { budget: cents(budget), constant: cents(constant), actual: cents(actual) }
}

pub fn books_of(rows: Str) -> (Chart, Ledger) {
  chart = accounts.parse(accounts_csv)
  rates = rates_file.parse(rates_csv, "USD")
  books = amounts_file.parse(amounts_header + rows, chart, rates)
  (chart, books)
}

pub fn statements_of(rows: Str) -> List<Statement> {
  (chart, books) = books_of(rows)
  statements.build(chart, books)
}
