// A small company for the tests to share.
import ./accounts
import ./ledger
import ./statements { Statement }

pub const accounts_csv = """
  account,name,parent,kind
  profit,Profit,,income
  revenue,Revenue,profit,income
  goods,Goods,revenue,income
  services,Services,revenue,income
  returns,Returns,revenue,expense
  costs,Costs,profit,expense
  wages,Wages,costs,expense
  rent,Rent,costs,expense
  power,Power,costs,expense
  travel,Travel,costs,expense
  grants,Grants,profit,income
  """

pub const rates_csv = "currency,planned,actual\nEUR,1.25,1.5\nGBP,2,1.75\n"

pub const amounts_header = "division,account,currency,budget,actual\n"

pub fn statements_of(rows: Str) -> List<Statement> {
  chart = accounts.parse(accounts_csv)
  rates = ledger.parse_rates(rates_csv, "USD")
  statements.build(chart, ledger.parse_amounts(amounts_header + rows, chart, rates))
}

pub type Division = north | south | east | west
pub type Leaf = goods | services | returns | wages | rent | power | travel | grants
pub type Currency = usd | eur | gbp

// A row of the amounts file, for generated tests.
pub data Entry { division: Division, account: Leaf, currency: Currency, budget: i16, actual: i16 }

pub fn without_repeats(entries: [Entry]) -> List<Entry> {
  Map.of(entries, entry => ((entry.division, entry.account, entry.currency), entry)).values()
}

pub fn csv_rows(entries: [Entry]) -> Text {
  var rows = ""
  for entry in entries {
    currency = entry.currency.name.upper_ascii()
    rows.add("{entry.division},{entry.account},{currency},{entry.budget},{entry.actual}\n")
  }

  rows
}
