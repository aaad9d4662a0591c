// Rolls the balances up the account tree, into an income statement for each division.
import ./accounts { Chart }
import ./ledger { Balances, Ledger }
import ./lines { Heading, Line }
import ./money { Basis }

pub data Statement { title: Text, bottom_line: Line }

pub spec fn total_of(statements: [Statement], basis: Basis) -> Int {
  statements.sum(each => each.bottom_line.amounts.on(basis))
}

// The first statement is always the whole company's. If there's one division, it's the only one.
pub fn build(chart: Chart, ledger: Ledger) -> List<Statement> {
  var books = List<(Text, Balances)>()
  if ledger.divisions.size > 1 { books.push(("All divisions", ledger.consolidated())) }
  for division, balances in ledger.divisions { books.push((division, balances)) }

  var statements = List<Statement>()
  for position, (title, balances) in books {
    bottom_line = line_for(chart, 0, balances, Place { position, count: books.size })
      else panic("a division has an amount, and every account is under the bottom line")
    statements.push(Statement { title, bottom_line })
  }

  statements
}

// Which statement a line is in, and how many there are.
data Place { position: Int, count: Int }

// Returns none if nothing was booked to this account or to any below it.
fn line_for(chart: Chart, at: Size, balances: Balances, place: Place) -> Line? {
  account = chart.accounts[at]
  order = at * place.count + place.position
  if account.children.is_empty() {
    amounts = try balances.get(at)
    heading = Heading { name: account.name, kind: account.kind, role: :account, order }
    return Line.single(heading, amounts)
  }

  parts = account.children.filter_map(child => line_for(chart, child, balances, place))
  if parts.is_empty() { return none }
  Line.total(Heading { name: account.name, kind: account.kind, role: :subtotal, order }, parts)
}
