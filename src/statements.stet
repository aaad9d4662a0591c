// Rolls the balances up the account tree, into an income statement for each division.
import ./accounts { Chart }
import ./divisions { company_title }
import ./ledger { Balances, Ledger, balance_in, is_on_leaves, sum_of }
import ./lines { Heading, Line }
import ./money { Basis }

part proofs/statements

pub data Statement { title: Text, bottom_line: Line }

pub spec fn total_of(statements: [Statement], basis: Basis) -> Int {
  statements.sum(each => each.bottom_line.amounts.on(basis))
}

// The company's bottom line is the sum of the ledger, and the divisions' bottom lines add up to it.
pub spec fn has_whole_ledger(page: [Statement], ledger: Ledger) -> Bool {
  page.size > 0 and every basis: Basis {
    page[0].bottom_line.amounts.on(basis) == ledger.total(basis)
      and (page.size == 1 or total_of(page[1..], basis) == ledger.total(basis))
  }
}

// The sum of the balances that are at or under an account.
spec fn booked_at_or_under(chart: Chart, top: Size, balances: Balances, basis: Basis) -> Int {
  balances.entry_list()
    .sum(entry => if chart.is_at_or_under(entry.key, top) { entry.value.on(basis) } else { 0 })
}

// Whether a line, and each one under it, has its own account's name, kind and balances.
spec fn is_line_of(line: Line, chart: Chart, at: Size, balances: Balances) -> Bool {
  at < chart.accounts.size
    and line.heading.name == chart.accounts[at].name
    and line.heading.kind == chart.accounts[at].kind
    and every basis: Basis {
      line.amounts.on(basis) == booked_at_or_under(chart, at, balances, basis)
    }
    and every part in line.parts {
      any child in chart.accounts[at].children { is_line_of(part, chart, child, balances) }
    }
}

// The bottom line has every balance, once.
spec fn is_statement_of(statement: Statement, chart: Chart, balances: Balances) -> Bool {
  is_line_of(statement.bottom_line, chart, 0, balances) and every basis: Basis {
    statement.bottom_line.amounts.on(basis) == sum_of(balances, basis)
  }
}

// The first statement is always the whole company's. If there's one division, it's the only one.
pub fn build(chart: Chart, ledger: Ledger) -> List<Statement> {
  proved require ledger.uses_only_leaves(chart)
  spec first = Int(ledger.divisions.size > 1)
  claim result.size == first + ledger.divisions.size
  claim if first == 1 { is_statement_of(result[0], chart, ledger.consolidated()) }
  claim every at, division in ledger.divisions.entry_list() {
    result[first + at].title == division.key
      and is_statement_of(result[first + at], chart, division.value)
  }

  claim if ledger.divisions.size > 0 { has_whole_ledger(result, ledger) }

  has_several = ledger.divisions.size > 1
  count = Int(has_several) + ledger.divisions.size
  var statements = List<Statement>()
  if has_several {
    place = Place { position: 0, count }
    statements.push(statement_for(company_title, chart, ledger.consolidated(), place))
  }

  for done, division in ledger.divisions.entry_list() {
    invariant statements.size == first + done
    invariant every basis: Basis {
      total_of(statements[first..], basis)
        == ledger.divisions.entry_list()[..done].sum(each => sum_of(each.value, basis))
    }

    invariant every at, each in ledger.divisions.entry_list()[..done] {
      statements[first + at].title == each.key
        and is_statement_of(statements[first + at], chart, each.value)
    }

    place = Place { position: statements.size, count }
    statements.push(statement_for(division.key, chart, division.value, place))
  }

  statements
}

fn statement_for(title: Str, chart: Chart, balances: Balances, place: Place) -> Statement {
  proved require is_on_leaves(balances, chart)
  claim result.title == title and is_statement_of(result, chart, balances)

  prove every entry in balances.entry_list() { chart.is_at_or_under(entry.key, 0) } by {
    accounts.all_lead_to_the_bottom_line(chart, entry.key)
  }

  bottom_line = line_for(chart, 0, balances, place)
    else panic("a division has an amount, and every account is under the bottom line")
  Statement { title, bottom_line }
}

// Which statement a line is in, and how many there are.
data Place { position: Int, count: Int }

// Returns none if nothing was booked to this account or to any below it.
fn line_for(chart: Chart, at: Size, balances: Balances, place: Place) -> Line? {
  proved require is_on_leaves(balances, chart)
  claim if result is some(line) {
    is_line_of(line, chart, at, balances)
  } else {
    every basis: Basis { booked_at_or_under(chart, at, balances, basis) == 0 }
  }

  account = chart.accounts[at]
  order = at * place.count + place.position
  if account.children.is_empty() {
    prove every basis: Basis {
      booked_at_or_under(chart, at, balances, basis) == balance_in(balances, at, basis)
    } by {
      a_leaf_has_its_own_balance(chart, at, balances, basis)
    }

    amounts = try balances.get(at)
    heading = Heading { name: account.name, kind: account.kind, role: :account, order }
    return Line.single(heading, amounts)
  }

  var parts = List<Line>()
  for done, child in account.children {
    invariant every part in parts {
      any each in account.children { is_line_of(part, chart, each, balances) }
    }

    invariant every basis: Basis {
      parts.sum(part => part.amounts.on(basis))
        == account.children[..done].sum(each => booked_at_or_under(chart, each, balances, basis))
    }

    if line_for(chart, child, balances, place) is some(part) { parts.push(part) }
  }

  prove every basis: Basis {
    parts.sum(part => part.amounts.on(basis)) == booked_at_or_under(chart, at, balances, basis)
  } by {
    children_add_up(chart, at, balances, basis)
  }

  if parts.is_empty() { return none }
  Line.total(Heading { name: account.name, kind: account.kind, role: :subtotal, order }, parts)
}
