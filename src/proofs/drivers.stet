// Why the actual rates have no effect on the ranking.
part of drivers

// The drivers of the first `count` divisions, in the ledger's order.
spec fn listed(books: Ledger, count: Int) -> [Driver] {
  if not 0 < count <= books.divisions.size { return [] }
  balances = books.divisions.entry_list()[count - 1].value
  listed(books, count - 1) + listed_in(count - 1, balances, balances.size)
}

// The drivers among a division's first `count` accounts.
spec fn listed_in(division: Size, balances: Balances, count: Int) -> [Driver] {
  if not 0 < count <= balances.size { return [] }
  entry = balances.entry_list()[count - 1]
  (budget, constant) = (entry.value.budget, entry.value.constant)
  before = listed_in(division, balances, count - 1)
  if budget == constant {
    before
  } else {
    before + [Driver { division, account: entry.key, budget, constant }]
  }
}

spec fn agree_at_planned_rates(a: Balances, b: Balances) -> Bool {
  a.size == b.size and every at, entry in a.entry_list() {
    other = b.entry_list()[at]
    entry.key == other.key
      and entry.value.budget == other.value.budget
      and entry.value.constant == other.value.constant
  }
}

pub spec fn differ_only_at_actual_rates(a: Ledger, b: Ledger) -> Bool {
  a.divisions.size == b.divisions.size and every at, entry in a.divisions.entry_list() {
    agree_at_planned_rates(entry.value, b.divisions.entry_list()[at].value)
  }
}

// Wherever the rates had ended up, the same drivers would be named, in the same order.
pub proof fn ranking_ignores_actual_rates(chart: Chart, a: Ledger, b: Ledger, limit: DriverLimit) {
  require differ_only_at_actual_rates(a, b)
  claim if Ranking.of(chart, a, limit) returns before
      and Ranking.of(chart, b, limit) returns after {
    before == after
  }

  same_in_ledger(a, b, a.divisions.size)
}

proof fn same_in_ledger(a: Ledger, b: Ledger, count: Int) {
  require differ_only_at_actual_rates(a, b)
  claim listed(a, count) == listed(b, count)

  if 0 < count <= a.divisions.size {
    spec balances = a.divisions.entry_list()[count - 1].value
    same_in_ledger(a, b, count - 1)
    same_in_division(count - 1, balances, b.divisions.entry_list()[count - 1].value, balances.size)
  }
}

proof fn same_in_division(division: Size, a: Balances, b: Balances, count: Int) {
  require agree_at_planned_rates(a, b)
  claim listed_in(division, a, count) == listed_in(division, b, count)

  if count > 0 { same_in_division(division, a, b, count - 1) }
}
