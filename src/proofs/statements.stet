// Why rolling up the tree counts each balance once.
part of statements

proof fn a_leaf_has_its_own_balance(chart: Chart, at: Size, balances: Balances, basis: Basis) {
  require chart.is_leaf(at)
  claim booked_at_or_under(chart, at, balances, basis) == balance_in(balances, at, basis)

  prove every entry in balances.entry_list() {
    chart.is_at_or_under(entry.key, at) == (entry.key == at)
  } by {
    accounts.is_at_or_under_one_child(chart, entry.key, at)
  }
}

// Adding up by child and adding up by balance agree, since each balance belongs to one child.
proof fn children_add_up(chart: Chart, at: Size, balances: Balances, basis: Basis) {
  require at < chart.accounts.size and not balances.has(at)
  claim chart.accounts[at].children.sum(child => booked_at_or_under(chart, child, balances, basis))
    == booked_at_or_under(chart, at, balances, basis)

  spec children = chart.accounts[at].children
  prove every entry in balances.entry_list() {
    children.sum(child => share(chart, child, entry.key, entry.value.on(basis)))
      == share(chart, at, entry.key, entry.value.on(basis))
  } by {
    accounts.is_at_or_under_one_child(chart, entry.key, at)
    shares_add_up(chart, children, entry.key, entry.value.on(basis))
  }

  sum_by_rows_or_columns(
    children,
    balances.entry_list(),
    (child, entry) => share(chart, child, entry.key, entry.value.on(basis)),
    child => booked_at_or_under(chart, child, balances, basis),
    entry => share(chart, at, entry.key, entry.value.on(basis)),
  )
}

// What an account's amount adds to the line for `top`.
spec fn share(chart: Chart, top: Size, account: Size, amount: Int) -> Int {
  if chart.is_at_or_under(account, top) { amount } else { 0 }
}

proof fn shares_add_up(chart: Chart, tops: [Size], account: Size, amount: Int) {
  claim tops.sum(top => share(chart, top, account, amount))
    == amount * tops.count(top => chart.is_at_or_under(account, top))
}
