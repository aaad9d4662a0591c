// What each division has booked to each account, in the reporting currency.
import ./accounts { Chart }
import ./money { Amounts, Basis, Rates }

// Amounts by the account's position in the chart. An account that was never used is left out.
pub type Balances = Map<Size, Amounts>

pub data Ledger {
  divisions: Map<Text, Balances> = Map(),  // in the order that the file first names them
  rates_used: Map<Text, Rates> = Map(),
}

pub spec fn balance_in(balances: Balances, account: Size, basis: Basis) -> Int {
  if balances.get(account) is some(amounts) { amounts.on(basis) } else { 0 }
}

pub spec fn sum_of(balances: Balances, basis: Basis) -> Int {
  balances.entry_list().sum(entry => entry.value.on(basis))
}

spec fn Ledger.balance(self, division: Str, account: Size, basis: Basis) -> Int {
  if @divisions.get(division) is some(balances) { balance_in(balances, account, basis) } else { 0 }
}

pub spec fn Ledger.total(self, basis: Basis) -> Int {
  @divisions.entry_list().sum(entry => sum_of(entry.value, basis))
}

// An amount on a subtotal, or on no account at all, would be left out of every statement.
pub spec fn is_on_leaves(balances: Balances, chart: Chart) -> Bool {
  every account, _ in balances { chart.is_leaf(account) }
}

pub spec fn Ledger.uses_only_leaves(self, chart: Chart) -> Bool {
  every _, balances in @divisions { is_on_leaves(balances, chart) }
}

pub fn Ledger.book(edit self, division: Str, account: Size, amounts: Amounts) {
  // An entry is added to its own division's account, and to no other.
  claim every name: Text, other: Size, basis: Basis {
    added = if name == division and other == account { amounts.on(basis) } else { 0 }
    @balance(name, other, basis) == (old self).balance(name, other, basis) + added
  }

  claim every chart: Chart {
    if (old self).uses_only_leaves(chart) and chart.is_leaf(account) { @uses_only_leaves(chart) }
  }

  add_to(edit @divisions.get_or_insert(division, Map()), account, amounts)
}

fn add_to(edit balances: Balances, account: Size, amounts: Amounts) {
  claim every other: Size, basis: Basis {
    added = if other == account { amounts.on(basis) } else { 0 }
    balance_in(balances, other, basis) == balance_in(old balances, other, basis) + added
  }

  claim every basis: Basis {
    sum_of(balances, basis) == sum_of(old balances, basis) + amounts.on(basis)
  }

  edit balance = balances.get_or_insert(account, Amounts {})
  balance = balance.plus(amounts)
}

// Each account's total over all the divisions.
pub fn Ledger.consolidated(self) -> Balances {
  claim every account: Size, basis: Basis {
    balance_in(result, account, basis)
      == @divisions.entry_list().sum(entry => balance_in(entry.value, account, basis))
  }

  claim every basis: Basis { sum_of(result, basis) == @total(basis) }
  claim every account, _ in result {
    any _, balances in @divisions { balances.has(account) }
  }

  var totals: Balances = Map()
  for _, balances in @divisions {
    invariant every account: Size, basis: Basis {
      balance_in(totals, account, basis)
          + _rest.entry_list().sum(entry => balance_in(entry.value, account, basis))
        == @divisions.entry_list().sum(entry => balance_in(entry.value, account, basis))
    }

    invariant every account, _ in totals {
      any _, each in @divisions { each.has(account) }
    }

    add_all(edit totals, balances)
  }

  totals
}

fn add_all(edit totals: Balances, balances: Balances) {
  claim every account, _ in totals { (old totals).has(account) or balances.has(account) }
  claim every account: Size, basis: Basis {
    balance_in(totals, account, basis)
      == balance_in(old totals, account, basis) + balance_in(balances, account, basis)
  }

  claim every basis: Basis {
    sum_of(totals, basis) == sum_of(old totals, basis) + sum_of(balances, basis)
  }

  for account, amounts in balances {
    invariant every other, _ in totals { (old totals).has(other) or balances.has(other) }
    invariant every other: Size, basis: Basis {
      added = if _rest.has(other) { 0 } else { balance_in(balances, other, basis) }
      balance_in(totals, other, basis) == balance_in(old totals, other, basis) + added
    }

    invariant every basis: Basis {
      sum_of(totals, basis) + _rest.entry_list().sum(entry => entry.value.on(basis))
        == sum_of(old totals, basis) + sum_of(balances, basis)
    }

    add_to(edit totals, account, amounts)
  }
}
