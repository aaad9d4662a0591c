// What follows from the chart being a tree.
part of accounts

pub proof fn all_lead_to_the_bottom_line(chart: Chart, account: Size) {
  require account < chart.accounts.size
  decreases account
  claim chart.is_at_or_under(account, 0)

  if account > 0 { all_lead_to_the_bottom_line(chart, chart.parents[account]) }
}

// An account that's under `top` is at or under exactly one of its children. No other account is at
// or under any of them.
pub proof fn is_at_or_under_one_child(chart: Chart, account: Size, top: Size) {
  require top < chart.accounts.size
  decreases account
  claim chart.accounts[top].children.count(child => chart.is_at_or_under(account, child))
    == Int(account != top and chart.is_at_or_under(account, top))

  spec children = chart.accounts[top].children
  if 0 < account < chart.accounts.size {
    spec parent = chart.parents[account]
    is_at_or_under_one_child(chart, parent, top)
    prove children.count_of(account) == Int(parent == top)
  }
}
