// What follows from the chart being a tree.
part of accounts

pub proof fn all_are_within_the_bottom_line(chart: Chart, account: Size) {
  require account < chart.accounts.size
  decreases account
  claim chart.is_within(account, 0)

  if account > 0 {
    all_are_within_the_bottom_line(chart, chart.parents[account])
  }
}

// An account that's under `top` is within exactly one of its children, and any other is within
// none.
pub proof fn is_within_one_child(chart: Chart, account: Size, top: Size) {
  require top < chart.accounts.size
  decreases account
  claim chart.accounts[top].children.count(child => chart.is_within(account, child))
    == Int(account != top and chart.is_within(account, top))

  spec children = chart.accounts[top].children
  if 0 < account < chart.accounts.size {
    spec parent = chart.parents[account]
    is_within_one_child(chart, parent, top)
    prove children.count_of(account) == Int(parent == top)
  }
}
