// Finds the accounts that moved the bottom line, and ranks them across all the divisions.
import ./accounts { Chart }
import ./ledger { Balances, Ledger, sum_of }
import ./money { Kind, Unrounded }
import ./variance { Unit, is_nearest }

part proofs/drivers

// How many drivers to name.
pub type DriverLimit = Int where it >= 1

// One division's account, over all its currencies. It has no amount at the actual rate, so a move
// in that rate can't change its rank or its figure.
pub data Driver {
  division: Size,  // a position in the ledger
  account: Size,   // a position in the chart
  budget: Unrounded,
  constant: Unrounded,
}

// What its operating difference adds to profit.
pub fn Driver.gain(self) -> Unrounded { @constant - @budget }

// What drivers are ranked by. Unlike a line's own size, it leaves currency out.
pub spec fn operating_size(driver: Driver) -> Int {
  max(driver.constant - driver.budget, driver.budget - driver.constant)
}

pub spec fn gain_of(some_of: [Driver]) -> Int {
  some_of.sum(driver => driver.constant - driver.budget)
}

// As on the driver's own row, this is the gap between two rounded amounts.
pub fn figure_of(driver: Driver, kind: Kind, unit: Unit) -> i128 {
  claim is_figure_of(result, driver, kind, unit)
  claim result == printed(driver.constant, kind, unit) - printed(driver.budget, kind, unit)

  budget = variance.in_unit(driver.budget, kind, unit)
  variance.in_unit(driver.constant, kind, unit) - budget
}

// Whether a row with the driver's amounts prints this as its operating figure.
pub spec fn is_figure_of(figure: Int, driver: Driver, kind: Kind, unit: Unit) -> Bool {
  any budget: i128 {
    is_nearest(budget, driver.budget, kind, unit)
      and is_nearest(budget + figure, driver.constant, kind, unit)
  }
}

// An amount of profit, as a row of this kind prints it.
pub spec fn printed(profit: Int, kind: Kind, unit: Unit) -> Int {
  claim is_nearest(result, profit, kind, unit)

  size = (max(profit, -profit) + unit.in_unrounded / 2) / unit.in_unrounded
  if (profit < 0) == (kind == :income) { -size } else { size }
}

// Whether the ledger has this account, with these amounts, and they differ.
spec fn is_driver(driver: Driver, books: Ledger) -> Bool {
  driver.division < books.divisions.size
    and is_driver_in(driver, books.divisions.entry_list()[driver.division].value)
}

spec fn is_driver_in(driver: Driver, balances: Balances) -> Bool {
  balances.get(driver.account) is some(amounts)
    and driver.budget == amounts.budget
    and driver.constant == amounts.constant
    and amounts.constant != amounts.budget
}

pub data Ranking { named: List<Driver>, others: List<Driver> }

// The largest are named, in order.
pub spec fn Ranking.is_in_order(self) -> Bool {
  (every named in @named {
    every other in @others { operating_size(other) <= operating_size(named) }
  }) and every at in 1..@named.size { operating_size(@named[at]) <= operating_size(@named[at - 1]) }
}

pub fn Ranking.of(chart: Chart, books: Ledger, limit: DriverLimit) -> Ranking {
  // Every driver is counted once, and nothing else is.
  claim every driver: Driver {
    (result.named + result.others).count_of(driver) == Int(is_driver(driver, books))
  }

  claim (result.named + result.others).sum(driver => driver.constant - driver.budget)
    == books.total(:constant) - books.total(:budget)

  claim result.is_in_order()
  claim if result.others.is_empty() {
    result.named.size <= limit + 1
  } else {
    result.named.size == limit and result.others.size >= 2
  }

  var named = drivers_in(books).sorted_by(driver => {
    (-driver.gain().abs(), driver.division, chart.accounts[driver.account].line)
  })

  // One driver takes no more room under its own name than as the others.
  others = named.split_off(if named.size - 1 <= limit { named.size } else { limit })
  Ranking { named, others }
}

fn drivers_in(books: Ledger) -> List<Driver> {
  claim result == listed(books, books.divisions.size)
  claim every driver: Driver { result.count_of(driver) == Int(is_driver(driver, books)) }
  claim result.sum(driver => driver.constant - driver.budget)
    == books.total(:constant) - books.total(:budget)

  var drivers = List<Driver>()
  for division, entry in books.divisions.entry_list() {
    invariant every driver: Driver {
      drivers.count_of(driver) == Int(driver.division < division and is_driver(driver, books))
    }

    invariant drivers.sum(driver => driver.constant - driver.budget)
      == books.divisions.entry_list()[..division].sum(each => sum_of(each.value, :constant))
        - books.divisions.entry_list()[..division].sum(each => sum_of(each.value, :budget))

    drivers.append(drivers_of(division, entry.value))
  }

  drivers
}

fn drivers_of(division: Size, balances: Balances) -> List<Driver> {
  claim result == listed_in(division, balances, balances.size)
  claim every driver: Driver {
    result.count_of(driver) == Int(driver.division == division and is_driver_in(driver, balances))
  }

  claim result.sum(driver => driver.constant - driver.budget)
    == sum_of(balances, :constant) - sum_of(balances, :budget)

  var drivers = List<Driver>()
  for account, amounts in balances {
    invariant drivers == listed_in(division, balances, balances.size - _rest.size())
    invariant every driver: Driver {
      is_done = driver.division == division and not _rest.has(driver.account)
      drivers.count_of(driver) == Int(is_done and is_driver_in(driver, balances))
    }

    invariant drivers.sum(driver => driver.constant - driver.budget)
        + _rest.entry_list().sum(entry => entry.value.constant - entry.value.budget)
      == sum_of(balances, :constant) - sum_of(balances, :budget)

    if amounts.constant == amounts.budget { continue }
    drivers.push(Driver { division, account, budget: amounts.budget, constant: amounts.constant })
  }

  drivers
}
