// Finds the accounts that moved the bottom line, and ranks them across all the divisions.
import ./accounts { Chart }
import ./ledger { Ledger }
import ./money { Unrounded }

// How many drivers to name.
pub type DriverLimit = Int where it >= 1

// One division's account, over all its currencies. It has no amount at the actual rate, so a move
// in that rate can't change its rank or its figure.
pub data Driver {
  division: Size,  // a position in the ledger
  account: Size,   // a position in the chart
  budget: Unrounded,
  constant: Unrounded,
}

// What its operating difference adds to profit.
pub fn Driver.gain(self) -> Unrounded { @constant - @budget }

pub data Ranking { named: List<Driver>, others: List<Driver> }

pub fn Ranking.of(chart: Chart, books: Ledger, limit: DriverLimit) -> Ranking {
  var named = drivers_in(books).sorted_by(driver => {
    (-driver.gain().abs(), driver.division, chart.accounts[driver.account].line)
  })

  // One driver takes no more room under its own name than as the others.
  others = named.split_off(if named.size - 1 <= limit { named.size } else { limit })
  Ranking { named, others }
}

fn drivers_in(books: Ledger) -> List<Driver> {
  var drivers = List<Driver>(), division: Size = 0
  for _, balances in books.divisions {
    for account, amounts in balances {
      if amounts.constant == amounts.budget { continue }
      drivers.push(Driver { division, account, budget: amounts.budget, constant: amounts.constant })
    }

    division += 1
  }

  drivers
}
