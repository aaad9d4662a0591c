// Why the threshold's loop keeps its rule, and what a threshold can't change.
part of threshold

import ../accounts { Chart }
import ../bridge { Bridge }
import ../drivers { DriverLimit }
import ../ledger { Ledger }

// Whether the first `count` of `all` have been shared out between `named` and `moved`.
spec fn is_shared_out(
  all: [Driver],
  count: Int,
  named: [Driver],
  moved: [Driver],
  least: Threshold,
  kind: Kind,
  unit: Unit,
) -> Bool {
  0 <= count <= all.size
    and named == all[..count].filter(each => is_material(each, all, least, kind, unit))
    and named.size + moved.size == count
    and gain_of(named) + gain_of(moved) == gain_of(all[..count])
    and (every each: Driver {
      named.count_of(each) + moved.count_of(each) == all[..count].count_of(each)
    })
    and (every at in 1..named.size { operating_size(named[at]) <= operating_size(named[at - 1]) })
    and (every each in named {
      every other in moved { operating_size(other) <= operating_size(each) }
    })
    and (moved.size == 0
      or (all[..count].has(moved[0]) and falls_short(moved[0], least, kind, unit)))
    and (every each in moved { operating_size(each) <= operating_size(moved[0]) })
    and every at in 0..count {
      if falls_short(all[at], least, kind, unit) {
        moved.size > 0 and operating_size(all[at]) <= operating_size(moved[0])
      }
    }
}

// The first driver to be moved is the largest that falls short, so it's the only one to compare
// with.
proof fn one_more_driver(
  all: [Driver],
  count: Int,
  named: [Driver],
  moved: [Driver],
  least: Threshold,
  kind: Kind,
  unit: Unit,
) {
  require every at in 1..all.size { operating_size(all[at]) <= operating_size(all[at - 1]) }
  require count < all.size and is_shared_out(all, count, named, moved, least, kind, unit)

  spec driver = all[count]
  spec is_outranked = moved.size > 0 and operating_size(moved[0]) > operating_size(driver)
  spec stays = not is_outranked and not falls_short(driver, least, kind, unit)
  claim if stays {
    is_shared_out(all, count + 1, named + [driver], moved, least, kind, unit)
  }

  claim if not stays {
    is_shared_out(all, count + 1, named, moved + [driver], least, kind, unit)
  }

  // It's no larger than those before it, and no smaller than those after it.
  prove every each in all[..count] { operating_size(driver) <= operating_size(each) }
  prove every at in count..all.size { operating_size(all[at]) <= operating_size(driver) }
  prove every each in named { operating_size(driver) <= operating_size(each) }

  prove is_material(driver, all, least, kind, unit) == stays
  prove all[..count + 1] == all[..count] + [driver]
}

// Budget, Currency and Actual are among these figures.
pub proof fn threshold_changes_no_total(
  chart: Chart,
  books: Ledger,
  limit: DriverLimit,
  unit: Unit,
  threshold: Threshold,
) {
  claim if Bridge.of(chart, books, limit, unit) returns before
      and Bridge.of(chart, books, limit, unit, threshold) returns after {
    before.rounded == after.rounded and before.exact == after.exact
  }
}

// In a given unit, the actual rates don't decide which drivers fall short.
pub proof fn threshold_ignores_actual_rates(
  chart: Chart,
  a: Ledger,
  b: Ledger,
  limit: DriverLimit,
  threshold: Threshold?,
  kind: Kind,
  unit: Unit,
) {
  require drivers.differ_only_at_actual_rates(a, b)
  claim if without_immaterial(Ranking.of(chart, a, limit), threshold, kind, unit) returns before
      and without_immaterial(Ranking.of(chart, b, limit), threshold, kind, unit) returns after {
    before == after
  }

  drivers.ranking_ignores_actual_rates(chart, a, b, limit)
}
