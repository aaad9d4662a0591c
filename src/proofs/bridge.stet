// Why the step for rounding is small.
part of bridge

// Whether a printed figure is no more than so many units from the gain that it stands for.
spec fn is_off_by_at_most(figure: Int, gain: Int, units: Int, kind: Kind, unit: Unit) -> Bool {
  error = figure * unit.in_unrounded - if kind == :income { gain } else { -gain }
  -units * unit.in_unrounded <= error <= units * unit.in_unrounded
}

// Each driver's figure is within one unit of its operating difference.
proof fn errors_add_up(steps: [Step], named: [Driver], kind: Kind, unit: Unit) {
  require steps.size == named.size
  require every at, driver in named { is_figure_of(steps[at].rounded, driver, kind, unit) }
  decreases named.size
  claim is_off_by_at_most(steps.sum(step => step.rounded), gain_of(named), named.size, kind, unit)

  if named.size > 0 {
    errors_add_up(steps[..steps.size - 1], named[..named.size - 1], kind, unit)
  }
}

// The steps and the bottom line's operating figure are close to the same gain, and so to each
// other.
proof fn operating_gap_is_small(steps: [Step], total: Amounts, row: Figures, unit: Unit) {
  spec sum = steps.sum(step => step.rounded)

  require is_off_by_at_most(sum, total.constant - total.budget, steps.size, row.kind, unit)
  require row.shows(total, row.kind, unit)

  claim -steps.size - 1 <= row.operating - sum <= steps.size + 1
}
