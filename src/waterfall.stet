// Turns the bridge into the rows that are drawn above the statements.
import ./accounts { Account }
import ./bars { Segment }
import ./bridge { Bridge, Step }
import ./columns { FigureColumn }
import ./money { Cents }
import ./variance { Effect }
import ./wording { isolated }

// Each row has one figure, in the column that names it.
pub data BridgeRow {
  division: Text = "",
  name: Text,
  code: Text = "",  // follows the name, which may be cut short without it
  column: FigureColumn,
  figure: Text,
  is_end: Bool = false,    // whether it's the budget or the actual amount, and not a step
  effect: Effect? = none,  // an amount is neither good nor bad by itself
  bar: Segment? = none,
  tooltip: Text,
}

pub fn rows_of(bridge: Bridge) -> List<BridgeRow> {
  var rows: List<BridgeRow> = [end_row(bridge, :budget, bridge.rounded.budget, bridge.exact.budget)]
  var reached: Cents = 0
  for step in bridge.steps {
    rows.push(step_row(bridge, step, reached))
    reached += step.exact
  }

  rows.push(end_row(bridge, :actual, bridge.rounded.actual, bridge.exact.actual))
  rows
}

fn end_row(bridge: Bridge, column: FigureColumn, rounded: i128, exact: Cents) -> BridgeRow {
  BridgeRow {
    name: column.heading,
    column,
    figure: wording.amount(rounded, bridge.unit),
    is_end: true,
    tooltip: "{isolated(bridge.bottom_line.name)}: {column.name} {wording.amount(exact, :exact)}",
  }
}

fn step_row(bridge: Bridge, step: Step, start: Cents) -> BridgeRow {
  is_currency = step.cause is :currency
  bar = Segment {
    start,
    end: start + step.exact,
    effect: bridge.exact.effect(step.exact),
    is_hatched: is_currency,
  }

  BridgeRow {
    division: if step.cause is :driver(division, _) { division } else { "" },
    name: step.cause.name(),
    code: if step.cause is :driver(_, account) { code_for(bridge, account) } else { "" },
    column: if is_currency { :currency } else { :operating },
    figure: wording.change(step.rounded, bridge.unit),
    effect: if step.cause is :rounding { :neutral } else { bridge.rounded.effect(step.rounded) },
    bar: if step.exact == 0 { none } else { bar },
    tooltip: tooltip(bridge, step),
  }
}

fn code_for(bridge: Bridge, account: Account) -> Text {
  if bridge.shared_names.has(account.name) { " [{isolated(account.id)}]" } else { "" }
}

// The full names and the exact figure.
fn tooltip(bridge: Bridge, step: Step) -> Text {
  change = "{wording.change(step.exact, :exact)} to {isolated(bridge.bottom_line.name)}"
  match step.cause {
    :driver(division, account) =>
      "{isolated(division)}, {isolated(account.name)}{code_for(bridge, account)}: {change}"
    :others(_) | :currency => "{step.cause.name()}: {change}"
    :rounding => "Rounding: what makes the printed figures add up"
  }
}
