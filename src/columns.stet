// The page's columns, each as wide as what's in it.
import ./bars
import ./scale { Scale }
import ./sheet { Row, Sheet }
import ./svg { Font }
import ./variance { Effect, Unit }
import ./waterfall { BridgeRow }
import ./wording

pub const margin = 32.0
pub const padding = 8.0

// Room for the F or U that follows a difference.
pub const flag_width = 13.0

const max_account_width = 300.0
const indent_per_level = 13.0
const max_indent = 104.0
const amount_bars_width = 230.0
const difference_bars_width = 270.0

pub table FigureColumn | heading: Str {
  budget               | "Budget"
  actual               | "Actual"
  operating            | "Operating"
  currency             | "Currency"
  difference           | "Total"
  percent              | "%"
}

pub fn FigureColumn.text(self, row: Row, unit: Unit) -> Text {
  match self {
    :budget => wording.amount(row.rounded.budget, unit)
    :actual => wording.amount(row.rounded.actual, unit)
    :operating => wording.change(row.rounded.operating, unit)
    :currency => wording.change(row.rounded.currency, unit)
    :difference => wording.change(row.rounded.difference, unit)
    :percent => wording.percent(row.percent_in_tenths)
  }
}

// It's none for an amount, which is neither good nor bad by itself.
pub fn FigureColumn.effect(self, row: Row) -> Effect? {
  match self {
    :budget | :actual => none
    :operating => row.rounded.effect(row.rounded.operating)
    :currency => row.rounded.effect(row.rounded.currency)
    :difference => row.rounded.effect(row.rounded.difference)
    :percent => match row.percent_in_tenths {
      some(tenths) => row.exact.effect(tenths)
      none => :neutral
    }
  }
}

pub data Span { left: F64, width: F64 }

pub fn Span.right(self) -> F64 { @left + @width }

fn Span.next(self, width: F64) -> Span { Span { left: @right() + 2.0 * padding, width } }

pub data Columns {
  division: Span,  // a title is never cut short, since two could then read the same
  account: Span,
  indent: F64,  // for each level of the tree
  figures: List<(FigureColumn, Span)>,
  // Every row of every division is drawn to these two scales.
  amounts: Scale,
  differences: Scale,
  right: F64,
}

pub fn Columns.of(sheet: Sheet, bridge: [BridgeRow]) -> Columns {
  rows = sheet.rows()
  indent = min(indent_per_level, max_indent / widest(1.0, rows.map(row => F64(row.depth))))
  titles = widest(50.0, sheet.sections.map(section => bold_width(section.title)))
  names = widest(50.0, rows.map(row => indent * F64(row.depth) + bold_width(row.heading.name)))
  division = Span {
    left: margin + padding,
    width: widest(titles, bridge.map(row => bold_width(row.division))),
  }

  account = division.next(widest(min(names, max_account_width), bridge.map(label_width)))

  var figures = List<(FigureColumn, Span)>()
  amounts =
    add_figures(edit figures, [:budget, :actual], account, sheet, bridge).next(amount_bars_width)
  differences = add_figures(
    edit figures,
    [:operating, :currency, :difference, :percent],
    amounts,
    sheet,
    bridge,
  ).next(difference_bars_width)

  // Each step starts where another ended, or at zero.
  step_ends = bridge.filter_map(row => row.bar?.end)

  Columns {
    division,
    account,
    indent,
    figures,
    amounts: amounts.scale(rows.flat_map(row => bars.amount_extents(row.exact))),
    differences: differences.scale(
      rows.flat_map(row => bars.difference_extents(row.exact)) + step_ends
    ),
    right: differences.right() + padding,
  }
}

// A code is never cut short, since it's all that tells two accounts apart.
fn label_width(row: BridgeRow) -> F64 {
  min(bold_width(row.name), max_account_width) + bold_width(row.code)
}

// Adds columns to the right of `after`, and returns the last. A figure is never cut short, so the
// page grows instead.
fn add_figures(
  edit placed: List<(FigureColumn, Span)>,
  columns: [FigureColumn],
  after: Span,
  sheet: Sheet,
  bridge: [BridgeRow],
) -> Span {
  var last = after
  for column in columns {
    widths = sheet.rows().map(row => bold_width(column.text(row, sheet.unit)))
      + bridge.filter_map(row => if row.column == column { bold_width(row.figure) } else { none })
    width = widest(bold_width(column.heading), widths)
    last = last.next(if column == :difference { width + flag_width } else { width })
    placed.push((column, last))
  }

  last
}

// The ends are left free for markers.
fn Span.scale(self, extents: [i128]) -> Scale {
  Scale.covering(extents, @left + padding, @width - 2.0 * padding)
}

fn bold_width(words: Str) -> F64 { Font { weight: :bold }.width(words).ceil() + 1.0 }

fn widest(at_least: F64, widths: [F64]) -> F64 {
  var most = at_least
  for width in widths { most = max(most, width) }
  most
}
