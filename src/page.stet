// Draws the sheet as one SVG page.
import markup
import ./axis { Axis }
import ./bars
import ./bridge { Bridge }
import ./columns { Columns, FigureColumn, Span, flag_width, margin, padding }
import ./key
import ./money { Rates }
import ./sheet { Row, Section, Sheet }
import ./svg { Area, Color, Font }
import ./variance { Effect, Unit }
import ./waterfall { BridgeRow }
import ./wording { isolated }

const table_top = 160.0
const headings_middle = table_top - 12.0
const row_height = 20.0
const section_gap = 10.0

pub data Caption { title: Text, currency: Text, rates: Map<Text, Rates> }

pub fn draw(sheet: Sheet, caption: Caption, bridge: Bridge? = none) -> Text {
  bridge_rows = bridge.map(each => waterfall.rows_of(each)) else []
  layout = Columns.of(sheet, bridge_rows)
  width = layout.right - margin
  var content = masthead(caption.title, key.summary(sheet, caption.currency), width)
  content.append(column_headings(layout, wording.unit_name(caption.currency, sheet.unit)))

  axes = [Axis.of(layout.amounts, sheet.unit), Axis.of(layout.differences, sheet.unit)]
  for each in axes { content.append(each.labels(headings_middle)) }

  var top = table_top, notes: List<Text> = [key.differences_note]
  if bridge is not none {
    content.append(draw_section("Bridge", bridge_rows, top, layout, axes, (row, area) => {
      svg.group(row.tooltip, draw_bridge_row(row, area, layout))
    }))

    top += section_height(bridge_rows.size)
    notes.push(key.bridge_note)
  }

  for section in sheet.sections {
    content.append(draw_section(section.title, section.rows, top, layout, axes, (row, area) => {
      svg.group(tooltip(section, row), draw_statement_row(row, area, layout, sheet.unit))
    }))

    top += section_height(section.rows.size)
  }

  notes.push(key.figures_note)
  notes.append(key.rate_lines(caption.rates, caption.currency, width))
  (footnotes, foot) = key.footnotes(notes, margin, top + section_gap, width)
  content.append(footnotes)
  svg.document(foot.right() + margin, foot.bottom() + margin, caption.title, content)
}

fn masthead(title: Str, summary: Str, width: F64) -> List<Html> {
  large = Font { size: 22.0, weight: :bold }
  medium = Font { size: 14.0 }
  var shapes = key.legend(margin, 100.0)
  shapes.push(svg.text(large.shorten(title, width), margin, 42.0, large))
  shapes.push(svg.text(medium.shorten(summary, width), margin, 70.0, medium))
  shapes
}

fn column_headings(layout: Columns, unit_name: Str) -> List<Html> {
  font = Font { weight: :bold, color: :muted }
  over_columns = Font { weight: :bold }
  y = headings_middle
  room = layout.account.right() - layout.division.left
  var shapes: List<Html> = [svg.text(font.shorten(unit_name, room), layout.division.left, y, font)]
  for (column, span) in layout.figures {
    shapes.push(svg.text(column.heading, digits_end(column, span), y, font, :end))
    if column == :budget {
      shapes.push(svg.text("Amounts", span.left, y - 18.0, over_columns))
    }

    if column == :operating {
      shapes.push(svg.text("Difference from budget", span.left, y - 18.0, over_columns))
    }
  }

  shapes
}

fn digits_end(column: FigureColumn, span: Span) -> F64 {
  if column == :difference { span.right() - flag_width } else { span.right() }
}

// This includes the gap below it.
fn section_height(row_count: Int) -> F64 { row_height * F64(row_count) + section_gap }

// Draws a statement or the bridge: its title, its grid lines and its rows, the last on a band.
fn draw_section<T>(
  title: Str,
  rows: [T],
  top: F64,
  layout: Columns,
  axes: [Axis],
  draw_row: fn(T, Area) -> Html,
) -> List<Html> {
  last_row = row_area(layout, top, rows.size - 1)
  var shapes: List<Html> = [svg.rect(last_row, :band)]
  for each in axes { shapes.append(each.grid(top, last_row.bottom())) }
  for at, row in rows { shapes.push(draw_row(row, row_area(layout, top, at))) }

  font = Font { weight: :bold }
  shapes.push(svg.text(title, layout.division.left, top + row_height / 2.0, font))
  shapes.push(svg.horizontal_rule(margin, layout.right, top, :ink))
  shapes
}

fn row_area(layout: Columns, section_top: F64, position: Int) -> Area {
  x = layout.account.left - padding
  Area {
    x,
    y: section_top + row_height * F64(position),
    width: layout.right - x,
    height: row_height,
  }
}

// The full names and the exact figures.
fn tooltip(section: Section, row: Row) -> Text {
  exact = row.exact
  "{isolated(section.title)}, {isolated(row.heading.name)}: "
    + "budget {wording.amount(exact.budget, :exact)}, "
    + "actual {wording.amount(exact.actual, :exact)}, "
    + "operating {wording.change(exact.operating, :exact)}, "
    + "currency {wording.change(exact.currency, :exact)}, "
    + "total {wording.change(exact.difference, :exact)}"
}

fn draw_statement_row(row: Row, area: Area, layout: Columns, unit: Unit) -> List<Html> {
  var shapes = List<Html>()
  name_left = layout.account.left + layout.indent * F64(row.depth)
  if row.is_open {
    shapes.push(svg.horizontal_rule(name_left, area.right(), area.y, :rule))
  }

  font = Font {
    weight: if row.heading.role == :subtotal or row.depth == 0 { :bold } else { :normal },
    color: if row.heading.role == :remainder { :muted } else { :ink },
  }

  name = font.shorten(row.heading.name, layout.account.right() - name_left)
  shapes.push(svg.text(name, name_left, area.middle(), font))
  for (column, span) in layout.figures {
    cell = Cell {
      text: column.text(row, unit),
      effect: column.effect(row),
      is_flagged: column == :difference,
    }

    add_cell(edit shapes, cell, digits_end(column, span), area.middle(), font)
  }

  shapes.append(bars.amounts(row.exact, layout.amounts, area.middle()))
  shapes.append(bars.difference(row.exact, layout.differences, area.middle()))
  shapes
}

fn draw_bridge_row(row: BridgeRow, area: Area, layout: Columns) -> List<Html> {
  // Most of the row is empty, so a line leads the eye from its name to its figure and its bar.
  var shapes: List<Html> = [svg.horizontal_rule(area.x, area.right(), area.y, :grid)]
  middle = area.middle()
  font = Font { weight: if row.is_end { :bold } else { :normal } }
  if not row.division.is_empty() {
    shapes.push(svg.text(row.division, layout.division.left, middle, font))
  }

  name = font.shorten(row.name, layout.account.width - font.width(row.code))
  shapes.push(svg.text(isolated(name) + row.code, layout.account.left, middle, font))

  (_, span) =
    layout.figures.first_where(each => each.0 == row.column) else panic("every figure has a column")

  // These columns have no room set aside for a flag, but it fits in the gap before the next one.
  cell = Cell { text: row.figure, effect: row.effect, is_flagged: true }
  add_cell(edit shapes, cell, span.right(), middle, font)

  if row.bar is some(bar) { shapes.push(bar.draw(layout.differences, middle)) }
  shapes
}

// One figure of a row. An amount has no effect, since it's neither good nor bad by itself.
data Cell { text: Str, effect: Effect?, is_flagged: Bool }

// Writes a figure that ends at `right`, in the color of its effect, and then any flag.
fn add_cell(edit shapes: List<Html>, cell: Cell, right: F64, middle: F64, font: Font) {
  colored = Font { ..font, color: cell.effect.map(each => Color.of(each)) else font.color }
  shapes.push(svg.text(cell.text, right, middle, colored, :end))
  if cell.is_flagged and cell.effect is some(effect) and effect != :neutral {
    small = Font { ..colored, size: 10.0 }
    shapes.push(svg.text(flag(effect), right + flag_width, middle, small, :end))
  }
}

// Says the same as the color, for a page that's printed in gray.
table flag(effect: Effect) -> Str {
  :favorable   => "F"
  :unfavorable => "U"
  :neutral     => ""
}
