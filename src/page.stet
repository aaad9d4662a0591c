// Draws the sheet as one SVG page.
import markup
import ./axis { Axis }
import ./bars
import ./bridge { Bridge }
import ./columns { Columns, FigureColumn, Span, flag_width, margin, padding }
import ./key
import ./money { Rates }
import ./sheet { Row, Section, Sheet }
import ./svg { Area, Color, Font }
import ./variance { Effect, Unit }
import ./waterfall { BridgeRow }
import ./wording { isolated }

const table_top = 160.0
const headings_middle = table_top - 12.0
const row_height = 20.0
const section_gap = 10.0

pub data Caption { title: Text, currency: Text, rates: Map<Text, Rates> }

pub fn draw(sheet: Sheet, caption: Caption, bridge: Bridge? = none) -> Text {
  bridge_rows = bridge.map(each => waterfall.rows_of(each)) else []
  layout = Columns.of(sheet, bridge_rows)
  width = layout.right - margin
  var content = masthead(caption.title, key.summary(sheet, caption.currency), width)
  content.append(column_headings(layout, wording.unit_name(caption.currency, sheet.unit)))

  axes = [Axis.of(layout.amounts, sheet.unit), Axis.of(layout.differences, sheet.unit)]
  for each in axes { content.append(each.labels(headings_middle)) }

  var top = table_top
  has_bridge = bridge is not none
  if has_bridge {
    content.append(draw_bridge(bridge_rows, top, layout, axes))
    top += row_height * F64(bridge_rows.size) + section_gap
  }

  for section in sheet.sections {
    content.append(draw_section(section, top, layout, axes, sheet.unit))
    top += row_height * F64(section.rows.size) + section_gap
  }

  (notes, foot) =
    key.footnotes(caption.rates, caption.currency, has_bridge, margin, top + section_gap, width)
  content.append(notes)
  svg.document(foot.right() + margin, foot.bottom() + margin, caption.title, content)
}

fn masthead(title: Str, summary: Str, width: F64) -> List<Html> {
  large = Font { size: 22.0, weight: :bold }
  medium = Font { size: 14.0 }
  var shapes = key.legend(margin, 100.0)
  shapes.push(svg.text(large.shorten(title, width), margin, 42.0, large))
  shapes.push(svg.text(medium.shorten(summary, width), margin, 70.0, medium))
  shapes
}

fn column_headings(layout: Columns, unit_name: Str) -> List<Html> {
  font = Font { weight: :bold, color: :muted }
  over_columns = Font { weight: :bold }
  y = headings_middle
  room = layout.account.right() - layout.division.left
  var shapes: List<Html> = [svg.text(font.shorten(unit_name, room), layout.division.left, y, font)]
  for (column, span) in layout.figures {
    shapes.push(svg.text(column.heading, digits_end(column, span), y, font, :end))
    if column == :budget {
      shapes.push(svg.text("Amounts", span.left, y - 18.0, over_columns))
    }

    if column == :operating {
      shapes.push(svg.text("Difference from budget", span.left, y - 18.0, over_columns))
    }
  }

  shapes
}

fn digits_end(column: FigureColumn, span: Span) -> F64 {
  if column == :difference { span.right() - flag_width } else { span.right() }
}

fn draw_section(
  section: Section,
  top: F64,
  layout: Columns,
  axes: [Axis],
  unit: Unit,
) -> List<Html> {
  rows = List.filled_by(section.rows.size, at => {
    row = section.rows[at]
    svg.group(tooltip(section, row), draw_row(row, row_area(layout, top, at), layout, unit))
  })

  framed(section.title, rows, top, layout, axes)
}

fn draw_bridge(bridge: [BridgeRow], top: F64, layout: Columns, axes: [Axis]) -> List<Html> {
  rows = List.filled_by(bridge.size, at => {
    row = bridge[at]
    svg.group(row.tooltip, draw_bridge_row(row, row_area(layout, top, at), layout))
  })

  framed("Bridge", rows, top, layout, axes)
}

// Gives some rows their title, their grid lines and a band behind the last one.
fn framed(title: Str, rows: [Html], top: F64, layout: Columns, axes: [Axis]) -> List<Html> {
  last_row = row_area(layout, top, rows.size - 1)
  var shapes: List<Html> = [svg.rect(last_row, :band)]
  for each in axes { shapes.append(each.grid(top, last_row.bottom())) }
  shapes.extend(rows)

  font = Font { weight: :bold }
  shapes.push(svg.text(title, layout.division.left, top + row_height / 2.0, font))
  shapes.push(svg.horizontal_rule(margin, layout.right, top, :ink))
  shapes
}

fn row_area(layout: Columns, section_top: F64, position: Int) -> Area {
  x = layout.account.left - padding
  Area {
    x,
    y: section_top + row_height * F64(position),
    width: layout.right - x,
    height: row_height,
  }
}

// The full names and the exact figures.
fn tooltip(section: Section, row: Row) -> Text {
  exact = row.exact
  "{isolated(section.title)}, {isolated(row.heading.name)}: "
    + "budget {wording.amount(exact.budget, :exact)}, "
    + "actual {wording.amount(exact.actual, :exact)}, "
    + "operating {wording.change(exact.operating, :exact)}, "
    + "currency {wording.change(exact.currency, :exact)}, "
    + "total {wording.change(exact.difference, :exact)}"
}

fn draw_row(row: Row, area: Area, layout: Columns, unit: Unit) -> List<Html> {
  var shapes = List<Html>()
  name_left = layout.account.left + layout.indent * F64(row.depth)
  if row.is_open {
    shapes.push(svg.horizontal_rule(name_left, area.right(), area.y, :rule))
  }

  font = Font {
    weight: if row.heading.role == :subtotal or row.depth == 0 { :bold } else { :normal },
    color: if row.heading.role == :remainder { :muted } else { :ink },
  }

  name = font.shorten(row.heading.name, layout.account.right() - name_left)
  shapes.push(svg.text(name, name_left, area.middle(), font))
  for (column, span) in layout.figures {
    effect = column.effect(row)
    colored = Font { ..font, color: effect.map(each => Color.of(each)) else font.color }
    shapes.push(
      svg.text(column.text(row, unit), digits_end(column, span), area.middle(), colored, :end)
    )
    if column == :difference and effect is some(shown) and shown != :neutral {
      shapes.push(draw_flag(shown, span.right(), area.middle(), colored))
    }
  }

  shapes.append(bars.amounts(row.exact, layout.amounts, area.middle()))
  shapes.append(bars.difference(row.exact, layout.differences, area.middle()))
  shapes
}

fn draw_bridge_row(row: BridgeRow, area: Area, layout: Columns) -> List<Html> {
  // Most of the row is empty, so a line leads the eye from its name to its figure and its bar.
  var shapes: List<Html> = [svg.horizontal_rule(area.x, area.right(), area.y, :grid)]
  middle = area.middle()
  font = Font { weight: if row.effect is none { :bold } else { :normal } }
  if not row.division.is_empty() {
    shapes.push(svg.text(row.division, layout.division.left, middle, font))
  }

  name = font.shorten(row.name, layout.account.width - font.width(row.code))
  shapes.push(svg.text(isolated(name) + row.code, layout.account.left, middle, font))

  colored = Font { ..font, color: row.effect.map(each => Color.of(each)) else font.color }
  (_, span) =
    layout.figures.first_where(each => each.0 == row.column) else panic("every figure has a column")
  shapes.push(svg.text(row.figure, span.right(), middle, colored, :end))

  // The flag fits in the gap before the next column.
  if row.effect is some(effect) and effect != :neutral {
    shapes.push(draw_flag(effect, span.right() + flag_width, middle, colored))
  }

  if row.bar is some(bar) { shapes.push(bar.draw(layout.differences, middle)) }
  shapes
}

fn draw_flag(effect: Effect, right: F64, middle: F64, font: Font) -> Html {
  svg.text(flag(effect), right, middle, Font { ..font, size: 10.0 }, :end)
}

// Says the same as the color, for a page that's printed in gray.
table flag(effect: Effect) -> Str {
  :favorable   => "F"
  :unfavorable => "U"
  :neutral     => ""
}
