// Draws the sheet as one SVG page.
import markup
import ./columns { Columns, Figure, Span, flag_width, margin, padding }
import ./sheet { Row, Section, Sheet }
import ./svg { Area, Color, Font }
import ./variance { Effect, Unit }
import ./wording

const table_top = 100.0
const row_height = 20.0
const section_gap = 10.0

pub data Caption { title: Text, currency: Text }

pub fn draw(sheet: Sheet, caption: Caption) -> Text {
  layout = Columns.of(sheet)
  title_font = Font { size: 22.0, weight: :bold }
  title = title_font.shorten(caption.title, layout.right - margin)
  var content: List<Html> = [svg.text(title, margin, 42.0, title_font)]
  content.append(column_headings(layout, wording.unit_name(caption.currency, sheet.unit)))

  var top = table_top
  for section in sheet.sections {
    content.append(draw_section(section, top, layout, sheet.unit))
    top += row_height * F64(section.rows.size) + section_gap
  }

  svg.document(layout.right + margin, top + margin, caption.title, content)
}

fn column_headings(layout: Columns, unit_name: Str) -> List<Html> {
  font = Font { weight: :bold, color: :muted }
  y = table_top - 12.0
  room = layout.account.right() - layout.division.left
  var shapes: List<Html> = [svg.text(font.shorten(unit_name, room), layout.division.left, y, font)]
  for (figure, span) in layout.figures {
    shapes.push(svg.text(figure.heading, digits_end(figure, span), y, font, :end))
  }

  shapes
}

fn digits_end(figure: Figure, span: Span) -> F64 {
  if figure == :difference { span.right() - flag_width } else { span.right() }
}

fn draw_section(section: Section, top: F64, layout: Columns, unit: Unit) -> List<Html> {
  var shapes = List<Html>()
  left = layout.account.left - padding
  for at, row in section.rows {
    area = Area {
      x: left,
      y: top + row_height * F64(at),
      width: layout.right - left,
      height: row_height,
    }

    shapes.push(svg.group(tooltip(section, row), draw_row(row, area, layout, unit)))
  }

  font = Font { weight: :bold }
  title = font.shorten(section.title, layout.division.width)
  shapes.push(svg.text(title, layout.division.left, top + row_height / 2.0, font))
  shapes.push(svg.horizontal_rule(margin, layout.right, top, :ink))
  shapes
}

// The full names and the exact figures.
fn tooltip(section: Section, row: Row) -> Text {
  exact = row.exact
  "{section.title}, {row.heading.name}: budget {wording.amount(exact.budget, :exact)}, "
    + "actual {wording.amount(exact.actual, :exact)}, "
    + "operating {wording.change(exact.operating, :exact)}, "
    + "currency {wording.change(exact.currency, :exact)}, "
    + "total {wording.change(exact.difference, :exact)}"
}

fn draw_row(row: Row, area: Area, layout: Columns, unit: Unit) -> List<Html> {
  var shapes = List<Html>()
  name_left = layout.account.left + layout.indent * F64(row.depth)
  if row.depth == 0 { shapes.push(svg.rect(area, :band)) }
  if row.is_open {
    shapes.push(svg.horizontal_rule(name_left, area.right(), area.y, :rule))
  }

  font = Font {
    weight: if row.heading.role == :subtotal or row.depth == 0 { :bold } else { :normal },
    color: if row.heading.role == :remainder { :muted } else { :ink },
  }

  name = font.shorten(row.heading.name, layout.account.right() - name_left)
  shapes.push(svg.text(name, name_left, area.middle(), font))
  for (figure, span) in layout.figures {
    effect = figure.effect(row)
    colored = Font { ..font, color: effect.map(each => Color.of(each)) else font.color }
    shapes.push(
      svg.text(figure.text(row, unit), digits_end(figure, span), area.middle(), colored, :end)
    )
    if figure == :difference and effect is some(shown) and shown != :neutral {
      shapes.push(
        svg.text(flag(shown), span.right(), area.middle(), Font { ..colored, size: 10.0 }, :end)
      )
    }
  }

  shapes
}

// Says the same as the color, for a page that's printed in gray.
table flag(effect: Effect) -> Str {
  :favorable   => "F"
  :unfavorable => "U"
  :neutral     => ""
}
