// Turns the folded statements into the rows that are printed, from top to bottom.
import ./lines { Heading, Line }
import ./money { Unrounded }
import ./statements { Statement }
import ./variance { Figures, Unit }

pub data Row {
  heading: Heading,
  depth: Int,
  is_open: Bool,     // whether the rows above it are its parts
  exact: Figures,    // in cents, for bars and tooltips
  rounded: Figures,  // in the sheet's unit
  percent_in_tenths: i128?,
}

// One statement. Its last row is the bottom line.
pub data Section { title: Text, rows: List<Row> }

pub data Sheet { sections: List<Section>, unit: Unit }

// As in any income statement, a subtotal comes below the lines that it adds up.
spec fn in_printed_order(line: Line) -> [Line] {
  line.parts.flat_map(part => in_printed_order(part)) + [line]
}

// Whether there's one row for each line, with that line's figures.
spec fn are_rows_for(rows: [Row], lines: [Line], unit: Unit) -> Bool {
  rows.size == lines.size and every at, line in lines {
    rows[at].heading == line.heading
      and rows[at].exact.shows(line.amounts, line.heading.kind, :exact)
      and rows[at].rounded.shows(line.amounts, line.heading.kind, unit)
      and variance.is_percent_for(rows[at].percent_in_tenths, line.amounts, line.heading.kind)
  }
}

// With no unit, it takes the finest in which the figures have at most seven digits.
pub fn Sheet.of(page: [Statement], unit: Unit?) -> Sheet {
  claim unit is none or unit == result.unit
  claim result.sections.size == page.size
  claim every at, statement in page {
    section = result.sections[at]
    section.title == statement.title
      and section.rows.size == statement.bottom_line.row_count
      and are_rows_for(section.rows, in_printed_order(statement.bottom_line), result.unit)
  }

  chosen = unit else unit_for(page.map(each => largest_amount(each.bottom_line)).max() else 0)
  sections =
    page.map(each => Section { title: each.title, rows: rows_of(each.bottom_line, 0, chosen) })
  Sheet { sections, unit: chosen }
}

pub fn Sheet.rows(self) -> List<Row> { @sections.flat_map(section => section.rows) }

fn largest_amount(line: Line) -> Unrounded {
  own = max(line.amounts.budget.abs(), line.amounts.actual.abs())
  max(own, line.parts.map(largest_amount).max() else 0)
}

fn unit_for(largest: Unrounded) -> Unit {
  [Unit.ones, Unit.thousands].first_where(unit => {
    money.divide_rounded(largest, unit.in_unrounded) < 10_000_000
  }) else :millions
}

fn rows_of(line: Line, depth: Int, unit: Unit) -> List<Row> {
  claim result.size == line.row_count
  claim are_rows_for(result, in_printed_order(line), unit)

  var rows = List<Row>()
  for at, part in line.parts {
    invariant rows.size == line.parts[..at].sum(each => each.row_count)
    invariant are_rows_for(rows, line.parts[..at].flat_map(each => in_printed_order(each)), unit)

    rows.append(rows_of(part, depth + 1, unit))
  }

  rows.push(Row {
    heading: line.heading,
    depth,
    is_open: not line.parts.is_empty(),
    exact: Figures.of(line.amounts, line.heading.kind, :exact),
    rounded: Figures.of(line.amounts, line.heading.kind, unit),
    percent_in_tenths: variance.percent_in_tenths(line.amounts, line.heading.kind),
  })

  rows
}
