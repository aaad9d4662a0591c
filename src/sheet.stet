// Turns the folded statements into the rows that are printed, from top to bottom.
import ./lines { Heading, Line }
import ./money
import ./statements { Statement }
import ./variance { Figures, Unit }

pub data Row {
  heading: Heading,
  depth: Int,
  is_open: Bool,     // whether the rows above it are its parts
  exact: Figures,    // in cents, for bars and percentages
  rounded: Figures,  // in the sheet's unit
}

// One statement. Its last row is the bottom line.
pub data Section { title: Text, rows: List<Row> }

pub data Sheet { sections: List<Section>, unit: Unit }

// With no unit, it takes the finest in which the figures have at most seven digits.
pub fn Sheet.of(page: [Statement], unit: Unit?) -> Sheet {
  chosen = unit else unit_for(page.map(each => largest_amount(each.bottom_line)).max() else 0)
  sections =
    page.map(each => Section { title: each.title, rows: rows_of(each.bottom_line, 0, chosen) })
  Sheet { sections, unit: chosen }
}

pub fn Sheet.rows(self) -> List<Row> { @sections.flat_map(section => section.rows) }

fn largest_amount(line: Line) -> i128 {
  own = max(line.amounts.budget.abs(), line.amounts.actual.abs())
  max(own, line.parts.map(largest_amount).max() else 0)
}

fn unit_for(largest_cents: i128) -> Unit {
  [Unit.ones, Unit.thousands].first_where(unit => {
    money.divide_rounded(largest_cents, unit.in_cents) < 10_000_000
  }) else :millions
}

// As in any income statement, a subtotal comes below the lines that it adds up.
fn rows_of(line: Line, depth: Int, unit: Unit) -> List<Row> {
  claim result.size == line.row_count

  var rows = List<Row>()
  for at, part in line.parts {
    invariant rows.size == line.parts[..at].sum(each => each.row_count)

    rows.append(rows_of(part, depth + 1, unit))
  }

  rows.push(Row {
    heading: line.heading,
    depth,
    is_open: not line.parts.is_empty(),
    exact: Figures.of(line.amounts, line.heading.kind, :exact),
    rounded: Figures.of(line.amounts, line.heading.kind, unit),
  })

  rows
}
