// The words around the table: what it comes to, and how to read it.
import markup
import ./money { Rates }
import ./sheet { Row, Sheet }
import ./svg { Area, Color, Font }
import ./variance { Unit }
import ./wording { isolated }

// The whole company's result, in a sentence.
pub fn summary(sheet: Sheet, currency: Str) -> Text {
  bottom_line = sheet.sections[0].rows.last() else panic("a section ends with its bottom line")
  row = bottom_line.rounded
  unit = sheet.unit
  "{isolated(bottom_line.heading.name)} is {standing(bottom_line, unit)}: "
    + "{wording.change(row.operating, unit)} from operations "
    + "and {wording.change(row.currency, unit)} from currency, in {wording.unit_name(currency, unit)}."
}

// A difference that's printed as 0 can still be most of a million.
fn standing(row: Row, unit: Unit) -> Text {
  printed = row.rounded.difference
  if printed != 0 {
    return "{wording.amount(printed.abs(), unit)} {side(printed)} budget"
  }

  if row.exact.difference == 0 { return "on budget" }
  "less than 1 {side(row.exact.difference)} budget"
}

fn side(difference: i128) -> Str {
  if difference > 0 { "above" } else { "below" }
}

type Swatch = solid(Color) | hatched | budget_marker | diamond

const legend_entries: List<(Swatch, Text)> = [
  (:solid(:income), "Actual income"),
  (:solid(:expense), "Actual cost"),
  (:budget_marker, "Budget"),
  (:solid(:favorable), "Raises profit (F)"),
  (:solid(:unfavorable), "Lowers profit (U)"),
  (:solid(:muted), "Operating part"),
  (:hatched, "Currency part"),
  (:diamond, "Total, where the parts pull apart"),
]

const small_print = Font { size: 11.0, color: :muted }

pub fn legend(left: F64, middle: F64) -> List<Html> {
  var shapes = List<Html>(), x = left
  for (swatch, label) in legend_entries {
    area = Area { x, y: middle - 5.0, width: 16.0, height: 10.0 }
    shapes.push(match swatch {
      :solid(color) => svg.rect(area, color)
      :hatched => svg.hatched_rect(area, :muted)
      :budget_marker =>
        svg.rect(Area { x: x + 12.0, y: middle - 8.0, width: 2.0, height: 16.0 }, :ink)
      :diamond => svg.diamond(x + 11.0, middle)
    })

    shapes.push(svg.text(label, x + 21.0, middle, small_print))
    x += small_print.width(label) + 36.0
  }

  shapes
}

// Rates that didn't move are left out, since they explain nothing. Each currency gets one phrase.
fn rate_phrases(rates_used: Map<Text, Rates>, currency: Str) -> List<Text> {
  moves = rates_used.filter_map((code, rates) => {
    if rates.planned == rates.actual { return none }
    "{isolated(code)} {rates.planned.text().without_trailing_zeros()} → "
      + rates.actual.text().without_trailing_zeros()
  })

  if moves.is_empty() { return ["Every exchange rate was as planned."] }
  List.filled_by(moves.size, at => {
    opening = if at == 0 { "Planned → actual rates, in {isolated(currency)}: " } else { "" }
    "{opening}{moves[at]}{if at == moves.size - 1 { "." } else { ";" }}"
  })
}

// Fills lines with whole phrases. One that's wider than `room` gets a line to itself.
fn wrapped(phrases: [Text], room: F64) -> List<Text> {
  var lines = List<Text>(), used = 0.0
  for phrase in phrases {
    used += small_print.width(" {phrase}")
    if lines.is_empty() or used > room {
      lines.push(phrase)
      used = small_print.width(phrase)
    } else {
      lines[lines.size - 1].add(" {phrase}")
    }
  }

  lines
}

// The note about the rates, in lines that fit in `room` if they can.
pub fn rate_lines(rates_used: Map<Text, Rates>, currency: Str, room: F64) -> List<Text> {
  wrapped(rate_phrases(rates_used, currency), room)
}

pub const differences_note =
  "Differences are actual minus budget, with the operating part at the planned rate. "
    + "Amounts have one scale for all divisions, and differences have another."

pub const bridge_note =
  "The bridge is the whole company's. Its steps are signed by their effect on the "
    + "bottom line, and each bar starts where the last one ended."

pub const figures_note = "{wording.not_meaningful}: the budget is zero or has the opposite sign. "
  + "Percentages come from unrounded amounts. Each row adds up exactly, but a rounded column may not."

const footnote_line_height = 16.0

// Returns the drawn lines, and the area that they take, which is wider than `room` if a line is.
pub fn footnotes(lines: [Text], left: F64, top: F64, room: F64) -> (List<Html>, Area) {
  var shapes = List<Html>(), area = Area { x: left, y: top, width: room, height: 0.0 }
  for line in lines {
    shapes.push(svg.text(line, left, area.bottom() + footnote_line_height / 2.0, small_print))
    area.width = max(area.width, small_print.width(line).ceil())
    area.height += footnote_line_height
  }

  (shapes, area)
}
