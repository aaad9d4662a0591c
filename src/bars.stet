// Draws a row's bars.
import markup
import ./money { Cents }
import ./scale { Scale }
import ./svg { Area, Color }
import ./variance { Effect, Figures }

const bar_height = 10.0
const budget_marker_height = 16.0

fn bar(scale: Scale, from: Cents, to: Cents, middle: F64) -> Area {
  Area {
    x: scale.x(min(from, to)),
    y: middle - bar_height / 2.0,
    width: scale.length((to - from).abs()),
    height: bar_height,
  }
}

// The amounts that a scale has to cover, for each of the two functions below.
pub fn amount_extents(row: Figures) -> List<Cents> { [row.budget, row.actual] }

pub fn difference_extents(row: Figures) -> List<Cents> {
  [row.operating, row.currency, row.difference]
}

// The actual amount as a bar, with the budget as a mark across it. They're gray, which leaves
// color to mean good or bad news.
pub fn amounts(row: Figures, scale: Scale, middle: F64) -> List<Html> {
  marker = Area {
    x: scale.x(row.budget) - 1.0,
    y: middle - budget_marker_height / 2.0,
    width: 2.0,
    height: budget_marker_height,
  }

  color = if row.kind == :income { Color.income } else { Color.expense }
  [svg.rect(bar(scale, 0, row.actual, middle), color), svg.rect(marker, :ink)]
}

// The operating part is solid and the currency part hatched, each in the color of its own effect.
// Parts that pull the same way are stacked. Otherwise they go on either side of zero, so that
// neither hides the other, and a diamond marks the total.
pub fn difference(row: Figures, scale: Scale, middle: F64) -> List<Html> {
  var shapes = List<Html>()
  if row.operating != 0 {
    color = Color.of(row.effect(row.operating))
    shapes.push(svg.rect(bar(scale, 0, row.operating, middle), color))
  }

  if row.currency != 0 {
    start = if row.currency.sign() == row.operating.sign() { row.operating } else { 0 }
    color = Color.of(row.effect(row.currency))
    shapes.push(svg.hatched_rect(bar(scale, start, start + row.currency, middle), color))
  }

  if row.operating.sign() * row.currency.sign() < 0 {
    shapes.push(svg.diamond(scale.x(row.difference), middle))
  }

  shapes
}

// One step of a waterfall.
pub data Segment { start: Cents, end: Cents, effect: Effect, is_hatched: Bool }

pub fn Segment.draw(self, scale: Scale, middle: F64) -> Html {
  area = bar(scale, @start, @end, middle)
  color = Color.of(@effect)
  if @is_hatched { svg.hatched_rect(area, color) } else { svg.rect(area, color) }
}
