// The labels and grid lines of a column of bars.
import markup
import ./money { Cents }
import ./scale { Scale }
import ./svg { Font }
import ./variance { Unit }
import ./wording

const label_font = Font { size: 10.5, color: :muted }

// Labels get the first gap if a round step allows it, and always the second, which is just over a
// space.
const label_gap = 12.0
const min_label_gap = 3.0

// A label counts in `multiple`s of the page's unit, which keeps it to six digits or fewer.
// The suffix names what one of those is in the reporting currency, whatever the unit.
pub type Axis { scale: Scale, unit: Unit, multiple: i128, suffix: Text, ticks: List<Cents> = [] }

pub fn Axis.of(scale: Scale, unit: Unit) -> Axis {
  (multiple, suffix) = abbreviation(scale.largest() / unit.in_cents, unit)
  var axis = Axis { scale, unit, multiple, suffix }
  widest = label_font.width(axis.label(-scale.largest()))
  axis.ticks = scale.ticks(multiple * unit.in_cents, widest + label_gap)
  while axis.is_crowded() { axis.ticks = every_other(axis.ticks) }
  axis
}

fn Axis.is_crowded(self) -> Bool {
  for at in 1..@ticks.size {
    (left, right) = (@ticks[at - 1], @ticks[at])
    halves = (label_font.width(@label(left)) + label_font.width(@label(right))) / 2.0
    if @scale.length(right - left) < halves + min_label_gap { return true }
  }

  false
}

// Zero is always kept.
fn every_other(ticks: [Cents]) -> List<Cents> {
  step = ticks[1] - ticks[0]
  ticks.filter(tick => tick % (2 * step) == 0)
}

fn abbreviation(largest_figure: i128, unit: Unit) -> (i128, Text) {
  if largest_figure < 100_000 { return (1, "") }

  var multiple: i128 = if unit == :exact { 100 } else { 1 }, zeros = zeros_in(unit)
  if largest_figure / multiple < 1_000_000 { return (multiple, "") }
  while largest_figure / multiple >= 1000 {
    multiple *= 1000
    zeros += 3
  }

  (
    multiple,
    match zeros {
      6 => "M"
      9 => "B"
      12 => "T"
      else => "e{zeros}"
    },
  )
}

table zeros_in(unit: Unit) -> Int {
  :exact or :ones => 0
  :thousands      => 3
  :millions       => 6
}

fn Axis.label(self, tick: Cents) -> Text {
  if tick == 0 { return "0" }
  count = tick / (@multiple * @unit.in_cents)
  wording.amount(count, if @multiple == 1 { @unit } else { :ones }) + @suffix
}

pub fn Axis.labels(self, middle: F64) -> List<Html> {
  @ticks.map(tick => svg.text(@label(tick), @scale.x(tick), middle, label_font, :middle))
}

pub fn Axis.grid(self, top: F64, bottom: F64) -> List<Html> {
  @ticks.map(tick => {
    svg.vertical_rule(@scale.x(tick), top, bottom, if tick == 0 { :muted } else { :grid })
  })
}
