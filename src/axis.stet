// The labels and grid lines of a column of bars.
import markup
import ./money { Cents }
import ./scale { Scale }
import ./svg { Font }
import ./variance { Unit }
import ./wording

const label_font = Font { size: 10.5, color: :muted }

// The room between labels that makes an axis easy to read.
const preferred_gap = 12.0

// Just over a space. Any closer, and two labels read as one.
const min_gap = 3.0

// These two keep a label to six digits and one comma or point. So on a page in cents, labels lose
// their decimals before they'd read 1,000.00, and in any unit they get a suffix before 1,000,000.
const drop_cents_from: Cents = 1000_00
const abbreviate_from = 1_000_000

// A label counts in `multiple`s of `unit`. The suffix names what one of those is in the reporting
// currency, whatever the unit.
pub type Axis { scale: Scale, unit: Unit, multiple: i128, suffix: Text, ticks: List<Cents> = [] }

pub fn Axis.of(scale: Scale, page_unit: Unit) -> Axis {
  drops_cents = page_unit == :exact and scale.largest() >= drop_cents_from
  unit = if drops_cents { Unit.ones } else { page_unit }
  multiple = multiple_for(scale.largest() / unit.in_cents)
  suffix = if multiple == 1 { "" } else { suffix_for(multiple * unit.in_cents) }

  var axis = Axis { scale, unit, multiple, suffix }
  widest = label_font.width(axis.label(-scale.largest()))
  axis.ticks = axis.choose_ticks(widest + preferred_gap)
  axis
}

// Goes by the shortest round step that's at least `preferred_spacing` long. If there's none, close
// labels are better than only a zero, so the longest step or its double will do if they stay apart.
fn Axis.choose_ticks(self, preferred_spacing: F64) -> List<Cents> {
  steps = @scale.round_steps(@multiple * @unit.in_cents)
  if steps.first_where(step => @scale.length(step) >= preferred_spacing) is some(step) {
    return @scale.ticks(step)
  }

  longest = steps.last() else return [0]
  fallbacks = [@scale.ticks(longest), @scale.ticks(2 * longest)]
  fallbacks.first_where(ticks => @keeps_labels_apart(ticks)) else [0]
}

fn Axis.keeps_labels_apart(self, ticks: [Cents]) -> Bool {
  for at in 1..ticks.size {
    (left, right) = (ticks[at - 1], ticks[at])
    halves = (label_font.width(@label(left)) + label_font.width(@label(right))) / 2.0
    if @scale.length(right - left) < halves + min_gap { return false }
  }

  true
}

// How many units a label counts in: 1, or else the power of 1,000 that leaves it three digits at
// most.
fn multiple_for(largest_figure: i128) -> i128 {
  if largest_figure < abbreviate_from { return 1 }

  var multiple: i128 = 1
  while largest_figure / multiple >= 1000 { multiple *= 1000 }
  multiple
}

// Names a power of ten in the reporting currency.
fn suffix_for(amount: Cents) -> Text {
  zeros = "{amount / Unit.ones.in_cents}".count("0")
  match zeros {
    6 => "M"
    9 => "B"
    12 => "T"
    else => "e{zeros}"
  }
}

fn Axis.label(self, tick: Cents) -> Text {
  if tick == 0 { return "0" }
  count = tick / (@multiple * @unit.in_cents)
  wording.amount(count, @unit) + @suffix
}

pub fn Axis.labels(self, middle: F64) -> List<Html> {
  @ticks.map(tick => svg.text(@label(tick), @scale.x(tick), middle, label_font, :middle))
}

pub fn Axis.grid(self, top: F64, bottom: F64) -> List<Html> {
  @ticks.map(tick => {
    svg.vertical_rule(@scale.x(tick), top, bottom, if tick == 0 { :muted } else { :grid })
  })
}
