// Places amounts along a column of bars.
import ./money { Cents }

// It always includes zero, since a bar that starts anywhere else misleads.
pub type Scale { low: Cents, high: Cents, pub readonly left: F64, pub readonly width: F64 }
  claim @low <= 0 <= @high and @low < @high

pub fn Scale.covering(amounts: [Cents], left: F64, width: F64) -> Scale {
  claim every amount in amounts { result.low <= amount <= result.high }

  low = min(amounts.min() else 0, 0)
  high = max(amounts.max() else 0, 0)
  if low == high { return Scale { low: -1, high: 1, left, width } }
  Scale { low, high, left, width }
}

pub fn Scale.length(self, amount: Cents) -> F64 { @width * F64(amount) / F64(@high - @low) }

pub fn Scale.x(self, amount: Cents) -> F64 { @left + @length(amount - @low) }

// The end that's furthest from zero.
pub fn Scale.largest(self) -> Cents { max(-@low, @high) }

// The steps that would put a tick beside zero, shortest first. Each is 1, 2 or 5 times a power of
// ten times `unit`.
pub fn Scale.round_steps(self, unit: Cents) -> List<Cents> {
  require unit > 0

  var steps = List<Cents>(), power = unit
  while power <= @largest() {
    steps.extend([power, 2 * power, 5 * power])
    power *= 10
  }

  steps.filter(step => step <= @largest())
}

// The multiples of `step` that are on the scale. Zero is always one of them.
pub fn Scale.ticks(self, step: Cents) -> List<Cents> {
  require step > 0

  var ticks = List<Cents>(), tick = @low / step * step
  while tick <= @high {
    ticks.push(tick)
    tick += step
  }

  ticks
}
