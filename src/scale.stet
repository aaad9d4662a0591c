// Places amounts along a column of bars.
import ./money { Cents }

// It always includes zero, since a bar that starts anywhere else misleads.
pub type Scale { low: Cents, high: Cents, pub readonly left: F64, pub readonly width: F64 }
  claim @low <= 0 <= @high and @low < @high

pub fn Scale.covering(amounts: [Cents], left: F64, width: F64) -> Scale {
  claim every amount in amounts { result.low <= amount <= result.high }

  low = min(amounts.min() else 0, 0)
  high = max(amounts.max() else 0, 0)
  if low == high { return Scale { low: -1, high: 1, left, width } }
  Scale { low, high, left, width }
}

pub fn Scale.length(self, amount: Cents) -> F64 { @width * F64(amount) / F64(@high - @low) }

pub fn Scale.x(self, amount: Cents) -> F64 { @left + @length(amount - @low) }

// The end that's furthest from zero.
pub fn Scale.largest(self) -> Cents { max(-@low, @high) }

// Round amounts to label, `spacing` apart if they can be. The step is 1, 2 or 5 times a power of
// ten times `unit`.
pub fn Scale.ticks(self, unit: Cents, spacing: F64) -> List<Cents> {
  require unit > 0

  step = @step(unit, spacing)
  var ticks = List<Cents>(), tick = @low / step * step
  while tick <= @high {
    ticks.push(tick)
    tick += step
  }

  ticks
}

// A step that would leave zero as the only tick is too long, even if the last one was a bit tight.
fn Scale.step(self, unit: Cents, spacing: F64) -> Cents {
  var step = unit, power = unit
  loop {
    for multiple in [2, 5, 10] {
      if @length(step) >= spacing or multiple * power > @largest() { return step }
      step = multiple * power
    }

    power *= 10
  }
}
