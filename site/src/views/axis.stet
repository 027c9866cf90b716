// The arithmetic of a chart's axes.
import ../rules/design { Design }

pub data Axis { low: Int, high: Int } where low < high

// The axis starts at zero, as the sketch does. So the cursor is under the sketch's right edge when
// their scales agree, which they don't on a phone, or when the sketch shrinks to show a whole card.
// A narrow range would be crushed into a corner, so its axis starts at its narrowest screen.
pub fn screen_axis(design: Design) -> Axis {
  low = if 2 * design.narrowest <= design.widest { 0 } else { design.narrowest }
  Axis { low, high: design.widest }
}

// An axis that has some air below and above these values.
pub fn around(least: Int, most: Int) -> Axis {
  require 0 <= least <= most

  air = max((most - least) / 10, 4)
  Axis { low: max(least - air, 0), high: most + air }
}

pub fn Axis.size(self) -> Int { @high - @low }

pub fn Axis.has(self, value: Int) -> Bool { @low <= value <= @high }

pub fn Axis.percent(self, value: Int) -> F64 { 100.0 * F64(value - @low) / F64(@size()) }

pub fn Axis.value_at(self, fraction: F64) -> Int {
  (F64(@low) + fraction * F64(@size())).round().to_int_clamped(@low, @high)
}

// Round numbers to label, with at most so many steps between them.
pub fn Axis.ticks(self, most_steps: Int) -> List<Int> {
  steps = [1, 2, 5, 10, 20, 25, 50, 100, 200, 250, 500, 1000, 2000]
  step = steps.first_where(it => it * most_steps >= @size()) else 5000

  var ticks = List<Int>()
  for count in @low.ceil_div(step)..=@high / step { ticks.push(count * step) }
  ticks
}

expect Axis { low: 144, high: 292 }.ticks(6) == [150, 175, 200, 225, 250, 275]
expect Axis { low: 0, high: 2560 }.ticks(6) == [0, 500, 1000, 1500, 2000, 2500]
expect Axis { low: 1000, high: 1100 }.percent(1025) == 25.0

expect [-0.5, 0.25, 2.0].map(it => Axis { low: 1000, high: 1100 }.value_at(it))
  == [1000, 1025, 1100]
