// A logarithmic axis, for quantities or for cents.

// Zero has no logarithm, so a cost of nothing is drawn where half a cent would be.
const stand_in_for_zero = 0.5

// The value `low` is drawn at the coordinate `start`, and `high` at `end`.
pub data Scale { low: F64, high: F64, start: F64, end: F64 }

pub fn drawn_value(value: Int) -> F64 {
  if value == 0 { stand_in_for_zero } else { F64(value) }
}

pub fn Scale.at(self, value: Int) -> F64 {
  @start + (@end - @start) * (drawn_value(value) / @low).ln() / (@high / @low).ln()
}

// Returns round values up to `top` to label, in order, and at least `gap` apart on the page.
pub fn Scale.ticks(self, top: Int, gap: F64) -> List<Int> {
  powers = powers_of_ten(top)
  var ticks = List<Int>()
  for factor in [1, 0, 5, 2] {
    for power in powers {
      if factor <= top / power { @add_tick(edit ticks, power * factor, gap) }
    }
  }

  // A narrow axis has too few of those, so it's divided evenly, by the roundest step that's enough.
  for power in reverse powers {
    for factor in [5, 2, 1] {
      if ticks.size >= 4 or factor > top / power { continue }
      step = power * factor
      ticks.clear()
      for count in reverse max(top / step - 20, 0)..=top / step {
        @add_tick(edit ticks, count * step, gap)
      }
    }
  }

  ticks.sorted()
}

fn Scale.add_tick(self, edit ticks: List<Int>, value: Int, gap: F64) {
  is_on_axis = @low <= drawn_value(value) <= @high
  if is_on_axis and ticks.all(tick => (@at(tick) - @at(value)).abs() >= gap) { ticks.push(value) }
}

fn powers_of_ten(top: Int) -> List<Int> {
  var powers: List<Int> = [1], power = 1
  while power <= top / 10 {
    power *= 10
    powers.push(power)
  }

  powers
}

// Returns whole values from `first` to `last` that are about half a pixel apart, or every one where
// they're further apart than that. A line through these looks the same as one through them all.
pub fn Scale.samples(self, first: Int, last: Int) -> List<Int> {
  growth = (@high / @low).pow(0.5 / (@end - @start).abs())
  var samples = List<Int>(), value = first
  while value < last {
    samples.push(value)
    value = max(value + 1, (F64(value) * growth).to_int() else panic("a quantity is small"))
  }

  samples + [last]
}
