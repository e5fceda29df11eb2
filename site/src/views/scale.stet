// The arithmetic of axes.

pub data Scale { low: F64, high: F64 }

// Returns how far along the axis a value is, to a hundredth of a percent.
pub fn Scale.percent(self, value: F64) -> F64 { ((value - @low) / @size() * 100.0).round_to(2) }

pub fn Scale.size(self) -> F64 { @high - @low }

pub fn Scale.has(self, value: F64) -> Bool { @low <= value <= @high }

// Returns about `count` round numbers along the axis.
pub fn Scale.ticks(self, count: Int) -> List<Int> {
  step = round_step(@size() / F64(count))
  first = (@low / F64(step)).ceil().to_int_clamped()
  last = (@high / F64(step)).floor().to_int_clamped()
  List.filled_by(max(0, last - first + 1), i => (first + i) * step)
}

// Returns an axis that has room for zero and all the values, and ends on round numbers.
pub fn scale_around(values: [F64], tick_count: Int) -> Scale {
  var low = 0.0, high = 1.0
  for value in values { (low, high) = (min(low, value), max(high, value)) }
  step = F64(round_step((high - low) / F64(tick_count)))
  Scale { low: (low / step).floor() * step, high: (high / step).ceil() * step }
}

// Returns the first of 1, 2, 5, 10, 20, 50 and so on that's at least `least`.
fn round_step(least: F64) -> Int {
  var power = 1
  loop {
    for digit in [1, 2, 5] {
      if F64(digit * power) >= least { return digit * power }
    }

    power *= 10
  }
}

expect scale_around([3.0, 1630.0], 4) == Scale { low: 0.0, high: 2000.0 }
expect scale_around([-7.5, 31.0], 4).ticks(5) == [-10, 0, 10, 20, 30, 40]
expect scale_around([], 4).ticks(4) == [0, 1]
expect Scale { low: 10.0, high: 40.0 }.percent(20.0) == 33.33
