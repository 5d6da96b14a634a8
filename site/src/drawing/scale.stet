// Maps the values from `low` to `high` onto the pixels from `start` to `end`.
pub data Scale { low: F64, high: F64, start: F64, end: F64 }

pub fn Scale.pixel(self, value: F64) -> F64 {
  (@start + (value - @low) / (@high - @low) * (@end - @start)).round_to(1)
}

pub fn Scale.value(self, pixel: F64) -> F64 {
  @low + (pixel - @start) / (@end - @start) * (@high - @low)
}

// Returns the multiples of the first of `steps` that leaves `spacing` pixels between them.
pub fn Scale.ticks(self, steps: [Int], spacing: F64) -> List<Int> {
  least = spacing * (@high - @low) / (@end - @start).abs()
  step = steps.first_where(it => F64(it) >= least) else steps[steps.size - 1]
  first = (@low / F64(step)).ceil().to_int_clamped()
  last = (@high / F64(step)).floor().to_int_clamped()
  List.filled_by(last - first + 1, i => (first + i) * step)
}

test "a scale maps both ways, and has round ticks" {
  scale = Scale { low: 15.0, high: 115.0, start: 100.0, end: 300.0 }
  expect scale.pixel(40.0) == 150.0 and scale.value(150.0) == 40.0
  expect scale.ticks([10, 20, 50], 30.0) == [20, 40, 60, 80, 100]
}
