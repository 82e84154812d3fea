// Readings, and the levels that a tile compares them with.

pub type Value = F64 where it.is_finite()

pub fn parse_value(text: Str) -> Value? { Value.of(try text.to_float()) }

// What a sensor measured, and when it did so by its own clock.
pub data Sample { at: Moment, value: Value }

// The side of the limit on which the trouble lies.
pub type Direction = above | below

pub data Limit { direction: Direction, level: Value, recovery: Value, delay: Duration = 0s }
  where delay >= 0s, if direction == :above { recovery <= level } else { recovery >= level }

// A value that is exactly at the limit hasn't crossed it.
pub fn Limit.is_crossed_by(self, value: Value) -> Bool {
  claim result == if @direction == :above { value > @level } else { value < @level }
  claim not (result and @is_recovered_by(value))

  match @direction {
    :above => value > @level
    :below => value < @level
  }
}

// A value that is exactly at the recovery level has recovered.
pub fn Limit.is_recovered_by(self, value: Value) -> Bool {
  claim result == if @direction == :above { value <= @recovery } else { value >= @recovery }

  match @direction {
    :above => value <= @recovery
    :below => value >= @recovery
  }
}

test "a high limit is crossed above its level, and recovers at its recovery level" {
  high = Limit { direction: :above, level: 12.0, recovery: 11.0 }
  expect high.is_crossed_by(12.01) and not high.is_crossed_by(12.0)
  expect high.is_recovered_by(11.0) and not high.is_recovered_by(11.01)
}

test "a low limit is crossed below its level, and recovers at its recovery level" {
  low = Limit { direction: :below, level: 30.0, recovery: 35.0 }
  expect low.is_crossed_by(29.99) and not low.is_crossed_by(30.0)
  expect low.is_recovered_by(35.0) and not low.is_recovered_by(34.99)
}
