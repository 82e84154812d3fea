// How values, times, limits and states are written for the operator.
must only panic explicitly

import ./clocks { Now }
import ./latch { Latch }
import ./limit { Limit, Value }
import ./names
import ./panel { Panel }
import ./sensor { Sensor }

pub fn amount(value: Value, unit: Str) -> Text { "{value} {unit}".trim() }

// Rounds to five significant digits, or to a whole number, so that it fits on a tile.
pub fn short_amount(value: Value, unit: Str) -> Text {
  exact = value.decimal_digits() else panic("a value is finite")
  var digits = exact.0, exponent = exact.1, last_dropped = 0
  while digits.abs() >= 100_000 and exponent < 0 {
    (digits, last_dropped) = (digits / 10, digits % 10)
    exponent += 1
  }

  // A half rounds away from zero.
  "{F64.from_decimal(digits + last_dropped / 5, exponent)} {unit}".trim()
}

// Rounds down to the largest unit.
fn age(time: Duration) -> Text {
  if time < 2m {
    "{time / 1s}s"
  } else if time < 2h {
    "{time / 1m}m"
  } else if time < 48h {
    "{time / 1h}h"
  } else {
    "{time / 24h}d"
  }
}

// How long after the first fault a limit was crossed. Under a minute it's exact, so that it can
// tell apart two crossings in the same millisecond.
pub fn offset(time: Duration) -> Text {
  if time == 0s { return "" }
  if time < 1m { return "+{time}" }
  seconds = time / 1s
  "+{seconds / 3600}:{(seconds / 60 % 60).zero_pad(2)}:{(seconds % 60).zero_pad(2)}"
}

pub const doubt_word = "CLOCK?"

pub fn status(latch: Latch, sensor: Sensor, now: Now) -> Text {
  // A lasting alarm always says so, and a stale sensor's tile never says that it's normal.
  claim (result == "NEW ALARM" or result == "ALARM") == latch.is_tripped()
  spec is_idle = latch.lamp() == :dark and latch.condition is :normal
  claim (result == doubt_word) == (is_idle and sensor.casts_doubt_on(latch.limit))
  claim (result == "normal")
    == (is_idle and not sensor.is_stale(now) and not sensor.casts_doubt_on(latch.limit))

  is_delaying = latch.condition is :delaying(_)
  match latch.lamp() {
    :flashing => "NEW ALARM"
    :steady => "ALARM"
    :passed => if is_delaying { "IN DELAY" } else { "CLEARED" }
    :dark if is_delaying => "in delay"
    :dark if sensor.casts_doubt_on(latch.limit) => doubt_word
    :dark if not sensor.is_stale(now) => "normal"
    :dark => match sensor.newest {
      some(newest) if newest.sample.at <= now.date => "{age(newest.age(now))} old"
      some(_) => "clock moved"
      none => "no reading yet"
    }
  }
}

// No tile says that it's normal while the last reading to arrive is beyond its limit.
pub proof fn crossed_is_never_normal(panel: Panel, now: Now) {
  claim every tile in panel.tiles {
    sensor = panel.sensors[tile.sensor]
    if sensor.last_value() is some(value) and tile.latch.limit.is_crossed_by(value) {
      status(tile.latch, sensor, now) != "normal"
    }
  }
}

// Returns none unless a tile without a lasting alarm is in doubt.
pub fn doubt_warning(panel: Panel, width: Int = Int.max_value()) -> Text? {
  in_doubt = panel.names_in_doubt()
  name = try in_doubt.first()
  count = in_doubt.size.with_noun("tile", "tiles")
  names.in_line(
    "{count} in doubt: ",
    name,
    " (a late or misdated reading is beyond its limit)",
    width,
  )
}

pub fn rule(limit: Limit, unit: Str) -> Text {
  delay = if limit.delay > 0s { " for {limit.delay}" } else { "" }
  "{limit.direction.name} {amount(limit.level, unit)}{delay}, clears at {limit.recovery}"
}

expect short_amount(21.333333333, "°C") == "21.333 °C"
expect short_amount(-1234567.89, "") == "-1234568"
expect short_amount(1.23456789e-9, "mbar") == "1.2346e-9 mbar"
expect short_amount(9.99995, "") == "10"
expect short_amount(0.0, "%") == "0 %"
expect [age(119s), age(2m), age(47h), age(72h)] == ["119s", "2m", "47h", "3d"]

expect rule(Limit { direction: :below, level: 30.0, recovery: 35.0, delay: 3s }, "%")
  == "below 30 % for 3s, clears at 35"

expect [offset(0s), offset(250us), offset(1500ms), offset(3725s)]
  == ["", "+0.25ms", "+1.5s", "+1:02:05"]
