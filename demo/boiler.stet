// Prints the readings of a make-believe boiler, for the tiles in boiler.csv.
//
// After five seconds the feed pump fails, and sets off most of the panel. Its own tile has a delay
// and its readings arrive late, so it isn't the first to light. The bearing's sensor dies while
// it's hot. At twenty seconds the pump starts again, but the burner stays off.
import tasks

const period = 250ms

// A value slides from `usual` to `faulty` over `ramp`, starting at `from`, and back again at
// `until`.
table Sensor     | usual: F64 | faulty: F64 | from: Duration | until: Duration | ramp: Duration {
  feed_flow      | 9.0        | 0.2         | 5s             | 20s             | 500ms
  feed_pressure  | 14.0       | 3.0         | 5500ms         | 20s             | 2s
  bearing_temp   | 61.0       | 97.0        | 6s             | forever         | 6s
  tank_level     | 72.0       | 79.0        | 5s             | 20s             | 15s
  drum_level     | 55.0       | 18.0        | 6s             | 21s             | 5s
  steam_pressure | 10.0       | 6.5         | 11s            | forever         | 8s
  flame          | 1.0        | 0.0         | 11s            | forever         | 1ms
  gas_valve      | 1.0        | 0.0         | 11s            | forever         | 1ms
  flue_oxygen    | 3.5        | 20.0        | 11s            | forever         | 5s
  flue_temp      | 190.0      | 90.0        | 11s            | forever         | 12s
}

fn Sensor.value(self, time: Duration) -> F64 {
  depth = @progress(time - @from) - @progress(time - @until)
  is_switch = self is :flame | :gas_valve
  ripple = if is_switch { 0.0 } else { 0.005 * (time.float_seconds() * 1.7 + @usual).sin() }
  ((@usual + (@faulty - @usual) * depth) * (1.0 + ripple)).round_to(1)
}

fn Sensor.progress(self, time: Duration) -> F64 {
  (time.float_seconds() / @ramp.float_seconds()).clamp(0.0, 1.0)
}

fn main() {
  start = Clock.now()
  while tasks.sleep(period) is :woke {
    elapsed = (Clock.now() - start) / period * period
    for sensor in Sensor.all {
      if sensor == :bearing_temp and elapsed > 13s { continue }
      measured = if sensor == :feed_flow { elapsed - 1s } else { elapsed }
      Console.print("{start + measured},{sensor.name},{sensor.value(measured)}")
    }
  }
}
