import ./helpers { clocks_at, high_limit, monotonic, sample, second }

fn new_sensor() -> Sensor {
  Sensor.new(SensorSpec { name: "level", unit: "%", stale_after: 10s })
}

// Records a reading as the panel does, and returns what it was to the sensor.
fn Sensor.receive(edit self, reading: Sample, now: Now) -> Arrival {
  arrival = @arrival_of(reading, now)
  @record(reading, arrival, now)
  arrival
}

// Returns a sensor that has had one reading.
fn sensor_with(measured: Int, received: Int) -> Sensor {
  var sensor = new_sensor()
  expect sensor.receive(sample(measured, 1.0), clocks_at(received)) == :newest
  sensor
}

test "a date far in the future doesn't make later readings look old" {
  var sensor = new_sensor()
  expect sensor.receive(sample(11, 1.0), clocks_at(0)) == :refused(:too_far_ahead)
  expect sensor.receive(sample(1, 2.0), clocks_at(1)) == :newest
}

test "a late reading is put in its place, once" {
  var sensor = sensor_with(0, 0)
  _ = sensor.receive(sample(4, 3.0), clocks_at(4))
  expect sensor.receive(sample(2, 2.0), clocks_at(5)) == :late(1)
  expect sensor.receive(sample(2, 2.0), clocks_at(5)) == :repeated
  expect sensor.samples == [sample(0, 1.0), sample(2, 2.0), sample(4, 3.0)]
  expect sensor.newest?.sample == sample(4, 3.0)
}

test "a repeat neither casts doubt nor ends it, even if it's now too far ahead" {
  var sensor = sensor_with(0, 0)
  _ = sensor.receive(sample(4, 11.0), clocks_at(4))
  _ = sensor.receive(sample(5, 1.0), clocks_at(5))
  is_in_doubt = each(true, false)
  if is_in_doubt { _ = sensor.receive(sample(2, 12.0), clocks_at(5)) }
  _ = sensor.receive(each(sample(0, 1.0), sample(4, 11.0), sample(5, 1.0)), clocks_at(each(6, -60)))
  expect sensor.casts_doubt_on(high_limit()) == is_in_doubt
}

test "a late reading waits a second for its neighbors, and is then judged once" {
  var sensor = sensor_with(4, 4)
  _ = sensor.receive(sample(2, 2.0), clocks_at(5))
  expect sensor.take_due(:panel(monotonic(6) - 1us)).is_empty()
  _ = sensor.receive(sample(1, 2.0), clocks_at(6))
  expect sensor.take_due(:panel(monotonic(6))) == [1]
  expect sensor.take_due(:panel(monotonic(7))) == [0]
}

test "the surrounding readings are those within a minute, and the one before" (
  readings: List<u8>,
  crossings: List<u8>,
) {
  var sensor = new_sensor()
  for at in readings {
    _ = sensor.receive(sample(Int(at) * 5, 1.0), clocks_at(2000))
  }

  times = crossings.first_items(3).sorted().map(at => second(Int(at) * 5))
  all = Set.of(readings).keys().sorted().map(at => sample(Int(at) * 5, 1.0))
  expected = all.filter(
    known => times.any(
      time => time - 60s <= known.at <= time + 60s
        or all.last_where(other => other.at < time - 60s) == known
    )
  )
  expect sensor.samples_around(times) == expected
}

// A reading's time is in steps of five minutes, and then of twenty seconds.
fn spread_out(code: u8) -> Int { Int(code / 8) * 300 + Int(code % 8) * 20 }

test "trimming keeps the last hour, and all that would be saved with a crossing" (
  readings: List<u8>,
  crossings: List<u8>,
) {
  var sensor = new_sensor()
  for code in readings {
    _ = sensor.receive(sample(spread_out(code), 1.0), clocks_at(10_000))
  }

  _ = sensor.take_due(:panel(monotonic(10_001)))
  times = crossings.first_items(3).sorted().map(code => second(spread_out(code)))
  before = sensor
  sensor.trim(times, [high_limit()])
  expect sensor.samples_around(times) == before.samples_around(times)
  expect sensor.samples == before.samples.filter(known => sensor.samples.has(known))
  for known in before.samples {
    if before.samples.all(other => other.at <= known.at + 1h) { expect sensor.samples.has(known) }
  }
}

test "a reading that's exactly an hour old is kept, and an older one isn't" {
  var sensor = new_sensor()
  for at in [0, 1, 3601] { _ = sensor.receive(sample(at, 1.0), clocks_at(at)) }
  sensor.trim([], [high_limit()])
  expect sensor.samples == [sample(1, 1.0), sample(3601, 1.0)]
}

test "of a sensor that hovers at its limit, only the last turns are kept" {
  var sensor = new_sensor()
  for at in 0..100 {
    _ = sensor.receive(sample(at, if at % 10 < 5 { 1.0 } else { 11.0 }), clocks_at(at))
  }

  _ = sensor.receive(sample(10_000, 1.0), clocks_at(10_000))
  sensor.trim([], [high_limit()], max_turns: 4)
  expect sensor.samples.map(known => known.at)
    == [84, 85, 89, 90, 94, 95, 99, 10_000].map(at => second(at))
}

test "reading a day of blips again leaves no doubt, wherever its last hour begins" {
  readings = List.filled_by(
    8000 + each(0..10),
    at => sample(at, if at % 10 < 7 and at < 7000 { 11.0 } else { 1.0 }),
  )

  var sensor = new_sensor()
  for _ in 0..2 {
    for reading in readings { _ = sensor.receive(reading, clocks_at(9000)) }
    sensor.trim([], [high_limit()])
  }

  expect not sensor.casts_doubt_on(high_limit())
}
