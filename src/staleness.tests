import ./helpers { clocks_at, monotonic, sample, second }

test "a sensor is stale until it reports, and again once it has been silent for too long" {
  expect new_sensor().is_stale(clocks_at(0))
  sensor = sensor_with(0, 0)
  expect not sensor.is_stale(clocks_at(10)) and sensor.silent_until(clocks_at(10)) is none
  expect sensor.is_stale(clocks_at(11)) and sensor.silent_until(clocks_at(11)) == second(11)
}

test "an old reading that has just arrived is stale, but not silent" {
  sensor = sensor_with(0, 100)
  expect sensor.is_stale(clocks_at(100)) and sensor.silent_until(clocks_at(100)) is none
  expect sensor.silent_until(clocks_at(111)) == second(11)
}

test "a fast clock doesn't keep a silent sensor fresh" {
  expect sensor_with(10, 0).is_stale(clocks_at(11))
}

test "setting the panel's clock back doesn't keep a silent sensor fresh" {
  sensor = sensor_with(3600, 3600)
  expect sensor.is_stale(Now { date: second(0), monotonic: monotonic(3600) })

  now = Now { date: second(each(0, 3595, 3600, 3605)), monotonic: monotonic(3611) }
  expect sensor.is_stale(now) and sensor.silent_until(now) == second(3611)
  expect sensor.newest?.age(now) == 11s
}

test "a sensor whose clock is stuck counts as silent" {
  var sensor = sensor_with(0, 0)
  expect sensor.receive(sample(0, 1.0), clocks_at(11)) == :repeated
  expect sensor.receive(sample(0, 2.0), clocks_at(11)) == :newest
  expect sensor.silent_until(clocks_at(11)) is not none
}
