import ./helpers { high_limit, sample, second }

// Returns a latch that has had these readings, one each second from second 0.
fn latch_after(values: [limit.Value], delay: Duration = 0s) -> Latch {
  var latch = Latch.new(high_limit(delay))
  for at, value in values { latch.read(sample(at, value)) }
  latch
}

fn Latch.acknowledge_all(edit self, now: Moment) {
  @acknowledge(Set.of(@alarms().map(alarm => alarm.id())), now)
}

test "an alarm flashes, is steady once acknowledged, and goes dark when it clears" {
  var latch = latch_after([5.0, 11.0])
  expect latch.lamp() == :flashing
  latch.acknowledge_all(second(2))
  expect latch.lamp() == :steady
  latch.read(sample(3, 8.0))
  expect latch.lamp() == :dark
}

test "an alarm that clears first stays until it's acknowledged" {
  var latch = latch_after([11.0, 5.0, 5.0])
  expect latch.lamp() == :passed
  latch.acknowledge_all(second(3))
  expect latch.lamp() == :dark
}

test "a value between the limit and the recovery level neither raises nor clears an alarm" {
  expect latch_after([9.0, 10.0]).lamp() == :dark
  expect latch_after([11.0, 9.0, 11.0, 8.5]).alarms() == [Alarm { crossing: sample(0, 11.0) }]
}

test "an alarm waits for its delay, and is dated from the crossing" {
  expect latch_after([5.0, 11.0, 12.0], 2s).lamp() == :dark
  expect latch_after([5.0, 11.0, 12.0, 13.0], 2s).alarms() == [Alarm { crossing: sample(1, 11.0) }]
}

test "a dip back to the limit starts the delay again" {
  expect latch_after([11.0, 11.0, 10.0, 12.0, 11.0], 2s).condition == :delaying(sample(3, 12.0))
}

test "a crossing lasts until the next reading" {
  expect latch_after([11.0, 5.0], 500ms).alarms()
    == [Alarm { crossing: sample(0, 11.0), recovery: sample(1, 5.0) }]
}

test "a second trip flashes again, and the first keeps its own times" {
  var latch = latch_after([11.0])
  latch.acknowledge_all(second(1))
  latch.read(sample(2, 5.0))
  latch.read(sample(3, 12.0))
  expect latch.lamp() == :flashing
  latch.acknowledge_all(second(4))
  expect latch.alarms().map(alarm => alarm.acknowledged) == [second(1), second(4)]
}

test "acknowledging during the delay doesn't silence the alarm that follows" {
  var latch = latch_after([11.0], 1s)
  latch.acknowledge_all(second(0))
  latch.read(sample(1, 11.0))
  expect latch.lamp() == :flashing
}
