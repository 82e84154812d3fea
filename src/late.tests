import ./helpers { monotonic, sample, second }

test "only a crossing that's under a minute late waits for its sensor's clock" {
  (lag, is_crossing, is_swapped) = each((59s, true, true), (60s, true, false), (1s, false, false))
  var late = LateReadings.new()
  late.add(sample(0, 11.0), monotonic(0), lag, is_crossing)
  expect not late.has_swaps_due(second(119)) and late.has_swaps_due(second(120)) == is_swapped
}

test "a swapped crossing is due once by each clock, whichever comes first" {
  var late = LateReadings.new()
  late.add(sample(0, 11.0), monotonic(0), 1s, true)
  times: List<ClockTime> = [:panel(monotonic(1)), :sensor(second(120))]
  for time in each(times, times.reversed()) {
    expect late.take_due(time) == [sample(0, 11.0)] and late.take_due(time).is_empty()
  }

  expect late.take_due(:panel(monotonic(2))).is_empty() and late.waiting.is_empty()
}

test "a batch of swapped crossings leaves those that are under a minute behind for the next" {
  var late = LateReadings.new()
  late.add(sample(-500, 11.0), monotonic(0), 500s, true)
  for at in [0, 60, 61] { late.add(sample(at, 11.0), monotonic(0), 1s, true) }
  expect late.take_due(:sensor(second(120))) == [sample(0, 11.0), sample(60, 11.0)]
  if each(true, false) { expect late.take_due(:panel(monotonic(1))).size == 4 }
  expect not late.has_swaps_due(second(180)) and late.has_swaps_due(second(181))
}
