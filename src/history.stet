// Which of a sensor's readings are saved with a sequence, and which are kept once they're old. All
// of the readings and times here are in order.
import ./limit { Limit, Sample }

// A saved sequence has the readings from this long before each crossing until this long after it.
pub const context_time = 1m

// Readings that aren't near a crossing are kept for at least this long, in case an alarm comes
// late.
pub const history_time = 1h

// Of older readings, a sensor keeps those where it crossed a limit or came back, up to this many
// times. One that hovers at its limit would otherwise fill the memory.
pub const kept_turns = 20_000

// Returns the readings within `context_time` of any of these times. Each stretch begins with the
// reading before it, so that a slow sensor's value is there too.
pub fn around(samples: [Sample], times: [Moment]) -> List<Sample> {
  var found = List<Sample>()
  for (start, end) in stretches_around(samples, times) { found.extend(samples[start..end]) }
  found
}

fn stretches_around(samples: [Sample], times: [Moment]) -> List<(Size, Size)> {
  var stretches = List<(Size, Size)>(), done = 0
  for time in times {
    start = samples.partition_point(sample => sample.at < time - context_time)
    end = samples.partition_point(sample => sample.at <= time + context_time)
    stretches.push((max(start - 1, done), end))
    done = end
  }

  stretches
}

// Returns the readings from `keep_from` on, and the older ones that are still needed: those around
// these times, and those that show when the sensor was beyond these limits.
pub fn trimmed(
  samples: [Sample],
  keep_from: Moment,
  times: [Moment],
  limits: [Limit],
  max_turns: Size,
) -> List<Sample> {
  recent = samples.partition_point(sample => sample.at < keep_from)
  older = samples[..recent]
  var is_kept = List.filled(recent, false)
  keep_around(edit is_kept, older, times)
  keep_at(edit is_kept, older, turning_times(samples.first_items(recent + 1), limits, max_turns))
  keep_last_excursion(edit is_kept, older, limits, keep_from - history_time)

  var kept = List<Sample>()
  for index, sample in older {
    if is_kept[index] { kept.push(sample) }
  }

  kept + samples[recent..]
}

fn keep_around(edit is_kept: [Bool], samples: [Sample], times: [Moment]) {
  for (start, end) in stretches_around(samples, times) {
    for index in start..end { is_kept[index] = true }
  }
}

// All of a time's readings stay together, since one that came again would be put after the rest.
fn keep_at(edit is_kept: [Bool], samples: [Sample], times: [Moment]) {
  for time in times {
    start = samples.partition_point(sample => sample.at < time)
    end = samples.partition_point(sample => sample.at <= time)
    for index in start..end { is_kept[index] = true }
  }
}

// If the last one to be dropped were beyond a limit, reading it again would leave a tile in doubt.
// So this keeps more until it isn't, but none from before `earliest`.
fn keep_last_excursion(edit is_kept: [Bool], samples: [Sample], limits: [Limit], earliest: Moment) {
  for index, sample in reverse samples {
    if sample.at < earliest { break }
    if not is_kept[index] and not is_beyond_any(limits, sample) { break }
    is_kept[index] = true
  }
}

fn is_beyond_any(limits: [Limit], sample: Sample) -> Bool {
  limits.any(limit => limit.is_crossed_by(sample.value))
}

// A turn is a reading that's on the other side of a limit from the one before. Returns the times of
// the last `max_turns` of them, and of the readings before them.
//
// With both sides of each turn kept, what's left is beyond each limit just when the sensor was. A
// late line is judged among those, and so can't join two blips or make one last.
fn turning_times(samples: [Sample], limits: [Limit], max_turns: Size) -> List<Moment> {
  var turns = List<(Moment, Moment)>()
  if samples.first() is some(first) and is_beyond_any(limits, first) {
    turns.push((first.at, first.at))
  }

  for index in 1..samples.size {
    (before, after) = (samples[index - 1], samples[index])
    if limits.any(limit => limit.is_crossed_by(before.value) != limit.is_crossed_by(after.value)) {
      turns.push((before.at, after.at))
    }
  }

  var times = List<Moment>()
  for (before, after) in turns.last_items(max_turns) { times.extend([before, after]) }
  times.dedup()
  times
}
