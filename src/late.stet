// A sensor's late readings, while they wait to be judged.
//
// Late readings tend to come in runs, as when a link is restored. The first of a run would seem to
// last across the whole gap, so each waits a second by the panel's clock for its neighbors.
//
// In a backlog, hours can be read in that second, and how many depends on its length. So a crossing
// that's only just late, as when two lines are swapped, is judged by its sensor's clock as well.
// That happens at the same place in the log, however fast it's being read.
import ./limit { Sample }

const settling_time = 1s

// A crossing counts as swapped if it's less late than this, and is due once it's this far behind.
const swap_time = 1m

// What one of the two clocks says. A sensor's goes by its newest reading.
pub type ClockTime = panel(MonotonicTime) | sensor(Moment)

// It waits for the panel's clock while it `is_settling`, and for its sensor's while it
// `is_swapped`.
data Waiting { sample: Sample, received: MonotonicTime, is_settling: Bool, is_swapped: Bool }

fn Waiting.has_waited(self, now: MonotonicTime) -> Bool { now - @received >= settling_time }

// Returns true if this ends its wait for that clock.
fn Waiting.falls_due(edit self, time: ClockTime) -> Bool {
  match time {
    :panel(now) => @has_waited(now) and replace(edit @is_settling, false)
    :sensor(newest) => newest - @sample.at >= swap_time and replace(edit @is_swapped, false)
  }
}

// `waiting` is in order of arrival. A backlog can leave a great many before the first that's
// swapped, so its position is kept.
pub type LateReadings { waiting: List<Waiting> = [], first_swapped: Size? = none }
  claim if @first_swapped is some(first) { first < @waiting.size }

pub fn LateReadings.new() -> LateReadings { LateReadings {} }

// After a restart they wait their second again, since the rest of their run may be yet to be read.
pub fn LateReadings.restored(settling: [Sample], now: MonotonicTime) -> LateReadings {
  LateReadings {
    waiting: settling.map(sample => Waiting {
      sample,
      received: now,
      is_settling: true,
      is_swapped: false,
    }),
  }
}

// `lag` is how far it's behind its sensor's newest reading.
pub fn LateReadings.add(
  edit self,
  sample: Sample,
  received: MonotonicTime,
  lag: Duration,
  is_crossing: Bool,
) {
  is_swapped = is_crossing and lag < swap_time
  if is_swapped and @first_swapped is none { @first_swapped = @waiting.size }
  @waiting.push(Waiting { sample, received, is_settling: true, is_swapped })
}

pub spec fn LateReadings.has_settling(self) -> Bool { @waiting.any(late => late.is_settling) }

// Returns those that are still waiting for the panel's clock.
pub fn LateReadings.settling(self) -> List<Sample> {
  @waiting.filter_map(late => if late.is_settling { some(late.sample) } else { none })
}

// Swapped crossings wait twice as long as they have to, so that they're judged in batches.
pub fn LateReadings.has_swaps_due(self, newest: Moment) -> Bool {
  @first_swapped is some(first) and newest - @waiting[first].sample.at >= 2 * swap_time
}

// Returns the readings that are due by this clock. Neither clock returns one twice.
pub fn LateReadings.take_due(edit self, time: ClockTime) -> List<Sample> {
  claim if time is :panel(_) and not (old self).has_settling() { result.is_empty() }

  // A backlog can leave a great many, so this looks only where some may be due.
  (start, end) = match time {
    :panel(now) => (0, @waiting.find_where(late => not late.has_waited(now)) else @waiting.size)
    :sensor(_) => (@first_swapped else @waiting.size, @waiting.size)
  }

  var due = List<Sample>()
  if start == end { return due }
  for edit late in @waiting[start..end] {
    if late.falls_due(time) { due.push(late.sample) }
  }

  if time is :panel(_) { @waiting.retain(late => late.is_settling or late.is_swapped) }
  if @first_swapped is not none {
    @first_swapped = @waiting[start..].find_where(late => late.is_swapped).map(at => start + at)
  }

  due
}
