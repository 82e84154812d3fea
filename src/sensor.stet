// One sensor's readings in the order that they were measured.
part saved_sensor, staleness

import ./clocks { Now }
import ./history { context_time, history_time, kept_turns }
import ./late { ClockTime, LateReadings }
import ./layout { SensorSpec }
import ./limit { Limit, Sample, Value }
import ./rereading { Rereading }

// Old readings are dropped in batches, when their number has doubled and is at least this.
const min_trim_size = 1024

// 2010-01-01T00:00:00Z. An earlier date comes from a clock that hasn't been set.
const earliest_date = Moment.from_seconds(1_262_304_000)

pub data Delivery { sample: Sample, received: MonotonicTime }

pub type Sensor {
  pub readonly spec: SensorSpec,
  // The reading that was measured last, and when the panel first got one that recent.
  pub readonly newest: Delivery? = none,
  pub readonly samples: List<Sample> = [],
  // What the last reading to arrive said, repeats aside, if it was late or refused.
  pub readonly out_of_step: Value? = none,
  pub readonly late: LateReadings = LateReadings.new(),
  rereading: Rereading = Rereading.new(),
  trim_at_size: Int = min_trim_size,
  // How many of the first samples are as they were at the last `take_unchanged`.
  unchanged: Size = 0,
  // When the panel was restarted. It can't tell that the sensor was silent before then.
  pub readonly listening_since: MonotonicTime = MonotonicTime.distant_past(),
}
  // Tiles are given only these readings, so no alarm is dated by a clock that wasn't set.
  claim if @newest is some(newest) { newest.sample.at >= earliest_date }
  claim every sample in @samples { sample.at >= earliest_date }

// What a reading is to its sensor.
pub type Arrival =
  | newest
  // It was measured before the newest, and belongs at this position in `samples`.
  | late(Size)
  | repeated
  // Its date can't be believed, so it's left out.
  | refused(WrongDate)

pub table WrongDate | words: Str {
  too_far_ahead     | "in the future"
  too_old           | "before 2010"
}

pub fn Sensor.new(take spec: SensorSpec) -> Sensor { Sensor { spec } }

pub spec fn Sensor.refuses(self, sample: Sample, now: Now) -> Bool {
  sample.at - now.date > @spec.stale_after or sample.at < earliest_date
}

pub spec fn Sensor.is_late(self, sample: Sample) -> Bool {
  @newest is some(newest) and sample.at < newest.sample.at
}

pub spec fn Sensor.takes_as_newest(self, sample: Sample, now: Now) -> Bool {
  not @refuses(sample, now)
    and not @is_late(sample)
    and @newest?.sample != sample
    and not @is_reread(sample)
}

// Returns true if the reading has the newest time, and is next in a log that's being read again.
fn Sensor.is_reread(self, sample: Sample) -> Bool {
  claim if result { @samples.has(sample) and @newest?.sample.at == sample.at }

  @rereading.expects(sample) and @newest?.sample.at == sample.at and @has(sample)
}

pub fn Sensor.arrival_of(self, sample: Sample, now: Now) -> Arrival {
  claim (result is :refused(_)) == @refuses(sample, now)
  claim (result == :newest) == @takes_as_newest(sample, now)
  claim if result is :late(_) { @is_late(sample) }

  if sample.at - now.date > @spec.stale_after { return :refused(:too_far_ahead) }
  if sample.at < earliest_date { return :refused(:too_old) }

  newest = @newest?.sample else return :newest
  if sample.at >= newest.at {
    if sample == newest or @is_reread(sample) { :repeated } else { :newest }
  } else if @has(sample) {
    :repeated
  } else {
    :late(@samples.partition_point(known => known.at <= sample.at))
  }
}

// What the last reading to arrive said, repeats aside.
pub spec fn Sensor.last_value(self) -> Value? { @out_of_step else @newest?.sample.value }

// Returns true if the reading is now the last to have arrived, or was a repeat and changed nothing.
pub spec fn Sensor.has_noted(self, sample: Sample, before: Sensor) -> Bool {
  @last_value() == sample.value
    or (@knows_the_same_as(before) and (@newest?.sample == sample or @samples.has(sample)))
}

spec fn Sensor.knows_the_same_as(self, before: Sensor) -> Bool {
  identical(self, Sensor { ..before, rereading: @rereading })
}

// `is_late_crossing` says that it's late, and is beyond the limit of one of the sensor's tiles.
pub fn Sensor.record(
  edit self,
  sample: Sample,
  arrival: Arrival,
  now: Now,
  is_late_crossing: Bool = false,
) {
  proved require arrival == @arrival_of(sample, now)

  claim if arrival is :repeated { @knows_the_same_as(old self) }
  claim if arrival is :refused(_) {
    identical(self, Sensor { ..old self, out_of_step: @out_of_step })
  }

  claim @has_noted(sample, old self)
  claim if arrival is :newest { @out_of_step is none }

  // A sensor counts as heard from only when its clock has moved on.
  claim identical(@newest, match old @newest {
    some(newest) if arrival != :newest => some(newest)
    some(newest) if newest.sample.at == sample.at => some(Delivery { ..newest, sample })
    _ => if arrival == :newest { some(Delivery { sample, received: now.monotonic }) } else { none }
  })

  // Only a newer measurement can bring a stale sensor back.
  claim if (old self).is_stale(now) and not @is_stale(now) {
    arrival == :newest and (old @newest)?.sample.at != sample.at
  }

  match arrival {
    :newest => {
      received = match @newest {
        some(newest) if newest.sample.at == sample.at => newest.received
        else => now.monotonic
      }

      @newest = Delivery { sample, received }
      @samples.push(sample)
      @out_of_step = none
      @rereading.end()
    }
    :late(position) => {
      @samples.insert(position, sample)
      @unchanged = min(@unchanged, position)
      lag = (@newest?.sample.at else sample.at) - sample.at
      @late.add(sample, now.monotonic, lag, is_late_crossing)
      @out_of_step = sample.value
    }
    :repeated if @newest?.sample.at == sample.at => @rereading.follow(sample)
    :repeated => if not @rereading.has_begun() { @rereading = Rereading.of(@newest_tick()) }
    // It can be a repeat if the panel's clock has been set back.
    :refused(_) => if not @has(sample) { @out_of_step = sample.value }
  }
}

// Returns the readings that have the newest time, in the order that they arrived.
fn Sensor.newest_tick(self) -> [Sample] {
  newest = @samples.last() else return @samples[..0]
  @samples[@samples.partition_point(known => known.at < newest.at)..]
}

pub fn Sensor.has(self, sample: Sample) -> Bool {
  rest = @samples[@samples.partition_point(known => known.at < sample.at)..]
  rest[..rest.partition_point(known => known.at == sample.at)].has(sample)
}

// Such a reading may be old news, or may be the trouble in hand from a sensor whose clock is wrong.
pub fn Sensor.casts_doubt_on(self, limit: Limit) -> Bool {
  @out_of_step is some(value) and limit.is_crossed_by(value)
}

// Returns the positions in `samples` of the late readings that are due by this clock, in order.
pub fn Sensor.take_due(edit self, time: ClockTime) -> List<Size> {
  claim if time is :panel(_) and not (old @late).has_settling() { result.is_empty() }

  var positions = @late.take_due(time).map(sample => @position_of(sample))
  positions.sort()
  positions
}

fn Sensor.position_of(self, late: Sample) -> Size {
  start = @samples.partition_point(known => known.at < late.at)
  start + (@samples[start..].find(late) else panic("late readings are kept"))
}

// Returns the readings that are saved with crossings at these times, which have to be in order.
pub fn Sensor.samples_around(self, times: [Moment]) -> List<Sample> {
  history.around(@samples, times)
}

pub fn Sensor.needs_trimming(self) -> Bool { @samples.size >= @trim_at_size }

// Drops the old readings, apart from those around these times, which have to be in order, and those
// that show when it was beyond these limits.
pub fn Sensor.trim(edit self, times: [Moment], limits: [Limit], max_turns: Size = kept_turns) {
  newest = @newest else return
  var keep_from = newest.sample.at - history_time
  for sample in @late.settling() { keep_from = min(keep_from, sample.at - context_time) }

  @samples = history.trimmed(@samples, keep_from, times, limits, max_turns)
  @unchanged = 0
  @trim_at_size = max(2 * @samples.size, min_trim_size)
}
